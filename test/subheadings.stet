// Checks the built server on a heading with very many subheadings, and on the longest queries.
import io
import net
import tasks
import ./built

const subheading_count = 250_000  // each of which has one subsubheading

fn main() {
  port = built.port()
  file = for_each(part => "subheading: {part}\nsubsubheading: Séguin\npages: 1\n")
  io.save("v.txt", "volume: v\ntitle: T\nheading: all\n{file}", durable: false)
  server = built.start(port, ["v.txt"])

  tasks.limit_waits(50s, () => {
    text = for_each(part => "  - {part}\r\n    - Séguin\r\n      Pages: 1\r\n")
    expect_reply(
      port,
      "DEFINE v all",
      "150 1 definitions retrieved\r\n151 \"all\" v \"T\"\r\nall\r\n{text}.\r\n250 ok\r\n",
    )

    expect_reply(port, "MATCH v prefix ''", listing(1, "v \"all\"\r\n"))
    subheadings = for_each(part => "v \"all: {part}\"\r\n")
    expect_reply(port, "MATCH v prefix all:", listing(subheading_count, subheadings))
    innermost = for_each(part => "v \"all: {part}: Séguin\"\r\n")
    repeats = "a ".repeat(3000)
    expect_reply(port, "MATCH v words '{repeats}seguin'", listing(subheading_count, innermost))
    expect_reply(port, "MATCH v words '{repeats}z'", "552 no match\r\n")
  })

  built.stop(server)
}

// Joins some text for each subheading, in order.
fn for_each(text_of: fn(Str) -> Text) -> Text {
  var text = ""
  for number in 0..subheading_count { text.add(text_of("part {number.zero_pad(6)}")) }
  text
}

fn listing(count: Int, lines: Str) -> Text { "152 {count} matches found\r\n{lines}.\r\n250 ok\r\n" }

fn expect_reply(port: net.Port, command: Str, expected: Str) {
  client = net.connect("127.0.0.1", port)
  client.add("{command}\r\n")
  _ = Net.shutdown(client)
  var received = List<u8>()
  while client.next() is some(bytes) { received.extend(bytes) }
  if received.cut('\n').1 != some(expected.bytes) {
    panic("wrong reply to {command.first_bytes(30)}")
  }
}
