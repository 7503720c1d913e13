// Checks the built server on a large volume, whose filing order is far from that of its keys.
import io
import net
import tasks
import ./built

const heading_count = 500_000

// The headings begin with each of these in turn, and all are filed under the word "e".
const openings: List<Text> = ["e ", "É-", "(e) ", "’e, "]

fn heading(number: Int) -> Text { "{openings[number % openings.size]}{number.zero_pad(6)}" }

fn main() {
  port = built.port()
  var file = "volume: v\ntitle: T\nheading: [z]\nheading: [a]\n"
  for number in reverse 0..heading_count { file.add("heading: {heading(number)}\n") }
  io.save("v.txt", file, durable: false)
  server = built.start(port, ["v.txt"])

  tasks.limit_waits(50s, () => {
    all = List.filled_by(heading_count, number => heading(number))
    expect_replies(port, "MATCH v prefix ''\r\n", listing(["[a]"] + all + ["[z]"]))
    expect_replies(port, "MATCH v words e\r\n", listing(all))
    for opening in openings {
      expected = listing(all.filter(each => each.starts_with(opening)))
      expect_replies(port, "MATCH v prefix \"{opening}\"\r\n", expected)
    }

    // These would run out of time if each had to cross the volume between its two matches.
    count = 500_000
    expected = listing(["[a]", "[z]"]).repeat(count)
    expect_replies(port, "MATCH v . [\r\n".repeat(count), expected)
  })

  built.stop(server)
}

fn listing(names: [Text]) -> Text {
  "152 {names.size} matches found\r\nv \"{names.join("\"\r\nv \"")}\"\r\n.\r\n250 ok\r\n"
}

fn expect_replies(port: net.Port, commands: Str, expected: Str) {
  client = net.connect("127.0.0.1", port)
  (_, replies) = tasks.all(
    () => {
      client.add(commands)
      _ = Net.shutdown(client)
    },
    () => {
      var received = List<u8>()
      while client.next() is some(bytes) { received.extend(bytes) }
      received
    },
  )

  if replies.cut('\n').1 != some(expected.bytes) {
    panic("wrong replies to {commands.cut('\r').0}")
  }
}
