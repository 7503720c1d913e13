// Checks the built server for what a simulation can't show: real sockets, large volumes and large
// batches.
import io
import net
import tasks
import ./built

const volume_count = 5
const heading_count = 100_000  // in each volume

const megabytes = 4096  // the least memory that allows the largest backlog

const goodbye = "221 closing connection\r\n"

fn main() {
  port = built.port()
  files = List.filled_by(volume_count, number => save_volume(number))
  server = built.start(port, files, megabytes)

  tasks.limit_waits(50s, () => {
    // This client reads nothing until the others have been served.
    stalled = net.connect("127.0.0.1", port)
    stalled.add("MATCH * prefix \"\"\r\nQUIT\r\n")
    serve_many_clients(port)
    serve_a_large_batch(port)
    expect_replies(stalled, every_heading() + goodbye, "the list of every heading")
  })

  built.stop(server)
}

fn heading(number: Int) -> Text { "subject number {number.zero_pad(6)}" }

// Returns the file's name.
fn save_volume(number: Int) -> Text {
  var text = "volume: v{number}\ntitle: T\n"
  for page in reverse 0..heading_count { text.add("heading: {heading(page)}\npages: {page}\n") }
  io.save("v{number}.txt", text, durable: false)
  "v{number}.txt"
}

fn define(number: Int) -> Text { "DEFINE v3 \"{heading(number)}\"\r\n" }

fn definition(number: Int) -> Text {
  "150 1 definitions retrieved\r\n151 \"{heading(number)}\" v3 \"T\"\r\n"
    + "{heading(number)}\r\n  Pages: {number}\r\n.\r\n250 ok\r\n"
}

fn every_heading() -> Text {
  var text = "152 {volume_count * heading_count} matches found\r\n"
  for volume in 0..volume_count {
    for number in 0..heading_count { text.add("v{volume} \"{heading(number)}\"\r\n") }
  }

  text + ".\r\n250 ok\r\n"
}

fn serve_many_clients(port: net.Port) {
  var clients = List<net.Conn>()
  for _ in 0..100 { clients.push(net.connect("127.0.0.1", port)) }
  for number, client in clients { client.add("{define(number)}QUIT\r\n") }
  for number, client in clients {
    expect_replies(client, definition(number) + goodbye, "one of many clients")
  }
}

// The client sends 16 MB, which is more than the sockets hold, and closes its sending side. Only
// then does it read. Its last command has no line ending, so that one isn't answered.
fn serve_a_large_batch(port: net.Port) {
  var commands = "", expected = "", count = 0
  while commands.size < 16_000_000 {
    commands.add(define(count % heading_count))
    expected.add(definition(count % heading_count))
    count += 1
  }

  client = net.connect("127.0.0.1", port)
  client.add(commands + "STATUS")
  _ = Net.shutdown(client)
  expect_replies(client, expected, "a large batch")
}

// Reads until the server closes the connection, and compares all that came after the banner.
fn expect_replies(client: net.Conn, expected: Str, what: Str) {
  var received = List<u8>()
  while client.next() is some(bytes) { received.extend(bytes) }
  (_, replies) = received.cut('\n')
  if replies != some(expected.bytes) { panic("wrong replies to {what}") }
}
