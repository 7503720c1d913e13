// Checks the built server for what a simulation can't show: real sockets, large volumes and large
// batches.
import net
import tasks
import ./built
import ./visits { goodbye }
import ./volumes

const volume_count = 5
const heading_count = 100_000  // in each volume

const megabytes = 4096  // the least memory that allows the largest backlog

fn main() {
  port = built.port()
  server = built.start(port, save_volumes(), megabytes)

  tasks.limit_waits(50s, () => {
    // This client reads nothing until the others have been served.
    stalled = net.connect("127.0.0.1", port)
    stalled.add("MATCH * prefix \"\"\r\nQUIT\r\n")
    serve_many_clients(port)
    serve_a_large_batch(port)
    if visits.replies(stalled) != every_heading() + goodbye {
      panic("wrong replies to the list of every heading")
    }
  })

  built.stop(server)
}

fn heading(number: Int) -> Text { "subject number {number.zero_pad(6)}" }

fn volume_names() -> List<Text> { List.filled_by(volume_count, number => "v{number}") }

// Returns the files' names.
fn save_volumes() -> List<Text> {
  var lines = ""
  for page in reverse 0..heading_count { lines.add("heading: {heading(page)}\npages: {page}\n") }
  volume_names().map(name => volumes.save(name, lines))
}

fn define(number: Int) -> Text { "DEFINE v3 \"{heading(number)}\"\r\n" }

fn definition(number: Int) -> Text {
  "150 1 definitions retrieved\r\n151 \"{heading(number)}\" v3 \"T\"\r\n"
    + "{heading(number)}\r\n  Pages: {number}\r\n.\r\n250 ok\r\n"
}

fn every_heading() -> Text {
  volumes.listing(volume_names(), List.filled_by(heading_count, number => heading(number)))
}

fn serve_many_clients(port: net.Port) {
  var clients = List<net.Conn>()
  for _ in 0..100 { clients.push(net.connect("127.0.0.1", port)) }
  for number, client in clients { client.add("{define(number)}QUIT\r\n") }
  for number, client in clients {
    if visits.replies(client) != definition(number) + goodbye {
      panic("wrong replies to one of many clients")
    }
  }
}

// The client sends 16 MB, which is more than the sockets hold, and closes its sending side. Only
// then does it read. Its last command has no line ending, so that one isn't answered.
fn serve_a_large_batch(port: net.Port) {
  var commands = "", expected = "", count = 0
  while commands.size < 16_000_000 {
    commands.add(define(count % heading_count))
    expected.add(definition(count % heading_count))
    count += 1
  }

  client = net.connect("127.0.0.1", port)
  client.add(commands + "STATUS")
  _ = Net.shutdown(client)
  if visits.replies(client) != expected { panic("wrong replies to a large batch") }
}
