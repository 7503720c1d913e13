// Checks that the built server has the memory for every client that it lets in, even if they all
// stall at once. A simulated one has no limit on its memory.
import exec
import io
import net
import settings
import tasks

const memory_limit = "32M"
const heading_count = 2000

// This many replies are more than the sockets hold.
const repeat_count = 12

fn main() {
  program = Env.get("PROGRAM") else panic("PROGRAM isn't set")
  port = settings.port("PORT") else panic("PORT isn't set")
  command = exec.any_program(program, ["--listen", "127.0.0.1:{port}", save_volume()])
  start = exec.Start {
    output: :pipe,
    error: :inherit,
    settings: [exec.EnvVar { name: "STET_MEMORY", value: memory_limit }],
  }

  :started(server) = exec.start(command, start) else panic("the server didn't start")
  if Exec.stream(server, :output)?.next() is none { panic("the server didn't start") }

  tasks.limit_waits(50s, () => {
    commands = "MATCH v prefix ''\r\n".repeat(repeat_count) + backlog() + "QUIT\r\n"
    expected = replies_when_alone(port, commands)
    _ = tasks.map(fill(port), client => {
      if not is_served_after_stalling(client, commands, expected) {
        panic("a client lost some of its replies")
      }
    })
  })

  if exec.stop(server, :term, 10s) is not :exited(0) { panic("the server didn't stop cleanly") }
}

// Returns the file's name.
fn save_volume() -> Text {
  var text = "volume: v\ntitle: T\n"
  for number in 0..heading_count { text.add("heading: {number.zero_pad(300)}\n") }
  io.save("v.txt", text, durable: false)
  "v.txt"
}

// About 3 MB of commands, whose replies are short.
fn backlog() -> Text { "CLIENT {"x".repeat(6000)}\r\n".repeat(500) }

// Connects clients until one is refused, and returns the others.
fn fill(port: net.Port) -> List<net.Conn> {
  var clients = List<net.Conn>()
  loop {
    client = net.connect("127.0.0.1", port)
    if next_line(client).starts_with("420 ") { return clients }
    client.add("STATUS\r\n")
    if next_line(client) != "210 running\r\n" { panic("a client with a place wasn't answered") }
    clients.push(client)
  }
}

fn next_line(client: net.Conn) -> Text {
  var received = List<u8>()
  while not received.ends_with("\n") and client.next() is some(bytes) { received.extend(bytes) }
  received.utf8_lossy()
}

// Returns what the commands get from a server that has no other client.
fn replies_when_alone(port: net.Port, commands: Str) -> List<u8> {
  client = net.connect("127.0.0.1", port)
  _ = next_line(client)
  client.add(commands)
  var received = List<u8>()
  while client.next() is some(bytes) { received.extend(bytes) }
  if not received.ends_with("221 closing connection\r\n") { panic("a lone client wasn't served") }
  received
}

// Sends the commands, but reads nothing for the first two seconds.
fn is_served_after_stalling(client: net.Conn, commands: Str, expected: [u8]) -> Bool {
  (_, is_served) = tasks.all(
    () => client.add(commands),
    () => {
      _ = tasks.sleep(2s)
      receives(client, expected)
    },
  ) catch _ {
    return false
  }  // The connection was reset.

  is_served
}

// Reads until the server closes the connection.
fn receives(client: net.Conn, expected: [u8]) -> Bool {
  var rest = expected
  while client.next() is some(bytes) { rest = rest.strip_prefix(bytes) else return false }
  rest.is_empty()
}
