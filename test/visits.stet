// What clients do in the scripts that run the built server.
import net
import tasks

pub const running = "210 running\r\n"
pub const goodbye = "221 closing connection\r\n"
pub const unavailable = "420 server temporarily unavailable\r\n"

pub fn next_line(client: net.Conn) -> Text {
  var received = List<u8>()
  while not received.ends_with("\n") and client.next() is some(bytes) { received.extend(bytes) }
  received.utf8_lossy()
}

// Reads until the server closes the connection, and returns all that came after the banner.
pub fn replies(client: net.Conn) -> List<u8> {
  var received = List<u8>()
  while client.next() is some(bytes) { received.extend(bytes) }
  copy (received.cut('\n').1 else panic("a client wasn't greeted"))
}

// Reads as `replies` does, once the banner has been read, but keeps nothing. So a crowd can use it.
pub fn receives(client: net.Conn, expected: [u8]) -> Bool {
  var rest = expected
  while client.next() is some(bytes) { rest = rest.strip_prefix(bytes) else return false }
  rest.is_empty()
}

// A new client sends the commands and closes its sending side, and reads all the while.
pub fn expect_replies(port: net.Port, commands: Str, expected: Str) {
  client = net.connect("127.0.0.1", port)
  (_, received) = tasks.all(
    () => {
      client.add(commands)
      _ = Net.shutdown(client)
    },
    () => replies(client),
  )

  if received != expected.bytes {
    panic("wrong replies to {commands.cut('\r').0.first_bytes(30)}")
  }
}

// Returns what some commands that end in QUIT get from a server that has no other client.
pub fn replies_when_alone(port: net.Port, commands: Str) -> List<u8> {
  client = net.connect("127.0.0.1", port)
  (_, received) = tasks.all(() => client.add(commands), () => replies(client))
  if not received.ends_with(goodbye) { panic("a lone client wasn't served") }
  received
}

pub fn is_answered(client: net.Conn) -> Bool {
  client.add("STATUS\r\n")
  next_line(client) == running
}

// Connects clients until one is refused, and returns the others.
pub fn fill(port: net.Port, min_clients: Int) -> List<net.Conn> {
  var clients = List<net.Conn>()
  loop {
    client = net.connect("127.0.0.1", port)
    greeting = next_line(client)
    if greeting == unavailable {
      if client.next() is not none { panic("a refused client was sent more than 420") }
      if clients.size < min_clients { panic("the server was full with {clients.size} clients") }
      return clients
    }

    if not greeting.starts_with("220 ") { panic("a new client wasn't greeted") }
    if not is_answered(client) { panic("a client with a place wasn't answered") }
    clients.push(client)
  }
}

// Sends the commands, but reads nothing for the first second.
pub fn is_served_after_stalling(client: net.Conn, commands: Str, expected: [u8]) -> Bool {
  (_, is_served) = tasks.all(
    () => client.add(commands),
    () => {
      _ = tasks.sleep(1s)
      receives(client, expected)
    },
  ) catch _ {
    return false
  }  // The connection was reset.

  is_served
}
