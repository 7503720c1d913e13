// What clients do in the scripts that crowd the built server.
import net
import tasks

// Connects clients until one is refused, and returns the others.
pub fn fill(port: net.Port, min_clients: Int) -> List<net.Conn> {
  var clients = List<net.Conn>()
  loop {
    client = net.connect("127.0.0.1", port)
    if next_line(client).starts_with("420 ") {
      if clients.size < min_clients { panic("the server was full with {clients.size} clients") }
      return clients
    }

    client.add("STATUS\r\n")
    if next_line(client) != "210 running\r\n" { panic("a client with a place wasn't answered") }
    clients.push(client)
  }
}

pub fn next_line(client: net.Conn) -> Text {
  var received = List<u8>()
  while not received.ends_with("\n") and client.next() is some(bytes) { received.extend(bytes) }
  received.utf8_lossy()
}

// Returns what the commands get from a server that has no other client.
pub fn replies_when_alone(port: net.Port, commands: Str) -> List<u8> {
  client = net.connect("127.0.0.1", port)
  _ = next_line(client)
  (_, replies) = tasks.all(
    () => client.add(commands),
    () => {
      var received = List<u8>()
      while client.next() is some(bytes) { received.extend(bytes) }
      received
    },
  )

  if not replies.ends_with("221 closing connection\r\n") { panic("a lone client wasn't served") }
  replies
}

// Sends the commands, but reads nothing for the first second.
pub fn is_served_after_stalling(client: net.Conn, commands: Str, expected: [u8]) -> Bool {
  (_, is_served) = tasks.all(
    () => client.add(commands),
    () => {
      _ = tasks.sleep(1s)
      receives(client, expected)
    },
  ) catch _ {
    return false
  }  // The connection was reset.

  is_served
}

// Reads until the server closes the connection.
pub fn receives(client: net.Conn, expected: [u8]) -> Bool {
  var rest = expected
  while client.next() is some(bytes) { rest = rest.strip_prefix(bytes) else return false }
  rest.is_empty()
}
