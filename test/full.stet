// Checks what the built server says when it's full. A simulated one never runs out of sockets.
import net
import tasks
import ./built

// The server has fewer slots for clients than it has file descriptors.
const descriptor_count = 64

const unavailable = "420 server temporarily unavailable\r\n"

fn main() {
  port = built.port()
  server = built.start(port, [], descriptors: descriptor_count)

  tasks.limit_waits(50s, () => {
    silent = net.connect("127.0.0.1", port)
    expect_greeting(silent)
    clients = fill(port)

    // After five seconds, a client that has sent nothing gives way to a new one.
    _ = tasks.sleep(6s)
    newcomer = net.connect("127.0.0.1", port)
    expect_greeting(newcomer)
    if next_line(silent) != unavailable { panic("the silent client wasn't told 420") }

    // Those that have sent a command keep their places.
    for client in clients { expect_service(client) }

    // So does one that has quit with 200 KB of replies unread, until it goes away.
    newcomer.add("HELP\r\n".repeat(250) + "QUIT\r\n")
    _ = tasks.sleep(3s)
    if next_line(net.connect("127.0.0.1", port)) != unavailable {
      panic("a client lost its place before it had read its replies")
    }

    Net.close(newcomer)
    _ = tasks.sleep(2s)
    expect_greeting(net.connect("127.0.0.1", port))
  })

  built.stop(server)
}

// Connects clients until one is refused, and returns the others.
fn fill(port: net.Port) -> List<net.Conn> {
  var clients = List<net.Conn>()
  for _ in 0..descriptor_count {
    client = net.connect("127.0.0.1", port)
    first = next_line(client)
    if first == unavailable and not clients.is_empty() {
      if client.next() is not none { panic("a refused client was sent more than 420") }
      return clients
    }

    if not first.starts_with("220 ") { panic("a new client wasn't greeted") }
    expect_service(client)
    clients.push(client)
  }

  panic("the server was never full")
}

fn expect_greeting(client: net.Conn) {
  if not next_line(client).starts_with("220 ") { panic("a new client wasn't greeted") }
}

fn expect_service(client: net.Conn) {
  client.add("STATUS\r\n")
  if next_line(client) != "210 running\r\n" { panic("a client with a place wasn't answered") }
}

fn next_line(client: net.Conn) -> Text {
  var received = List<u8>()
  while not received.ends_with("\n") and client.next() is some(bytes) { received.extend(bytes) }
  received.utf8_lossy()
}
