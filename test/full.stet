// Checks what the built server says when it's full. A simulated one never runs out of sockets.
import net
import tasks
import ./built
import ./visits { next_line, unavailable }

// The server has fewer slots for clients than it has file descriptors.
const descriptor_count = 64

fn main() {
  port = built.port()
  server = built.start(port, [], descriptors: descriptor_count)

  tasks.limit_waits(50s, () => {
    silent = net.connect("127.0.0.1", port)
    expect_greeting(silent)
    clients = visits.fill(port, 1)
    if clients.size >= descriptor_count { panic("the server wasn't short of descriptors") }

    // After five seconds, a client that has sent nothing gives way to a new one.
    _ = tasks.sleep(6s)
    newcomer = net.connect("127.0.0.1", port)
    expect_greeting(newcomer)
    if next_line(silent) != unavailable { panic("the silent client wasn't told 420") }

    // Those that have sent a command keep their places.
    for client in clients {
      if not visits.is_answered(client) { panic("a client with a place wasn't answered") }
    }

    // So does one that has quit with 200 KB of replies unread, until it goes away.
    newcomer.add("HELP\r\n".repeat(250) + "QUIT\r\n")
    _ = tasks.sleep(3s)
    if next_line(net.connect("127.0.0.1", port)) != unavailable {
      panic("a client lost its place before it had read its replies")
    }

    Net.close(newcomer)
    _ = tasks.sleep(2s)
    expect_greeting(net.connect("127.0.0.1", port))
  })

  built.stop(server)
}

fn expect_greeting(client: net.Conn) {
  if not next_line(client).starts_with("220 ") { panic("a new client wasn't greeted") }
}
