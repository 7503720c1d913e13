// Checks that the built server answers every client that it lets in, whatever share of its memory
// the volumes take. test/crowd.stet has each kind of reply, where that share is small.
import net
import tasks
import ./built
import ./visits
import ./volumes

const heading_count = 250_000

// The volume needs a limit between these two, in MB.
const too_little = 16
const plenty = 144

// The lists fill the sockets, and then the rest is more than the server keeps as a backlog.
fn batch() -> Text {
  "MATCH v prefix 'subject 00'\r\n".repeat(4)
    + "CLIENT {"x".repeat(6000)}\r\n".repeat(200)
    + "QUIT\r\n"
}

fn main() {
  port = built.port()
  files = [volumes.save_subjects(heading_count)]

  // The volume takes all that it may, then about three quarters, and then just over and under half.
  least = least_limit(port, files)
  for megabytes in [least, least * 9 / 8, least * 3 / 2, least * 7 / 4] {
    server = built.start(port, files, megabytes)
    if not tasks.limit_waits(100s, () => is_crowd_served(port)) {
      panic("clients lost some of their replies in {megabytes} MB")
    }

    built.stop(server)
  }
}

// Returns the fewest MB in which the server listens.
fn least_limit(port: net.Port, files: [Text]) -> Int {
  var low = too_little, high = plenty
  while high - low > 1 {
    middle = (low + high) / 2
    if built.advice(port, files, middle) is none { high = middle } else { low = middle }
  }

  high
}

// Fills the server. Its clients all pause partway through a command, and then all stall at once.
fn is_crowd_served(port: net.Port) -> Bool {
  commands = batch()
  expected = visits.replies_when_alone(port, commands)
  _ = tasks.sleep(2s)  // That client may have had the only place, which takes a moment to free.
  clients = visits.fill(port, 1)
  for client in clients { client.add("STA") }
  _ = tasks.sleep(6s)
  for client in clients {
    client.add("TUS\r\n")
    if visits.next_line(client) != visits.running { return false }
  }

  not tasks
    .map(clients, client => visits.is_served_after_stalling(client, commands, expected))
    .has(false)
}
