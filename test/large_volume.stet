// Checks the built server with a volume that takes most of its memory.
import net
import tasks
import ./built
import ./visits
import ./volumes

const client_count = 256
const min_clients = 20

type Outcome = served | refused | cut_off

fn main() {
  port = built.port()
  files = [volumes.save_subjects(500_000)]
  for megabytes in [200, 128] {
    if built.advice(port, files, megabytes) is none {
      panic("the server listens in {megabytes} MB")
    }
  }

  server = built.start(port, files, megabytes: 256)
  expect_service(port)
  built.stop(server)
}

fn expect_service(port: net.Port) {
  batch = "MATCH v prefix \"subject 0\"\r\n" + "STATUS\r\n".repeat(5000)
  matches = List.filled_by(100_000, number => volumes.subject(number))
  expected = volumes.listing(["v"], matches) + visits.running.repeat(5000)
  tasks.limit_waits(100s, () => {
    if visit(port, batch, 0s, expected) is not :served { panic("a lone client wasn't served") }
    _ = tasks.sleep(3s)

    // They connect 20 ms apart, and all read three seconds after the last has.
    outcomes = tasks.map_index(client_count, number => {
      _ = tasks.sleep(20ms * number)
      visit(port, batch, 20ms * (client_count - number) + 3s, expected)
    })

    cut_off = outcomes.count(outcome => outcome is :cut_off)
    served = outcomes.count(outcome => outcome is :served)
    if cut_off > 0 or served < min_clients { panic("{served} were served, and {cut_off} cut off") }
  })
}

// A client that's let in sends the batch, closes its sending side, and pauses before it reads.
fn visit(port: net.Port, batch: Str, pause: Duration, expected: Str) -> Outcome {
  client = net.connect("127.0.0.1", port)
  greeting = visits.next_line(client)
  if greeting == visits.unavailable { return :refused }
  if not greeting.starts_with("220 ") { return :cut_off }
  client.add(batch)
  Net.shutdown(client)
  _ = tasks.sleep(pause)
  is_served = visits.receives(client, expected) catch _ { false }  // The connection was reset.
  if is_served { :served } else { :cut_off }
}
