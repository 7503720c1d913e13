// Checks the time limits on real sockets, where the server sees reading only in large steps, and
// the system soon discards what a closed socket still holds. It takes about thirteen minutes. Run
// it in an empty folder, with the built server's path in PROGRAM and a free port in PORT.
import net
import tasks
import ../test/built
import ../test/visits { goodbye, is_answered, running }
import ../test/volumes

// The server is still writing the long list when its client stalls. It has finished writing the
// short one, of which the client's system has taken only a part.
table Listing | prefix: Str | count: Int {
  long        | "s"         | 20_000
  short       | "subject 0" | 10_000
}

type Habit =
  | pauses
  | quits
  | half_closes
  | keeps_sending
  | reads_slowly
  | thinks_afterwards
  | stalls
  | quits_and_stalls
  | stalls_and_keeps_sending

fn main() {
  port = built.port()
  text = List.filled_by(Listing.long.count, number => "heading: {heading(number)}\n").join("")
  server = built.start(port, [volumes.save("vol1", text)])

  clients = Listing.all.flat_map(listing => Habit.all.map(habit => (listing, habit)))
  wrong = tasks
    .map(clients, ((listing, habit)) => {
      is_right = tasks.limit_waits(20m, () => is_treated_right(port, listing, habit)) catch _ {
        false  // The connection was reset too soon.
      }

      if is_right { "" } else { " {habit} ({listing})" }
    })
    .join("")

  if not wrong.is_empty() { panic("these clients were treated wrongly:{wrong}") }
  built.stop(server)
}

fn heading(number: Int) -> Text { "subject {number.zero_pad(5)}, a note on it" }

fn Listing.reply(self) -> Text {
  volumes.listing(["vol1"], List.filled_by(@count, number => heading(number)))
}

fn is_treated_right(port: net.Port, listing: Listing, habit: Habit) -> Bool {
  client = net.connect("127.0.0.1", port)
  _ = client.next()  // This is the banner.
  client.add("MATCH vol1 prefix '{listing.prefix}'\r\n")
  whole = listing.reply()
  match habit {
    :pauses => {
      _ = tasks.sleep(9m + 55s)
      reads(client, whole) and is_answered(client)
    }
    :quits => {
      client.add("QUIT\r\n")
      _ = tasks.sleep(9m + 55s)
      reads(client, whole + goodbye) and client.next() is none
    }
    :half_closes => {
      Net.shutdown(client)
      _ = tasks.sleep(9m + 55s)
      reads(client, whole) and client.next() is none
    }
    :keeps_sending => {
      send_each_second(client, 90)
      client.add("QUIT\r\n")
      reads(client, whole + running.repeat(90) + goodbye)
    }
    :reads_slowly => {
      for piece in whole.bytes.chunks(1000) {
        if not reads(client, piece) { return false }
        _ = tasks.sleep(1s)
      }

      is_answered(client)
    }
    :thinks_afterwards => {
      _ = tasks.sleep(3m)
      if not reads(client, whole) { return false }
      _ = tasks.sleep(9m + 55s)
      is_answered(client)
    }
    :stalls => {
      _ = tasks.sleep(10m + 5s)
      is_cut_off(client, whole)
    }
    :quits_and_stalls => {
      client.add("QUIT\r\n")
      _ = tasks.sleep(10m + 5s)
      is_cut_off(client, whole)
    }
    :stalls_and_keeps_sending => {
      send_each_second(client, 590)
      _ = tasks.sleep(15s)
      is_cut_off(client, whole)
    }
  }
}

fn send_each_second(client: net.Conn, count: Int) {
  for _ in 0..count {
    _ = tasks.sleep(1s)
    client.add("STATUS\r\n")
  }
}

// Reads no more than what's expected.
fn reads(client: net.Conn, expected: [u8]) -> Bool {
  var received = List<u8>()
  while received.size < expected.size {
    wanted = expected.size - received.size
    if Net.read(client, edit received, wanted) is not :ok(_) { return false }
  }

  received == expected
}

// Says whether the connection ends after only the start of the reply.
fn is_cut_off(client: net.Conn, whole: Str) -> Bool {
  var received = List<u8>()
  while received.size < whole.size and Net.read(client, edit received, 1 << 16) is :ok(_) {}
  received.size < whole.size and whole.bytes.starts_with(received)
}
