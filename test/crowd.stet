// Checks that the built server has the memory for every client that it lets in, even if they all
// stall at once. A simulated one has no limit on its memory.
import io
import net
import tasks
import ./built
import ./visits
import ./volumes

const megabytes = 32
const min_clients = 30  // A server can't pass by turning nearly everyone away.

// A stalled client's query stays in memory too, so this is nearly as long as a line may be.
const many_words: Text = "MATCH v words '{"0 ".repeat(3000)}'"

// Each kind of reply that grows with the files, and one that doesn't. There are enough copies of
// each to fill the sockets.
table Request | line: Str             | copies: Int {
  matches     | "MATCH v prefix ''"   | 4
  definition  | "DEFINE v everything" | 2
  words       | many_words            | 4
  subheadings | "DEFINE v outline"    | 2
  databases   | "SHOW DB"             | 4
  help        | "HELP"                | 3000
}

// What follows those requests, and so waits in the server's memory.
table Backlog | line_size: Int | line_count: Int {
  nothing     | 0              | 0
  commands    | 6000           | 2500
  long_line   | 3_000_000      | 1
}

fn main() {
  first_port = built.port()
  files = save_volumes()

  // Most of the time goes in waiting, so each kind of backlog has a server of its own.
  _ = tasks.map(
    Backlog.all,
    backlog => check_server(net.Port(Int(first_port) + Int(backlog)), files, backlog),
  )
}

fn check_server(port: net.Port, files: [Text], backlog: Backlog) {
  server = built.start(port, files, megabytes)

  var lost = List<(Request, Backlog)>()
  for request in Request.all {
    if not tasks.limit_waits(50s, () => is_crowd_served(port, batch(request, backlog))) {
      lost.push((request, backlog))
    }
  }

  if not lost.is_empty() { panic("clients lost some of their replies to {lost}") }
  built.stop(server)
}

// Returns the files' names. The first volume has many headings, one of which has many pages and
// cross-references, and another many subheadings. The others only lengthen the list of databases.
fn save_volumes() -> List<Text> {
  var text = "heading: everything\n"
  for number in 0..2000 {
    text.add("pages: {number.zero_pad(300)}\nsee: {number.zero_pad(300)}\n")
  }

  text.add("heading: outline\n")
  for number in 0..1000 {
    text.add("subheading: {number}\npages: {number.zero_pad(300)}\n")
    text.add("subsubheading: {"x".repeat(280)}\nsee: {number.zero_pad(300)}\n")
  }

  for number in 0..2000 { text.add("heading: {number.zero_pad(300)}\n") }

  var names: List<Text> = [volumes.save("v", text)]
  for number in 0..2000 {
    io.save("v{number}.txt", "volume: {number}\ntitle: {"𝄞".repeat(150)}\n", durable: false)
    names.push("v{number}.txt")
  }

  names
}

fn batch(request: Request, backlog: Backlog) -> Text {
  "{request.line}\r\n".repeat(request.copies)
    + "CLIENT {"x".repeat(backlog.line_size)}\r\n".repeat(backlog.line_count)
    + "QUIT\r\n"
}

// Fills the server, and says whether each client got all that it would have got alone.
fn is_crowd_served(port: net.Port, commands: Str) -> Bool {
  expected = visits.replies_when_alone(port, commands)
  not tasks
    .map(
      visits.fill(port, min_clients),
      client => visits.is_served_after_stalling(client, commands, expected),
    )
    .has(false)
}
