// Checks that a server that's short of memory suggests a limit in which it can serve.
import io
import tasks
import ./built
import ./visits

fn main() {
  port = built.port()
  entries = List.filled_by(250_000, number => {
    "heading: subject {number.zero_pad(6)}, a note on it\npages: 1, 2\n"
  })

  io.save("v.txt", "volume: v\ntitle: T\n{entries.join("")}", durable: false)
  suggested = built.advice(port, ["v.txt"], 32) else panic("the server listens in 32 MB")
  server = built.start(port, ["v.txt"], megabytes: suggested)
  replies = tasks.limit_waits(50s, () => visits.replies_when_alone(port, "STATUS\r\nQUIT\r\n"))
  if not replies.starts_with("210 running\r\n") { panic("STATUS wasn't answered") }
  built.stop(server)
}
