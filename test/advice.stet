// Checks that a server that's short of memory suggests a limit in which it can serve.
import io
import settings
import tasks
import ./limited
import ./visits

fn main() {
  port = settings.port("PORT") else panic("PORT isn't set")
  entries = List.filled_by(250_000, number => {
    "heading: subject {number.zero_pad(6)}, a note on it\npages: 1, 2\n"
  })

  io.save("v.txt", "volume: v\ntitle: T\n{entries.join("")}", durable: false)
  :short_of_memory(suggested) = limited.attempt(port, 32) else panic("the server listens in 32 MB")
  server = limited.start(port, suggested) else panic("the suggested {suggested} MB is too little")
  replies = tasks.limit_waits(50s, () => visits.replies_when_alone(port, "STATUS\r\nQUIT\r\n"))
  if not replies.starts_with("210 running\r\n") { panic("STATUS wasn't answered") }
  limited.stop(server)
}
