// Checks that a server that's short of memory suggests a limit in which it can serve.
import tasks
import ./built
import ./visits
import ./volumes

fn main() {
  port = built.port()
  files = [volumes.save_subjects(250_000)]
  suggested = built.advice(port, files, 32) else panic("the server listens in 32 MB")
  server = built.start(port, files, megabytes: suggested)
  tasks.limit_waits(50s, () => visits.expect_replies(port, "STATUS\r\n", visits.running))
  built.stop(server)
}
