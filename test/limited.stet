// Runs the built server with a limit on its memory.
import exec
import net
import ./visits

// Serves v.txt. Returns none if the server says that memory is short, and exits without listening.
pub fn start(port: net.Port, megabytes: Int) -> exec.Child? {
  program = Env.get("PROGRAM") else panic("PROGRAM isn't set")
  command = exec.any_program(program, ["--listen", "127.0.0.1:{port}", "v.txt"])
  limit = exec.Variable { name: "STET_MEMORY", value: "{megabytes}M" }
  :started(server) = exec.start(command, exec.Start { output: :pipe, error: :pipe, env: [limit] })
    else panic("the server didn't start")
  if Exec.stream(server, :output)?.next() is not none { return server }

  message = visits.next_line(Exec.stream(server, :error) else panic("its errors go to a pipe"))
  if not (message.contains("memory is short") and message.contains("STET_MEMORY")) {
    panic("the server didn't say why it stopped, or what to do: {message}")
  }

  if exec.wait_for_end(server) is not :exited(1) { panic("the server didn't exit with 1") }
  none
}

pub fn stop(server: exec.Child) {
  if exec.stop(server, :term, 10s) is not :exited(0) { panic("the server didn't stop cleanly") }
}
