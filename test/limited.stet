// Runs the built server with a limit on its memory.
import exec
import net
import ./visits

// Serves v.txt. Returns none if the server says that memory is short, and exits without listening.
pub fn start(port: net.Port, megabytes: Int) -> exec.Child? {
  match take attempt(port, megabytes) {
    :listening(server) => server
    :short_of_memory(_) => none
  }
}

pub type Attempt = listening(exec.Child) | short_of_memory(suggested_megabytes: Int)

pub fn attempt(port: net.Port, megabytes: Int) -> Attempt {
  program = Env.get("PROGRAM") else panic("PROGRAM isn't set")
  command = exec.any_program(program, ["--listen", "127.0.0.1:{port}", "v.txt"])
  limit = exec.Variable { name: "STET_MEMORY", value: "{megabytes}M" }
  :started(server) = exec.start(command, exec.Start { output: :pipe, error: :pipe, env: [limit] })
    else panic("the server didn't start")
  if Exec.stream(server, :output)?.next() is not none { return :listening(server) }

  message = visits.next_line(Exec.stream(server, :error) else panic("its errors go to a pipe"))
  if not message.contains("memory is short") { panic("the server gave another reason: {message}") }
  suggested = suggestion_in(message) else panic("the server didn't say what to do: {message}")
  if exec.wait_for_end(server) is not :exited(1) { panic("the server didn't exit with 1") }
  :short_of_memory(suggested)
}

fn suggestion_in(message: Str) -> Int? {
  (try message.cut_text("STET_MEMORY=").1).cut('M').0.to_int()
}

pub fn stop(server: exec.Child) {
  if exec.stop(server, :term, 10s) is not :exited(0) { panic("the server didn't stop cleanly") }
}
