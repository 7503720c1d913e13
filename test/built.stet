// Starts and stops the built server, for the scripts here and in slow/.
import exec
import net
import settings
import ./visits

pub fn port() -> net.Port { settings.port("PORT") else panic("PORT isn't set") }

// Returns once the server is listening. The last two parameters limit its memory and its files.
pub fn start(
  port: net.Port,
  files: [Text],
  megabytes: Int? = none,
  descriptors: Int? = none,
) -> exec.Child {
  server = launch(port, files, megabytes, descriptors, errors: :inherit)
  if not is_listening(server) { panic("the server didn't listen") }
  server
}

pub fn stop(server: exec.Child) {
  if exec.stop(server, :term, 10s) is not :exited(0) { panic("the server didn't stop cleanly") }
}

// Returns the limit, in MB, that the server suggests when it finds this one too small. Returns none
// if it listens.
pub fn advice(port: net.Port, files: [Text], megabytes: Int) -> Int? {
  server = launch(port, files, megabytes, descriptors: none, errors: :pipe)
  if is_listening(server) {
    stop(server)
    return none
  }

  message = visits.next_line(Exec.stream(server, :error) else panic("its errors go to a pipe"))
  if not message.contains("memory is short") { panic("the server gave another reason: {message}") }
  if exec.wait_for_end(server) is not :exited(1) { panic("the server didn't exit with 1") }
  suggestion_in(message) else panic("the server didn't say what to do: {message}")
}

fn suggestion_in(message: Str) -> Int? {
  (try message.cut_text("STET_MEMORY=").1).cut('M').0.to_int()
}

fn launch(
  port: net.Port,
  files: [Text],
  megabytes: Int?,
  descriptors: Int?,
  errors: exec.Stdio,
) -> exec.Child {
  program = Env.get("PROGRAM") else panic("PROGRAM isn't set")
  command = exec.any_program(program, ["--listen", "127.0.0.1:{port}"] + files)
  var options = exec.Start { output: :pipe, error: errors }
  if megabytes is some(size) {
    options.env.push(exec.Variable { name: "STET_MEMORY", value: "{size}M" })
  }

  if descriptors is some(count) {
    options.limits.push(exec.ResourceLimit { resource: :files, soft: count, hard: count })
  }

  :started(server) = exec.start(command, options) else panic("the server didn't start")
  server
}

// The server prints a line once it's listening.
fn is_listening(server: exec.Child) -> Bool { Exec.stream(server, :output)?.next() is not none }
