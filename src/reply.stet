// The answers that the server gives, and how each is written on the wire.
import ./command

// The codes are from RFC 2229.
pub table Status  | code: Int | message: Str {
  closing         | 221       | "closing connection"
  ok              | 250       | "ok"
  unavailable     | 420       | "server temporarily unavailable"
  shutting_down   | 421       | "server shutting down at operator request"
  unknown_command | 500       | "syntax error, command not recognized"
  line_too_long   | 500       | "syntax error, line too long"
  bad_parameters  | 501       | "syntax error, illegal parameters"
  not_implemented | 502       | "command not implemented"
}

pub fn Status.line(self) -> Text { "{@code} {@message}" }

pub fn to_line(line: [u8]) -> Status {
  request = command.parse(line) catch e {
    return match e {
      :unknown_command => :unknown_command
      :bad_parameters => :bad_parameters
      :not_implemented => :not_implemented
    }
  }

  match request {
    :client => :ok
    :quit => :closing
  }
}
