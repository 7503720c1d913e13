// The answers that the server gives, and how each is written on the wire.

// The codes are from RFC 2229.
pub table Status  | code: Int | message: Str {
  closing         | 221       | "closing connection"
  unavailable     | 420       | "server temporarily unavailable"
  shutting_down   | 421       | "server shutting down at operator request"
  unknown_command | 500       | "syntax error, command not recognized"
  line_too_long   | 500       | "syntax error, line too long"
}

pub fn Status.line(self) -> Text { "{@code} {@message}" }
