// Handles one connection: it reads each line, and sends the whole reply before it takes the next.
import codec
import net
import server/listener
import ./reply { Status }

// RFC 2229 section 2.3 has a server accept lines of this many bytes.
const max_line_size = 6144

pub const options: listener.Options = listener.Options {
  idle_timeout: 10m,  // People type at this protocol, and stop to think.
  shutdown_timeout: 4s,
  files_per_connection: 0,
}

pub fn handle_connection(edit connection: listener.Connection) {
  connection.send("{banner()}\r\n")
  loop {
    connection.mark_idle()  // A shutdown doesn't wait for a connection that is between commands.
    status: Status = match read_line(edit connection) {
      some(line) => reply.to_line(line)
      none => :line_too_long
    }

    connection.send("{status.line()}\r\n")
    if status is :closing { return }
  }
}

// The banner ends with the optional capabilities, of which there are none, and a unique message id.
fn banner() -> Text {
  "220 index heading lookup server <> <{codec.hex(Random.bytes(8))}@index-server>"
}

// Returns none for a line that's too long. All of it is dropped, so its tail isn't taken for a
// command.
fn read_line(edit connection: listener.Connection) -> List<u8>? {
  connection.read_line(max_line_size) catch :too_long {
    connection.skip_line()
    return none
  }
}

// The listener calls this whenever a connection ends, unless the client quit.
pub fn send_goodbye(socket: net.Conn, reason: listener.EndReason) {
  status: Status = match reason {
    :full => :unavailable
    :draining => :shutting_down
    :idle | :too_long | :stopped(_) | :closed | :aborted => return
  }

  _ = Net.write(socket, "{status.line()}\r\n")
}
