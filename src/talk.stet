// Handles one connection: it reads each line, and sends the whole reply before it takes the next.
import codec
import net
import server/listener
import ./command
import ./delivery { Delivery, patience }
import ./library { Library }
import ./reply { Reply, Status }
import ./room
import ./wire

// RFC 2229 section 2.3 has a server accept lines of this many bytes.
const max_line_size = 6144

// room.stet adds the options that have to do with memory.
pub const options: listener.Options = listener.Options {
  idle_timeout: patience,
  write_timeout: patience,
  shutdown_timeout: 4s,
  files_per_connection: 0,

  // Without this, a client that begins with `DEFINE * HTTP/1.1` is taken for a browser and cut off.
  // A web page can then send commands too, but none changes anything, and no reply is HTTP.
  http: true,
}

pub fn handle_connection(edit connection: listener.Connection, books: Library) {
  // A client that has quit, or has no more to send, is still given time to read.
  claim if succeeds or fails :closed or fails :idle { Delivery.finish returned _ }

  // Otherwise it ends as its conversation does, and nothing more is sent.
  claim converse.calls.size == 1
  claim before converse(_, _, source) { identical(source, books) and Delivery.finish never called }
  claim if succeeds { converse never failed }
  claim if fails { converse failed or Delivery.finish failed }
  claim never uses network.io except [converse, Delivery.finish]

  var replies = Delivery()
  converse(edit connection, edit replies, books) catch reason {
    if reason is :closed | :idle { replies.finish(connection.socket) }
    fail reason
  }

  replies.finish(connection.socket)
}

fn converse(edit connection: listener.Connection, edit replies: Delivery, books: Library) {
  // Each line gets one reply, before the next is read.
  claim before read_line(_) { send_reply.calls.size == read_line.calls.size }
  claim before send_reply(_, _, _) { send_reply.calls.size + 1 == read_line.calls.size }

  // That reply is the right one for that line.
  claim before send_reply(_, sent, source) {
    identical(source, books) and last read_line(_) returned received and match received {
      some(line) => sent.answers_line(line, books)
      none => sent is :status(:line_too_long)
    }
  }

  // Unless the connection fails, it ends only once a QUIT has been answered.
  claim if succeeds {
    send_reply.calls.size == read_line.calls.size and send_reply never failed
  }

  claim if succeeds {
    last read_line(_) returned some(line) and command.parse(line) returns :quit
  }

  // It fails only if a read, a write or a wait has, so no command can make it hang up that way.
  claim if fails {
    read_line failed or send failed or Delivery.wait_for_line failed
  }

  // Nothing else is sent, apart from the banner.
  claim never uses network.io except [greet, read_line, send_reply, Delivery.wait_for_line]
  claim before greet(_) { greet never called and read_line never called }

  greet(edit connection)
  connection.mark_idle()  // A shutdown doesn't wait for a connection that is between commands.
  loop {
    answer: Reply = match read_line(edit connection) {
      some(line) => reply.to_line(line, books)
      none => :status(:line_too_long)
    }

    send_reply(edit connection, answer, books)
    if answer is :status(:closing) { return }
    connection.mark_idle()
    replies.wait_for_line(edit connection, max_line_size)
  }
}

fn greet(edit connection: listener.Connection) { send(edit connection, "{banner()}\r\n") }

fn send_reply(edit connection: listener.Connection, answer: Reply, books: Library) {
  proved require answer.is_within(books)

  claim before wire.write(written, source, _) {
    identical(written, answer) and identical(source, books)
  }

  claim if succeeds { wire.write.calls.size == 1 and wire.write never failed }

  _ = wire.write(answer, books, piece => send(edit connection, piece))
}

// A plain `send` stops reading while it waits, so the server and a client that's still writing a
// large batch would each wait for the other.
fn send(edit connection: listener.Connection, text: Str) {
  claim if fails { listener.Connection.send_while_reading failed }

  connection.send_while_reading(text, room.backlog_limit())
}

// The banner ends with the optional capabilities, of which there are none, and a unique message id.
fn banner() -> Text {
  "220 index heading lookup server <> <{codec.hex(Random.bytes(8))}@index-server>"
}

// Returns none for a line that's too long. All of it is dropped, so its tail isn't taken for a
// command.
fn read_line(edit connection: listener.Connection) -> List<u8>? {
  // It takes one line from the connection and no more, and returns that line as it came.
  claim listener.Connection.read_line.calls.size == 1
  claim if succeeds and result is some(line) {
    connection.consumed
      == old connection.consumed + line + listener.line_ending(connection.had_crlf)
  }

  claim if succeeds and result is none {
    listener.Connection.read_line failed :too_long and listener.Connection.skip_line.calls.size == 1
  }

  // A line that's too long doesn't end the connection.
  claim if fails {
    listener.Connection.skip_line failed
      or any listener.Connection.read_line(_, _) failed reason { reason is not :too_long }
  }

  connection.read_line(max_line_size) catch :too_long {
    connection.skip_line()
    return none
  }
}

// The listener calls this whenever a connection ends, unless the client quit.
pub fn send_goodbye(socket: net.Conn, reason: listener.EndReason) {
  status: Status = match reason {
    :full => :unavailable
    :draining => :shutting_down
    :idle | :too_long | :stopped(_) | :closed | :aborted => return
  }

  _ = Net.write(socket, "{status.line()}\r\n")
}
