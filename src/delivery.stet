// A write is over once this machine's system has the bytes, and it can hold a few hundred KB for a
// client that isn't reading. The listener's time limits don't wait for those, and the system soon
// discards them once the socket is closed. So this module does the waiting.
import net
import tasks
import server/listener

// How long a client may keep the server waiting, either for a command or to read on.
pub const patience = 10m

// Nothing tells a task that the client has taken some bytes, so it has to look now and then.
const check_interval = 1s

// How much of a connection's replies the client's system had taken at the last look.
pub type Delivery {
  checked_at: MonotonicTime,
  taken: Int = 0,
  stalled_since: MonotonicTime? = none,  // This is none if it had taken them all.
}

pub fn Delivery.new() -> Delivery { Delivery { checked_at: Clock.monotonic() } }

// Waits until there's a line to read, or else until the client has every reply. Only then does its
// silence begin to count.
pub fn Delivery.wait_for_line(edit self, edit connection: listener.Connection, max_line_size: Int) {
  // It takes no input, and sends nothing of its own.
  claim connection.consumed == old connection.consumed
  claim never uses network.io except [
    listener.Connection.wait_for_more_input_or,
    Net.unacked_bytes,
    Net.bytes_written,
  ]

  claim if fails {
    listener.Connection.wait_for_more_input_or failed or Delivery.is_complete failed
  }

  connection.read_timeout = forever  // Nor does silence count in the middle of a line.
  while not connection.buffered().has('\n') and connection.buffered_size() <= max_line_size {
    is_due = Clock.monotonic() - @checked_at >= check_interval
    if is_due and @is_complete(connection.socket) { break }
    _ = connection.wait_for_more_input_or(tasks.Notify.new(), check_interval, () => false)
  }

  connection.read_timeout = none
}

// Tells the client that there are no more replies, and waits until it has them all, or has gone. A
// server that's stopping leaves that to the listener, which knows how much time is left.
pub fn Delivery.finish(edit self, socket: net.Conn) {
  claim never uses network.io except [
    Net.shutdown,
    Net.peek,
    Net.read_some,
    Net.unacked_bytes,
    Net.bytes_written,
  ]

  Net.shutdown(socket)
  var pause = 1ms, ignored = List<u8>()  // The pauses begin short, to free a client's place soon.
  while not (listener.is_draining() or Net.peek(socket) is :broken or @is_complete(socket)) {
    // A client may have more to send before it reads.
    ignored.clear()
    if Net.read_some(socket, edit ignored, 64 << 10) is :ok(size) and size > 0 { pause = 1ms }
    if tasks.sleep(pause) is not :woke { return }
    pause = min(pause * 2, check_interval)
  }
}

// Says whether the client has every reply. It fails if the client has stalled for too long.
fn Delivery.is_complete(edit self, socket: net.Conn) -> Bool {
  // It never gives up on a client that has taken more since the last look, or before ten minutes.
  claim if fails {
    @taken == old @taken and old @stalled_since is some(since) and @checked_at - since >= 10m
  }

  @checked_at = Clock.monotonic()
  waiting = Net.unacked_bytes(socket)
  taken = Net.bytes_written(socket) - waiting
  if waiting == 0 {
    @stalled_since = none
  } else if taken == @taken and @stalled_since is some(since) {
    if @checked_at - since >= patience { fail listener.EndReason.aborted }
  } else {
    @stalled_since = @checked_at
  }

  @taken = taken
  waiting == 0
}
