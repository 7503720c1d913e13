// Shares out the memory that the volumes leave, since the runtime cuts off a connection that asks
// for more than there's room for.
import runtime

const mib = 1 << 20

// What's allowed for each client. A stalled one holds 100 to 200 KB.
const client_share = 384 << 10

// The most that one client may need for a moment, as for a query with thousands of words.
const client_peak = 512 << 10

// A client may send this many bytes of commands before it reads any reply, if memory allows.
const max_backlog = 16 << 20

// In bytes, the process's limit, and what it holds apart from its clients, which is mostly volumes.
pub data Memory { limit: Size, held: Size }

// Returns none if there's no limit.
pub fn measure() -> Memory? {
  Memory { limit: try runtime.read(:memory_limit), held: try runtime.read(:memory_long_lived) }
}

pub fn Memory.max_clients(self) -> Size {
  // The runtime lets a connection hold an eighth of what's free below seven eighths of the limit.
  // So besides the shares, there has to be room for one peak, and eight more to stay free.
  shares = (@limit / 8 * 7 - @held - 9 * client_peak) / client_share

  // With small volumes, the rest is kept for backlogs.
  min(max(shares, 0), @limit / mib)
}

// A backlog can take three times its size while it grows.
pub fn backlog_limit() -> Size {
  memory = measure() else return max_backlog

  // The listener stops reading backlogs when memory is short, but with large volumes that's too
  // late. So then each has to fit in its client's share.
  if memory.held > memory.limit / 2 { return client_share / 6 }

  // Otherwise memory stays under about three quarters full, where a connection may hold a 72nd.
  min(memory.limit / 256, max_backlog)
}

// Loading takes about half as much again as the volumes do, so the advice allows for that too.
pub fn Memory.shortage_message(self) -> LogLine {
  held = @held.ceil_div(mib)
  var message: LogLine =
    "memory is short: the volumes take {held} MB and the limit is {@limit / mib} MB"
  message.add(", which leaves no room for a client. Give the server more, as in ")
  message.add("STET_MEMORY={held * 3 / 2 + 8}M, and raise its container's limit if it has one")
  message
}
