// The memory rule: how many clients are let in, and how much each may send before it reads.
//
// It follows from the runtime's own rule, which cuts off a connection that asks for too much. The
// runtime keeps an eighth of the limit to itself, and always lets a connection take a ninth of what
// is free in the rest. room.tests checks this module against that rule.
import runtime
import server/config
import server/listener

const mib = 1 << 20

// What's allowed for each client. A stalled one holds 100 to 200 KB.
const client_share = 384 << 10

// The most that one client may need for a moment, as for a query with thousands of words. Only one
// client computes at a time.
const client_peak = 512 << 10

// A peak may take only a ninth of what's free, so this much has to stay free beside the shares.
const peak_reserve = 9 * client_peak

// Even with small volumes, there's only one client for each this much of the limit. What their
// shares leave is kept for backlogs.
const limit_per_client = mib

// The listener counts this much for each client that pauses inside a command, and drops some if
// that comes to a 32nd of the limit while memory is short. So it's just what such a client holds,
// and not its share.
const paused_client_size = 20 << 10

// A backlog is the commands that a client has sent while it isn't reading its replies.
const max_backlog = 16 << 20

// A backlog takes up to this many times its size while it grows.
const backlog_growth = 3

// A backlog that fits in half of its client's share, which leaves the other half for a reply.
const small_backlog = client_share / 2 / backlog_growth

// The listener stops reading backlogs at about three quarters of the limit. An eighth of the limit
// is then free, apart from the runtime's, and a connection may take a ninth of that, or a 72nd of
// the limit. A backlog of a 256th grows to three 256ths, about an 85th, which is less.
const backlogs_per_limit = 256

// In bytes, the process's limit, and what it holds apart from its clients, which is mostly volumes.
type Memory { limit: Size, held: Size }

// Returns none if there's no limit.
fn measure() -> Memory? {
  Memory { limit: try runtime.read(:memory_limit), held: try runtime.read(:memory_long_lived) }
}

// What's left for clients, once the volumes and the runtime's eighth are taken out.
fn Memory.free(self) -> Int {
  eighth = @limit / 8
  7 * eighth - @held
}

fn Memory.max_clients(self) -> Size {
  shares = (@free() - peak_reserve) / client_share
  min(max(shares, 0), @limit / limit_per_client)
}

fn Memory.backlog_limit(self) -> Size {
  // With large volumes, the listener would stop reading backlogs too late.
  if @held > @limit / 2 { small_backlog } else { min(@limit / backlogs_per_limit, max_backlog) }
}

// Returns how many bytes of commands a client may send before it reads any reply.
pub fn backlog_limit() -> Size {
  memory = measure() else return max_backlog
  memory.backlog_limit()
}

// Has the listener let in no more clients than the loaded volumes leave memory for. It fails if
// there's no room for even one.
pub fn limit_clients(edit options: listener.Options) {
  options.memory_per_connection = paused_client_size
  memory = measure() else return
  count = memory.max_clients()
  if count == 0 { fail config.exit_error(1, memory.shortage_message()) }

  // The listener keeps its own limit if that's lower, as it is with few file descriptors.
  if count <= options.effective_max_connections() { options.max_connections = count }
}

// Loading takes about half as much again as the volumes do, so the advice allows for that, and
// for the reserve and a few clients.
fn Memory.shortage_message(self) -> LogLine {
  held = @held.ceil_div(mib)
  to_load = held * 3 / 2
  for_clients = 8
  var message: LogLine =
    "memory is short: the volumes take {held} MB and the limit is {@limit / mib} MB"
  message.add(", which leaves no room for a client. Give the server more, as in ")
  message.add("STET_MEMORY={to_load + for_clients}M, and raise its container's limit if it has one")
  message
}
