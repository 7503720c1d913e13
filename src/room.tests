import serving

type Megabytes = Int where 16 <= it <= 1 << 20  // The runtime accepts no smaller limit.

test "by the runtime's own rule, each client may reach its peak while the others hold their shares" (
  megabytes: Megabytes,
) {
  limit = megabytes * mib
  for thousandths in 0..=1500 {
    held = limit * thousandths / 1000
    count = Memory { limit, held }.max_clients()
    expect count == 0 or serving.may_hold(held + (count - 1) * client_share, limit) >= client_peak
  }
}

test "small volumes leave room for one client for each MiB of the limit" (megabytes: Megabytes) {
  limit = megabytes * mib
  expect Memory { limit, held: each(0, limit / 8) }.max_clients() == megabytes
}

test "larger ones leave room for fewer, or for none" {
  expect [512, 256, 219, 218, 128].map(each => {
    Memory { limit: each * mib, held: 186 * mib }.max_clients()
  }) == [512, 89, 3, 0, 0]
}

test "by that rule too, a backlog may grow whole until the listener stops reading it" (
  megabytes: Megabytes,
) {
  limit = megabytes * mib
  backlog = Memory { limit, held: each(0, limit / 2) }.backlog_limit()
  expect backlog * backlog_growth <= serving.may_hold(limit / 4 * 3, limit)
}

test "a backlog is a 256th of the limit up to 16 MiB, or 64 KiB beside large volumes" {
  expect [(256, 128), (4096, 0), (8192, 0), (256, 129)].map(((limit, held)) => {
    Memory { limit: limit * mib, held: held * mib }.backlog_limit()
  }) == [mib, 16 * mib, 16 * mib, 64 << 10]
}
