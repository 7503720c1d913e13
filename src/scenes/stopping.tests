// What clients get from a server that's stopping.
import tasks
import server/scenarios { checkpoint, send_sigterm, wait, write_bytes }
import ./helpers { list_all, long_names, running, send, shutting_down, with_list, with_server }
import ./visits { Habits, Sequel, Visit }

test "a shutdown tells an idle client, and doesn't wait for it" with scenarios {
  with_server(() => {
    since = checkpoint()
    send_sigterm()
    expect since.exit_codes() == [0]
    expect checkpoint().at - since.at < 1000
    expect send("a", "") == shutting_down
  })
}

test "a shutdown lets a reply finish before it says 421" with scenarios {
  with_list(long_names(), whole => {
    expect write_bytes("a", "{list_all}STATUS\r\n", 0s).bytes().is_empty()
    wait(1s)
    (_, received) = tasks.all(
      () => send_sigterm(),
      () => {
        _ = tasks.sleep(500ms)
        send("a", "")
      },
    )

    expect received == "{whole}{running}{shutting_down}"
  })
}

test "a shutdown waits three seconds for a client to read, and is over in four" with scenarios {
  with_list(long_names(), whole => {
    for name in ["slow", "stalled"] {
      expect send(name, "").starts_with("220 ")
      expect write_bytes(name, list_all, 0s).bytes().is_empty()
    }

    wait(1s)
    since = checkpoint()
    (_, received) = tasks.all(
      () => send_sigterm(),
      () => {
        _ = tasks.sleep(3s)
        send("slow", "")
      },
    )

    expect received == "{whole}{shutting_down}"
    expect since.exit_codes() == [0]
    expect checkpoint().at - since.at <= 4000
    cut_off = write_bytes("stalled", "", 1s)
    expect cut_off.is_closed()
    expect cut_off.bytes().size < whole.size and whole.bytes.starts_with(cut_off.bytes())
  })
}

test "a shutdown is over in four seconds, however a stalled client left off" with scenarios {
  with_list(long_names(), _ => {
    var visit = Visit(Habits { request_count: 15, sequel: each(Sequel.all), turns: [] })
    wait(5m)
    since = checkpoint()
    send_sigterm()
    expect since.exit_codes() == [0]
    expect checkpoint().at - since.at <= 4000
    expect "{visit.owed}{shutting_down}".starts_with(visit.reader.read_rest())
  })
}
