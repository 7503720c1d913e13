// How long a client may be silent, or leave a reply unread.
import server/scenarios { wait, write_bytes }
import ./helpers {
  ask, goodbye, list_all, long_names, running, send, subjects, unknown_command, with_list,
  with_server,
}
import ./visits { Habits, Reader, Visit, buffer_size, list_ten }

test "a client may be silent for ten minutes" with scenarios {
  with_server(() => {
    wait(9m + 55s)
    expect ask("FETCH") == unknown_command
    wait(10m + 5s)
    expect write_bytes("a", "", 1s).is_closed()
  })
}

test "a client may leave a reply unread for ten minutes, and holds up nobody" with scenarios {
  with_list(subjects(), whole => {
    var reader = Reader(list_all)
    wait(5m)
    expect ask("STATUS") == running
    wait(4m + 55s)
    expect reader.read_rest() == whole
  })
}

test "a client may go on sending while it leaves a reply unread" with scenarios {
  with_list(subjects(), whole => {
    var reader = Reader(list_all)
    for _ in 0..90 {
      wait(1s)
      reader.socket.add("STATUS\r\n")
    }

    reader.socket.add("QUIT\r\n")
    expect reader.read_rest() == whole + running.repeat(90) + goodbye
  })
}

test "a client that reads 1 KB a second gets the whole list, and can ask again" with scenarios {
  with_list(subjects(), whole => {
    var reader = Reader(list_all)
    while reader.read(1000) { wait(1s) }
    reader.socket.add("STATUS\r\n")
    expect reader.read_rest() == whole + running
  })
}

test "a client that leaves a reply unread for over ten minutes is dropped" with scenarios {
  with_list(subjects(), whole => {
    var reader = Reader(list_all)
    wait(10m + 5s)
    cut_off = reader.read_rest()
    expect cut_off.size < whole.size and whole.starts_with(cut_off)
    expect Net.peek(reader.socket) is :broken
  })
}

test "a client that never stops for ten minutes gets every answer" (
  habits: Habits,
  keeps_sending: Bool,
) with scenarios {
  with_list(long_names(), _ => {
    var visit = Visit(habits)
    visit.pause(595, keeps_sending)
    expect visit.reader.read_rest() == visit.owed
    if habits.sequel is :nothing | :part_of_a_command {
      visit.pause(595, false)
      visit.send_command()
      expect visit.reader.read_rest() == visit.owed
    }
  })
}

test "a client that stops reading for ten minutes is dropped, whatever it did before" (
  habits: Habits,
  keeps_sending: Bool,
) with scenarios {
  with_list(long_names(), _ => {
    var visit = Visit(habits)
    had_room = visit.unread_size() <= 2 * buffer_size
    visit.pause(595, keeps_sending)
    wait(10s)

    // A write that finds the server's system full has ten minutes of its own.
    if had_room and visit.unread_size() > 2 * buffer_size { wait(9m) }
    expect Net.peek(visit.reader.socket) is :broken
    cut_off = visit.reader.read_rest()
    expect cut_off.size < visit.owed.size and visit.owed.starts_with(cut_off)
  })
}

test "sending doesn't keep a client's place while it leaves a short reply unread" with scenarios {
  with_list(long_names(), _ => {
    reader = Reader(list_ten.repeat(12))
    for _ in 0..595 {
      wait(1s)
      reader.socket.add("STATUS\r\n")
    }

    wait(10s)
    expect Net.peek(reader.socket) is :broken
  })
}

test "a client that never ends a long line is still given time to read" with scenarios {
  with_list(long_names(), _ => {
    owed = send("a", list_ten).repeat(20)
    var reader = Reader(list_ten.repeat(20) + "x".repeat(7000))
    wait(9m)
    expect reader.read(10_000)
    wait(9m)
    reader.socket.add("x")  // A socket that had been closed would answer with a reset.
    wait(1s)
    expect Net.peek(reader.socket) is not :broken
    expect reader.read_rest() == owed
  })
}
