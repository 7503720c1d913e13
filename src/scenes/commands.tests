// The greeting, the commands that aren't searches, and bad lines.
import server/scenarios { write_bytes }
import ./helpers {
  ask, bad_parameters, crlf, goodbye, line_too_long, no_databases, no_match, not_implemented, ok,
  running, send, unknown_command, unknown_database, with_files, with_server,
}

test "the banner offers no capabilities, and has a new message id each time" with scenarios {
  with_server(() => {
    banner = send("b", "")
    expect banner.starts_with("220 index heading lookup server <> <")
    expect banner.ends_with("@index-server>\r\n")
    expect send("c", "") != banner
  })
}

test "QUIT closes the connection, and nothing after it is answered" with scenarios {
  with_server(() => {
    reply = write_bytes("a", "QUIT\r\nHELP\r\n", 1s)
    expect reply.bytes() == goodbye
    expect reply.is_closed()
  })
}

test "SHOW DB lists a database for each file" with scenarios {
  with_server(() => {
    expect ask("SHOW DB") == crlf("""
      110 2 databases present
      vol1 "The Age of Steam, Volume I: Mines"
      vol2 "The Age of Steam, Volume II: Rails and Ships"
      .
      250 ok
      """)
  })
}

test "with no files, there are no databases" with scenarios {
  with_files([], () => { expect ask("SHOW DB") == no_databases })
}

test "SHOW INFO describes one volume, and a title can't end the text" with scenarios {
  with_files([("v.txt", "volume: v\ntitle: .\nheading: coal")], () => {
    expect ask("SHOW INFO V") == crlf("112 database information follows\n..\n1 heading\n.\n250 ok")
    for name in ["vol1", "*", "!"] { expect ask("SHOW INFO {name}") == unknown_database }
  })
}

test "SHOW STRAT lists the strategies" with scenarios {
  with_server(() => {
    expect ask("SHOW STRAT") == crlf("""
      111 3 strategies available
      exact "Match whole headings"
      prefix "Match the beginnings of headings"
      words "Match the beginnings of words, in any order"
      .
      250 ok
      """)
  })
}

test "HELP names each command, and the server describes itself" with scenarios {
  with_server(() => {
    help = ask("HELP")
    expect help.starts_with("113 help text follows\r\n") and help.ends_with("\r\n.\r\n250 ok\r\n")
    for name in ["DEFINE", "MATCH", "SHOW", "CLIENT", "STATUS", "HELP", "QUIT"] {
      expect help.contains("\r\n{name} ")
    }

    expect help.contains("subheading") and help.contains("MATCH * words ")
    expect ask("STATUS") == running
    expect ask("SHOW SERVER") == crlf("""
      114 server information follows
      Index heading lookup server, with 2 volumes
      .
      250 ok
      """)
  })
}

test "each kind of bad line has its code, and leaves the connection open" with scenarios {
  with_server(() => {
    expect ask("") == unknown_command
    expect ask("QUIT now") == bad_parameters
    expect ask("OPTION MIME") == not_implemented
    expect ask("CLIENT a test") == ok
  })
}

test "a control character is bad syntax, unless it has a backslash before it" with scenarios {
  with_server(() => {
    expect ask("DEFINE * \"steam\tengine\"") == bad_parameters
    expect ask("DEFINE * \"steam\\\tengine\"") == ask(`DEFINE * "steam engine"`)
    expect ask("DEFINE * coal\\\r.") == no_match
  })
}

test "a line that's too long gets one answer, and the next is still read" with scenarios {
  with_server(() => {
    expect ask("x".repeat(6144)) == unknown_command
    expect ask("x".repeat(6145)) == line_too_long
    expect ask("{" ".repeat(20_000)}QUIT\r\nFETCH") == "{line_too_long}{unknown_command}"
  })
}

test "a first command may look like an HTTP request" with scenarios {
  with_server(() => { expect ask("DEFINE * HTTP/1.1") == no_match })
}

test "each line of a browser's request gets its code, and the server reads on" with scenarios {
  with_server(() => {
    received = send("b", "GET / HTTP/1.1\r\nHost: x\r\n\r\nSTATUS\r\n")
    expect received.starts_with("220 ")
    expect received.cut('\n').1 == some(unknown_command.repeat(3) + running)
  })
}
