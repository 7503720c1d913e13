// These tests run the real main on a simulated network and clock, and check what a client sees.
import server/scenarios { checkpoint, send_sigterm, wait, write_bytes }

// Starts the server, and connects a client named "a", which has read the banner.
fn with_server(scenario: fn()) {
  scenarios.run(main, settings: ["--listen", "127.0.0.1:8090"], () => {
    expect send("a", "").starts_with("220 ")
    scenario()
  })
}

// Sends text on the named connection, which stays open, and returns what arrives within a second.
fn send(connection: Str, text: Str) -> Text {
  write_bytes(connection, text, 1s).bytes().utf8_lossy()
}

fn ask(command: Str) -> Text { send("a", "{command}\r\n") }

const unknown_command = "500 syntax error, command not recognized\r\n"

test "the banner offers no capabilities, and has a new message id each time" with scenarios {
  with_server(() => {
    banner = send("b", "")
    expect banner.starts_with("220 index heading lookup server <> <")
    expect banner.ends_with("@index-server>\r\n")
    expect send("c", "") != banner
  })
}

test "QUIT closes the connection, and nothing after it is answered" with scenarios {
  with_server(() => {
    reply = write_bytes("a", "QUIT\r\nHELP\r\n", 1s)
    expect reply.bytes() == "221 closing connection\r\n"
    expect reply.is_closed()
  })
}

test "a line that's too long gets one answer, and the next is still read" with scenarios {
  with_server(() => {
    expect ask("x".repeat(6144)) == unknown_command
    expect ask("x".repeat(6145)) == "500 syntax error, line too long\r\n"
    expect ask("{" ".repeat(20_000)}QUIT\r\nFETCH")
      == "500 syntax error, line too long\r\n{unknown_command}"
  })
}

test "a client may be silent for ten minutes" with scenarios {
  with_server(() => {
    wait(9m)
    expect ask("FETCH") == unknown_command
    wait(11m)
    expect write_bytes("a", "", 1s).is_closed()
  })
}

test "a shutdown tells an idle client, and doesn't wait for it" with scenarios {
  with_server(() => {
    since = checkpoint()
    send_sigterm()
    expect since.exit_codes() == [0]
    expect checkpoint().at - since.at < 1000
    expect send("a", "") == "421 server shutting down at operator request\r\n"
  })
}

test "each kind of bad line has its code, and leaves the connection open" with scenarios {
  with_server(() => {
    expect ask("") == unknown_command
    expect ask("QUIT now") == "501 syntax error, illegal parameters\r\n"
    expect ask("OPTION MIME") == "502 command not implemented\r\n"
    expect ask("CLIENT a test") == "250 ok\r\n"
  })
}
