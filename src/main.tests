// These tests run the real main on a simulated network and clock, and check what a client sees.
import net
import tasks
import server/scenarios { checkpoint, close, run_command, send_sigterm, wait, write_bytes }
import ./model

const vol1: [u8] = embed "../sample/vol1.txt"
const vol2: [u8] = embed "../sample/vol2.txt"

// Starts the server on these files, and connects a client named "a", which has read the banner.
fn with_files(files: [(Str, [u8])], scenario: fn()) {
  var arguments: List<Str> = ["--listen", "127.0.0.1:8090"]
  for (name, _) in files { arguments.push(name) }
  scenarios.run(main, settings: arguments, files: files, () => {
    expect send("a", "").starts_with("220 ")
    scenario()
  })
}

fn with_server(scenario: fn()) {
  with_files([("vol1.txt", vol1), ("vol2.txt", vol2)], scenario)
}

// The file of a volume. Each heading may go on with more lines, such as its subheadings.
fn file_of(name: Str, headings: [Text]) -> Text {
  "volume: {name}\ntitle: T\nheading: {headings.join("\nheading: ")}"
}

// Serves one volume, v.
fn with_headings(headings: [Text], scenario: fn()) {
  with_files([("v.txt", file_of("v", headings))], scenario)
}

// Serves those headings, which are in filing order, and gives the scenario the list of them all.
fn with_list(headings: [Text], scenario: fn(Str)) {
  with_headings(headings, () => scenario(listing_in("v", headings)))
}

const list_all = "MATCH v prefix ''\r\n"

// A list of these is several times what a connection holds.
fn long_names() -> List<Text> {
  List.filled_by(1000, number => "{number.zero_pad(3)}{"x".repeat(297)}")
}

// A list of these takes over twelve minutes to read at 1 KB a second.
fn subjects() -> List<Text> {
  List.filled_by(22_000, number => "subject {number.zero_pad(5)}, a note on it")
}

// The reply that has these lines as its matches.
fn listing(lines: [Text]) -> Text {
  crlf("152 {lines.size} matches found\n{lines.join("\n")}\n.\n250 ok")
}

// The reply that lists some names from one volume.
fn listing_in(volume: Str, names: [Text]) -> Text {
  listing(names.map(name => "{volume} \"{name}\""))
}

// The reply that has these definitions from v. Each is a full name, and then any other lines.
fn definitions(texts: [Text]) -> Text {
  each_one = texts.map(text => "151 \"{text.cut('\n').0}\" v \"T\"\n{text}\n.\n")
  crlf("150 {texts.size} definitions retrieved\n{each_one.join("")}250 ok")
}

// Sends text on the named connection, which stays open, and returns what arrives within a second.
fn send(connection: Str, text: Str) -> Text {
  write_bytes(connection, text, 1s).bytes().utf8_lossy()
}

fn ask(command: Str) -> Text { send("a", "{command}\r\n") }

// Ends each line as the protocol does.
fn crlf(text: Str) -> Text { "{text}\n".replace("\n", "\r\n") }

const running = "210 running\r\n"
const goodbye = "221 closing connection\r\n"
const ok = "250 ok\r\n"
const shutting_down = "421 server shutting down at operator request\r\n"
const unknown_command = "500 syntax error, command not recognized\r\n"
const line_too_long = "500 syntax error, line too long\r\n"
const bad_parameters = "501 syntax error, illegal parameters\r\n"
const not_implemented = "502 command not implemented\r\n"
const unknown_database = "550 invalid database, use SHOW DB for a list\r\n"
const unknown_strategy = "551 invalid strategy, use SHOW STRAT for a list\r\n"
const no_match = "552 no match\r\n"
const no_databases = "554 no databases present\r\n"

test "the banner offers no capabilities, and has a new message id each time" with scenarios {
  with_server(() => {
    banner = send("b", "")
    expect banner.starts_with("220 index heading lookup server <> <")
    expect banner.ends_with("@index-server>\r\n")
    expect send("c", "") != banner
  })
}

test "QUIT closes the connection, and nothing after it is answered" with scenarios {
  with_server(() => {
    reply = write_bytes("a", "QUIT\r\nHELP\r\n", 1s)
    expect reply.bytes() == goodbye
    expect reply.is_closed()
  })
}

test "a line that's too long gets one answer, and the next is still read" with scenarios {
  with_server(() => {
    expect ask("x".repeat(6144)) == unknown_command
    expect ask("x".repeat(6145)) == line_too_long
    expect ask("{" ".repeat(20_000)}QUIT\r\nFETCH") == "{line_too_long}{unknown_command}"
  })
}

test "a client may be silent for ten minutes" with scenarios {
  with_server(() => {
    wait(9m + 55s)
    expect ask("FETCH") == unknown_command
    wait(10m + 5s)
    expect write_bytes("a", "", 1s).is_closed()
  })
}

// A client that reads only as much as it's told to.
type Reader { socket: net.Conn, received: List<u8> = [] }

// Connects, reads the banner, and sends these commands.
fn Reader.new(commands: Str) -> Reader {
  socket = net.connect("127.0.0.1", scenarios.port)
  expect socket.next() is some(banner) and banner.ends_with("\r\n")
  socket.add(commands)
  Reader { socket }
}

// Returns false if the connection ends before it has given this many bytes.
fn Reader.read(edit self, size: Int) -> Bool {
  end = @received.size + size
  while @received.size < end {
    wanted = end - @received.size
    if tasks.limit_waits(1s, () => Net.read(@socket, edit @received, wanted)) is not :ok(_) {
      return false
    }
  }

  true
}

// Reads on for as long as anything arrives, and returns all that has.
fn Reader.read_rest(edit self) -> Text {
  while @read(1 << 20) {}
  @received.utf8_lossy()
}

test "a client may leave a reply unread for ten minutes, and holds up nobody" with scenarios {
  with_list(subjects(), whole => {
    var reader = Reader(list_all)
    wait(5m)
    expect ask("STATUS") == running
    wait(4m + 55s)
    expect reader.read_rest() == whole
  })
}

test "a client may go on sending while it leaves a reply unread" with scenarios {
  with_list(subjects(), whole => {
    var reader = Reader(list_all)
    for _ in 0..90 {
      wait(1s)
      reader.socket.add("STATUS\r\n")
    }

    reader.socket.add("QUIT\r\n")
    expect reader.read_rest() == whole + running.repeat(90) + goodbye
  })
}

test "a client that reads 1 KB a second gets the whole list, and can ask again" with scenarios {
  with_list(subjects(), whole => {
    var reader = Reader(list_all)
    while reader.read(1000) { wait(1s) }
    reader.socket.add("STATUS\r\n")
    expect reader.read_rest() == whole + running
  })
}

test "a client that leaves a reply unread for over ten minutes is dropped" with scenarios {
  with_list(subjects(), whole => {
    var reader = Reader(list_all)
    wait(10m + 5s)
    cut_off = reader.read_rest()
    expect cut_off.size < whole.size and whole.starts_with(cut_off)
    expect Net.peek(reader.socket) is :broken
  })
}

// The simulated client's system takes this much without being asked, and the server's holds as much
// again. Once the client's has all of a reply, the server can't see whether it's being read.
const buffer_size = 32 << 10

// What a client sends after its requests, and before it reads anything.
type Sequel = nothing | part_of_a_command | quit | half_close

table Pause | seconds: Int {
  brief     | 1
  medium    | 200
  longest   | 595
}

// A client pauses, perhaps sending a command each minute, and then reads a little at 1 KB a second.
data Turn { pause: Pause, keeps_sending: Bool, kilobytes: Kilobytes }
type Turns = List<Turn> where it.size <= 4

// The listener doesn't count a read of a KB or two, which no real socket would show it.
type Kilobytes = Int where 10 <= it <= 20

// With this many requests, the replies may all have been written before the client reads, or not.
type RequestCount = Int where 11 <= it <= 50

data Habits { request_count: RequestCount, sequel: Sequel, turns: Turns }

// A client with those habits, and the replies that it's owed so far.
type Visit { reader: Reader, sequel: Sequel, short_list: Text, owed: Text }

// Its reply has 3 KB.
const list_ten = "MATCH v prefix 00\r\n"

// Has a client take its turns, which leave more unread than its system holds.
fn Visit.new(habits: Habits) -> Visit {
  short_list = send("a", list_ten)
  var visit = Visit {
    reader: Reader(list_ten.repeat(habits.request_count)),
    sequel: habits.sequel,
    short_list,
    owed: short_list.repeat(habits.request_count),
  }

  match habits.sequel {
    :nothing => {}
    :part_of_a_command => visit.reader.socket.add("STA")
    :quit => {
      visit.reader.socket.add("QUIT\r\n")
      visit.owed.add(goodbye)
    }
    :half_close => Net.shutdown(visit.reader.socket)
  }

  for turn in habits.turns {
    if visit.unread_size() - turn.kilobytes * 1000 <= buffer_size { break }
    visit.pause(turn.pause.seconds, turn.keeps_sending)
    for _ in 0..turn.kilobytes {
      wait(1s)
      expect visit.reader.read(1000)
    }
  }

  visit
}

fn Visit.unread_size(self) -> Int { @owed.size - @reader.received.size }

fn Visit.pause(edit self, seconds: Int, keeps_sending: Bool) {
  for _ in 0..seconds / 60 {
    wait(1m)
    if keeps_sending { @send_command() }
  }

  wait(Duration.from_seconds(seconds % 60))
}

fn Visit.send_command(edit self) {
  match @sequel {
    :nothing => {
      @reader.socket.add(list_ten)
      @owed.add(@short_list)
    }
    :part_of_a_command => {
      @reader.socket.add("TUS\r\nSTA")
      @owed.add(running)
    }
    :quit => @reader.socket.add("STATUS\r\n")
    :half_close => {}
  }
}

test "a client that never stops for ten minutes gets every answer" (
  habits: Habits,
  keeps_sending: Bool,
) with scenarios {
  with_list(long_names(), _ => {
    var visit = Visit(habits)
    visit.pause(595, keeps_sending)
    expect visit.reader.read_rest() == visit.owed
    if habits.sequel is :nothing | :part_of_a_command {
      visit.pause(595, false)
      visit.send_command()
      expect visit.reader.read_rest() == visit.owed
    }
  })
}

test "a client that stops reading for ten minutes is dropped, whatever it did before" (
  habits: Habits,
  keeps_sending: Bool,
) with scenarios {
  with_list(long_names(), _ => {
    var visit = Visit(habits)
    had_room = visit.unread_size() <= 2 * buffer_size
    visit.pause(595, keeps_sending)
    wait(10s)

    // A write that finds the server's system full has ten minutes of its own.
    if had_room and visit.unread_size() > 2 * buffer_size { wait(9m) }
    expect Net.peek(visit.reader.socket) is :broken
    cut_off = visit.reader.read_rest()
    expect cut_off.size < visit.owed.size and visit.owed.starts_with(cut_off)
  })
}

test "sending doesn't keep a client's place while it leaves a short reply unread" with scenarios {
  with_list(long_names(), _ => {
    reader = Reader(list_ten.repeat(12))
    for _ in 0..595 {
      wait(1s)
      reader.socket.add("STATUS\r\n")
    }

    wait(10s)
    expect Net.peek(reader.socket) is :broken
  })
}

test "a client that never ends a long line is still given time to read" with scenarios {
  with_list(long_names(), _ => {
    owed = send("a", list_ten).repeat(20)
    var reader = Reader(list_ten.repeat(20) + "x".repeat(7000))
    wait(9m)
    expect reader.read(10_000)
    wait(9m)
    reader.socket.add("x")  // A socket that had been closed would answer with a reset.
    wait(1s)
    expect Net.peek(reader.socket) is not :broken
    expect reader.read_rest() == owed
  })
}

test "a shutdown tells an idle client, and doesn't wait for it" with scenarios {
  with_server(() => {
    since = checkpoint()
    send_sigterm()
    expect since.exit_codes() == [0]
    expect checkpoint().at - since.at < 1000
    expect send("a", "") == shutting_down
  })
}

test "a shutdown lets a reply finish before it says 421" with scenarios {
  with_list(long_names(), whole => {
    expect write_bytes("a", "{list_all}STATUS\r\n", 0s).bytes().is_empty()
    wait(1s)
    (_, received) = tasks.all(
      () => send_sigterm(),
      () => {
        _ = tasks.sleep(500ms)
        send("a", "")
      },
    )

    expect received == "{whole}{running}{shutting_down}"
  })
}

test "a shutdown waits three seconds for a client to read, and is over in four" with scenarios {
  with_list(long_names(), whole => {
    for name in ["slow", "stalled"] {
      expect send(name, "").starts_with("220 ")
      expect write_bytes(name, list_all, 0s).bytes().is_empty()
    }

    wait(1s)
    since = checkpoint()
    (_, received) = tasks.all(
      () => send_sigterm(),
      () => {
        _ = tasks.sleep(3s)
        send("slow", "")
      },
    )

    expect received == "{whole}{shutting_down}"
    expect since.exit_codes() == [0]
    expect checkpoint().at - since.at <= 4000
    cut_off = write_bytes("stalled", "", 1s)
    expect cut_off.is_closed()
    expect cut_off.bytes().size < whole.size and whole.bytes.starts_with(cut_off.bytes())
  })
}

test "a shutdown is over in four seconds, however a stalled client left off" with scenarios {
  with_list(long_names(), _ => {
    var visit = Visit(Habits { request_count: 15, sequel: each(Sequel.all), turns: [] })
    wait(5m)
    since = checkpoint()
    send_sigterm()
    expect since.exit_codes() == [0]
    expect checkpoint().at - since.at <= 4000
    expect "{visit.owed}{shutting_down}".starts_with(visit.reader.read_rest())
  })
}

test "each kind of bad line has its code, and leaves the connection open" with scenarios {
  with_server(() => {
    expect ask("") == unknown_command
    expect ask("QUIT now") == bad_parameters
    expect ask("OPTION MIME") == not_implemented
    expect ask("CLIENT a test") == ok
  })
}

test "a control character is bad syntax, unless it has a backslash before it" with scenarios {
  with_server(() => {
    expect ask("DEFINE * \"steam\tengine\"") == bad_parameters
    expect ask("DEFINE * \"steam\\\tengine\"") == ask(`DEFINE * "steam engine"`)
    expect ask("DEFINE * coal\\\r.") == no_match
  })
}

test "SHOW DB lists a database for each file" with scenarios {
  with_server(() => {
    expect ask("SHOW DB") == crlf("""
      110 2 databases present
      vol1 "The Age of Steam, Volume I: Mines"
      vol2 "The Age of Steam, Volume II: Rails and Ships"
      .
      250 ok
      """)
  })
}

test "with no files, there are no databases" with scenarios {
  with_files([], () => { expect ask("SHOW DB") == no_databases })
}

test "SHOW INFO describes one volume, and a title can't end the text" with scenarios {
  with_files([("v.txt", "volume: v\ntitle: .\nheading: coal")], () => {
    expect ask("SHOW INFO V") == crlf("112 database information follows\n..\n1 heading\n.\n250 ok")
    for name in ["vol1", "*", "!"] { expect ask("SHOW INFO {name}") == unknown_database }
  })
}

test "the server doesn't start unless every file is good" with scenarios {
  files: List<(Str, [u8])> = [("vol1.txt", vol1), ("bad.txt", "volume: v\ntitle: T\npages: 1")]
  scenarios.run(main, autostart: false, files: files, () => {
    for (second, message) in [
      ("bad.txt", "bad.txt, line 3: there's no heading: above this line"),
      ("vol1.txt", "vol1.txt: an earlier file has a volume of the same name"),
      ("missing.txt", "missing.txt"),
    ] {
      ended = run_command("--listen 127.0.0.1:8090 vol1.txt {second}")
      expect ended.exit_code == 1 and ended.stdout == ""
      expect ended.stderr.contains(message)
    }
  })
}

test "the server exits with 2 for a bad option, and with 1 if it can't listen" with scenarios {
  with_server(() => {
    for arguments in [
      "vol1.txt",
      "--listen",
      "--listen nowhere",
      "--listen 127.0.0.1:8091 --fast",
    ] {
      expect run_command(arguments).exit_code == 2
    }

    second = run_command("--listen 127.0.0.1:8090 vol1.txt")
    expect second.exit_code == 1 and second.stdout == ""
  })
}

const steam_engine_in_vol1 = """
  151 "steam engine" vol1 "The Age of Steam, Volume I: Mines"
  steam engine
    Pages: 25-40, 77, 102-118
    See also: \{Boulton, Matthew}
    See also: \{Watt, James}
  .
  """

const steam_engine_in_vol2 = """
  151 "steam engine" vol2 "The Age of Steam, Volume II: Rails and Ships"
  steam engine
    Pages: 5-12, 190
    See also: \{steamships}
  .
  """

test "DEFINE gives a heading's pages and cross-references from the chosen volumes" with scenarios {
  with_server(() => {
    expect ask(`DEFINE * "steam engine"`)
      == crlf("150 2 definitions retrieved\n{steam_engine_in_vol1}\n{steam_engine_in_vol2}\n250 ok")
    expect ask(`DEFINE ! 'steam engine'`)
      == crlf("150 1 definitions retrieved\n{steam_engine_in_vol1}\n250 ok")
    expect ask(`DEFINE vol2 Steam\ Engine`)
      == crlf("150 1 definitions retrieved\n{steam_engine_in_vol2}\n250 ok")
    expect ask("DEFINE ! steamships").contains(`151 "steamships" vol2 `)
    expect ask("DEFINE vol1 engines")
      .ends_with(crlf("\nengines\n  See: \{steam engine}\n.\n250 ok"))
  })
}

test "a cross-reference that has a brace is shown as it's written, with no link" with scenarios {
  brackets: List<Text> = [
    "brackets",
    "pages: 4",
    `see: x} and {y`,
    `see also: closing brace (})`,
    "see also: commas",
  ]
  with_headings(
    [brackets.join("\n"), "sets\nsee: \{a, b} notation", "closing brace (})\npages: 9"],
    () => {
      expect ask("DEFINE v brackets") == definitions([
        """
          brackets
            Pages: 4
            See: x} and \{y
            See also: closing brace (})
            See also: \{commas}
          """,
      ])
      expect ask("DEFINE v sets") == definitions(["sets\n  See: \{a, b} notation"])
      expect ask(`DEFINE v "closing brace (})"`) == definitions(["closing brace (})\n  Pages: 9"])
    },
  )
}

test "DEFINE tells no match from an unknown database and from bad syntax" with scenarios {
  with_server(() => {
    for rest in ["vol2 coal", "* stea", "! canals", `* ""`] {
      expect ask("DEFINE {rest}") == no_match
    }

    expect ask("DEFINE vol3 coal") == unknown_database
    expect ask("DEFINE vol1 steam engine") == bad_parameters
  })
}

test "MATCH lists the headings that fit the strategy and the volumes" with scenarios {
  with_server(() => {
    expect ask("MATCH * prefix STEAM") == crlf("""
      152 4 matches found
      vol1 "steam"
      vol1 "steam engine"
      vol2 "steam engine"
      vol2 "steamships"
      .
      250 ok
      """)
    expect ask("MATCH * . steam") == ask("MATCH * prefix steam")
    expect ask("MATCH * EXACT steam") == crlf("152 1 matches found\nvol1 \"steam\"\n.\n250 ok")
    expect ask(`MATCH vol2 prefix "steam e"`)
      == crlf("152 1 matches found\nvol2 \"steam engine\"\n.\n250 ok")
    expect ask("MATCH ! prefix ba")
      == crlf("152 2 matches found\nvol2 \"Bath\"\nvol2 \"bath\"\n.\n250 ok")
  })
}

test "MATCH checks the syntax, then the database, then the strategy" with scenarios {
  with_server(() => {
    expect ask("MATCH vol3 soundex") == bad_parameters
    expect ask("MATCH vol3 soundex coal") == unknown_database
    expect ask("MATCH vol1 soundex coal") == unknown_strategy
    expect ask("MATCH vol2 prefix coal") == no_match
  })
}

test "each heading can be looked up just as MATCH listed it" with scenarios {
  with_server(() => {
    listed = ask(`MATCH * prefix ""`)
    lines = listed.lines().filter(line => line.starts_with("vol"))
    expect lines.size == 12 and lines.has(`vol2 "\"Rocket\" (locomotive)"`)
    for line in lines {
      (name, heading) = line.cut(' ')
      expect ask("DEFINE {line}").contains("\r\n151 {try heading} {name} ")
    }
  })
}

test "SHOW STRAT lists the strategies" with scenarios {
  with_server(() => {
    expect ask("SHOW STRAT") == crlf("""
      111 3 strategies available
      exact "Match whole headings"
      prefix "Match the beginnings of headings"
      words "Match the beginnings of words, in any order"
      .
      250 ok
      """)
  })
}

test "HELP names each command, and the server describes itself" with scenarios {
  with_server(() => {
    help = ask("HELP")
    expect help.starts_with("113 help text follows\r\n") and help.ends_with("\r\n.\r\n250 ok\r\n")
    for name in ["DEFINE", "MATCH", "SHOW", "CLIENT", "STATUS", "HELP", "QUIT"] {
      expect help.contains("\r\n{name} ")
    }

    expect help.contains("subheading") and help.contains("MATCH * words ")
    expect ask("STATUS") == running
    expect ask("SHOW SERVER") == crlf("""
      114 server information follows
      Index heading lookup server, with 2 volumes
      .
      250 ok
      """)
  })
}

const batch: List<Text> = [
  "CLIENT a test",
  `DEFINE * "Séguin, Marc"`,
  `DEFINE * "steam`,
  "MATCH * prefix s",
  "",
  "MATCH vol1 soundex coal",
  "SHOW DB",
]

fn one_at_a_time() -> Text { batch.map(command => ask(command)).join("") }

test "a batch gets the same answers wherever its bytes are cut" with scenarios {
  with_server(() => {
    expected = one_at_a_time()
    bytes = crlf(batch.join("\n")).into_bytes()
    for cut in 0..bytes.size {
      expect write_bytes("a", bytes[..cut], 1s).bytes() + write_bytes("a", bytes[cut..], 1s).bytes()
        == expected.bytes
    }

    expect bytes.flat_map(byte => write_bytes("a", [byte], 1s).bytes()) == expected.bytes
    expect send("a", "{batch.join("\n")}\n") == expected
  })
}

data Request { kind: model.Kind, database: model.Database, query: model.Phrase, ends_in_crlf: Bool }
type Requests = List<Request> where it.size <= 12
type PieceSizes = List<u8> where it.size <= 12

test "any batch, in any pieces, gets the model's answers" (
  work: model.Work,
  requests: Requests,
  piece_sizes: PieceSizes,
) with scenarios {
  var commands = "", expected = ""
  for Request { kind, database, query, ends_in_crlf } in requests {
    search = model.Search { kind, database, query }
    commands.add(search.line() + if ends_in_crlf { "\r\n" } else { "\n" })
    expected.add(crlf(model.answer(work.indexes(), search).join("\n")))
  }

  files = [work.file(0), work.file(1), work.file(2)]
  with_files(
    [("c.txt", files[0].bytes), ("a.txt", files[1].bytes), ("b.txt", files[2].bytes)],
    () => {
      var received = List<u8>(), start = 0
      for size in piece_sizes {
        piece = commands.bytes[start..].first_items(size)
        received.append(write_bytes("a", piece, 1s).bytes())
        start += piece.size
      }

      received.append(write_bytes("a", commands.bytes[start..], 1s).bytes())
      expect received == expected.bytes
    },
  )
}

test "a line near the limit gets the same answer wherever its end is cut" with scenarios {
  with_server(() => {
    for size in 6143..=6146 {
      answer = if size <= 6144 { ok } else { line_too_long }
      for ending in ["\r\n", "\n"] {
        bytes = "{"CLIENT ".pad_end(size, 'x')}{ending}STATUS\r\n"
        for cut in 6142..=size + 3 {
          expect send("a", bytes[..cut]) + send("a", bytes[cut..]) == "{answer}{running}"
        }
      }
    }
  })
}

test "replies that are sent in several pieces stay whole and in order" with scenarios {
  with_list(long_names(), whole => {
    expect ask("{list_all}STATUS\r\n{list_all}QUIT") == "{whole}{running}{whole}{goodbye}"
  })
}

test "clients that send at once each get their own answers" with scenarios {
  with_server(() => {
    expected = batch.map(command => ask(command))
    replies = simulate(only: [], () => {
      tasks.map_index(3, i => send("client-{i}", crlf(batch[i..].join("\n"))))
    })

    for i, received in replies { expect received.cut('\n').1 == some(expected[i..].join("")) }
  })
}

test "a client that leaves partway through a command harms nobody" with scenarios {
  with_server(() => {
    _ = send("b", `DEFINE * "ste`)
    close("b")
    expect ask("STATUS") == running
  })
}

test "a first command may look like an HTTP request" with scenarios {
  with_server(() => { expect ask("DEFINE * HTTP/1.1") == no_match })
}

const mines = """
  volume: v1
  title: Mines
  heading: Watt, James
    pages: 77-101
    see also: steam engine: patents
    subheading: early life
      pages: 77-79
    subheading: and Boulton
      pages: 88-94
  heading: steam engine
    pages: 25-40
    subheading: patents
      pages: 102
      subsubheading: extension of 1775
        pages: 104-106
        see also: Watt, James: and Boulton
    subheading: in mines
      see: pumping engines
  heading: Boulton, Matthew
    pages: 131
  """

const rails = """
  volume: v2
  title: Rails
  heading: Séguin, Marc
    subheading: engine designs
      pages: 61-63
  heading: "Rocket" (locomotive)
  heading: O’Brien, Patrick
  heading: Ørsted, Hans Christian
  heading: engineers
  """

fn with_subheadings(scenario: fn()) {
  with_files([("v1.txt", mines.bytes), ("v2.txt", rails.bytes)], scenario)
}

test "SHOW INFO counts subheadings apart from headings" with scenarios {
  with_subheadings(() => {
    expect ask("SHOW INFO v1")
      == crlf("112 database information follows\nMines\n3 headings\n5 subheadings\n.\n250 ok")
    expect ask("SHOW INFO v2")
      == crlf("112 database information follows\nRails\n5 headings\n1 subheading\n.\n250 ok")
  })
}

test "a definition has its subheadings, in the file's order" with scenarios {
  with_subheadings(() => {
    expect ask(`DEFINE v1 "steam engine"`) == crlf("""
      150 1 definitions retrieved
      151 "steam engine" v1 "Mines"
      steam engine
        Pages: 25-40
        - patents
          Pages: 102
          - extension of 1775
            Pages: 104-106
            See also: \{Watt, James: and Boulton}
        - in mines
          See: \{pumping engines}
      .
      250 ok
      """)
  })
}

test "a subheading is defined by its full name" with scenarios {
  with_subheadings(() => {
    expect ask(`DEFINE * "Steam Engine: PATENTS"`) == crlf("""
      150 1 definitions retrieved
      151 "steam engine: patents" v1 "Mines"
      steam engine: patents
        Pages: 102
        - extension of 1775
          Pages: 104-106
          See also: \{Watt, James: and Boulton}
      .
      250 ok
      """)
    expect ask("DEFINE * patents") == no_match
  })
}

test "MATCH leaves out a subheading if something that it's under fits too" with scenarios {
  with_subheadings(() => {
    expect ask("MATCH v1 prefix steam") == listing([`v1 "steam engine"`])
    expect ask(`MATCH v1 . "steam engine:"`)
      == listing([`v1 "steam engine: in mines"`, `v1 "steam engine: patents"`])
    expect ask(`MATCH v1 exact "steam engine: patents: extension of 1775"`)
      == listing([`v1 "steam engine: patents: extension of 1775"`])
  })
}

test "an entry is under only what it was written under, whatever its name" with scenarios {
  with_headings(["Bath: spa", "bath\nsubheading: tin", "Bath\nsubheading: Tin\npages: 4"], () => {
    expect ask("MATCH v prefix bath") == listing([`v "bath"`, `v "Bath"`, `v "Bath: spa"`])
    expect ask("MATCH v prefix bath:")
      == listing([`v "bath: tin"`, `v "Bath: Tin"`, `v "Bath: spa"`])
    expect ask("DEFINE v bath") == crlf("""
      150 2 definitions retrieved
      151 "bath" v "T"
      bath
        - tin
      .
      151 "Bath" v "T"
      Bath
        - Tin
          Pages: 4
      .
      250 ok
      """)
  })
}

test "words finds a subject wherever it's filed" with scenarios {
  with_subheadings(() => {
    expect ask("MATCH * words engine")
      == listing([`v1 "steam engine"`, `v2 "engineers"`, `v2 "Séguin, Marc: engine designs"`])
    expect ask("MATCH ! words engine") == listing([`v1 "steam engine"`])
    expect ask("MATCH * words boulton")
      == listing([`v1 "Boulton, Matthew"`, `v1 "Watt, James: and Boulton"`])
    for (query, line) in [
      ("James Watt", `v1 "Watt, James"`),
      ("1775 steam", `v1 "steam engine: patents: extension of 1775"`),
      ("rocket", `v2 "\"Rocket\" (locomotive)"`),
      ("SEGUIN seg", `v2 "Séguin, Marc"`),
      ("O'Brien", `v2 "O’Brien, Patrick"`),
    ] {
      expect ask("MATCH * words \"{query}\"") == listing([line])
    }
  })
}

test "words has the same codes as the other strategies" with scenarios {
  with_subheadings(() => {
    for query in ["gine", "pumping", "131", "early boulton", "orsted", "?!", ""] {
      expect ask("MATCH * words \"{query}\"") == no_match
    }

    expect ask("MATCH v3 words engine") == unknown_database
    expect ask("MATCH * word engine") == unknown_strategy
  })
}

const unfiled: List<List<Text>> = [
  ["Sweden", "steamships", "steam engine", "Séguin, Marc", "steam-boats", "Smith, Adam", "steam"],
  [
    "Zola, Émile",
    `"Rocket" (locomotive)`,
    "Ørsted, Hans",
    "École des Mines",
    "Rothschild family",
    "engines",
    "railways",
    "?!",
  ],
  ["O'Neill, Hugh", "Oldham", "O’Connell, Daniel", "Oakes", "O'Brien, Patrick"],
  ["résumé", "resume", "Resume", "A4", "A10"],
  ["steam: uses abroad", "steam engine\nsubheading: uses", "steam\nsubheading: uses in mills"],
  ["railways\nsubheading: gauges\nsubheading: Éire\nsubheading: accidents"],
]

// Serves those headings as the volumes v1 to v6.
fn with_unfiled(scenario: fn()) {
  files = List.filled_by(unfiled.size, at => ("v{at + 1}.txt", file_of("v{at + 1}", unfiled[at])))
  with_files(files.map(file => (file.0[..], file.1.bytes)), scenario)
}

test "matches are filed word by word, whatever their case, accents and punctuation" with scenarios {
  with_unfiled(() => {
    expect ask("MATCH v1 prefix s") == listing_in("v1", [
      "Séguin, Marc", "Smith, Adam", "steam", "steam-boats", "steam engine", "steamships", "Sweden",
    ])
    expect ask(`MATCH v2 prefix ""`) == listing_in("v2", [
      "?!",
      "École des Mines",
      "engines",
      "railways",
      `\"Rocket\" (locomotive)`,
      "Rothschild family",
      "Zola, Émile",
      "Ørsted, Hans",
    ])
    expect ask(`MATCH v4 prefix ""`)
      == listing_in("v4", ["A10", "A4", "resume", "Resume", "résumé"])
  })
}

test "apostrophes are dropped only for filing" with scenarios {
  with_unfiled(() => {
    expect ask("MATCH v3 words o") == listing_in("v3", [
      "Oakes", "O'Brien, Patrick", "O’Connell, Daniel", "Oldham", "O'Neill, Hugh",
    ])
    expect ask("MATCH v3 words brien") == listing_in("v3", ["O'Brien, Patrick"])
    expect ask("MATCH v3 words obrien") == no_match
  })
}

test "a subheading is filed straight after its heading, even if that isn't listed" with scenarios {
  with_unfiled(() => {
    expect ask("MATCH v5 words uses")
      == listing_in("v5", ["steam: uses in mills", "steam engine: uses", "steam: uses abroad"])
  })
}

test "subheadings are filed in a list, but not in a definition" with scenarios {
  with_unfiled(() => {
    expect ask(`MATCH v6 . "railways:"`)
      == listing_in("v6", ["railways: accidents", "railways: Éire", "railways: gauges"])
    expect ask("DEFINE v6 railways")
      .ends_with(crlf("\"T\"\nrailways\n  - gauges\n  - Éire\n  - accidents\n.\n250 ok"))
  })
}

test "each volume's matches are filed apart from the others'" with scenarios {
  with_unfiled(() => {
    expect ask("MATCH * words e") == listing([
      `v1 "steam engine"`,
      `v2 "École des Mines"`,
      `v2 "engines"`,
      `v2 "Zola, Émile"`,
      `v5 "steam engine"`,
      `v6 "railways: Éire"`,
    ])
  })
}

test "headings that tie keep their subheadings apart, and DEFINE files its own too" with scenarios {
  headings: List<Text> = [
    "Bath: Spa",
    "bath\nsubheading: tin\nsubheading: spa\nsubsubheading: waters",
    "Bath\nsubheading: spa\nsubheading: abbey",
  ]
  with_headings(headings, () => {
    expect ask("MATCH v prefix bath:")
      == listing_in("v", ["bath: spa", "bath: tin", "Bath: abbey", "Bath: spa", "Bath: Spa"])
    expect ask(`MATCH v exact "bath: spa"`)
      == listing_in("v", ["bath: spa", "Bath: spa", "Bath: Spa"])
    expect ask(`DEFINE v "bath: spa"`) == crlf("""
      150 3 definitions retrieved
      151 "bath: spa" v "T"
      bath: spa
        - waters
      .
      151 "Bath: spa" v "T"
      Bath: spa
      .
      151 "Bath: Spa" v "T"
      Bath: Spa
      .
      250 ok
      """)
  })
}

test "either apostrophe finds the other" with scenarios {
  with_headings(["O’Connell, Daniel", "miners' strike"], () => {
    expect ask(`DEFINE v "O'Connell, Daniel"`) == definitions(["O’Connell, Daniel"])
    expect ask(`MATCH v prefix "o'c"`) == listing_in("v", ["O’Connell, Daniel"])
    expect ask(`MATCH v exact "miners’ strike"`) == listing_in("v", ["miners' strike"])
    expect ask(`DEFINE v "OConnell, Daniel"`) == no_match
  })
}

test "names that differ in their apostrophes are separate, and ’ quotes nothing" with scenarios {
  with_headings(["O’Brien", "O'Brien"], () => {
    expect ask(`MATCH v exact "O'Brien"`) == listing_in("v", ["O’Brien", "O'Brien"])
    expect ask("DEFINE v O’Brien") == definitions(["O’Brien", "O'Brien"])
    expect ask("DEFINE v O'Brien") == bad_parameters
  })
}

test "an invisible character hides no heading, and is shown as it was written" with scenarios {
  with_headings(["steam\u{ad}ships", "steamboats", "\u{200b}coal"], () => {
    expect ask("DEFINE v steamships") == definitions(["steam\u{ad}ships"])
    expect ask("MATCH v prefix steams") == listing_in("v", ["steam\u{ad}ships"])
    expect ask("MATCH v words steamships") == listing_in("v", ["steam\u{ad}ships"])
    expect ask("MATCH v words ships") == no_match
    expect ask("DEFINE v co\u{2060}al") == definitions(["\u{200b}coal"])
    expect ask(`MATCH v prefix ""`)
      == listing_in("v", ["\u{200b}coal", "steamboats", "steam\u{ad}ships"])
  })
}

test "spaces count as they would without an invisible character beside them" with scenarios {
  with_headings(["Newton", "New \u{feff} York"], () => {
    expect ask(`DEFINE v "new york"`) == definitions(["New \u{feff} York"])
    expect ask("MATCH v prefix \"new \u{200b}\"") == listing_in("v", ["New \u{feff} York"])
  })
}

fn expect_refused(headings: [Text], message: Str) {
  scenarios.run(main, autostart: false, files: [("v.txt", file_of("v", headings))], () => {
    ended = run_command("--listen 127.0.0.1:8090 v.txt")
    expect ended.exit_code == 1 and ended.stdout == ""
    expect ended.stderr.contains("v.txt, {message}")
  })
}

test "a heading with nothing to see is refused" with scenarios {
  expect_refused(["coal", "\u{200b} \u{ad}"], "line 4: a value is missing")
}

test "a heading that can't be told from an earlier one is refused" with scenarios {
  (first, second) = each(
    ("caf\u{e9}", "cafe\u{301}"),
    ("steamships", "steam\u{ad}ships"),
    ("coal", "coal \u{200b}"),
  )
  expect_refused([first, second], "line 4: this heading is already in the file")
}

test "headings that also differ in case or accents are still separate" with scenarios {
  with_headings(["caf\u{e9}", "Cafe\u{301}", "cafe"], () => {
    expect ask("DEFINE v caf\u{e9}") == definitions(["caf\u{e9}", "Cafe\u{301}"])
  })
}

test "a subheading's full name leaves out the spaces at its parent's end" with scenarios {
  with_headings(["coal \u{200b}\nsubheading: prices"], () => {
    expect ask("MATCH v prefix coal") == listing_in("v", ["coal \u{200b}"])
    expect ask("MATCH v prefix coal:") == listing_in("v", ["coal\u{200b}: prices"])
    expect ask(`DEFINE v "coal: prices"`) == definitions(["coal\u{200b}: prices"])
  })
}

test "an invisible character counts in a command's, database's or strategy's name" with scenarios {
  with_headings(["coal"], () => {
    expect ask("DEF\u{ad}INE v coal") == unknown_command
    expect ask("DEFINE v\u{200b} coal") == unknown_database
    expect ask("MATCH v pre\u{ad}fix c") == unknown_strategy
    expect ask(`MATCH "V" "PREFIX" c`) == listing_in("v", ["coal"])
  })
}

test "Turkish ı matches neither I nor i, and İ only begins with i" with scenarios {
  with_headings(["Diyarbakır", "İzmir"], () => {
    expect ask("DEFINE v DIYARBAKIR") == no_match
    expect ask("DEFINE v izmir") == no_match
    expect ask("DEFINE v diyarbakır") == definitions(["Diyarbakır"])
    expect ask("MATCH v prefix i") == listing_in("v", ["İzmir"])
  })
}

test "ʿ is a letter, and not an apostrophe" with scenarios {
  with_headings(["\u{2bf}Abd al-Malik", "Zola"], () => {
    expect ask("MATCH v words abd") == no_match
    expect ask("MATCH v words malik") == listing_in("v", ["\u{2bf}Abd al-Malik"])
    expect ask(`MATCH v prefix ""`) == listing_in("v", ["Zola", "\u{2bf}Abd al-Malik"])
  })
}

test "a comma always separates two locators" with scenarios {
  with_headings(["coal\npages: 1,024, 12 (figs 3,4)"], () => {
    expect ask("DEFINE v coal") == definitions(["coal\n  Pages: 1, 024, 12 (figs 3, 4)"])
  })
}

test "each line of a browser's request gets its code, and the server reads on" with scenarios {
  with_server(() => {
    received = send("b", "GET / HTTP/1.1\r\nHost: x\r\n\r\nSTATUS\r\n")
    expect received.starts_with("220 ")
    expect received.cut('\n').1 == some(unknown_command.repeat(3) + running)
  })
}

test "an invisible character counts toward a heading's size" with scenarios {
  longest = "{"a".repeat(299)}\u{ad}"
  with_headings([longest], () => { expect ask("MATCH v prefix a") == listing_in("v", [longest]) })
}

test "so it can make a heading too long" with scenarios {
  expect_refused(["{"a".repeat(300)}\u{ad}"], "line 3: a value is too long")
}
