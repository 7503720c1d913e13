// What the scenes share. A scene runs the real main on a simulated network and clock, and checks
// what a client sees.
import server/scenarios { write_bytes }
import ../main

pub const running = "210 running\r\n"
pub const goodbye = "221 closing connection\r\n"
pub const ok = "250 ok\r\n"
pub const shutting_down = "421 server shutting down at operator request\r\n"
pub const unknown_command = "500 syntax error, command not recognized\r\n"
pub const line_too_long = "500 syntax error, line too long\r\n"
pub const bad_parameters = "501 syntax error, illegal parameters\r\n"
pub const not_implemented = "502 command not implemented\r\n"
pub const unknown_database = "550 invalid database, use SHOW DB for a list\r\n"
pub const unknown_strategy = "551 invalid strategy, use SHOW STRAT for a list\r\n"
pub const no_match = "552 no match\r\n"
pub const no_databases = "554 no databases present\r\n"

pub const vol1: [u8] = embed "../../sample/vol1.txt"
pub const vol2: [u8] = embed "../../sample/vol2.txt"

// Starts the server on these files, and connects a client named "a", which has read the banner.
pub fn with_files(files: [(Str, [u8])], scenario: fn()) {
  var arguments: List<Str> = ["--listen", "127.0.0.1:8090"]
  for (name, _) in files { arguments.push(name) }
  scenarios.run(main.main, settings: arguments, files: files, () => {
    expect send("a", "").starts_with("220 ")
    scenario()
  })
}

pub fn with_server(scenario: fn()) {
  with_files([("vol1.txt", vol1), ("vol2.txt", vol2)], scenario)
}

// The file of a volume. Each heading may go on with more lines, such as its subheadings.
pub fn file_of(name: Str, headings: [Text]) -> Text {
  "volume: {name}\ntitle: T\nheading: {headings.join("\nheading: ")}"
}

// Serves one volume, v.
pub fn with_headings(headings: [Text], scenario: fn()) {
  with_files([("v.txt", file_of("v", headings))], scenario)
}

// Serves those headings, which are in filing order, and gives the scenario the list of them all.
pub fn with_list(headings: [Text], scenario: fn(Str)) {
  with_headings(headings, () => scenario(listing_in("v", headings)))
}

pub const list_all = "MATCH v prefix ''\r\n"

// A list of these is several times what a connection holds.
pub fn long_names() -> List<Text> {
  List.filled_by(1000, number => "{number.zero_pad(3)}{"x".repeat(297)}")
}

// A list of these takes over twelve minutes to read at 1 KB a second.
pub fn subjects() -> List<Text> {
  List.filled_by(22_000, number => "subject {number.zero_pad(5)}, a note on it")
}

// Sends text on the named connection, which stays open, and returns what arrives within a second.
pub fn send(connection: Str, text: Str) -> Text {
  write_bytes(connection, text, 1s).bytes().utf8_lossy()
}

pub fn ask(command: Str) -> Text { send("a", "{command}\r\n") }

// Ends each line as the protocol does.
pub fn crlf(text: Str) -> Text { "{text}\n".replace("\n", "\r\n") }

// The reply that has these lines as its matches.
pub fn listing(lines: [Text]) -> Text {
  crlf("152 {lines.size} matches found\n{lines.join("\n")}\n.\n250 ok")
}

// The reply that lists some names from one volume.
pub fn listing_in(volume: Str, names: [Text]) -> Text {
  listing(names.map(name => "{volume} \"{name}\""))
}

// The reply that has these definitions from v. Each is a full name, and then any other lines.
pub fn definitions(texts: [Text]) -> Text {
  each_one = texts.map(text => "151 \"{text.cut('\n').0}\" v \"T\"\n{text}\n.\n")
  crlf("150 {texts.size} definitions retrieved\n{each_one.join("")}250 ok")
}
