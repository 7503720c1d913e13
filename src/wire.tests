import random
import ./model
import ./volume_file

// Returns the lines that are sent in reply to a command, each of which has to end in CR LF.
fn reply_lines(command: [u8], books: Library) -> List<Text> {
  var sent = ""
  _ = write(reply.to_line(command, books), books, piece => sent.add(piece))
  expect sent.ends_with("\r\n")
  sent.trim_suffix("\r\n").split_text("\r\n").map(line => copy line)
}

fn lines_for(command: Str, take only: Volume) -> List<Text> {
  var books = Library()
  expect books.add(only)
  reply_lines(command, books)
}

test "a heading can't end its definition early" {
  expect lines_for("DEFINE v .", Volume("v", "T", [Entry(".")]))
    == ["150 1 definitions retrieved", `151 "." v "T"`, "..", ".", "250 ok"]
}

test "wrapping keeps every locator, in order" (pages: List<u32>) {
  var entry = Entry("coal")
  for page in pages { entry.locators.push("{page}") }
  whole = lines_for("DEFINE v coal", Volume("v", "T", [entry]))
  lines = whole[3..whole.size - 2]
  expect lines.all(line => line.size <= 72)
  expect lines.map(line => line.trim_prefix("  Pages:").trim()).join(" ")
    == pages.map(page => "{page}").join(", ")
}

// Returns the text of the only definition that a name has in a file of these lines.
fn definition_in(lines: [Str], name: Str) -> List<Text> {
  file = "volume: v\ntitle: T\n{lines.join("\n")}"
  whole = lines_for("DEFINE v {quote(name)}", volume_file.parse(file))
  expect whole[0] == "150 1 definitions retrieved"
  copy whole[2..whole.size - 2]
}

test "a subheading's locators wrap with their margin, and go on under the first" {
  pages = "pages: {List.filled_by(15, number => "{100 + number}").join(", ")}"
  expect definition_in(["heading: coal", "subheading: prices", pages], "coal") == [
    "coal",
    "  - prices",
    "    Pages: 100, 101, 102, 103, 104, 105, 106, 107, 108, 109, 110, 111,",
    "           112, 113, 114",
  ]
}

test "a line of locators may have 72 characters at any margin, and no more" {
  (name, margin) = each(("a", "      "), ("a: b", "    "), ("a: b: c", "  "))
  first = "é".repeat(72 - margin.size - "Pages: , 1".size)
  for (last, expected) in [
    ("1", "{margin}Pages: {first}, 1"),
    ("12", "{margin}Pages: {first},\n{margin}       12"),
  ] {
    lines = ["heading: a", "subheading: b", "subsubheading: c", "pages: {first}, {last}"]
    expect definition_in(lines, name).join("\n").ends_with("\n{expected}")
  }
}

test "a subheading can't end a definition early, or get a false link" {
  expect definition_in(["heading: .", "subheading: .", `see: a} {b`, "see also: .: ."], ".")
    == ["..", "  - .", `    See: a} {b`, `    See also: {.: .}`]
}

test "the longest values that a file may have fit RFC 2229's lines" {
  long = `"`.repeat(300)
  longest = volume_file.parse("""
    volume: {"v".repeat(64)}
    title: {`"`.repeat(150)}
    heading: {long}
    pages: {long}, {long}, {long}, {long}{", 1".repeat(1000)}
    see also: {long}
    """)
  lines = lines_for("DEFINE * {quote(long)}", longest)
  expect lines[0] == "150 1 definitions retrieved"
  expect lines.all(line => line.char_count() + 2 <= 1024)
}

test "so do the longest that a subheading may have" {
  long = `"`.repeat(300)
  longest = volume_file.parse("""
    volume: {"v".repeat(64)}
    title: {`"`.repeat(150)}
    heading: "
    subheading: "
    subsubheading: {long[..294]}
    pages: {long}, {long}, {long}, {long}{", 1".repeat(1000)}
    see also: {long}
    """)
  lines = lines_for("DEFINE * {quote(each(`"`, `": ": ` + long[..294]))}", longest)
  expect lines[0] == "150 1 definitions retrieved"
  expect lines.all(line => line.char_count() + 2 <= 1024)
}

test "a count of subheadings has commas" {
  lines = List.filled_by(1200, number => "subheading: {number}\n").join("")
  expect lines_for(
    "SHOW INFO v",
    volume_file.parse("volume: v\ntitle: T\nheading: a\n{lines}"),
  )[2..4] == ["1 heading", "1,200 subheadings"]
}

test "a volume's name can't lose a period in a list of matches" {
  expect lines_for("MATCH * exact coal", Volume(".v", "T", [Entry("coal")]))[1] == `..v "coal"`
}

// Tries a query with each kind of search, in each database.
fn expect_model_answers(books: Library, volumes: [model.Index], query: [model.Letter]) {
  for database in model.Database.all {
    for kind in model.Kind.all {
      search = model.Search { kind, database, query: copy query }
      expect reply_lines(search.line(), books) == model.answer(volumes, search)
    }
  }
}

test "each search of long, blank and repeated headings gets the model's lines" (
  names: [List<List<model.PlainLetter>>; 3],
  query: List<model.PlainLetter>,
) {
  var books = Library()
  volumes = names.map(each => model.Index(each.map(name => model.heading(name))))
  for number, headings in names {
    entries = List.filled_by(headings.size, at => Entry(model.typed(headings[at]), at))
    expect books.add(Volume(model.name_of(number), "Part {number}", entries))
  }

  for size in 0..=min(query.size, 3) { expect_model_answers(books, volumes, query[..size]) }
}

test "each search of some files gets the model's lines, in order" (
  work: model.Work,
  other: model.Phrase,
) {
  var books = Library(), queries: List<List<model.Letter>> = [[], other]
  for number in 0..work.volumes.size {
    expect books.add(volume_file.parse(work.file(number)))
    for filed in work.items(number).first_items(3) {
      queries.push_unique(filed.text)
      queries.push_unique(copy filed.text[..1])
      queries.push_unique(filed.full_name)
      queries.push_unique(filed.full_name + [model.Letter.colon])
    }
  }

  volumes = work.indexes()
  for query in queries { expect_model_answers(books, volumes, query) }
}

// This reads the replies as a client would. A definition also shows all that's under its entry.
test "all that fits a search is shown just once by looking up what's listed" (
  work: model.Work,
  query: model.Phrase,
) {
  // Each entry gets a page of its own, by which it can be told in a definition.
  items = work.items(0)
  var file = "volume: v\ntitle: T\n", books = Library()
  for at, filed in items {
    file.add("{filed.level.name}: {model.typed(filed.text)}\npages: {at}\n")
  }

  expect books.add(volume_file.parse(file))
  kind: model.Kind = each(:exact, :prefix, :words)
  for size in 0..=query.size {
    search = model.Search { kind, database: :each, query: copy query[..size] }
    var shown = List<Int>()
    for listed in reply_lines(search.line(), books).filter(line => line.starts_with("v ")) {
      var is_wanted = false
      for line in reply_lines("DEFINE {listed}", books) {
        if line.starts_with("151 ") { is_wanted = line == `151 ` + listed[2..] + ` v "T"` }
        if is_wanted and line.trim().strip_prefix("Pages: ") is some(page) {
          shown.push(try page.to_int())
        }
      }
    }

    expect shown.sorted() == List
      .filled_by(items.size, at => at)
      .filter(at => search.finds(items[at]) or search.finds_above(items, at))
  }
}

table Opening | typed: Str {
  nothing     | ""
  define      | "DEFINE * "
  search      | "MATCH ! prefix "
  show        | "SHOW "
  client      | "CLIENT "
}

test "any line gets one whole reply" (opening: Opening, rest: List<u8>) {
  var books = Library()
  expect books.add(Volume("v", ".", [Entry("."), Entry("a", 1)]))
  lines = reply_lines(concat([opening.typed, rest]), books)
  expect lines.all(line => not line.has('\r') and not line.has('\n'))
  if lines[0].starts_with("1") {
    expect lines.find(".") == lines.size - 2 and lines[lines.size - 1] == "250 ok"
  } else {
    expect lines.size == 1
  }
}

// The lines of a file for all that's under `parent`, with each entry's subheadings, and the
// headings, in an order that `rng` picks.
fn shuffled_lines(items: [model.Filed], parent: Int?, edit rng: random.Rng) -> Text {
  var siblings = List.filled_by(items.size, at => at).filter(at => items[at].parent == parent)
  rng.shuffle(edit siblings)
  var text = ""
  for at in siblings {
    text.add("{items[at].level.name}: {model.typed(items[at].text)}\n")
    text.add(shuffled_lines(items, at, edit rng))
  }

  text
}

test "rearranging a file doesn't change a list, apart from ties" (work: model.Work, seed: u64) {
  // Leaves out each item that ties with an earlier one, by putting it under no parent there is.
  var items = work.items(0)
  for at in 0..items.size {
    filed = items[at]
    if items[..at].any(
      each => each.parent == filed.parent and each.filing_words() == filed.filing_words()
    ) {
      items[at].parent = items.size
    }
  }

  var rng = random.new(seed)
  first = volume_file.parse("volume: v\ntitle: T\n{shuffled_lines(items, none, edit rng)}")
  second = volume_file.parse("volume: v\ntitle: T\n{shuffled_lines(items, none, edit rng)}")
  var commands: List<Text> = ["MATCH v prefix ''", "MATCH v words a", "MATCH v words e"]
  for filed in items {
    commands.push("MATCH v prefix {quote("{model.typed(filed.full_name)}:")}")
  }

  for command in commands {
    expect lines_for(command, first) == lines_for(command, second)
  }
}

test "an invisible character at any place in a name changes no search of a file" {
  names: List<Text> = [" e\u{301} b ", " c ", " d "]
  file = "volume: v\ntitle: T\nheading:{names[0]}\nsubheading:{names[1]}\nsubsubheading:{names[2]}"
  unseen = each("\u{ad}", "\u{200b}", "\u{2060}", "\u{feff}")
  for name in names {
    for cut in 0..=name.size {
      start = name.slice(0, cut) else continue
      marked = volume_file.parse(file.replace(name, "{start}{unseen}{name[cut..]}"))
      for strategy in Strategy.all {
        for query in ["é b", "é b: c", "é b: c: d"] {
          listed = lines_for("MATCH v {strategy.name} {quote(query)}", marked)
          expect listed[0] == "152 1 matches found"
          expect lines_for("DEFINE {listed[1]}", marked)[1] == "151 {listed[1][2..]} v \"T\""
        }
      }
    }
  }
}
