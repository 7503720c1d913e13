import ./asking { lines_for, reply_lines }
import ./volume_file

test "a heading can't end its definition early" {
  expect lines_for("DEFINE v .", Volume("v", "T", [Entry(".")]))
    == ["150 1 definitions retrieved", `151 "." v "T"`, "..", ".", "250 ok"]
}

test "wrapping keeps every locator, in order" (pages: List<u32>) {
  var entry = Entry("coal")
  for page in pages { entry.locators.push("{page}") }
  whole = lines_for("DEFINE v coal", Volume("v", "T", [entry]))
  lines = whole[3..whole.size - 2]
  expect lines.all(line => line.size <= 72)
  expect lines.map(line => line.trim_prefix("  Pages:").trim()).join(" ")
    == pages.map(page => "{page}").join(", ")
}

// Returns the text of the only definition that a name has in a file of these lines.
fn definition_in(lines: [Str], name: Str) -> List<Text> {
  file = "volume: v\ntitle: T\n{lines.join("\n")}"
  whole = lines_for("DEFINE v {quote(name)}", volume_file.parse(file))
  expect whole[0] == "150 1 definitions retrieved"
  copy whole[2..whole.size - 2]
}

test "a subheading's locators wrap with their margin, and go on under the first" {
  pages = "pages: {List.filled_by(15, number => "{100 + number}").join(", ")}"
  expect definition_in(["heading: coal", "subheading: prices", pages], "coal") == [
    "coal",
    "  - prices",
    "    Pages: 100, 101, 102, 103, 104, 105, 106, 107, 108, 109, 110, 111,",
    "           112, 113, 114",
  ]
}

test "a line of locators may have 72 characters at any margin, and no more" {
  (name, margin) = each(("a", "      "), ("a: b", "    "), ("a: b: c", "  "))
  first = "é".repeat(72 - margin.size - "Pages: , 1".size)
  for (last, expected) in [
    ("1", "{margin}Pages: {first}, 1"),
    ("12", "{margin}Pages: {first},\n{margin}       12"),
  ] {
    lines = ["heading: a", "subheading: b", "subsubheading: c", "pages: {first}, {last}"]
    expect definition_in(lines, name).join("\n").ends_with("\n{expected}")
  }
}

test "a subheading can't end a definition early, or get a false link" {
  expect definition_in(["heading: .", "subheading: .", `see: a} {b`, "see also: .: ."], ".")
    == ["..", "  - .", `    See: a} {b`, `    See also: {.: .}`]
}

test "the longest values that a file may have fit RFC 2229's lines" {
  long = `"`.repeat(300)
  longest = volume_file.parse("""
    volume: {"v".repeat(64)}
    title: {`"`.repeat(150)}
    heading: {long}
    pages: {long}, {long}, {long}, {long}{", 1".repeat(1000)}
    see also: {long}
    """)
  lines = lines_for("DEFINE * {quote(long)}", longest)
  expect lines[0] == "150 1 definitions retrieved"
  expect lines.all(line => line.char_count() + 2 <= 1024)
}

test "so do the longest that a subheading may have" {
  long = `"`.repeat(300)
  longest = volume_file.parse("""
    volume: {"v".repeat(64)}
    title: {`"`.repeat(150)}
    heading: "
    subheading: "
    subsubheading: {long[..294]}
    pages: {long}, {long}, {long}, {long}{", 1".repeat(1000)}
    see also: {long}
    """)
  lines = lines_for("DEFINE * {quote(each(`"`, `": ": ` + long[..294]))}", longest)
  expect lines[0] == "150 1 definitions retrieved"
  expect lines.all(line => line.char_count() + 2 <= 1024)
}

test "a count of subheadings has commas" {
  lines = List.filled_by(1200, number => "subheading: {number}\n").join("")
  expect lines_for(
    "SHOW INFO v",
    volume_file.parse("volume: v\ntitle: T\nheading: a\n{lines}"),
  )[2..4] == ["1 heading", "1,200 subheadings"]
}

test "a volume's name can't lose a period in a list of matches" {
  expect lines_for("MATCH * exact coal", Volume(".v", "T", [Entry("coal")]))[1] == `..v "coal"`
}

table Opening | typed: Str {
  nothing     | ""
  define      | "DEFINE * "
  search      | "MATCH ! prefix "
  show        | "SHOW "
  client      | "CLIENT "
}

test "any line gets one whole reply" (opening: Opening, rest: List<u8>) {
  var books = Library()
  expect books.add(Volume("v", ".", [Entry("."), Entry("a", 1)]))
  lines = reply_lines(concat([opening.typed, rest]), books)
  expect lines.all(line => not line.has('\r') and not line.has('\n'))
  if lines[0].starts_with("1") {
    expect lines.find(".") == lines.size - 2 and lines[lines.size - 1] == "250 ok"
  } else {
    expect lines.size == 1
  }
}
