const top = "volume: vol1\ntitle: Origins\n"

test "a file gives a name, a title, and entries in order of their headings" {
  parsed = parse("""
    # A comment.
    volume: vol1
    title: Volume I: Origins

    heading: Watt, James
      pages: 12,45-47 , xiv
      See Also: Boulton, Matthew
      pages: 203n
    heading: engines
      see: steam engine
    heading: #1 furnace
    """)
  expect parsed.name == "vol1" and parsed.title == "Volume I: Origins"
  expect parsed.entries.map(entry => copy entry.full_name)
    == ["#1 furnace", "engines", "Watt, James"]
  expect parsed.entries[1].cross_references
    == [CrossReference { relation: :see, heading: "steam engine" }]
  expect parsed.entries[2].locators == ["12", "45-47", "xiv", "203n"]
  expect parsed.entries[2].cross_references
    == [CrossReference { relation: :see_also, heading: "Boulton, Matthew" }]
}

test "a file from Windows may have a byte-order mark and CR LF" {
  expect parse("\u{feff}volume: v\r\ntitle: T\r\nheading: coal\r\n").entries[0].full_name == "coal"
  expect parse("\u{feff}# Mines\r\nvolume: v\r\ntitle: T\r\n").name == "v"
}

test "a volume may have no headings yet" { expect parse(top).entries.is_empty() }

fn mistake_in(contents: [u8]) -> (Int, Problem)? {
  _ = parse(contents) catch e { return (e.line_number, e.problem) }
  none
}

test "a mistake is reported with its line" {
  expect mistake_in("") == (1, :no_name)
  expect mistake_in("\nheading: coal") == (2, :no_name)
  expect mistake_in("volume: v") == (1, :no_title)
  expect mistake_in("volume: v\nheading: coal") == (2, :no_title)
  expect mistake_in("volume: {each("*", "!", "vol 1", "v\"")}\ntitle: T") == (1, :bad_name)
  expect mistake_in("{top}volume: vol2") == (3, :second_header)
  expect mistake_in("{top}{each("coal", "page: 1", "heading")}") == (3, :unknown_field)
  expect mistake_in("{top}pages: 1") == (3, :no_heading)
  expect mistake_in("{top}heading: \u{a0}") == (3, :empty_value)
  expect mistake_in("{top}heading: coal\nsubheading:") == (4, :empty_value)
  expect mistake_in("{top}heading: coal\npages: 1,,2") == (4, :empty_value)
  expect mistake_in("{top}heading: coal\r.\r250 ok") == (3, :control_character)
  expect mistake_in("{top}heading: coal\n\nheading: coal") == (5, :repeated_heading)
  expect mistake_in(concat([top, "heading: caf", [0xe9]])) == (3, :not_utf8)
}

test "a subheading is named after the latest entry of the level above, however it's indented" {
  parsed = parse(
    top + """
          heading: b: c
      subheading: z
        SubSubheading: y: x
      pages: 1
      subsubheading: w
      subheading: a
      subsubheading: w
      heading: a
      subheading: z
      see: b
      """
  )
  entries = parsed.positions.map(at => copy parsed.entries[at])
  expect entries.map(entry => copy entry.full_name)
    == ["b: c", "b: c: z", "b: c: z: y: x", "b: c: z: w", "b: c: a", "b: c: a: w", "a", "a: z"]
  expect entries.map(entry => entry.locators.size) == [0, 0, 1, 0, 0, 0, 0, 0]
  expect entries.map(entry => entry.cross_references.size) == [0, 0, 0, 0, 0, 0, 0, 1]
}

test "a subheading with nothing to belong to is a mistake" {
  expect mistake_in("{top}{each("subheading", "subsubheading")}: a") == (3, :no_heading)
  expect mistake_in("{top}heading: a\nsubsubheading: b") == (4, :no_subheading)
  expect mistake_in("{top}heading: a\nsubheading: b\nheading: c\nsubsubheading: d")
    == (6, :no_subheading)
}

test "the very same full name twice is a mistake, however each was written" {
  for lines in [
    "heading: a\nsubheading: b\nheading: a: b",
    "heading: a: b\nheading: a\nsubheading: b",
    "heading: a\nsubheading: b\nsubheading: b",
  ] {
    expect mistake_in(top + lines) == (5, :repeated_heading)
  }

  expect mistake_in("{top}heading: a\nsubheading: b: c\nsubheading: b\nsubsubheading: c")
    == (6, :repeated_heading)
  expect mistake_in("{top}heading: a\nsubheading: b\nsubheading: B\nheading: a:b") is none
}

test "a full name has 300 characters at most" {
  letter = each("a", "é")
  start = "{top}heading: {letter.repeat(200)}\nsubheading: "
  expect mistake_in(start + letter.repeat(98)) is none
  expect mistake_in(start + letter.repeat(99)) == (4, :long_name)
  expect mistake_in("{start}b\nsubsubheading: {letter.repeat(95)}") is none
  expect mistake_in("{start}b\nsubsubheading: {letter.repeat(96)}") == (5, :long_name)
}

test "sizes are counted in characters, and for each locator" {
  expect mistake_in("{top}heading: {"é".repeat(300)}") is none
  expect mistake_in("{top}heading: {"é".repeat(301)}") == (3, :long_value)
  expect mistake_in("{top}heading: coal\npages: 1{", 2".repeat(1000)}") is none
}

test "a value can't have a control character or a line separator from outside ASCII" {
  // Windows-1252's dash, if it's converted as Latin-1. A terminal shows this range as page 2540.
  expect mistake_in("{top}heading: coal\npages: 25\u{96}40") == (4, :control_character)

  // Some clients end a line at each of these.
  ending = each("\u{85}", "\u{2028}", "\u{2029}")
  expect mistake_in("{top}heading: coal{ending}.{ending}250 ok") == (3, :control_character)
}

// Puts a character inside each kind of value, and judges the outcome by Unicode's own tables.
fn expect_refused_just_if_unprintable(c: Char) {
  is_unprintable = unicode.category(c) is :control | :line_separator | :paragraph_separator
  for start in [
    "title:",
    "title: T\nheading:",
    "title: T\nheading: coal\nsubheading:",
    "title: T\nheading: coal\nsubheading: prices\nsubsubheading:",
    "title: T\nheading: coal\npages:",
    "title: T\nheading: coal\nsee:",
    "title: T\nheading: coal\nsee also:",
  ] {
    expect (mistake_in("volume: v\n{start} a{c}b") is not none) == is_unprintable
  }
}

test "a value may have any character but a control or a line separator" (c: Char) {
  expect_refused_just_if_unprintable(c)
}

test "that holds for each character up to the end of Unicode's general punctuation" {
  for code in 0..=u32(0x206f) { expect_refused_just_if_unprintable(try Char.of(code)) }
}

test "a comment that ends in CR alone can't hide the heading after it" {
  expect mistake_in("{top}heading: coal\n# metals\rheading: iron\npages: 7")
    == (4, :line_in_comment)
}

// The characters besides LF at which Unicode has to end a line.
const other_endings: List<Text> = ["\r", "\u{b}", "\u{c}", "\u{85}", "\u{2028}", "\u{2029}"]

table SampleLine | text: Str {
  blank          | ""
  comment        | "\t# a\tcomment"
  heading        | "heading: subject"
  pages          | "pages: page"
  see            | "see: other"
}

type SampleLines = List<SampleLine> where it.size <= 8

test "a file with any other line ending is refused, or read as an editor shows it" (
  kinds: SampleLines,
) {
  lines = ["{top}heading: first"] + List.filled_by(kinds.size, at => {
    if kinds[at] is :blank { "" } else { "{kinds[at].text} {at}" }
  })

  shown = parse(lines.join("\n"))
  for cut in 1..lines.size {
    for ending in other_endings {
      loaded = parse(lines[..cut].join("\n") + ending + lines[cut..].join("\n")) catch _ {
        continue
      }

      expect loaded.entries == shown.entries
    }
  }
}

test "a heading or subheading of just spaces and the four invisible characters is empty" {
  unseen = each("\u{ad}", "\u{200b}", "\u{2060}", "\u{feff}", "\u{feff} \u{ad}\u{a0}\u{2060}")
  start = "{top}heading: a\nsubheading: b\n"
  for label in ["heading", "subheading", "subsubheading"] {
    expect mistake_in("{start}{label}: {unseen}") == (5, :empty_value)
    expect mistake_in("{start}{label}: {unseen}\u{200d}") is none
  }

  expect mistake_in("volume: v\ntitle: {unseen}\nheading: a\npages: {unseen}\nsee: {unseen}")
    is none
}

// Each of these looks unlike the others, and has all the spellings that are given for it.
const glyphs: List<List<Text>> = [
  ["e"],
  ["\u{e9}", "e\u{301}", "e\u{ad}\u{301}"],
  ["\u{c9}", "E\u{301}"],
  ["\u{1ec7}", "e\u{323}\u{302}", "e\u{302}\u{2060}\u{323}", "\u{ea}\u{323}"],
  ["\u{c5}", "\u{212b}", "A\u{30a}"],
  ["\u{d55c}", "\u{1112}\u{1161}\u{11ab}"],
  ["fi"],
  ["\u{fb01}"],  // A ligature is only compatible with its letters.
  ["'"],
  ["’"],
  ["a b", "a\u{feff} b"],
  ["a  b", "a \u{200b} b"],
  ["\u{200d}"],
]

test "two full names are the same just if they're spellings of the same text" {
  spellings = glyphs.flat_map(glyph => glyph.map(spelling => (copy glyph[0], copy spelling)))
  (before, after) = each(("", ""), ("\u{feff}", "\u{ad}"), ("\u{200b} ", " \u{2060}"))
  for (first_glyph, first) in spellings {
    for (second_glyph, bare) in spellings {
      second = "{before}{bare}{after}"
      for lines in [
        "heading: x\nheading: {first}\nheading: {second}",
        "heading: x\nsubheading: {first}\nsubheading: {second}",
        "heading: x: {first}\nheading: x\nsubheading: {second}",
        "heading: {second}\nsubheading: x\nheading: {first}: x",
      ] {
        if first_glyph == second_glyph {
          expect mistake_in(top + lines) == (5, :repeated_heading)
        } else {
          expect mistake_in(top + lines) is none
        }
      }
    }
  }
}

test "a heading can't repeat a subheading whose text begins with an invisible character" {
  expect mistake_in("{top}heading: a\nsubheading: \u{200b} b\nheading: a: \u{200b} b")
    == (5, :repeated_heading)
}

test "however an entry is typed, a heading with the full name that it's listed by is refused" {
  before = each("", "\u{ad}", "\u{200b} ", "\u{feff}\u{a0}\u{2060} ")
  after = each("", "\u{ad}", " \u{200b}", " \u{feff}\u{a0}\u{2060}")
  texts = ["a", "\u{e9}", "c"].map(text => each(text, "{before}{text}{after}"))
  lines = "heading: {texts[0]}\nsubheading: {texts[1]}\nsubsubheading: {texts[2]}\n"
  for entry in parse(top + lines).entries {
    listed = entry.full_name
    for name in [listed, unicode.nfd(listed), listed.replace("\u{200b}", ""), "{listed}\u{ad}"] {
      expect mistake_in("{top}{lines}heading: {name}") == (6, :repeated_heading)
      expect mistake_in("{top}heading: {name}\n{lines}") == (4 + entry.index, :repeated_heading)
    }
  }
}
