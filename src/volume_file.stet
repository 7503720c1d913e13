// Reads a volume's file, whose format is in README.md.
must only panic explicitly

import unicode
import ./entry { CrossReference, Entry, Printable, is_outline, next_entry }
import ./names
import ./volume { Name, Volume }

// The sizes are in characters. They keep each line of a reply within RFC 2229's 1024, even a line
// with a heading, a name and a title, in which every character has to be escaped.
table Field     | label: Str      | max_size: Int {
  volume        | "volume"        | 64
  title         | "title"         | 150
  heading       | "heading"       | 300
  subheading    | "subheading"    | 300
  subsubheading | "subsubheading" | 300
  pages         | "pages"         | 300
  see           | "see"           | 300
  see_also      | "see also"      | 300
}

pub table Problem   | message: Literal {
  not_utf8          | "the line isn't UTF-8"
  unknown_field     | "expected volume:, title:, heading:, subheading:, subsubheading:, pages:, see: or see also:"
  empty_value       | "a value is missing"
  long_value        | "a value is too long"
  long_name         | "this subheading's full name is too long"
  control_character | "a value has a tab or another control character in it"
  line_in_comment   | "a comment has a line ending in it that isn't LF or CR LF"
  no_name           | "the file has to begin with volume:"
  no_title          | "title: has to come after volume:"
  bad_name          | "a volume's name may have only ASCII letters, digits, '-', '_' and '.'"
  second_header     | "a file has just one volume: and one title:"
  no_heading        | "there's no heading: above this line"
  no_subheading     | "there's no subheading: between the last heading: and this line"
  repeated_heading  | "this heading is already in the file"
}

pub data Mistake { line_number: Int, problem: Problem }

// A line that isn't blank or a comment.
type Line { number: Int, field: Field, value: Str }

pub fn parse(contents: [u8]) -> Volume fails Mistake {
  // A volume has all that its file does, so a file is never served in part.
  claim if succeeds {
    parse_lines(contents.strip_prefix("\u{feff}") else contents) returns all
      and all.size >= 2
      and all[0].field is :volume
      and all[1].field is :title
      and result.name == unicode.trim(all[0].value)
      and result.title == unicode.trim(all[1].value)
      and parse_entries(all[2..]) returns entries
      and result.in_file_order() == entries
      and is_permutation(result.entries, entries)
  }

  lines = parse_lines(contents.strip_prefix("\u{feff}") else contents)
  name = Name.of(header(lines, 0, :volume, :no_name)) else fail lines[0].mistake(:bad_name)
  title = header(lines, 1, :title, :no_title)
  Volume(name, title, parse_entries(lines[2..]))
}

// The label and the value of a line of the file, unless it's blank or a comment.
spec fn fields_in(line: [u8]) -> [([u8], [u8])] {
  text = line.trim()
  if text.size == 0 or text[0] == '#' { return [] }
  (label, value) = text.cut(':')
  [(label.trim().lower_ascii(), value else [])]
}

spec fn fields_of(lines: [Line]) -> [([u8], [u8])] {
  lines.map(line => (line.field.label.bytes, line.value.bytes))
}

fn parse_lines(contents: [u8]) -> List<Line> fails Mistake {
  spec all = contents.parts('\n').flat_map(line => fields_in(line))
  claim if succeeds { fields_of(result) == all }

  var lines = List<Line>(), number = 0
  for bytes in contents.split('\n') {
    invariant fields_of(lines) + _rest.remaining().flat_map(line => fields_in(line)) == all

    number += 1
    text = bytes.trim().utf8() else fail Mistake { line_number: number, problem: :not_utf8 }
    if text.starts_with("#") and has_line_ending(text) {
      fail Mistake { line_number: number, problem: :line_in_comment }
    }

    if text.is_empty() or text.starts_with("#") { continue }
    lines.push(parse_line(number, text)
      else fail Mistake { line_number: number, problem: :unknown_field })
  }

  lines
}

// An editor may start a new line at any of these, so what follows wouldn't look like a comment.
fn has_line_ending(comment: Str) -> Bool {
  comment.chars.any(c => c is '\n'..='\r' | '\u{85}' | '\u{2028}' | '\u{2029}')
}

fn parse_line(number: Int, text: Str) -> Line? {
  claim if result is some(line) {
    text.bytes.cut(':').0.trim().lower_ascii() == line.field.label
      and text.bytes.cut(':').1 == some(line.value.bytes)
  }

  (label, value) = text.cut(':')
  field = try Field.all.first_where(each => label.trim().equals_no_case_ascii(each.label))
  Line { number, field, value: try value }
}

// Returns the value of the line at `position`, which has to be `field`.
fn header(lines: [Line], position: Size, field: Field, problem: Problem) -> Printable
    fails Mistake {
  line = lines.get(position) else fail Mistake { line_number: lines.last()?.number else 1, problem }
  if line.field != field { fail line.mistake(problem) }
  line.checked(line.value)
}

// Cuts some lines into blocks, each of which runs from a heading or subheading up to the next.
spec fn blocks(lines: [Line]) -> [[Line]] {
  decreases lines.size

  line = lines.last() else return []
  before = blocks(lines[..lines.size - 1])
  if line.field is :heading | :subheading | :subsubheading or before.size == 0 {
    return before + [[line]]
  }

  before[..before.size - 1] + [before[before.size - 1] + [line]]
}

spec fn trimmed(text: [u8]) -> [u8] {
  if is_utf8(text) { unicode.trim(text).bytes } else { text }
}

spec fn locators_in(line: Line) -> [[u8]] {
  if line.field is :pages { line.value.parts(',').map(part => trimmed(part)) } else { [] }
}

spec fn references_in(line: Line) -> [(Bool, [u8])] {
  if line.field is :see | :see_also {
    [(line.field is :see, unicode.trim(line.value).bytes)]
  } else {
    []
  }
}

spec fn locators_of(entry: Entry) -> [[u8]] { entry.locators.map(each => each.bytes) }

spec fn references_of(entry: Entry) -> [(Bool, [u8])] {
  entry.cross_references.map(each => (each.relation is :see, each.heading.bytes))
}

spec fn is_read_from(entry: Entry, block: [Line]) -> Bool {
  block.size > 0
    and (block[0].field, entry.depth()) is (:heading, 0) | (:subheading, 1) | (:subsubheading, 2)
    and entry.written() == unicode.trim(block[0].value)
    and locators_of(entry) == block.flat_map(line => locators_in(line))
    and references_of(entry) == block.flat_map(line => references_in(line))
}

spec fn are_read_from(entries: [Entry], lines: [Line]) -> Bool {
  entries.size == blocks(lines).size
    and every at, entry in entries { is_read_from(entry, blocks(lines)[at]) }
}

fn parse_entries(lines: [Line]) -> List<Entry> fails Mistake {
  // Each entry has the pages and cross-references that are written under it, and no others.
  claim if succeeds { are_read_from(result, lines) and is_outline(result) }

  // A second volume's headings are never served as the first's.
  claim if succeeds {
    every line in lines { line.field is not :volume | :title }
  }

  var entries = List<Entry>(), full_names = names.Register()
  for at, line in lines {
    invariant are_read_from(entries, lines[..at])
    invariant is_outline(entries)

    match line.field {
      :volume | :title => fail line.mistake(:second_header)
      :heading | :subheading | :subsubheading => {
        entry = parse_entry(entries, line)
        if not full_names.reserve(entry.full_name, () => entry.own_texts(entries)) {
          fail line.mistake(:repeated_heading)
        }

        entries.push(entry)
      }
      :pages | :see | :see_also => {
        edit entry = entries.last() else fail line.mistake(:no_heading)
        add_detail(edit entry, line)
      }
    }
  }

  entries
}

fn parse_entry(earlier: [Entry], line: Line) -> Entry fails Mistake {
  proved require line.field is :heading | :subheading | :subsubheading
  proved require is_outline(earlier)

  claim if succeeds { is_read_from(result, [line]) and result.can_follow(earlier) }

  if names.is_blank(line.value) { fail line.mistake(:empty_value) }
  depth = if line.field is :heading { 0 } else if line.field is :subheading { 1 } else { 2 }
  entry = next_entry(earlier, depth, line.checked(line.value))
    else fail line.mistake(if earlier.is_empty() { :no_heading } else { :no_subheading })
  if entry.full_name.char_count() > Field.heading.max_size { fail line.mistake(:long_name) }
  entry
}

fn add_detail(edit entry: Entry, line: Line) fails Mistake {
  proved require line.field is :pages | :see | :see_also

  claim entry.full_name == old entry.full_name
  claim entry.written() == old entry.written()
  claim entry.index == old entry.index and entry.above == old entry.above
  claim if succeeds {
    locators_of(entry) == locators_of(old entry) + locators_in(line)
  }

  claim if succeeds {
    references_of(entry) == references_of(old entry) + references_in(line)
  }

  if line.field is :pages {
    for locator in line.value.split(',') { entry.locators.push(line.checked(locator)) }
  } else {
    entry.cross_references.push(CrossReference {
      relation: if line.field is :see { :see } else { :see_also },
      heading: line.checked(line.value),
    })
  }
}

// Trims one of the line's values, and makes sure that it can be sent to a client.
fn Line.checked(self, untrimmed: Str) -> Printable fails Mistake {
  claim if succeeds { result == unicode.trim(untrimmed) }

  value = unicode.trim(untrimmed)
  if value.is_empty() { fail @mistake(:empty_value) }
  if value.char_count() > @field.max_size { fail @mistake(:long_value) }
  Printable.of(value) else fail @mistake(:control_character)
}

fn Line.mistake(self, problem: Problem) -> Mistake { Mistake { line_number: @number, problem } }
