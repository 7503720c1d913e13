// Reads a volume's file, whose format is in README.md.
must only panic explicitly

import unicode
import ./volume { CrossReference, Entry, Name, Printable, Volume }

// The sizes are in characters. They keep each line of a reply within RFC 2229's 1024, even a line
// with a heading, a name and a title, in which every character has to be escaped.
table Field | label: Str | max_size: Int {
  volume    | "volume"   | 64
  title     | "title"    | 150
  heading   | "heading"  | 300
  pages     | "pages"    | 300
  see       | "see"      | 300
  see_also  | "see also" | 300
}

pub table Problem   | message: Literal {
  not_utf8          | "the line isn't UTF-8"
  unknown_field     | "expected volume:, title:, heading:, pages:, see: or see also:"
  empty_value       | "a value is missing"
  long_value        | "a value is too long"
  control_character | "a value has a tab or another control character in it"
  no_name           | "the file has to begin with volume:"
  no_title          | "title: has to come after volume:"
  bad_name          | "a volume's name may have only ASCII letters, digits, '-', '_' and '.'"
  second_header     | "a file has just one volume: and one title:"
  no_heading        | "there's no heading: above this line"
  repeated_heading  | "this heading is already in the file"
}

pub data Mistake { line_number: Int, problem: Problem }

// A line that isn't blank or a comment.
type Line { number: Int, field: Field, value: Str }

pub fn parse(contents: [u8]) -> Volume fails Mistake {
  lines = parse_lines(contents.strip_prefix("\u{feff}") else contents)
  name = Name.of(header(lines, 0, :volume, :no_name)) else fail lines[0].mistake(:bad_name)
  title = header(lines, 1, :title, :no_title)
  Volume(name, title, parse_entries(lines[2..]))
}

fn parse_lines(contents: [u8]) -> List<Line> fails Mistake {
  var lines = List<Line>(), number = 0
  for bytes in contents.split('\n') {
    number += 1
    text = bytes.trim().utf8() else fail Mistake { line_number: number, problem: :not_utf8 }
    if text.is_empty() or text.starts_with("#") { continue }
    lines.push(parse_line(number, text)
      else fail Mistake { line_number: number, problem: :unknown_field })
  }

  lines
}

fn parse_line(number: Int, text: Str) -> Line? {
  (label, value) = text.cut(':')
  field = try Field.all.first_where(each => label.trim().equals_no_case_ascii(each.label))
  Line { number, field, value: try value }
}

// Returns the value of the line at `position`, which has to be `field`.
fn header(lines: [Line], position: Size, field: Field, problem: Problem) -> Printable
    fails Mistake {
  line = lines.get(position) else fail Mistake { line_number: lines.last()?.number else 1, problem }
  if line.field != field { fail line.mistake(problem) }
  line.checked(line.value)
}

fn parse_entries(lines: [Line]) -> List<Entry> fails Mistake {
  var entries = List<Entry>(), headings = Set<Text>()
  for line in lines {
    match line.field {
      :volume | :title => fail line.mistake(:second_header)
      :heading => {
        heading = line.checked(line.value)
        if not headings.add(heading) { fail line.mistake(:repeated_heading) }
        entries.push(Entry(heading))
      }
      :pages | :see | :see_also => {
        edit entry = entries.last() else fail line.mistake(:no_heading)
        add_detail(edit entry, line)
      }
    }
  }

  entries
}

fn add_detail(edit entry: Entry, line: Line) fails Mistake {
  if line.field is :pages {
    for locator in line.value.split(',') { entry.locators.push(line.checked(locator)) }
  } else {
    entry.cross_references.push(CrossReference {
      relation: if line.field is :see { :see } else { :see_also },
      heading: line.checked(line.value),
    })
  }
}

// Trims one of the line's values, and makes sure that it can be sent to a client.
fn Line.checked(self, untrimmed: Str) -> Printable fails Mistake {
  value = unicode.trim(untrimmed)
  if value.is_empty() { fail @mistake(:empty_value) }
  if value.char_count() > @field.max_size { fail @mistake(:long_value) }
  Printable.of(value) else fail @mistake(:control_character)
}

fn Line.mistake(self, problem: Problem) -> Mistake { Mistake { line_number: @number, problem } }
