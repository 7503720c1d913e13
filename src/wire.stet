// Writes a reply as the lines that RFC 2229 gives for it.
import ./library { Library }
import ./reply { Reply, Status }
import ./volume { Entry, Span, Strategy, Volume }
import ./words { quote }

// Locators are wrapped to lines of this many characters, unless one alone is longer.
const text_width = 72

const help_text = """
  DEFINE database heading        show a heading's pages and cross-references
  MATCH database strategy text   list the headings that fit
  SHOW DB                        list the databases, one for each volume
  SHOW STRAT                     list the strategies
  SHOW INFO database             describe a volume
  SHOW SERVER                    describe this server
  CLIENT text                    identify your client
  STATUS                         check that the server is running
  HELP                           show this text
  QUIT                           close the connection

  As a database, * is every volume, and ! is the first that has a match.
  As a strategy, . is prefix. Quote a phrase, as in DEFINE * "steam engine".
  """

// Passes each line to `send`, without its line ending, so that a large reply is never held whole.
pub fn write<E>(answer: Reply, books: Library, send: fn(Str) fails E) fails E {
  match answer {
    :status(status) => return send(status.line())
    :definitions(spans) => {
      send("150 {spans.sum(span => span.size())} definitions retrieved")
      for_each_found(books, spans, (source, entry) => {
        send("151 {quote(entry.heading)} {source.name} {quote(source.title)}")
        send_text(definition(entry), send)
      })
    }
    :matches(spans) => {
      send("152 {spans.sum(span => span.size())} matches found")
      for_each_found(books, spans, (source, entry) => {
        send(text_line("{source.name} {quote(entry.heading)}"))
      })

      send(".")
    }
    :databases => {
      send("110 {books.volumes.size} databases present")
      send_text(books.volumes.map(each => "{each.name} {quote(each.title)}"), send)
    }
    :strategies => {
      send("111 {Strategy.all.size} strategies available")
      send_text(Strategy.all.map(each => "{each.name} {quote(each.description)}"), send)
    }
    :info(position) => {
      shown = books.volumes[position]
      send("112 database information follows")
      send_text([copy shown.title, shown.entries.size.with_noun("heading", "headings")], send)
    }
    :server => {
      volumes = books.volumes.size.with_noun("volume", "volumes")
      send("114 server information follows")
      send_text(["Index heading lookup server, with {volumes}"], send)
    }
    :help => {
      send("113 help text follows")
      send_text(help_text.lines().map(line => copy line), send)
    }
  }

  send(Status.ok.line())
}

fn for_each_found<E>(books: Library, spans: [Span], visit: fn(Volume, Entry) fails E) fails E {
  for position, span in spans {
    source = books.volumes[position]
    for entry in source.entries[span.start..span.end] { visit(source, entry) }
  }
}

// DICT clients show a word in braces as a link to its definition.
fn definition(entry: Entry) -> List<Text> {
  var lines: List<Text> = [copy entry.heading]
  lines.append(locator_lines(entry.locators))
  for reference in entry.cross_references {
    lines.push("  {reference.relation.label}: \{{reference.heading}}")
  }

  lines
}

fn locator_lines(locators: [Text]) -> List<Text> {
  var lines = List<Text>(), line = "  Pages:"
  for position, locator in locators {
    item = if position + 1 < locators.size { " {locator}," } else { " {locator}" }
    if position > 0 and line.char_count() + item.char_count() > text_width {
      lines.push(replace(edit line, "        "))
    }

    line.add(item)
  }

  if not locators.is_empty() { lines.push(line) }
  lines
}

fn send_text<E>(lines: [Text], send: fn(Str) fails E) fails E {
  for line in lines { send(text_line(line)) }
  send(".")
}

// A text ends at a line with just a period, so a period that begins one of its lines is doubled.
fn text_line(line: Str) -> Text {
  if line.starts_with(".") { ".{line}" } else { line }
}
