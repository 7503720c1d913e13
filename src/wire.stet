// Writes a reply as the lines that RFC 2229 gives for it.
import ./library { Library }
import ./output { Output }
import ./reply { Reply, Status }
import ./volume { Entry, Span, Strategy, Volume }
import ./words { quote }

// Locators are wrapped to lines of this many characters, unless one alone is longer.
const text_width = 72

const help_text = """
  DEFINE database heading        show a heading's pages and cross-references
  MATCH database strategy text   list the headings that fit
  SHOW DB                        list the databases, one for each volume
  SHOW STRAT                     list the strategies
  SHOW INFO database             describe a volume
  SHOW SERVER                    describe this server
  CLIENT text                    identify your client
  STATUS                         check that the server is running
  HELP                           show this text
  QUIT                           close the connection

  As a database, * is every volume, and ! is the first that has a match.
  As a strategy, . is prefix. Quote a phrase, as in DEFINE * "steam engine".
  """

// Passes the reply to `send`, in pieces. For proofs, it returns all the bytes that were sent.
pub fn write<E>(answer: Reply, books: Library, send: fn(Str) fails E) -> ProofOnly<List<u8>>
    fails E {
  var out = Output()
  add_reply(edit out, answer, books, send)
  out.finish(send)
}

fn add_reply<E>(edit out: Output, answer: Reply, books: Library, send: fn(Str) fails E) fails E {
  match answer {
    :status(status) => return out.add(status.line(), send)
    :definitions(spans) => {
      out.add("150 {spans.sum(span => span.size())} definitions retrieved", send)
      add_found(edit out, books, spans, :definition, send)
    }
    :matches(spans) => {
      out.add("152 {spans.sum(span => span.size())} matches found", send)
      add_found(edit out, books, spans, :heading, send)
      out.add(".", send)
    }
    :databases => {
      out.add("110 {books.volumes.size} databases present", send)
      add_text(edit out, books.volumes.map(each => "{each.name} {quote(each.title)}"), send)
    }
    :strategies => {
      out.add("111 {Strategy.all.size} strategies available", send)
      add_text(edit out, Strategy.all.map(each => "{each.name} {quote(each.description)}"), send)
    }
    :info(position) => {
      shown = books.volumes[position]
      out.add("112 database information follows", send)
      add_text(
        edit out,
        [copy shown.title, shown.entries.size.with_noun("heading", "headings")],
        send,
      )
    }
    :server => {
      volumes = books.volumes.size.with_noun("volume", "volumes")
      out.add("114 server information follows", send)
      add_text(edit out, ["Index heading lookup server, with {volumes}"], send)
    }
    :help => {
      out.add("113 help text follows", send)
      add_text(edit out, help_text.lines().map(line => copy line), send)
    }
  }

  out.add(Status.ok.line(), send)
}

// How much a reply shows of each entry that was found.
type Detail = definition | heading

fn add_found<E>(
  edit out: Output,
  books: Library,
  spans: [Span],
  detail: Detail,
  send: fn(Str) fails E,
) fails E {
  for position, span in spans {
    source = books.volumes[position]
    for entry in source.entries[span.start..span.end] {
      add_entry(edit out, source, entry, detail, send)
    }
  }
}

fn add_entry<E>(
  edit out: Output,
  source: Volume,
  entry: Entry,
  detail: Detail,
  send: fn(Str) fails E,
) fails E {
  match detail {
    :definition => {
      out.add("151 {quote(entry.heading)} {source.name} {quote(source.title)}", send)
      add_text(edit out, definition(entry), send)
    }
    :heading => out.add(text_line("{source.name} {quote(entry.heading)}"), send)
  }
}

// DICT clients show a word in braces as a link to its definition.
fn definition(entry: Entry) -> List<Text> {
  var lines: List<Text> = [copy entry.heading]
  lines.append(locator_lines(entry.locators))
  for reference in entry.cross_references {
    lines.push("  {reference.relation.label}: \{{reference.heading}}")
  }

  lines
}

fn locator_lines(locators: [Text]) -> List<Text> {
  var lines = List<Text>(), line = "  Pages:"
  for position, locator in locators {
    item = if position + 1 < locators.size { " {locator}," } else { " {locator}" }
    if position > 0 and line.char_count() + item.char_count() > text_width {
      lines.push(replace(edit line, "        "))
    }

    line.add(item)
  }

  if not locators.is_empty() { lines.push(line) }
  lines
}

fn add_text<E>(edit out: Output, lines: [Text], send: fn(Str) fails E) fails E {
  for line in lines { out.add(text_line(line), send) }
  out.add(".", send)
}

// A text ends at a line with just a period, so a period that begins one of its lines is doubled.
fn text_line(line: Str) -> Text {
  if line.starts_with(".") { ".{line}" } else { line }
}
