// Writes a reply as the lines that RFC 2229 gives for it. Whatever grows with the files is added a
// line at a time, since a client that stalls keeps all that was built for it in memory.
import ./entry { Entry, Printable }
import ./layout
import ./library { Library }
import ./ordering
import ./output { Output }
import ./query { Query, Strategy }
import ./reply { Reply, Status }
import ./span { Span }
import ./syntax { quote }
import ./volume { Volume }

// Locators are wrapped to lines of this many characters, unless one alone is longer.
const text_width = 72

pub const help_lines: List<Text> = """
  DEFINE database heading        show pages, cross-references and subheadings
  MATCH database strategy text   list the headings and subheadings that fit
  SHOW DB                        list the databases, one for each volume
  SHOW STRAT                     list the strategies
  SHOW INFO database             describe a volume
  SHOW SERVER                    describe this server
  CLIENT text                    identify your client
  STATUS                         check that the server is running
  HELP                           show this text
  QUIT                           close the connection

  As a database, * is every volume, and ! is the first that has a match.
  As a strategy, . is prefix. Quote a phrase, as in DEFINE * "steam engine".

  A subheading goes by its full name, as in "steam engine: patents". MATCH
  leaves it out if something that it's under fits too. The strategy words
  finds the beginnings of words in any order, as in MATCH * words "james wat".
  """.lines()
  .map(line => copy line)

// Passes the reply to `send`, in pieces. For proofs, it returns all the bytes that were sent.
pub fn write<E>(answer: Reply, books: Library, send: fn(Str) fails E) -> ProofOnly<List<u8>>
    fails E {
  proved require answer.is_within(books)

  claim if succeeds { result == output.on_wire(layout.lines_of(answer, books)) }

  var out = Output()
  add_reply(edit out, answer, books, send)
  out.finish(send)
}

fn add_reply<E>(edit out: Output, answer: Reply, books: Library, send: fn(Str) fails E) fails E {
  proved require answer.is_within(books)

  claim if succeeds { out.lines == old out.lines + layout.lines_of(answer, books) }

  match answer {
    :status(status) => return out.add(status.line(), send)
    :definitions(spans) => {
      out.add("150 {spans.sum(span => span.size())} definitions retrieved", send)
      add_found(edit out, books, spans, :definition, send)
    }
    :matches(spans, query) => {
      out.add("152 {match_count(books, spans, query)} matches found", send)
      add_found(edit out, books, spans, :name_if_listed(query), send)
      out.add(".", send)
      proof listed_lines(layout.found(books, spans), query)
      prove out.lines + ["250 ok".bytes] == old out.lines + layout.lines_of(answer, books)
    }
    :databases => {
      out.add("110 {books.volumes.size} databases present", send)
      add_databases(edit out, books.volumes, send)
    }
    :strategies => {
      out.add("111 {Strategy.all.size} strategies available", send)
      add_text(edit out, Strategy.all.map(each => "{each.name} {quote(each.description)}"), send)
    }
    :info(position) => {
      out.add("112 database information follows", send)
      add_text(edit out, info_text(books.volumes[position]), send)
    }
    :server => {
      volumes = books.volumes.size.with_noun("volume", "volumes")
      out.add("114 server information follows", send)
      add_text(edit out, ["Index heading lookup server, with {volumes}"], send)
      prove out.lines + ["250 ok".bytes] == old out.lines + layout.lines_of(answer, books)
    }
    :help => {
      out.add("113 help text follows", send)
      add_text(edit out, help_lines, send)
    }
  }

  prove Status.ok.line() == "250 ok"
  out.add(Status.ok.line(), send)
}

fn info_text(shown: Volume) -> List<Text> {
  claim result.map(line => line.bytes) == layout.info_text(shown)

  var text: List<Text> = [copy shown.title, shown.heading_count.with_noun("heading", "headings")]
  subheading_count = shown.entries.size - shown.heading_count
  if subheading_count > 0 {
    text.push(subheading_count.with_noun("subheading", "subheadings"))
  }

  text
}

spec fn stuffed_lines(text: [[u8]]) -> [[u8]] { text.map(line => layout.stuffed(line)) }

fn add_databases<E>(edit out: Output, volumes: [Volume], send: fn(Str) fails E) fails E {
  spec text = volumes.map(each => layout.named(each.name, each.title))
  claim if succeeds { out.lines == old out.lines + layout.text_block(text) }

  for at, each in volumes {
    invariant out.lines == old out.lines + stuffed_lines(text[..at])

    out.add(text_line("{each.name} {quote(each.title)}"), send)
  }

  out.add(".", send)
}

fn match_count(books: Library, spans: [Span], query: Query) -> Int {
  proved require books.has_spans(spans)

  claim result == layout.matches(books, spans, query).size

  var count = 0
  for position, span in spans {
    invariant count == layout.matches(books, spans[..position], query).size

    source = books.volumes[position]
    spec before = count
    for done in 0..span.size() {
      invariant count
        == before
          + range_list(span.start, span.start + done).count(at => is_listed(source, at, query))

      if source.lists(span.start + done, query) { count += 1 }
    }

    proof count_ignores_order(source, span, query)
  }

  count
}

spec fn is_listed(source: Volume, position: Int, query: Query) -> Bool {
  source.entries.get(position) is some(entry) and source.should_list(entry, query)
}

// The count is taken in order of the keys, and the list is written in filing order.
proof fn count_ignores_order(source: Volume, span: Span, query: Query) {
  require span.end <= source.entries.size

  claim layout.listed_among(layout.found_in(source, span), query).size
    == range_list(span.start, span.end).count(at => is_listed(source, at, query))

  filed = source.filed.in_span(span, source.entries.size)
  ordering.span_is_whole(source.filed, span)

  // Both sides then count the same positions, in different orders.
  prove layout.listed_among(layout.found_at(source, filed), query).size
    == filed.count(at => is_listed(source, at, query))
}

// How much a reply shows of each entry that was found.
type Detail = definition | name_if_listed(Query)

spec fn entry_lines(shown: layout.Found, detail: Detail) -> [[u8]] {
  match detail {
    :definition => layout.definition_lines(shown)
    :name_if_listed(query) if shown.source.should_list(shown.entry, query) => [
      layout.stuffed(layout.listed(shown.source, shown.entry)),
    ]
    :name_if_listed(_) => []
  }
}

spec fn found_lines(found: [layout.Found], detail: Detail) -> [[u8]] {
  found.flat_map(each => entry_lines(each, detail))
}

proof fn listed_lines(found: [layout.Found], query: Query) {
  decreases found.size

  claim found_lines(found, :name_if_listed(query)) == stuffed_lines(
    layout.listed_among(found, query).map(each => layout.listed(each.source, each.entry))
  )

  if found.size > 0 { listed_lines(found[..found.size - 1], query) }
}

proof fn next_is_found(source: Volume, span: Span, start: Int, place: Int) {
  spec order = source.filed

  require 0 <= start <= place < source.entries.size and span.has(order.positions[place])
  require every skipped in start..place { not span.has(order.positions[skipped]) }

  claim identical(
    layout.found_at(source, order.in_span(span, place + 1)),
    layout.found_at(source, order.in_span(span, start))
      + [layout.Found { source, entry: source.entries[order.positions[place]] }],
  )

  ordering.gap_adds_nothing(order, span, start, place)
}

fn add_found<E>(
  edit out: Output,
  books: Library,
  spans: [Span],
  detail: Detail,
  send: fn(Str) fails E,
) fails E {
  proved require books.has_spans(spans)

  claim if succeeds {
    out.lines == old out.lines + found_lines(layout.found(books, spans), detail)
  }

  for position, span in spans {
    invariant out.lines
      == old out.lines + found_lines(layout.found(books, spans[..position]), detail)

    source = books.volumes[position]
    spec before = out.lines
    var start = 0
    while source.filed.next_place(span, start) is some(place) {
      invariant 0 <= start <= source.entries.size
      invariant out.lines
        == before + found_lines(layout.found_at(source, source.filed.in_span(span, start)), detail)

      proof next_is_found(source, span, start, place)
      add_entry(edit out, source, source.filed.positions[place], detail, send)
      start = place + 1
    }

    proof ordering.gap_adds_nothing(source.filed, span, start, source.entries.size)
  }
}

fn add_entry<E>(
  edit out: Output,
  source: Volume,
  position: Size,
  detail: Detail,
  send: fn(Str) fails E,
) fails E {
  proved require position < source.entries.size

  spec shown = layout.Found { source, entry: source.entries[position] }
  claim if succeeds { out.lines == old out.lines + entry_lines(shown, detail) }

  entry = source.entries[position]
  match detail {
    :definition => {
      out.add("151 {quote(entry.full_name)} {source.name} {quote(source.title)}", send)
      out.add(text_line(entry.full_name), send)
      add_details(edit out, entry, "  ", send)
      add_subheadings(edit out, source, position, send)
      out.add(".", send)
    }
    :name_if_listed(query) => if source.lists(position, query) {
      out.add(text_line("{source.name} {quote(entry.full_name)}"), send)
    }
  }
}

fn add_subheadings<E>(edit out: Output, source: Volume, position: Size, send: fn(Str) fails E)
    fails E {
  proved require position < source.entries.size

  spec defined = source.entries[position]
  spec under = source.in_file_order().filter(entry => entry.is_under(defined))
  claim if succeeds {
    out.lines == old out.lines + stuffed_lines(subheadings_text(under, defined.depth()))
  }

  depth = source.entries[position].depth()
  for done, at in source.subheadings_of(position) {
    invariant out.lines == old out.lines + stuffed_lines(subheadings_text(under[..done], depth))

    entry = source.entries[at]

    // Without these steps, the proof needs a long search.
    prove identical(under[done], entry)
    prove subheadings_text(under[..done + 1], depth)
      == subheadings_text(under[..done], depth)
        + layout.subheading_text(entry, entry.depth() - depth)

    margin = " ".repeat(2 * (entry.depth() - depth))
    prove margin == repeated_byte(' ', 2 * (entry.depth() - depth))
    spec before = out.lines
    out.add(text_line("{margin}- {entry.own_text()}"), send)
    add_details(edit out, entry, "{margin}  ", send)
    prove out.lines == before + stuffed_lines(layout.subheading_text(entry, entry.depth() - depth))
  }
}

spec fn subheadings_text(entries: [Entry], depth: Int) -> [[u8]] {
  entries.flat_map(entry => layout.subheading_text(entry, entry.depth() - depth))
}

// Adds an entry's own pages and cross-references.
fn add_details<E>(edit out: Output, entry: Entry, margin: Str, send: fn(Str) fails E) fails E {
  claim if succeeds {
    out.lines == old out.lines + stuffed_lines(layout.details(entry, margin))
  }

  add_locators(edit out, entry.locators, margin, send)
  spec before = out.lines
  spec references = entry.cross_references.map(each => margin.bytes + layout.reference_line(each))
  for at, reference in entry.cross_references {
    invariant out.lines == before + stuffed_lines(references[..at])

    out.add(text_line("{margin}{reference.relation.label}: {linked(reference.heading)}"), send)
  }
}

// DICT clients show a phrase in braces as a link to its definition. A brace can't be escaped, so a
// heading that has one gets no link.
fn linked(heading: Str) -> Text {
  if heading.has('{') or heading.has('}') { heading } else { "\{{heading}}" }
}

fn add_locators<E>(edit out: Output, locators: [Printable], margin: Str, send: fn(Str) fails E)
    fails E {
  spec items = layout.page_items(locators)
  claim if succeeds {
    out.lines == old out.lines + stuffed_lines(layout.wrapped(items, margin))
  }

  var line = "{margin}Pages:"
  for position, locator in locators {
    invariant if position == 0 {
      out.lines == old out.lines and line == margin.bytes + "Pages:"
    } else {
      so_far = layout.wrapped(items[..position], margin)
      so_far.last() == some(line.bytes)
        and out.lines == old out.lines + stuffed_lines(so_far[..so_far.size - 1])
    }

    item = if position + 1 < locators.size { " {locator}," } else { " {locator}" }
    if position > 0 and line.char_count() + item.char_count() > text_width {
      out.add(text_line(line), send)
      line = "{margin}      "
    }

    line.add(item)
  }

  if not locators.is_empty() { out.add(text_line(line), send) }
}

fn add_text<E>(edit out: Output, lines: [Text], send: fn(Str) fails E) fails E {
  claim if succeeds {
    out.lines == old out.lines + layout.text_block(lines.map(line => line.bytes))
  }

  for at, line in lines {
    invariant out.lines == old out.lines + lines[..at].map(each => layout.stuffed(each))

    out.add(text_line(line), send)
  }

  out.add(".", send)
}

// A text ends at a line with just a period, so a period that begins one of its lines is doubled.
fn text_line(line: Str) -> Text {
  claim result == layout.stuffed(line)

  if line.starts_with(".") { ".{line}" } else { line }
}
