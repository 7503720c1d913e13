// What each reply has to look like, as the claims in wire.stet state it. Nothing here is built. It
// shares no code with the writer on purpose, so that one slip can't change both.
import ./entry { CrossReference, Entry, Printable }
import ./library { Library }
import ./ordering
import ./query { Query, Strategy }
import ./reply { Reply }
import ./span { Span }
import ./syntax { in_quotes }
import ./volume { Volume }
import ./wire

// The lines of a reply, without their endings.
pub spec fn lines_of(answer: Reply, books: Library) -> [[u8]] {
  match answer {
    :status(status) => ["{status.code} {status.message}".bytes]
    :definitions(spans) => ["150 {found(books, spans).size} definitions retrieved".bytes]
      + found(books, spans).flat_map(each => definition_lines(each))
      + ["250 ok".bytes]
    :matches(spans, query) => with_text(
      "152 {matches(books, spans, query).size} matches found",
      matches(books, spans, query).map(each => listed(each.source, each.entry)),
    )
    :databases => with_text(
      "110 {books.volumes.size} databases present",
      books.volumes.map(each => named(each.name, each.title)),
    )
    :strategies => with_text(
      "111 {Strategy.all.size} strategies available",
      Strategy.all.map(each => named(each.name, each.description)),
    )
    :info(position) => with_text(
      "112 database information follows",
      match books.volumes.get(position) {
        some(shown) => info_text(shown)
        none => []
      },
    )
    :server => with_text("114 server information follows", [
      "Index heading lookup server, with " + counted(books.volumes.size, "volume"),
    ])
    :help => with_text("113 help text follows", wire.help_lines.map(line => line.bytes))
  }
}

pub spec data Found { source: Volume, entry: Entry }

// The entries that some spans select, volume by volume, in filing order.
pub spec fn found(books: Library, spans: [Span]) -> [Found] {
  decreases spans.size
  claim if books.has_spans(spans) { result.size == spans.sum(span => span.size()) }

  span = spans.last() else return []
  source = books.volumes.get(spans.size - 1) else return []
  found(books, spans[..spans.size - 1]) + found_in(source, span)
}

pub spec fn found_in(source: Volume, span: Span) -> [Found] {
  claim if span.end <= source.entries.size { result.size == span.size() } by {
    ordering.span_is_whole(source.filed, span)
  }

  if span.end > source.entries.size { return [] }
  found_at(source, source.filed.in_span(span, source.entries.size))
}

pub spec fn found_at(source: Volume, positions: [Size]) -> [Found] {
  volume.picked(source.entries, positions).map(entry => Found { source, entry })
}

pub spec fn matches(books: Library, spans: [Span], query: Query) -> [Found] {
  listed_among(found(books, spans), query)
}

pub spec fn listed_among(all: [Found], query: Query) -> [Found] {
  all.filter(each => each.source.should_list(each.entry, query))
}

pub spec fn listed(source: Volume, entry: Entry) -> [u8] { named(source.name, entry.full_name) }

pub spec fn named(name: [u8], phrase: [u8]) -> [u8] { name + " " + in_quotes(phrase) }

pub spec fn info_text(shown: Volume) -> [[u8]] {
  headings = shown.entries.count(entry => entry.depth() == 0)
  subheadings = shown.entries.count(entry => entry.depth() > 0)
  [shown.title.bytes, counted(headings, "heading")]
    + if subheadings == 0 { [] } else { [counted(subheadings, "subheading")] }
}

pub spec fn counted(count: Int, noun: [u8]) -> [u8] {
  decimal_with_commas(count) + " " + noun + if count == 1 { "" } else { "s" }
}

pub spec fn definition_lines(shown: Found) -> [[u8]] {
  ["151 " + in_quotes(shown.entry.full_name) + " " + named(shown.source.name, shown.source.title)]
    + text_block(definition_text(shown))
}

pub spec fn definition_text(shown: Found) -> [[u8]] {
  [shown.entry.full_name.bytes]
    + details(shown.entry, "  ")
    + shown.source.in_file_order()
      .filter(entry => entry.is_under(shown.entry))
      .flat_map(entry => subheading_text(entry, entry.depth() - shown.entry.depth()))
}

// A subheading is one or two levels below the entry that's being defined.
pub spec fn subheading_text(entry: Entry, levels: Int) -> [[u8]] {
  margin = repeated_byte(' ', 2 * levels)
  [margin + "- " + entry.written()] + details(entry, margin + "  ")
}

pub spec fn details(entry: Entry, margin: [u8]) -> [[u8]] {
  opaque

  wrapped(page_items(entry.locators), margin)
    + entry.cross_references.map(reference => margin + reference_line(reference))
}

pub spec fn reference_line(reference: CrossReference) -> [u8] {
  label = if reference.relation is :see { "See: " } else { "See also: " }
  heading = reference.heading.bytes
  if heading.has('{') or heading.has('}') { label + heading } else { label + "\{" + heading + "}" }
}

// Each locator has a space before it, and each but the last has a comma after it.
pub spec fn page_items(locators: [Printable]) -> [[u8]] {
  range_list(0, locators.size)
    .map(at => " " + locators[at].bytes + if at + 1 < locators.size { "," } else { "" })
}

pub spec fn wrapped(items: [[u8]], margin: [u8]) -> [[u8]] {
  decreases items.size
  claim (result.size == 0) == (items.size == 0)

  item = items.last() else return []
  before = wrapped(items[..items.size - 1], margin)
  line = before.last() else return [margin + "Pages:" + item]
  if line.char_count() + item.char_count() > 72 {
    before + [margin + "      " + item]
  } else {
    before[..before.size - 1] + [line + item]
  }
}

pub spec fn with_text(first: [u8], text: [[u8]]) -> [[u8]] {
  [first] + text_block(text) + ["250 ok".bytes]
}

pub spec fn text_block(text: [[u8]]) -> [[u8]] { text.map(line => stuffed(line)) + [".".bytes] }

pub spec fn stuffed(line: [u8]) -> [u8] {
  if line.starts_with(".") { "." + line } else { line }
}
