// What a client gets for a search, from the bytes of its line to the entries in the reply.
import ./command
import ./layout { Found }
import ./library { Library, Scope }
import ./reply
import ./volume { Span, Strategy }
import ./words

// The entries that fit, found by a look at each one in the first `count` volumes.
spec fn fitting(
  books: Library,
  count: Int,
  scope: Scope,
  strategy: Strategy,
  query: Str,
) -> [Found] {
  decreases count

  source = books.volumes.get(count - 1) else return []
  earlier = fitting(books, count - 1, scope, strategy, query)
  if not books.covers(count - 1, scope, strategy, query) { return earlier }
  earlier + source.entries
    .filter(entry => entry.fits(strategy, query))
    .map(entry => Found { source, entry })
}

// A reply shows each entry that fits, once and in order, and no other.
pub proof fn shows_just_what_fits(
  books: Library,
  spans: [Span],
  scope: Scope,
  strategy: Strategy,
  query: Str,
) {
  require books.are_spans_right(spans, scope, strategy, query)

  claim layout.found(books, spans) == fitting(books, books.volumes.size, scope, strategy, query)

  found_so_far(books, spans, spans.size, scope, strategy, query)
}

// Any heading can be looked up just as MATCH lists it, and the reply has that very entry.
pub proof fn listed_heading_is_found(books: Library, position: Size, index: Size, line: [u8]) {
  require position < books.volumes.size and index < books.volumes[position].entries.size

  spec source = books.volumes[position]

  require line == "DEFINE " + layout.listed(source, source.entries[index])

  claim reply.to_line(line, books) is :definitions(spans)
    and position < spans.size
    and spans[position].has(index)

  heading = source.entries[index].full_name
  rest = " " + source.name + " " + words.in_quotes(heading)
  words.quoted_phrase_is_one_word(source.name, heading)
  command.define_is_read(line, rest)
  prove if command.parse(line) returns request {
    request is :define(d, w) and d == source.name and w == heading
  }
}

proof fn found_so_far(
  books: Library,
  spans: [Span],
  count: Int,
  scope: Scope,
  strategy: Strategy,
  query: Str,
) {
  require books.are_spans_right(spans, scope, strategy, query), 0 <= count <= spans.size
  decreases count

  claim layout.found(books, spans[..count]) == fitting(books, count, scope, strategy, query)

  if count > 0 {
    found_so_far(books, spans, count - 1, scope, strategy, query)
    entries = books.volumes[count - 1].entries
    span = spans[count - 1]
    if books.covers(count - 1, scope, strategy, query) {
      prove entries[..span.start].filter(entry => entry.fits(strategy, query)) == []
      prove entries[span.end..].filter(entry => entry.fits(strategy, query)) == []
      prove entries[span.start..span.end].filter(entry => entry.fits(strategy, query))
        == entries[span.start..span.end]
      prove entries == entries[..span.start] + entries[span.start..span.end] + entries[span.end..]
      prove entries.filter(entry => entry.fits(strategy, query)) == entries[span.start..span.end]
    } else {
      prove not span.has(span.start)
    }
  }
}
