// What a client gets for a search, from the bytes of its line to the entries in the reply.
import ./command
import ./layout { Found }
import ./library { Library, Scope }
import ./query { Query, Strategy }
import ./reply
import ./span { Span }
import ./syntax
import ./volume { Volume }

// The entries that fit, found by a look at each one in the first `count` volumes.
spec fn fitting(
  books: Library,
  count: Int,
  scope: Scope,
  strategy: Strategy,
  query: Str,
) -> [Found] {
  decreases count

  source = books.volumes.get(count - 1) else return []
  earlier = fitting(books, count - 1, scope, strategy, query)
  if not books.covers(count - 1, scope, strategy, query) { return earlier }
  earlier
    + source.in_filing_order()
      .filter(entry => entry.fits(strategy, query))
      .map(entry => Found { source, entry })
}

// DEFINE shows each entry that fits, once and in filing order, and no other.
pub proof fn defines_just_what_fits(books: Library, spans: [Span], scope: Scope, name: Str) {
  require books.are_spans_right(spans, scope, :exact, name)

  claim layout.found(books, spans) == fitting(books, books.volumes.size, scope, :exact, name)

  found_so_far(books, spans, spans.size, scope, :exact, name)
}

// So does MATCH, apart from those that are under another entry that fits.
pub proof fn lists_just_what_fits(books: Library, spans: [Span], scope: Scope, query: Query) {
  require books.are_spans_right(spans, scope, query.strategy, query.text)

  claim layout.matches(books, spans, query)
    == fitting(books, books.volumes.size, scope, query.strategy, query.text)
      .filter(each => not each.source.has_fit_above(each.entry, query.strategy, query.text))

  found_so_far(books, spans, spans.size, scope, query.strategy, query.text)
  listed_are_outermost(layout.found(books, spans), query)
}

// Any full name can be looked up just as MATCH lists it, and the reply has that very entry.
pub proof fn listed_entry_is_found(books: Library, position: Size, index: Size, line: [u8]) {
  require position < books.volumes.size and index < books.volumes[position].entries.size

  spec source = books.volumes[position]

  require line == "DEFINE " + layout.listed(source, source.entries[index])

  claim reply.to_line(line, books) is :definitions(spans)
    and position < spans.size
    and spans[position].has(index)

  full_name = source.entries[index].full_name
  rest = " " + source.name + " " + syntax.in_quotes(full_name)
  syntax.quoted_phrase_is_one_parameter(source.name, full_name)
  command.define_is_read(line, rest)
  prove if command.parse(line) returns request {
    request is :define(d, w) and d == source.name and w == full_name
  }

  prove source.entries[index].fits(:exact, full_name)
  prove if reply.to_line(line, books) is :definitions(spans) {
    books.are_spans_right(spans, :only(position), :exact, full_name)
      and source.is_span_of(spans[position], :exact, full_name)
  }
}

proof fn listed_are_outermost(found: [Found], query: Query) {
  require query.strategy is :words
    or every each in found { each.entry.fits(query.strategy, query.text) }
  decreases found.size

  claim layout.listed_among(found, query)
    == found
      .filter(each => each.entry.fits(query.strategy, query.text))
      .filter(each => not each.source.has_fit_above(each.entry, query.strategy, query.text))

  if found.last() is some(last) { listed_are_outermost(found[..found.size - 1], query) }
}

proof fn found_so_far(
  books: Library,
  spans: [Span],
  count: Int,
  scope: Scope,
  strategy: Strategy,
  query: Str,
) {
  require books.are_spans_right(spans, scope, strategy, query), 0 <= count <= spans.size
  decreases count

  spec found = layout.found(books, spans[..count])
  claim found.filter(each => each.entry.fits(strategy, query))
    == fitting(books, count, scope, strategy, query)
  claim strategy is :words or every each in found { each.entry.fits(strategy, query) }

  if count > 0 {
    found_so_far(books, spans, count - 1, scope, strategy, query)
    source = books.volumes[count - 1]
    span = spans[count - 1]
    if books.covers(count - 1, scope, strategy, query) {
      span_has_what_fits(source, span, strategy, query, source.filed.positions)
    } else {
      prove span.size() == 0
    }
  }
}

proof fn span_has_what_fits(
  source: Volume,
  span: Span,
  strategy: Strategy,
  query: Str,
  order: [Size],
) {
  require source.is_span_of(span, strategy, query), every at in order { at < source.entries.size }
  decreases order.size

  spec found = layout.found_at(source, order.filter(at => span.has(at)))
  claim found.filter(each => each.entry.fits(strategy, query))
    == volume.picked(source.entries, order)
      .filter(entry => entry.fits(strategy, query))
      .map(entry => Found { source, entry })
  claim strategy is :words or every each in found { each.entry.fits(strategy, query) }

  if order.last() is some(last) {
    rest = order[..order.size - 1]
    span_has_what_fits(source, span, strategy, query, rest)
    entry = source.entries[last]
    prove identical(
      volume.picked(source.entries, order),
      volume.picked(source.entries, rest) + [entry],
    )
    before = rest.filter(at => span.has(at))
    prove every at in before { at < source.entries.size }
    if span.has(last) {
      prove order.filter(at => span.has(at)) == before + [last]
      prove identical(found, layout.found_at(source, before) + [Found { source, entry }])
    } else {
      prove order.filter(at => span.has(at)) == before
      prove not entry.fits(strategy, query)
    }
  }
}
