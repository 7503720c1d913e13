// One volume's index.
part filing, proofs/filing, proofs/volume

import ./entry { Entry, Printable, above_is_a_chain, is_outline, subheadings_are_together }
import ./names { key_of, spaced_words }
import ./ordering { Ordering }
import ./query { Query, Strategy }
import ./span { Span }
import ./word_search

// A volume's name, which a reply gives without quotes. It can't be "*" or "!".
pub type Name = Text
  where not it.is_empty()
    and it.bytes.all(b => b.is_letter() or b.is_digit() or b is '-' | '_' | '.')

pub type Volume {
  pub readonly name: Name,
  pub readonly title: Printable,
  pub readonly entries: List<Entry>,   // in order of their keys, for searching
  pub readonly positions: List<Size>,  // where each of the file's entries is among those
  pub readonly filed: Ordering,        // the order in which replies give them
  pub readonly heading_count: Size,

  // The words of each entry. A search reads them all, which is faster if they're kept together.
  words: List<Text>,
}
  claim every j in 0..@entries.size {
    every i in 0..j {
      (@entries[i].key, @entries[i].index) < (@entries[j].key, @entries[j].index)
    }
  }

  claim @positions.size == @entries.size and every at in @positions { at < @entries.size }
  claim is_outline(picked(@entries, @positions))
  claim every entry in @entries {
    entry.index < @positions.size and @entries[@positions[entry.index]] == entry
  }

  claim @filed.positions.size == @entries.size
    and are_in_path_order(@entries, @positions, @filed.positions)
  claim @heading_count == @entries.count(entry => entry.depth() == 0)
  claim @words.size == @entries.size
    and every at, entry in @entries { @words[at] == spaced_words(entry.key) }
  claim every each in @words { each.starts_with(" ") }

pub spec fn picked(entries: [Entry], positions: [Size]) -> [Entry] {
  if positions.any(at => at >= entries.size) { [] } else { positions.map(at => entries[at]) }
}

pub spec fn Volume.in_file_order(self) -> [Entry] { picked(@entries, @positions) }

pub spec fn Volume.in_filing_order(self) -> [Entry] { picked(@entries, @filed.positions) }

// Entries whose names have the same key, such as "Bath" and "bath", stay in the given order.
pub fn Volume.new(name: Name, title: Printable, take entries: List<Entry>) -> Volume {
  proved require is_outline(entries)

  // No entry is lost, repeated or changed.
  claim is_permutation(result.entries, old entries)
  claim keeps_ties(result.entries, old entries, (a, b) => a.key < b.key)
  claim result.in_file_order() == old entries
  claim result.name == name and result.title == title

  entries.sort_by(entry => entry.key[..])
  var positions = List.filled(entries.size, Size(0))
  for position, entry in entries { positions[entry.index] = position }
  heading_count = entries.count(entry => entry.depth() == 0)
  words = entries.map(entry => spaced_words(entry.key))
  filed = filing_order(entries, positions)
  Volume { name, title, entries, positions, filed, heading_count, words }
}

// The positions of all that's under one entry, in the file's order.
pub fn Volume.subheadings_of(self, position: Size) -> [Size] {
  proved require position < @entries.size

  claim every at in result { at < @entries.size }
  claim picked(@entries, result)
    == @in_file_order().filter(entry => entry.is_under(@entries[position]))

  index = @entries[position].index
  later = @positions[index + 1..]
  count = later.find_where(at => not @entries[at].above.has(index)) else later.size
  proof orders_agree(self)
  proof subheadings_are_together(@in_file_order(), index, index + 1 + count)
  later[..count]
}

pub spec fn Volume.has_fit_above(self, entry: Entry, strategy: Strategy, query: Str) -> Bool {
  opaque

  any other in @entries { entry.is_under(other) and other.fits(strategy, query) }
}

fn Volume.fits_at(self, position: Size, query: Query) -> Bool {
  proved require position < @entries.size

  claim result == @entries[position].fits(query.strategy, query.text)

  proof words_find_what_fits(self, position, query)
  match query.strategy {
    :exact => @entries[position].key == query.key
    :prefix => @entries[position].key.starts_with(query.key)
    :words => word_search.has_patterns(@words[position], query.patterns)
  }
}

// Says that a span has every entry that fits, and is empty if there's none. For `words` it may have
// others between them.
pub spec fn Volume.is_span_of(self, span: Span, strategy: Strategy, query: Str) -> Bool {
  span.end <= @entries.size
    and (span.size() == 0 or @entries[span.start].fits(strategy, query))
    and every position, entry in @entries {
      if entry.fits(strategy, query) {
        span.has(position)
      } else {
        strategy is :words or not span.has(position)
      }
    }
}

pub fn Volume.find(self, query: Query) -> Span {
  claim @is_span_of(result, query.strategy, query.text)

  if query.strategy is :words {
    prove every at, each in @words {
      word_search.has_patterns(each, query.patterns) == @entries[at].fits(:words, query.text)
    } by {
      words_find_what_fits(self, at, query)
    }

    start = @words.find_where(each => word_search.has_patterns(each, query.patterns))
      else return Span {}
    last = @words.find_last_where(each => word_search.has_patterns(each, query.patterns))
      else panic("the first that fits is still there")
    return Span { start, end: last + 1 }
  }

  // The entries are in order of their keys, so those that fit are next to each other.
  start = @entries.partition_point(entry => entry.key < query.key)
  size = @entries[start..].partition_point(entry => {
    if query.strategy is :exact { entry.key == query.key } else { entry.key.starts_with(query.key) }
  })

  Span { start, end: start + size }
}

// Says whether MATCH lists an entry that's in the query's span. It doesn't if something that the
// entry is under fits too, since that definition shows it.
pub fn Volume.lists(self, position: Size, query: Query) -> Bool {
  proved require position < @entries.size

  claim result == @should_list(@entries[position], query)

  proof fit_above_is_at_an_index(self, @entries[position].index, query.strategy, query.text)

  (query.strategy is not :words or @fits_at(position, query))
    and not @entries[position].above.any(index => @fits_at(@positions[index], query))
}

pub spec fn Volume.should_list(self, entry: Entry, query: Query) -> Bool {
  opaque

  (query.strategy is not :words or entry.fits(query.strategy, query.text))
    and not @has_fit_above(entry, query.strategy, query.text)
}
