// One volume's entries, in the order of their keys, of the file and of an index.
part filing, searching, proofs/filing, proofs/volume

import ./entry { Entry, Printable, above_is_a_chain, is_outline, subheadings_are_together }
import ./names { key_of, spaced_words }
import ./ordering { Ordering }
import ./query { Query, Strategy }
import ./span { Span }
import ./word_search

// A volume's name, which a reply gives without quotes. It can't be "*" or "!".
pub type Name = Text
  where not it.is_empty()
    and it.bytes.all(b => b.is_letter() or b.is_digit() or b is '-' | '_' | '.')

pub type Volume {
  pub readonly name: Name,
  pub readonly title: Printable,
  pub readonly entries: List<Entry>,   // in order of their keys, for searching
  pub readonly positions: List<Size>,  // where each of the file's entries is among those
  pub readonly filed: Ordering,        // the order in which replies give them
  pub readonly heading_count: Size,

  // Each entry's `spaced_words`. A search reads them all, which is faster if they're kept together.
  search_words: List<Text>,
}
  claim every j in 0..@entries.size {
    every i in 0..j {
      (@entries[i].key, @entries[i].index) < (@entries[j].key, @entries[j].index)
    }
  }

  claim @positions.size == @entries.size and every at in @positions { at < @entries.size }
  claim is_outline(picked(@entries, @positions))
  claim every entry in @entries {
    entry.index < @positions.size and @entries[@positions[entry.index]] == entry
  }

  claim @filed.positions.size == @entries.size
    and are_in_path_order(@entries, @positions, @filed.positions)
  claim @heading_count == @entries.count(entry => entry.depth() == 0)
  claim @search_words.size == @entries.size
    and every at, entry in @entries { @search_words[at] == spaced_words(entry.key) }
  claim every each in @search_words { each.starts_with(" ") }

pub spec fn picked(entries: [Entry], positions: [Size]) -> [Entry] {
  if positions.any(at => at >= entries.size) { [] } else { positions.map(at => entries[at]) }
}

pub spec fn Volume.in_file_order(self) -> [Entry] { picked(@entries, @positions) }

pub spec fn Volume.in_filing_order(self) -> [Entry] { picked(@entries, @filed.positions) }

// Entries whose names have the same key, such as "Bath" and "bath", stay in the given order.
pub fn Volume.new(name: Name, title: Printable, take entries: List<Entry>) -> Volume {
  proved require is_outline(entries)

  // No entry is lost, repeated or changed.
  claim is_permutation(result.entries, old entries)
  claim result.in_file_order() == old entries
  claim result.name == name and result.title == title

  entries.sort_by(entry => entry.key[..])
  var positions = List.filled(entries.size, Size(0))
  for position, entry in entries { positions[entry.index] = position }
  heading_count = entries.count(entry => entry.depth() == 0)
  search_words = entries.map(entry => spaced_words(entry.key))
  filed = filing_order(entries, positions)
  Volume { name, title, entries, positions, filed, heading_count, search_words }
}

// The positions of all that's under one entry, in the file's order.
pub fn Volume.subheadings_of(self, position: Size) -> [Size] {
  proved require position < @entries.size

  claim every at in result { at < @entries.size }
  claim picked(@entries, result)
    == @in_file_order().filter(entry => entry.is_under(@entries[position]))

  index = @entries[position].index
  later = @positions[index + 1..]
  count = later.find_where(at => not @entries[at].above.has(index)) else later.size
  proof orders_agree(self)
  proof subheadings_are_together(@in_file_order(), index, index + 1 + count)
  later[..count]
}
