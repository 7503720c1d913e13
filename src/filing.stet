// Files a volume's entries word by word, as a printed index does.
part of volume

// Compares two headings, or two subheadings of the same parent. The first word that differs
// decides, and a word or a text that runs out comes first. The rest is for ties.
spec fn precedes_sibling(first: Entry, second: Entry) -> Bool {
  first.above == second.above
    and (filing_words(first), first.key, first.index)
      < (filing_words(second), second.key, second.index)
}

spec fn is_or_is_under(entry: Entry, other: Entry) -> Bool {
  entry.index == other.index or entry.is_under(other)
}

// An entry comes before all that's under it. Any other two go by the siblings where they part.
spec fn Volume.files_before(self, first: Entry, second: Entry) -> Bool {
  second.is_under(first) or any left in @entries {
    any right in @entries {
      is_or_is_under(first, left)
        and is_or_is_under(second, right)
        and precedes_sibling(left, right)
    }
  }
}

// A volume's filing order has each entry once, in the order of an index.
pub proof fn is_filed_as_an_index(source: Volume) {
  spec filed = source.in_filing_order()
  claim is_permutation(filed, source.entries) by { filing_loses_nothing(source) }
  claim every j in 0..filed.size {
    every i in 0..j { source.files_before(filed[i], filed[j]) }
  } by {
    places_are_in_order(source, i, j)
  }
}

// Nothing comes between an entry and what's under it.
pub proof fn subheadings_follow_at_once(source: Volume, top: Int, between: Int, under: Int) {
  spec filed = source.in_filing_order()

  require 0 <= top < between < under < filed.size, filed[under].is_under(filed[top])

  claim filed[between].is_under(filed[top])

  spec order = source.filed.positions
  paths_are_in_order(source, top, between)    // The middle path is after the top one,
  paths_are_in_order(source, between, under)  // and before one that begins with that.
  under_means_longer_path(source, order[top], order[under])
  prefix_is_shared(source.path(order[top]), source.path(order[between]), source.path(order[under]))
  under_means_longer_path(source, order[top], order[between])  // It works both ways.
}

// The positions of all that an entry is under, outermost first, and then its own.
spec fn chain_of(entries: [Entry], positions: [Size], position: Size) -> [Size] {
  entry = entries.get(position) else return []
  entry.above.map(index => positions.get(index) else 0) + [position]
}

// What an entry is sorted by. `is_filed_as_an_index` proves that this gives the right order.
spec fn path_of(entries: [Entry], positions: [Size], position: Size) -> [([u8], Size)] {
  chain_of(entries, positions, position).map(
    at => (if entries.get(at) is some(entry) { with_spaces(filing_words(entry)) } else { [] }, at)
  )
}

spec fn are_in_path_order(entries: [Entry], positions: [Size], order: [Size]) -> Bool {
  opaque

  every j in 0..order.size {
    every i in 0..j {
      path_of(entries, positions, order[i]) <= path_of(entries, positions, order[j])
    }
  }
}

// The words that an entry is filed by.
spec fn filing_words(entry: Entry) -> [[u8]] {
  opaque

  spaced_words(key_of(names.without_apostrophes(entry.written()))).word_list()
}

spec fn with_spaces(words: [[u8]]) -> [u8] { words.flat_map(word => word + " ") }

// The entries are in order of their keys, and then of the file, so a position settles a tie.
fn filing_order(entries: [Entry], positions: [Size]) -> Ordering {
  claim result.positions.size == entries.size
  claim are_in_path_order(entries, positions, result.positions)

  texts = entries.map(entry => filing_text(entry))
  paths = List.filled_by(entries.size, position => path_to(entries, positions, texts, position))
  Ordering(paths)
}

// An entry is filed by all that it's under, outermost first, and then by itself.
fn path_to(
  entries: [Entry],
  positions: [Size],
  texts: [Text],
  position: Size,
) -> List<([u8], Size)> {
  proved require texts.size == entries.size
  proved require every at, entry in entries { texts[at] == with_spaces(filing_words(entry)) }

  claim result == path_of(entries, positions, position)

  var chain = entries[position].above.map(index => positions[index])
  chain.push(position)
  chain.map(at => (texts[at].bytes, at))
}

// Each word of the entry's own text, with a space after it. A space comes before all that a word
// may have, so these texts are in the same order as their words.
fn filing_text(entry: Entry) -> Text {
  claim result == with_spaces(filing_words(entry))

  bare = names.without_apostrophes(entry.own_text())
  key = if bare == entry.full_name { entry.key } else { key_of(bare) }  // Most are already folded.
  var text = ""
  for word in spaced_words(key).words() {
    invariant text.bytes + with_spaces(_rest.remaining()) == with_spaces(filing_words(entry))

    text.add(word)
    text.push(' ')
  }

  text
}
