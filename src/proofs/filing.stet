part of volume

spec fn Volume.chain(self, position: Size) -> [Size] { chain_of(@entries, @positions, position) }

spec fn Volume.path(self, position: Size) -> [([u8], Size)] {
  path_of(@entries, @positions, position)
}

proof fn filing_loses_nothing(source: Volume) {
  claim is_permutation(source.in_filing_order(), source.entries)

  if source.entries.size > 0 {
    spec all = range_list(0, source.entries.size)
    permutation_map(
      source.filed.positions,
      all,
      at => source.entries.get(at) else source.entries[0],
    )
    prove identical(all.map(at => source.entries.get(at) else source.entries[0]), source.entries)
    prove identical(
      source.filed.positions.map(at => source.entries.get(at) else source.entries[0]),
      source.in_filing_order(),
    )
  }
}

proof fn paths_are_in_order(source: Volume, i: Int, j: Int) {
  require 0 <= i < j < source.entries.size

  spec order = source.filed.positions
  claim order[i] != order[j] and source.path(order[i]) <= source.path(order[j])
}

// Each link of a chain is under just those before it.
proof fn chain_is_above(source: Volume, position: Size) {
  require position < source.entries.size

  spec entry = source.entries[position]
  spec chain = source.chain(position)
  claim chain.size == entry.above.size + 1 and chain[entry.above.size] == position
  claim every level, at in chain {
    at < source.entries.size and source.entries[at].above == entry.above[..level]
  }

  claim every level, index in entry.above {
    source.entries[chain[level]].index == index and chain[level] == source.positions[index]
  }

  orders_agree(source)
  above_is_a_chain(source.in_file_order(), entry.index)
}

proof fn position_goes_by_index(source: Volume, position: Size) {
  require position < source.entries.size

  claim source.positions[source.entries[position].index] == position
}

proof fn under_means_longer_path(source: Volume, top: Size, other: Size) {
  require top < source.entries.size, other < source.entries.size, top != other

  claim source.entries[other].is_under(source.entries[top])
    == source.path(top).is_prefix_of(source.path(other))

  chain_is_above(source, other)
  position_goes_by_index(source, top)
  spec depth = source.entries[top].depth()
  if source.entries[other].above.find(source.entries[top].index) is some(level) {
    prove source.chain(other)[level] == top
    prove source.chain(top) == source.chain(other)[..level + 1]
  } else if source.path(top).is_prefix_of(source.path(other)) {
    prove source.path(top)[depth] == source.path(other)[depth]
    prove source.chain(other)[depth] == top
  }
}

proof fn prefix_is_shared(short: [([u8], Size)], middle: [([u8], Size)], long: [([u8], Size)]) {
  require short <= middle <= long, short.is_prefix_of(long)
  decreases short.size

  claim short.is_prefix_of(middle)

  if short.size > 0 and middle.size > 0 { prefix_is_shared(short[1..], middle[1..], long[1..]) }
}

// The first step at which two paths differ.
spec fn fork(a: [([u8], Size)], b: [([u8], Size)]) -> Int {
  decreases a.size
  claim 0 <= result <= min(a.size, b.size) and a[..result] == b[..result]
  claim if a <= b and result < a.size { result < b.size and a[result] < b[result] }

  if a.size > 0 and b.size > 0 and a[0] == b[0] { 1 + fork(a[1..], b[1..]) } else { 0 }
}

proof fn places_are_in_order(source: Volume, i: Int, j: Int) {
  require 0 <= i < j < source.entries.size

  claim source.files_before(source.in_filing_order()[i], source.in_filing_order()[j])

  first = source.filed.positions[i]
  second = source.filed.positions[j]
  paths_are_in_order(source, i, j)  // So the first path ends, or is the lesser where they part.
  level = fork(source.path(first), source.path(second))
  if level == source.path(first).size {
    under_means_longer_path(source, first, second)
  } else {
    siblings_decide(source, first, second, level)
  }
}

proof fn siblings_decide(source: Volume, first: Size, second: Size, level: Int) {
  require first < source.entries.size, second < source.entries.size
  require 0 <= level < min(source.path(first).size, source.path(second).size)
  require source.path(first)[..level] == source.path(second)[..level]
  require source.path(first)[level] < source.path(second)[level]

  claim source.files_before(source.entries[first], source.entries[second])

  chain_is_above(source, first)
  chain_is_above(source, second)
  left = source.entries[source.chain(first)[level]]
  right = source.entries[source.chain(second)[level]]
  prove every k in 0..level { source.chain(first)[k] == source.chain(second)[k] }
  prove source.entries[first].above[..level] == source.entries[second].above[..level]
  steps_compare_words(source, source.chain(first)[level], source.chain(second)[level])
  prove is_or_is_under(source.entries[first], left)
    and is_or_is_under(source.entries[second], right)
}

proof fn steps_compare_words(source: Volume, first: Size, second: Size) {
  require first < source.entries.size, second < source.entries.size

  spec left = source.entries[first]
  spec right = source.entries[second]
  claim if (with_spaces(filing_words(left)), first) < (with_spaces(filing_words(right)), second) {
    (filing_words(left), left.key, left.index) < (filing_words(right), right.key, right.index)
  }

  // A space ends each word, and sorts before anything that could make it longer.
  words_are_above_a_space(left)
  words_are_above_a_space(right)
  spaces_keep_order(filing_words(left), filing_words(right))
}

spec fn is_above_a_space(word: [u8]) -> Bool {
  every byte in word { byte > ' ' }
}

proof fn words_are_above_a_space(entry: Entry) {
  claim every word in filing_words(entry) { is_above_a_space(word) }
}

proof fn spaces_keep_order(a: [[u8]], b: [[u8]]) {
  require every word in a { is_above_a_space(word) }
  require every word in b { is_above_a_space(word) }
  decreases a.size

  claim (with_spaces(a) < with_spaces(b)) == (a < b)
  claim (with_spaces(a) == with_spaces(b)) == (a == b)

  if a.size > 0 { prove with_spaces(a) == a[0] + " " + with_spaces(a[1..]) }
  if b.size > 0 { prove with_spaces(b) == b[0] + " " + with_spaces(b[1..]) }
  if a.size > 0 and b.size > 0 {
    spaces_keep_order(a[1..], b[1..])
    first_words_decide(a[0], b[0], with_spaces(a[1..]), with_spaces(b[1..]))
  }
}

proof fn first_words_decide(a: [u8], b: [u8], after_a: [u8], after_b: [u8]) {
  require is_above_a_space(a), is_above_a_space(b)
  decreases a.size

  claim (a + " " + after_a < b + " " + after_b) == if a == b { after_a < after_b } else { a < b }
  claim (a + " " + after_a == b + " " + after_b) == (a == b and after_a == after_b)

  if a.size > 0 and b.size > 0 and a[0] == b[0] {
    first_words_decide(a[1..], b[1..], after_a, after_b)
  }
}
