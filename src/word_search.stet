// The `words` strategy, for names and queries whose case is already folded.
part proofs/word_search

// Says that a query has a word, and that each of its words begins some word of the name. Both are
// given as `names.spaced_words`.
pub spec fn fits(name: [u8], query: [u8]) -> Bool {
  opaque

  words_in(query).size > 0 and every start in words_in(query) {
    any word in words_in(name) { word.starts_with(start) }
  }
}

spec fn words_in(text: [u8]) -> [[u8]] { text.parts(' ').filter(part => part.size > 0) }

pub spec fn are_patterns_of(patterns: [Text], query: [u8]) -> Bool {
  opaque

  (every pattern in patterns {
    any word in words_in(query) { pattern == " " + word }
  })
    and every word in words_in(query) {
      any pattern in patterns { pattern == " " + word }
    }
}

// Returns what to look for in a name: each of a query's `spaced_words`, with a space before it.
// Repeats are dropped, or a line of 3,000 of them would take 3,000 looks at each name.
pub fn patterns_of(query: Str) -> List<Text> {
  claim are_patterns_of(result, query)

  var words = query.split(' ').filter(word => not word.is_empty())
  prove words.map(word => word.bytes) == words_in(query)
  spec all = words
  words.sort()
  words.dedup()
  prove every word in words { all.has(word) }
  prove every word in all { words.has(word) }
  words.map(word => " {word}")
}

pub fn has_patterns(name: Str, patterns: [Text]) -> Bool {
  not patterns.is_empty() and patterns.all(pattern => name.contains(pattern))
}

// Looking for the patterns is the same as comparing the words.
pub proof fn patterns_find_what_fits(name: Str, patterns: [Text], query: [u8]) {
  require name.starts_with(" "), are_patterns_of(patterns, query)

  claim has_patterns(name, patterns) == fits(name, query)

  prove every start in words_in(query) {
    name.bytes.contains(" " + start) == any word in words_in(name) { word.starts_with(start) }
  } by {
    begins_a_word(name, start)
  }

  prove (patterns.size > 0) == (words_in(query).size > 0)
  prove (every pattern in patterns { name.contains(pattern) })
    == every start in words_in(query) { name.bytes.contains(" " + start) }
}
