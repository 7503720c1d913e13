// The `words` strategy, for names and queries whose case is already folded.
import unicode

// Says that a query has a word, and that each of its words begins some word of the name.
pub spec fn fits(name: Str, query: Str) -> Bool {
  words_in(query).size > 0 and every start in words_in(query) {
    any word in words_in(name) { word.starts_with(start) }
  }
}

spec fn words_in(text: Str) -> [[u8]] { spaced(text).parts(' ').filter(part => part.size > 0) }

// Returns a text's words without their accents, with at least one space before each.
pub fn spaced(text: Str) -> Text {
  claim result.starts_with(" ")

  var words = " "
  for c in without_accents(text).chars {
    words.push_char(if is_in_word(c) { c } else { ' ' })
  }

  words
}

// Letters are put back together afterwards, so that か doesn't begin が, whose mark isn't an
// accent.
fn without_accents(text: Str) -> Text {
  if text.is_ascii() { return text }

  var bare = ""
  for c in unicode.nfd(text).chars {
    if c is not '\u{300}'..='\u{36f}' { bare.push_char(c) }
  }

  unicode.nfc(bare)
}

// Unicode's letters, marks and numbers are the categories whose labels begin with L, M and N.
fn is_in_word(c: Char) -> Bool {
  if c <= '\u{7f}' { return c is 'a'..='z' | 'A'..='Z' | '0'..='9' }
  unicode.category(c).label[0] is 'L' | 'M' | 'N'
}

// Returns what to look for in a `spaced` name: each word of the query, with a space before it.
// Repeats are dropped, or a line of 3,000 of them would take 3,000 looks at each name.
pub fn patterns_of(query: Str) -> List<Text> {
  var patterns = spaced(query).split(' ').filter(word => not word.is_empty()).map(word => " {word}")
  patterns.sort()
  patterns.dedup()
  patterns
}

pub fn has_patterns(words: Str, patterns: [Text]) -> Bool {
  not patterns.is_empty() and patterns.all(pattern => words.contains(pattern))
}
