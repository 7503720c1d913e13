// The rules for names: how a subheading's full name is made, and when two spellings are alike. A
// name is shown as it was written, but is compared in one of these forms, each of which ignores
// more than the one before:
// - `as_it_looks` decides whether a file has the very same name twice.
// - `key_of` decides what `exact` and `prefix` find.
// - `spaced_words` of that key decides what `words` finds. Filing goes by those words too, but
//   takes them from the name `without_apostrophes`.
import unicode

// A soft hyphen, a zero-width space, a word joiner or a byte-order mark. These come with text
// that's pasted from a typeset index, and every form ignores them. Any other character counts.
fn is_invisible(c: Char) -> Bool { c is '\u{ad}' | '\u{200b}' | '\u{2060}' | '\u{feff}' }

fn without_invisibles(text: Str) -> Text {
  if text.is_ascii() { text } else { unicode.split_where(text, is_invisible).join("") }
}

pub fn is_blank(text: Str) -> Bool { text.chars.all(c => c.is_space() or is_invisible(c)) }

// The full name of a subheading, from its parent's.
pub fn full_name(parent: Str, own_text: Str) -> Text { before_colon(parent) + ": " + own_text }

// Drops the spaces that an invisible character has kept at a name's end. Before a colon, they would
// count in a search.
pub fn before_colon(parent: Str) -> Text {
  (start, end) = unicode.split_suffix_where(parent, c => c.is_space() or is_invisible(c))
  if end.is_empty() { start } else { start + unicode.words(end).join("") }
}

expect before_colon(" a \u{ad}b \u{200b}\u{a0}\u{ad}") == " a \u{ad}b\u{200b}\u{ad}"

// A name with its letters composed, as if no invisible character had been typed. It keeps its case,
// its apostrophes and the spacing inside it.
fn as_it_looks(name: Str) -> Text { unicode.nfc(unicode.trim(without_invisibles(name))) }

// The full names that one file has used so far.
pub type Register { taken: Set<Text> = Set() }

pub fn Register.new() -> Register { Register {} }

// Takes an entry's full name, or returns false if an earlier entry has the very same one.
// `own_texts` gives the texts that it was made from, its heading's first.
pub fn Register.reserve(edit self, name: Str, own_texts: fn() -> List<Str>) -> Bool {
  // ASCII has nothing invisible and nothing to compose, so such a name is already as it looks.
  if name.is_ascii() { return @taken.add(name) }

  // An invisible character can keep a space at the start of a subheading from being trimmed. Then
  // its name is taken both as it's listed, with that space, and as it would be without it.
  listed = as_it_looks(name)
  texts = own_texts()
  if texts[1..].any(text => text.chars.first() is some(c) and is_invisible(c)) {
    var trimmed = as_it_looks(texts[0])
    for text in texts[1..] { trimmed = full_name(trimmed, as_it_looks(text)) }
    if trimmed != listed and not @taken.add(trimmed) { return false }
  }

  @taken.add(listed)
}

// A search's key ignores case, spacing, the invisible characters, which apostrophe was typed, and
// whether an accented letter was typed as one character or two.
pub fn key_of(text: Str) -> Text {
  visible: Text = if text.is_ascii() { text } else { without_invisibles(text).replace("’", "'") }
  unicode.name_key(unicode.words(visible).join(" "))
}

// A space at the end of a prefix counts, so "new " finds "New York" and not "Newton".
pub fn prefix_key(prefix: Str) -> Text {
  claim result == key_of(prefix) or result == key_of(prefix).bytes + " "

  key = key_of(prefix)
  if key.is_empty() { return key }
  visible = without_invisibles(prefix)
  if visible.chars.last() is some(c) and c.is_space() { "{key} " } else { key }
}

// Returns a key's words without their accents, with at least one space before each.
pub fn spaced_words(key: Str) -> Text {
  claim result.starts_with(" ")
  claim every byte in result.bytes { byte >= ' ' }

  var words = " "
  for c in without_accents(key).chars {
    words.push_char(if is_in_word(c) { c } else { ' ' })
  }

  words
}

// Letters are put back together afterwards, so that か doesn't begin が, whose mark isn't an
// accent.
fn without_accents(text: Str) -> Text {
  if text.is_ascii() { return text }

  var bare = ""
  for c in unicode.nfd(text).chars {
    if c is not '\u{300}'..='\u{36f}' { bare.push_char(c) }
  }

  unicode.nfc(bare)
}

// Unicode's letters, marks and numbers are the categories whose labels begin with L, M and N.
fn is_in_word(c: Char) -> Bool {
  if c <= '\u{7f}' { return c is 'a'..='z' | 'A'..='Z' | '0'..='9' }
  unicode.category(c).label[0] is 'L' | 'M' | 'N'
}

// Filing takes "O'Brien" as one word, where a search takes it as two.
pub fn without_apostrophes(text: Str) -> Text { text.replace("'", "").replace("’", "") }
