// The invisible characters that come with text that's pasted from a typeset index. A name is shown
// with them, but is searched and filed as if they had never been typed.
import unicode

// A soft hyphen, a zero-width space, a word joiner or a byte-order mark. Any other counts.
fn is_ignored(c: Char) -> Bool { c is '\u{ad}' | '\u{200b}' | '\u{2060}' | '\u{feff}' }

pub fn removed_from(text: Str) -> Text {
  if text.is_ascii() { text } else { unicode.split_where(text, is_ignored).join("") }
}

pub fn is_blank(text: Str) -> Bool { text.chars.all(c => c.is_space() or is_ignored(c)) }

// Drops the spaces that would be at the end of a text, if these characters didn't follow them.
pub fn without_end_spaces(text: Str) -> Text {
  (start, end) = unicode.split_suffix_where(text, c => c.is_space() or is_ignored(c))
  start + unicode.words(end).join("")
}

expect without_end_spaces(" a \u{ad}b \u{200b}\u{a0}\u{ad}") == " a \u{ad}b\u{200b}\u{ad}"
