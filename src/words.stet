// The words of a DICT line, and their quoting (RFC 2229 section 2.2).

pub const blanks = ascii_set(" \t")

pub fn is_control(byte: u8) -> Bool { byte < ' ' or byte == 0x7f }

// Splits a line at spaces and tabs. Single or double quotes keep a phrase together, a backslash
// takes the next byte as it is, and pieces that touch make one word. Returns none if a quote isn't
// closed, a backslash ends the line, a control character isn't escaped, or a word isn't UTF-8.
//
// Words are decoded last, because curl puts a backslash before each byte of a letter such as é.
pub fn split(line: [u8]) -> List<Text>? {
  var words = List<Text>(), word = List<u8>()
  var is_in_word = false  // `word` can't show this, since "" is a word too.
  var open_quote: u8? = none
  var is_escaped = false
  for byte in line {
    if is_escaped {
      word.push(byte)
      is_escaped = false
    } else if open_quote is none and blanks.has(byte) {
      if is_in_word { words.push(try replace(edit word, []).into_text()) }
      is_in_word = false
    } else if is_control(byte) {
      return none
    } else {
      is_in_word = true
      if byte == '\\' {
        is_escaped = true
      } else if open_quote == some(byte) {
        open_quote = none
      } else if open_quote is none and byte is '"' | '\'' {
        open_quote = byte
      } else {
        word.push(byte)
      }
    }
  }

  if is_escaped or open_quote is not none { return none }
  if is_in_word { words.push(try word.into_text()) }
  words
}

// Writes any text that has no control characters as one word.
pub fn quote(text: Str) -> Text {
  var quoted = "\""
  for c in text.chars {
    if c is '"' | '\\' { quoted.push('\\') }
    quoted.push_char(c)
  }

  quoted.push('"')
  quoted
}
