// The words of a DICT line, and their quoting (RFC 2229 section 2.2).

pub const blanks = ascii_set(" \t")

pub fn is_control(c: Char) -> Bool { c < ' ' or c == '\u{7f}' }

// Splits a line at spaces and tabs. Single or double quotes keep a phrase together, a backslash
// takes the next character as it is, and pieces that touch make one word. Returns none if a quote
// isn't closed, a backslash ends the line, or a control character isn't escaped.
pub fn split(line: Str) -> List<Text>? {
  var words = List<Text>(), word = ""
  var is_in_word = false  // `word` can't show this, since "" is a word too.
  var open_quote: Char? = none
  var is_escaped = false
  for c in line.chars {
    if is_escaped {
      word.push_char(c)
      is_escaped = false
    } else if open_quote is none and c is ' ' | '\t' {
      if is_in_word { words.push(replace(edit word, "")) }
      is_in_word = false
    } else if is_control(c) {
      return none
    } else {
      is_in_word = true
      if c == '\\' {
        is_escaped = true
      } else if open_quote == some(c) {
        open_quote = none
      } else if open_quote is none and c is '"' | '\'' {
        open_quote = c
      } else {
        word.push_char(c)
      }
    }
  }

  if is_escaped or open_quote is not none { return none }
  if is_in_word { words.push(word) }
  words
}

// Writes any text that has no control characters as one word.
pub fn quote(text: Str) -> Text {
  var quoted = "\""
  for c in text.chars {
    if c is '"' | '\\' { quoted.push('\\') }
    quoted.push_char(c)
  }

  quoted.push('"')
  quoted
}
