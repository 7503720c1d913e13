// The parameters of a DICT command, and their quoting (RFC 2229 section 2.2).
part proofs/syntax

pub const blanks = ascii_set(" \t")

pub fn is_control(byte: u8) -> Bool { byte < ' ' or byte == 0x7f }

pub spec fn is_blank(byte: u8) -> Bool { byte == ' ' or byte == '\t' }

// Says that some text has no control characters, and so no line ending.
pub spec fn is_printable(text: [u8]) -> Bool {
  every byte in text { byte >= ' ' and byte != 0x7f }
}

// Says that some text is one parameter as it stands, with no need of quotes.
pub spec fn is_bare(text: [u8]) -> Bool {
  text.size > 0 and every byte in text { byte > ' ' and byte is not 0x7f | '"' | '\'' | '\\' }
}

// The parameters of a line, or none if it breaks the grammar.
pub spec fn parameters_of(line: [u8]) -> [[u8]]? { read_on([], none, none, line) }

// Reads `rest`, which comes after the parameters in `done`, and perhaps after the start of another.
spec fn read_on(done: [[u8]], parameter: [u8]?, open_quote: u8?, rest: [u8]) -> [[u8]]? {
  decreases rest.size

  so_far = parameter else []
  if rest.size == 0 or (open_quote is none and is_blank(rest[0])) {
    if open_quote is not none or not is_utf8(so_far) { return none }
    ended = if parameter is none { done } else { done + [so_far] }
    return if rest.size == 0 { ended } else { read_on(ended, none, none, rest[1..]) }
  }

  byte = rest[0]
  if byte < ' ' or byte == 0x7f {
    none
  } else if byte == '\\' {
    if rest.size == 1 { none } else { read_on(done, so_far + [rest[1]], open_quote, rest[2..]) }
  } else if open_quote == some(byte) {
    read_on(done, so_far, none, rest[1..])
  } else if open_quote is none and byte is '"' | '\'' {
    read_on(done, so_far, byte, rest[1..])
  } else {
    read_on(done, so_far + [byte], open_quote, rest[1..])
  }
}

// Splits a line at spaces and tabs. Single or double quotes keep a phrase together, a backslash
// takes the next byte as it is, and pieces that touch make one parameter. Returns none if a quote
// isn't closed, a backslash ends the line, a control character isn't escaped, or a parameter isn't
// UTF-8.
//
// They're decoded last, because curl puts a backslash before each byte of a letter such as é.
pub fn split(line: [u8]) -> List<Text>? {
  claim (result is none) == (parameters_of(line) is none)
  claim if result is some(found) { parameters_of(line) == some(found.map(each => each.bytes)) }

  var parameters = List<Text>(), parameter = List<u8>()
  var is_begun = false  // `parameter` can't show this, since "" is a parameter too.
  var open_quote: u8? = none
  var is_escaped = false
  for at, byte in line {
    invariant is_begun or (parameter.is_empty() and open_quote is none and not is_escaped)
    invariant if is_escaped { at > 0 and line[at - 1] == '\\' }
    invariant parameters_of(line) == read_on(
      parameters.map(each => each.bytes),
      if is_begun { some(parameter[..]) } else { none },
      open_quote,
      line[if is_escaped { at - 1 } else { at }..],
    )

    if is_escaped {
      parameter.push(byte)
      is_escaped = false
    } else if open_quote is none and blanks.has(byte) {
      if is_begun { parameters.push(try replace(edit parameter, []).into_text()) }
      is_begun = false
    } else if is_control(byte) {
      return none
    } else {
      is_begun = true
      if byte == '\\' {
        is_escaped = true
      } else if open_quote == some(byte) {
        open_quote = none
      } else if open_quote is none and byte is '"' | '\'' {
        open_quote = byte
      } else {
        parameter.push(byte)
      }
    }
  }

  if is_escaped or open_quote is not none { return none }
  if is_begun { parameters.push(try parameter.into_text()) }
  parameters
}

pub spec fn escaped(text: [u8]) -> [u8] {
  text.flat_map(byte => if byte is '"' | '\\' { ['\\', byte] } else { [byte] })
}

pub spec fn in_quotes(text: [u8]) -> [u8] { "\"" + escaped(text) + "\"" }

// Writes any text that has no control characters as one parameter.
pub fn quote(text: Str) -> Text {
  claim result == in_quotes(text)

  var quoted = "\""
  for c in text.chars {
    invariant quoted + escaped(_rest) == "\"" + escaped(text)

    if c is '"' | '\\' { quoted.push('\\') }
    quoted.push_char(c)
  }

  quoted.push('"')
  quoted
}

// After a database's name, any phrase in quotes is one parameter, which is that very phrase.
pub proof fn quoted_phrase_is_one_parameter(name: [u8], phrase: [u8]) {
  require is_bare(name), is_utf8(name), is_printable(phrase), is_utf8(phrase)

  claim parameters_of(" " + name + " " + in_quotes(phrase)) == some([name, phrase])

  reads_bare([], none, name, " " + in_quotes(phrase))
  reads_quoted([name], phrase, [])
}
