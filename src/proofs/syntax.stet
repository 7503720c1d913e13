part of syntax

proof fn reads_bare(done: [[u8]], parameter: [u8]?, text: [u8], rest: [u8]) {
  require is_bare(text)
  decreases text.size

  claim read_on(done, parameter, none, text + rest)
    == read_on(done, (parameter else []) + text, none, rest)

  if text.size > 1 {
    reads_bare(done, (parameter else []) + [text[0]], text[1..], rest)
  }
}

proof fn reads_escaped(done: [[u8]], parameter: [u8], text: [u8], rest: [u8]) {
  require is_printable(text)
  decreases text.size

  claim read_on(done, parameter, '"', escaped(text) + rest)
    == read_on(done, parameter + text, '"', rest)

  if text.last() is some(last) {
    before = text[..text.size - 1]
    reads_escaped(done, parameter, before, escaped([last]) + rest)
    prove read_on(done, parameter + before, '"', escaped([last]) + rest)
      == read_on(done, parameter + before + [last], '"', rest)
  }
}

proof fn reads_quoted(done: [[u8]], phrase: [u8], rest: [u8]) {
  require is_printable(phrase)

  claim read_on(done, none, none, in_quotes(phrase) + rest) == read_on(done, phrase, none, rest)

  reads_escaped(done, [], phrase, "\"" + rest)
}
