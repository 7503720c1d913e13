part of word_search

// A word that has no space in it comes after a space just where it begins a later part.
proof fn follows_a_space(text: [u8], start: [u8]) {
  require start.size > 0, not start.has(' ')
  decreases text.size

  claim text.contains(" " + start) == any part in text.parts(' ')[1..] { part.starts_with(start) }

  end = text.find_or_end(' ')
  pattern = " " + start
  prove pattern[0] == ' '
  prove every at in 0..end { not appears_at(text, pattern, at) }
  if end < text.size {
    rest = text[end + 1..]
    parts = rest.parts(' ')
    follows_a_space(rest, start)
    begins_first_part(rest, start)
    contains_past(text, pattern, end)
    appears_at_starts_with(text, pattern, end)
    prove text[end..] == " " + rest
    prove appears_at(text, pattern, end) == rest.starts_with(start)
    prove text.parts(' ')[1..] == parts
    prove parts == [parts[0]] + parts[1..]
  }
}

proof fn begins_first_part(text: [u8], start: [u8]) {
  require not start.has(' ')

  claim text.starts_with(start) == text.parts(' ')[0].starts_with(start)
}

proof fn contains_past(text: [u8], pattern: [u8], end: Int) {
  require 0 <= end < text.size, every at in 0..end { not appears_at(text, pattern, at) }

  claim text.contains(pattern)
    == (appears_at(text, pattern, end) or text[end + 1..].contains(pattern))

  prove every at in end + 1..text.size + 1 {
    appears_at(text, pattern, at) == appears_at(text[end + 1..], pattern, at - end - 1)
  }

  prove every at in 0..text.size - end {
    appears_at(text[end + 1..], pattern, at) == appears_at(text, pattern, at + end + 1)
  }
}

proof fn parts_have_no_space(text: [u8]) {
  decreases text.size

  claim every part in text.parts(' ') { not part.has(' ') }

  end = text.find_or_end(' ')
  if end < text.size { parts_have_no_space(text[end + 1..]) }
}

proof fn begins_a_word(name: [u8], start: [u8]) {
  require name.starts_with(" "), start.size > 0, not start.has(' ')

  claim name.contains(" " + start) == any word in words_in(name) { word.starts_with(start) }

  follows_a_space(name, start)
  parts = name.parts(' ')
  prove parts[0].size == 0
  prove words_in(name) == parts[1..].filter(part => part.size > 0)
}
