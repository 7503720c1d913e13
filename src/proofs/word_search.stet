part of word_search

// A word that has no space in it comes after a space just where it begins a later part.
proof fn follows_a_space(text: [u8], start: [u8]) {
  require start.size > 0, not start.has(' ')
  decreases text.size

  claim text.contains(" " + start) == any part in text.parts(' ')[1..] { part.starts_with(start) }

  end = text.find_or_end(' ')
  pattern = " " + start
  prove every at in 0..end { not appears_at(text, pattern, at) }
  if end < text.size {
    rest = text[end + 1..]
    follows_a_space(rest, start)
  }
}

proof fn begins_a_word(name: [u8], start: [u8]) {
  require name.starts_with(" "), start.size > 0, not start.has(' ')

  claim name.contains(" " + start) == any word in words_in(name) { word.starts_with(start) }

  follows_a_space(name, start)
}
