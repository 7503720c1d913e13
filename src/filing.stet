// Files a volume's entries word by word, as a printed index does.
part of volume

// The entries are in order of their keys, and then of the file, so a position settles a tie.
fn filing_order(entries: [Entry], positions: [Size]) -> Ordering {
  own_words = entries.map(entry => entry.filing_words())

  // An entry is filed by all that it's under, outermost first, and then by itself.
  Ordering(List.filled_by(entries.size, position => {
    var path = List<(Str, Size)>()
    for index in entries[position].above {
      at = positions[index]
      path.push((own_words[at], at))
    }

    path.push((own_words[position], position))
    path
  }))
}

// Each word of the entry's own text, with a space after it. A space comes before all that a word
// may have, so these texts are in the same order as their words.
fn Entry.filing_words(self) -> Text {
  bare = without_apostrophes(if @depth() == 0 { @full_name } else { @own_text })
  key = if bare == @full_name { @key } else { key_of(bare) }  // Most are already folded.
  var text = ""
  for word in word_search.spaced(key).words() {
    text.add(word)
    text.push(' ')
  }

  text
}

fn without_apostrophes(text: Str) -> Text { text.replace("'", "").replace("’", "") }
