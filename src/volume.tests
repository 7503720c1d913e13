// Returns the headings that a search finds in a volume of the given ones.
fn found(headings: [Str], query: Str) -> List<Text> {
  searched = Volume("v", "T", headings.map(heading => Entry(heading)))
  span = searched.find(query)
  searched.entries[span.start..span.end].map(entry => copy entry.heading)
}

test "an exact search ignores case, spacing and how an accent was typed" {
  expect found(["coal", "bath", "baths", "Bath"], "BATH") == ["bath", "Bath"]
  expect found(["steam", "steam\u{a0}engine"], " Steam  engine ") == ["steam\u{a0}engine"]
  expect found(["Séguin"], "SE\u{301}GUIN") == ["Séguin"]
}

test "accents, punctuation and the gaps between words count" {
  expect found(["résumé", "resume"], "resume") == ["resume"]
  expect found(["C", "C++"], "c") == ["C"]
  expect found(["a part", "apart"], "apart") == ["apart"]
}
