// Returns the headings that a search finds in a volume of the given ones.
fn found(headings: [Str], strategy: Strategy, query: Str) -> List<Text> {
  searched = Volume("v", "T", headings.map(heading => Entry(heading)))
  span = searched.find(Query(strategy, query))
  searched.order[span.start..span.end].map(index => copy searched.entries[index].full_name)
}

test "an exact search ignores case, spacing and how an accent was typed" {
  expect found(["coal", "bath", "baths", "Bath"], :exact, "BATH") == ["bath", "Bath"]
  expect found(["steam", "steam\u{a0}engine"], :exact, " Steam  engine ") == ["steam\u{a0}engine"]
  expect found(["Séguin"], :exact, "SE\u{301}GUIN") == ["Séguin"]
}

test "case is folded by Unicode's full rules" {
  expect found(["Strase", "Straße"], each(Strategy.all), each("STRASSE", "STRAẞE")) == ["Straße"]
  expect found(["STRASSE"], each(Strategy.all), "Straße") == ["STRASSE"]

  // Lower case alone would end this prefix in ς, which the heading doesn't have.
  expect found(["Οδυσσέας"], :prefix, "ΟΔΥΣ") == ["Οδυσσέας"]
}

test "accents, punctuation and the gaps between words count" {
  expect found(["résumé", "resume"], :exact, "resume") == ["resume"]
  expect found(["C", "C++"], :exact, "c") == ["C"]
  expect found(["a part", "apart"], :exact, "apart") == ["apart"]
}

test "a prefix has to begin the heading, and a space at its end counts" {
  headings: List<Str> = ["Newton", "New York", "renew", "new", "née"]
  expect found(headings, :prefix, "NEW") == ["new", "New York", "Newton"]
  expect found(headings, :prefix, "new ") == ["New York"]
  expect found(headings, :prefix, "ne") == ["new", "New York", "Newton"]
  expect found(headings, :prefix, "york").is_empty()
  expect found(headings, :prefix, each("", " ")).size == 5
}
