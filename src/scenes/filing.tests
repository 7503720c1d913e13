// The order of matches.
import server/scenarios
import ./helpers {
  ask, crlf, definitions, file_of, listing, listing_in, no_match, with_files, with_headings,
}

const unfiled: List<List<Text>> = [
  ["Sweden", "steamships", "steam engine", "Séguin, Marc", "steam-boats", "Smith, Adam", "steam"],
  [
    "Zola, Émile",
    `"Rocket" (locomotive)`,
    "Ørsted, Hans",
    "École des Mines",
    "Rothschild family",
    "engines",
    "railways",
    "?!",
  ],
  ["O'Neill, Hugh", "Oldham", "O’Connell, Daniel", "Oakes", "O'Brien, Patrick"],
  ["résumé", "resume", "Resume", "A4", "A10"],
  ["steam: uses abroad", "steam engine\nsubheading: uses", "steam\nsubheading: uses in mills"],
  ["railways\nsubheading: gauges\nsubheading: Éire\nsubheading: accidents"],
]

// Serves those headings as the volumes v1 to v6.
fn with_unfiled(scenario: fn()) {
  files = List.filled_by(unfiled.size, at => ("v{at + 1}.txt", file_of("v{at + 1}", unfiled[at])))
  with_files(files.map(file => (file.0[..], file.1.bytes)), scenario)
}

test "matches are filed word by word, whatever their case, accents and punctuation" with scenarios {
  with_unfiled(() => {
    expect ask("MATCH v1 prefix s") == listing_in("v1", [
      "Séguin, Marc", "Smith, Adam", "steam", "steam-boats", "steam engine", "steamships", "Sweden",
    ])
    expect ask(`MATCH v2 prefix ""`) == listing_in("v2", [
      "?!",
      "École des Mines",
      "engines",
      "railways",
      `\"Rocket\" (locomotive)`,
      "Rothschild family",
      "Zola, Émile",
      "Ørsted, Hans",
    ])
    expect ask(`MATCH v4 prefix ""`)
      == listing_in("v4", ["A10", "A4", "resume", "Resume", "résumé"])
  })
}

test "apostrophes are dropped only for filing" with scenarios {
  with_unfiled(() => {
    expect ask("MATCH v3 words o") == listing_in("v3", [
      "Oakes", "O'Brien, Patrick", "O’Connell, Daniel", "Oldham", "O'Neill, Hugh",
    ])
    expect ask("MATCH v3 words brien") == listing_in("v3", ["O'Brien, Patrick"])
    expect ask("MATCH v3 words obrien") == no_match
  })
}

test "a subheading is filed straight after its heading, even if that isn't listed" with scenarios {
  with_unfiled(() => {
    expect ask("MATCH v5 words uses")
      == listing_in("v5", ["steam: uses in mills", "steam engine: uses", "steam: uses abroad"])
  })
}

test "subheadings are filed in a list, but not in a definition" with scenarios {
  with_unfiled(() => {
    expect ask(`MATCH v6 . "railways:"`)
      == listing_in("v6", ["railways: accidents", "railways: Éire", "railways: gauges"])
    expect ask("DEFINE v6 railways")
      .ends_with(crlf("\"T\"\nrailways\n  - gauges\n  - Éire\n  - accidents\n.\n250 ok"))
  })
}

test "each volume's matches are filed apart from the others'" with scenarios {
  with_unfiled(() => {
    expect ask("MATCH * words e") == listing([
      `v1 "steam engine"`,
      `v2 "École des Mines"`,
      `v2 "engines"`,
      `v2 "Zola, Émile"`,
      `v5 "steam engine"`,
      `v6 "railways: Éire"`,
    ])
  })
}

test "headings that tie keep their subheadings apart, and DEFINE files its own too" with scenarios {
  headings: List<Text> = [
    "Bath: Spa",
    "bath\nsubheading: tin\nsubheading: spa\nsubsubheading: waters",
    "Bath\nsubheading: spa\nsubheading: abbey",
  ]
  with_headings(headings, () => {
    expect ask("MATCH v prefix bath:")
      == listing_in("v", ["bath: spa", "bath: tin", "Bath: abbey", "Bath: spa", "Bath: Spa"])
    expect ask(`MATCH v exact "bath: spa"`)
      == listing_in("v", ["bath: spa", "Bath: spa", "Bath: Spa"])
    expect ask(`DEFINE v "bath: spa"`) == crlf("""
      150 3 definitions retrieved
      151 "bath: spa" v "T"
      bath: spa
        - waters
      .
      151 "Bath: spa" v "T"
      Bath: spa
      .
      151 "Bath: Spa" v "T"
      Bath: Spa
      .
      250 ok
      """)
  })
}
