// Subheadings, and the `words` strategy that finds them.
import server/scenarios
import ./helpers {
  ask, crlf, definitions, listing, listing_in, no_match, unknown_database, unknown_strategy,
  with_files, with_headings,
}

const mines = """
  volume: v1
  title: Mines
  heading: Watt, James
    pages: 77-101
    see also: steam engine: patents
    subheading: early life
      pages: 77-79
    subheading: and Boulton
      pages: 88-94
  heading: steam engine
    pages: 25-40
    subheading: patents
      pages: 102
      subsubheading: extension of 1775
        pages: 104-106
        see also: Watt, James: and Boulton
    subheading: in mines
      see: pumping engines
  heading: Boulton, Matthew
    pages: 131
  """

const rails = """
  volume: v2
  title: Rails
  heading: Séguin, Marc
    subheading: engine designs
      pages: 61-63
  heading: "Rocket" (locomotive)
  heading: O’Brien, Patrick
  heading: Ørsted, Hans Christian
  heading: engineers
  """

fn with_subheadings(scenario: fn()) {
  with_files([("v1.txt", mines.bytes), ("v2.txt", rails.bytes)], scenario)
}

test "SHOW INFO counts subheadings apart from headings" with scenarios {
  with_subheadings(() => {
    expect ask("SHOW INFO v1")
      == crlf("112 database information follows\nMines\n3 headings\n5 subheadings\n.\n250 ok")
    expect ask("SHOW INFO v2")
      == crlf("112 database information follows\nRails\n5 headings\n1 subheading\n.\n250 ok")
  })
}

test "a definition has its subheadings, in the file's order" with scenarios {
  with_subheadings(() => {
    expect ask(`DEFINE v1 "steam engine"`) == crlf("""
      150 1 definitions retrieved
      151 "steam engine" v1 "Mines"
      steam engine
        Pages: 25-40
        - patents
          Pages: 102
          - extension of 1775
            Pages: 104-106
            See also: \{Watt, James: and Boulton}
        - in mines
          See: \{pumping engines}
      .
      250 ok
      """)
  })
}

test "a subheading is defined by its full name" with scenarios {
  with_subheadings(() => {
    expect ask(`DEFINE * "Steam Engine: PATENTS"`) == crlf("""
      150 1 definitions retrieved
      151 "steam engine: patents" v1 "Mines"
      steam engine: patents
        Pages: 102
        - extension of 1775
          Pages: 104-106
          See also: \{Watt, James: and Boulton}
      .
      250 ok
      """)
    expect ask("DEFINE * patents") == no_match
  })
}

test "a subheading's full name leaves out the spaces at its parent's end" with scenarios {
  with_headings(["coal \u{200b}\nsubheading: prices"], () => {
    expect ask("MATCH v prefix coal") == listing_in("v", ["coal \u{200b}"])
    expect ask("MATCH v prefix coal:") == listing_in("v", ["coal\u{200b}: prices"])
    expect ask(`DEFINE v "coal: prices"`) == definitions(["coal\u{200b}: prices"])
  })
}

test "MATCH leaves out a subheading if something that it's under fits too" with scenarios {
  with_subheadings(() => {
    expect ask("MATCH v1 prefix steam") == listing([`v1 "steam engine"`])
    expect ask(`MATCH v1 . "steam engine:"`)
      == listing([`v1 "steam engine: in mines"`, `v1 "steam engine: patents"`])
    expect ask(`MATCH v1 exact "steam engine: patents: extension of 1775"`)
      == listing([`v1 "steam engine: patents: extension of 1775"`])
  })
}

test "an entry is under only what it was written under, whatever its name" with scenarios {
  with_headings(["Bath: spa", "bath\nsubheading: tin", "Bath\nsubheading: Tin\npages: 4"], () => {
    expect ask("MATCH v prefix bath") == listing([`v "bath"`, `v "Bath"`, `v "Bath: spa"`])
    expect ask("MATCH v prefix bath:")
      == listing([`v "bath: tin"`, `v "Bath: Tin"`, `v "Bath: spa"`])
    expect ask("DEFINE v bath") == crlf("""
      150 2 definitions retrieved
      151 "bath" v "T"
      bath
        - tin
      .
      151 "Bath" v "T"
      Bath
        - Tin
          Pages: 4
      .
      250 ok
      """)
  })
}

test "words finds a subject wherever it's filed" with scenarios {
  with_subheadings(() => {
    expect ask("MATCH * words engine")
      == listing([`v1 "steam engine"`, `v2 "engineers"`, `v2 "Séguin, Marc: engine designs"`])
    expect ask("MATCH ! words engine") == listing([`v1 "steam engine"`])
    expect ask("MATCH * words boulton")
      == listing([`v1 "Boulton, Matthew"`, `v1 "Watt, James: and Boulton"`])
    for (query, line) in [
      ("James Watt", `v1 "Watt, James"`),
      ("1775 steam", `v1 "steam engine: patents: extension of 1775"`),
      ("rocket", `v2 "\"Rocket\" (locomotive)"`),
      ("SEGUIN seg", `v2 "Séguin, Marc"`),
      ("O'Brien", `v2 "O’Brien, Patrick"`),
    ] {
      expect ask("MATCH * words \"{query}\"") == listing([line])
    }
  })
}

test "words has the same codes as the other strategies" with scenarios {
  with_subheadings(() => {
    for query in ["gine", "pumping", "131", "early boulton", "orsted", "?!", ""] {
      expect ask("MATCH * words \"{query}\"") == no_match
    }

    expect ask("MATCH v3 words engine") == unknown_database
    expect ask("MATCH * word engine") == unknown_strategy
  })
}
