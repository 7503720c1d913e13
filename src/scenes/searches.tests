// DEFINE and MATCH on headings.
import server/scenarios
import ./helpers {
  ask, bad_parameters, crlf, definitions, no_match, unknown_database, unknown_strategy,
  with_headings, with_server,
}

const steam_engine_in_vol1 = """
  151 "steam engine" vol1 "The Age of Steam, Volume I: Mines"
  steam engine
    Pages: 25-40, 77, 102-118
    See also: \{Boulton, Matthew}
    See also: \{Watt, James}
  .
  """

const steam_engine_in_vol2 = """
  151 "steam engine" vol2 "The Age of Steam, Volume II: Rails and Ships"
  steam engine
    Pages: 5-12, 190
    See also: \{steamships}
  .
  """

test "DEFINE gives a heading's pages and cross-references from the chosen volumes" with scenarios {
  with_server(() => {
    expect ask(`DEFINE * "steam engine"`)
      == crlf("150 2 definitions retrieved\n{steam_engine_in_vol1}\n{steam_engine_in_vol2}\n250 ok")
    expect ask(`DEFINE ! 'steam engine'`)
      == crlf("150 1 definitions retrieved\n{steam_engine_in_vol1}\n250 ok")
    expect ask(`DEFINE vol2 Steam\ Engine`)
      == crlf("150 1 definitions retrieved\n{steam_engine_in_vol2}\n250 ok")
    expect ask("DEFINE ! steamships").contains(`151 "steamships" vol2 `)
    expect ask("DEFINE vol1 engines")
      .ends_with(crlf("\nengines\n  See: \{steam engine}\n.\n250 ok"))
  })
}

test "a comma always separates two locators" with scenarios {
  with_headings(["coal\npages: 1,024, 12 (figs 3,4)"], () => {
    expect ask("DEFINE v coal") == definitions(["coal\n  Pages: 1, 024, 12 (figs 3, 4)"])
  })
}

test "a cross-reference that has a brace is shown as it's written, with no link" with scenarios {
  brackets: List<Text> = [
    "brackets",
    "pages: 4",
    `see: x} and {y`,
    `see also: closing brace (})`,
    "see also: commas",
  ]
  with_headings(
    [brackets.join("\n"), "sets\nsee: \{a, b} notation", "closing brace (})\npages: 9"],
    () => {
      expect ask("DEFINE v brackets") == definitions([
        """
          brackets
            Pages: 4
            See: x} and \{y
            See also: closing brace (})
            See also: \{commas}
          """,
      ])
      expect ask("DEFINE v sets") == definitions(["sets\n  See: \{a, b} notation"])
      expect ask(`DEFINE v "closing brace (})"`) == definitions(["closing brace (})\n  Pages: 9"])
    },
  )
}

test "DEFINE tells no match from an unknown database and from bad syntax" with scenarios {
  with_server(() => {
    for rest in ["vol2 coal", "* stea", "! canals", `* ""`] {
      expect ask("DEFINE {rest}") == no_match
    }

    expect ask("DEFINE vol3 coal") == unknown_database
    expect ask("DEFINE vol1 steam engine") == bad_parameters
  })
}

test "MATCH lists the headings that fit the strategy and the volumes" with scenarios {
  with_server(() => {
    expect ask("MATCH * prefix STEAM") == crlf("""
      152 4 matches found
      vol1 "steam"
      vol1 "steam engine"
      vol2 "steam engine"
      vol2 "steamships"
      .
      250 ok
      """)
    expect ask("MATCH * . steam") == ask("MATCH * prefix steam")
    expect ask("MATCH * EXACT steam") == crlf("152 1 matches found\nvol1 \"steam\"\n.\n250 ok")
    expect ask(`MATCH vol2 prefix "steam e"`)
      == crlf("152 1 matches found\nvol2 \"steam engine\"\n.\n250 ok")
    expect ask("MATCH ! prefix ba")
      == crlf("152 2 matches found\nvol2 \"Bath\"\nvol2 \"bath\"\n.\n250 ok")
  })
}

test "MATCH checks the syntax, then the database, then the strategy" with scenarios {
  with_server(() => {
    expect ask("MATCH vol3 soundex") == bad_parameters
    expect ask("MATCH vol3 soundex coal") == unknown_database
    expect ask("MATCH vol1 soundex coal") == unknown_strategy
    expect ask("MATCH vol2 prefix coal") == no_match
  })
}

test "each heading can be looked up just as MATCH listed it" with scenarios {
  with_server(() => {
    listed = ask(`MATCH * prefix ""`)
    lines = listed.lines().filter(line => line.starts_with("vol"))
    expect lines.size == 12 and lines.has(`vol2 "\"Rocket\" (locomotive)"`)
    for line in lines {
      (name, heading) = line.cut(' ')
      expect ask("DEFINE {line}").contains("\r\n151 {try heading} {name} ")
    }
  })
}
