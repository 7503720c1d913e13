// Apostrophes, invisible characters, case and accents.
import server/scenarios
import ./helpers {
  ask, bad_parameters, definitions, listing_in, no_match, unknown_command, unknown_database,
  unknown_strategy, with_headings,
}

test "either apostrophe finds the other" with scenarios {
  with_headings(["O’Connell, Daniel", "miners' strike"], () => {
    expect ask(`DEFINE v "O'Connell, Daniel"`) == definitions(["O’Connell, Daniel"])
    expect ask(`MATCH v prefix "o'c"`) == listing_in("v", ["O’Connell, Daniel"])
    expect ask(`MATCH v exact "miners’ strike"`) == listing_in("v", ["miners' strike"])
    expect ask(`DEFINE v "OConnell, Daniel"`) == no_match
  })
}

test "names that differ in their apostrophes are separate, and ’ quotes nothing" with scenarios {
  with_headings(["O’Brien", "O'Brien"], () => {
    expect ask(`MATCH v exact "O'Brien"`) == listing_in("v", ["O’Brien", "O'Brien"])
    expect ask("DEFINE v O’Brien") == definitions(["O’Brien", "O'Brien"])
    expect ask("DEFINE v O'Brien") == bad_parameters
  })
}

test "ʿ is a letter, and not an apostrophe" with scenarios {
  with_headings(["\u{2bf}Abd al-Malik", "Zola"], () => {
    expect ask("MATCH v words abd") == no_match
    expect ask("MATCH v words malik") == listing_in("v", ["\u{2bf}Abd al-Malik"])
    expect ask(`MATCH v prefix ""`) == listing_in("v", ["Zola", "\u{2bf}Abd al-Malik"])
  })
}

test "an invisible character hides no heading, and is shown as it was written" with scenarios {
  with_headings(["steam\u{ad}ships", "steamboats", "\u{200b}coal"], () => {
    expect ask("DEFINE v steamships") == definitions(["steam\u{ad}ships"])
    expect ask("MATCH v prefix steams") == listing_in("v", ["steam\u{ad}ships"])
    expect ask("MATCH v words steamships") == listing_in("v", ["steam\u{ad}ships"])
    expect ask("MATCH v words ships") == no_match
    expect ask("DEFINE v co\u{2060}al") == definitions(["\u{200b}coal"])
    expect ask(`MATCH v prefix ""`)
      == listing_in("v", ["\u{200b}coal", "steamboats", "steam\u{ad}ships"])
  })
}

test "spaces count as they would without an invisible character beside them" with scenarios {
  with_headings(["Newton", "New \u{feff} York"], () => {
    expect ask(`DEFINE v "new york"`) == definitions(["New \u{feff} York"])
    expect ask("MATCH v prefix \"new \u{200b}\"") == listing_in("v", ["New \u{feff} York"])
  })
}

test "an invisible character counts in a command's, database's or strategy's name" with scenarios {
  with_headings(["coal"], () => {
    expect ask("DEF\u{ad}INE v coal") == unknown_command
    expect ask("DEFINE v\u{200b} coal") == unknown_database
    expect ask("MATCH v pre\u{ad}fix c") == unknown_strategy
    expect ask(`MATCH "V" "PREFIX" c`) == listing_in("v", ["coal"])
  })
}

test "headings that also differ in case or accents are still separate" with scenarios {
  with_headings(["caf\u{e9}", "Cafe\u{301}", "cafe"], () => {
    expect ask("DEFINE v caf\u{e9}") == definitions(["caf\u{e9}", "Cafe\u{301}"])
  })
}

test "Turkish ı matches neither I nor i, and İ only begins with i" with scenarios {
  with_headings(["Diyarbakır", "İzmir"], () => {
    expect ask("DEFINE v DIYARBAKIR") == no_match
    expect ask("DEFINE v izmir") == no_match
    expect ask("DEFINE v diyarbakır") == definitions(["Diyarbakır"])
    expect ask("MATCH v prefix i") == listing_in("v", ["İzmir"])
  })
}
