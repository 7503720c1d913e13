fn splits_as(line: [u8], expected: [Text]) -> Bool {
  split(line) is some(found) and found == expected
}

test "runs of spaces and tabs separate parameters" {
  expect splits_as("", [])
  expect splits_as(" \t ", [])
  expect splits_as(" vol1 \t café ", ["vol1", "café"])
}

test "a quoted phrase is one parameter" {
  expect splits_as(`* "steam engine"`, ["*", "steam engine"])
  expect splits_as(`* 'steam  engine'`, ["*", "steam  engine"])
  expect splits_as(`"" ''`, ["", ""])
  expect splits_as(`"Watt's" 'the "Rocket"'`, ["Watt's", `the "Rocket"`])
  expect splits_as(`steam" "en'gine'`, ["steam engine"])
}

test "a backslash takes the next character as it is" {
  expect splits_as(`steam\ engine O\'Brien`, ["steam engine", "O'Brien"])
  expect splits_as(`"a\"b\\" 'c\'' \n`, [`a"b\`, "c'", "n"])
}

test "each byte of a letter may be escaped, as curl does" {
  expect splits_as(['S', '\\', 0xc3, '\\', 0xa9], ["Sé"])
  expect split(['S', '\\', 0xc3, ' ', 0xa9]) is none
}

test "a line that breaks the grammar is refused" {
  expect split(each(`"steam`, `O'Brien`, `"a'`, `"a\"`, `a\`, "a\rb", "\"a\tb\"", "\u{7f}")) is none
}

expect quote(`the "Rocket's" \`) == `"the \"Rocket's\" \\"`

test "quoted phrases are read back as they were" (phrases: List<Text>) {
  if phrases.any(phrase => phrase.bytes.any(byte => is_control(byte))) { return }
  expect splits_as(phrases.map(phrase => quote(phrase)).join(" "), phrases)
}
