import unicode

// Returns the headings that a search finds in a volume of the given ones.
fn found(headings: [Str], strategy: Strategy, query: Str) -> List<Text> {
  searched = Volume("v", "T", List.filled_by(headings.size, at => Entry(headings[at], at)))
  asked = Query(strategy, query)
  span = searched.find(asked)
  searched.filed.positions
    .filter(at => span.start <= at < span.end and searched.lists(at, asked))
    .map(at => copy searched.entries[at].full_name)
}

test "an exact search ignores case, spacing and how an accent was typed" {
  expect found(["coal", "bath", "baths", "Bath"], :exact, "BATH") == ["bath", "Bath"]
  expect found(["steam", "steam\u{a0}engine"], :exact, " Steam  engine ") == ["steam\u{a0}engine"]
  expect found(["Séguin"], :exact, "SE\u{301}GUIN") == ["Séguin"]
}

test "case is folded by Unicode's full rules" {
  expect found(["Strase", "Straße"], each(Strategy.all), each("STRASSE", "STRAẞE")) == ["Straße"]
  expect found(["STRASSE"], each(Strategy.all), "Straße") == ["STRASSE"]

  // Lower case alone would end this prefix in ς, which the heading doesn't have.
  expect found(["Οδυσσέας"], :prefix, "ΟΔΥΣ") == ["Οδυσσέας"]
}

test "accents, punctuation and the gaps between words count" {
  expect found(["résumé", "resume"], :exact, "resume") == ["resume"]
  expect found(["C", "C++"], :exact, "c") == ["C"]
  expect found(["a part", "apart"], :exact, "apart") == ["apart"]
}

test "a prefix has to begin the heading, and a space at its end counts" {
  headings: List<Str> = ["Newton", "New York", "renew", "new", "née"]
  expect found(headings, :prefix, "NEW") == ["new", "New York", "Newton"]
  expect found(headings, :prefix, "new ") == ["New York"]
  expect found(headings, :prefix, "ne") == ["new", "New York", "Newton"]
  expect found(headings, :prefix, "york").is_empty()
  expect found(headings, :prefix, each("", " ")).size == 5
}

test "each word of a query has to begin some word, in any order" {
  headings: List<Str> = ["Watt, James", "watts", "kilowatt", "James I", "x-ray_tube (1896)"]
  expect found(headings, :words, "watt") == ["Watt, James", "watts"]
  expect found(headings, :words, each("james watt", "w,J", "wa watt wa j")) == ["Watt, James"]
  expect found(headings, :words, "18 tube-ray") == ["x-ray_tube (1896)"]
  expect found(headings, :words, each("att", "watt i", "xray", "96", "jameswatt")).is_empty()
}

test "a query with no word finds nothing, even a name with none" {
  expect found(["coal", "?!", "\u{301}"], :words, each("", " ", "?!", "\u{301}")).is_empty()
}

test "words lose their accents before they're found, and keep any other mark" {
  expect found(["Séguin", "Se\u{301}guin!"], :words, each("seguin", "SÉGUIN", "sègu")).size == 2
  expect found(["Se\u{301}guin"], :words, "guin").is_empty()
  expect found(["İzmir"], :words, "izm") == ["İzmir"]
  expect found(["Ørsted"], :words, each("o", "rsted")).is_empty()
  expect found(["किताब"], :words, "कि") == ["किताब"]
  expect found(["किताब"], :words, each("ताब", "कत")).is_empty()
  expect found(["がく", "한국"], :words, each("か", "하")).is_empty()
  expect found(["がく"], :words, "か\u{3099}") == ["がく"]
  expect found(["ᾠδή"], :words, "ωιδη") == ["ᾠδή"]
}

test "just letters, marks and numbers are in a word" {
  // A letter, a modifier letter, two marks, and three kinds of number.
  for c in "語ʻ\u{20dd}\u{93f}٣Ⅷ²".chars { expect found(["a{c}b"], :words, "b").is_empty() }
  for c in "_'’–+€©\u{a0}\u{200d}😀".chars { expect found(["a{c}b"], :words, "b").size == 1 }
}

// Checks that these headings are filed in this order, whichever way round they're given.
fn expect_filed(headings: [Str]) {
  expect found(headings, :prefix, "") == headings.map(each => copy each)
  expect found(headings.reversed(), :prefix, "") == headings.map(each => copy each)
}

test "the first word that differs decides, and what runs out comes first" {
  expect_filed(["?!", "new", "(new) age", "New  York", "new-york city", "newark", "Newton"])
}

test "words are filed with their case folded and their accents dropped, by code point" {
  expect_filed(["Éa", "e\u{301}b", "EC", "Straße a", "STRASSE b", "z", "ø", "ᾠα", "ωκ", "ａ", "𐐨"])
  expect_filed(["かん", "がく", "하늘", "한"])
}

test "just the two apostrophes are dropped, wherever they are" {
  expect_filed(["’", "o‘z", "oa", "o'b", "o’'c", "'od'", "oe", "oʼa"])
}

test "texts with the same words go by their folded forms" {
  expect_filed(["'", "?", "\u{301}", `"o'b"`, each("o'b", "o’b"), "ob", "OB!", "ób"])
}

// A piece of a name or a query. Some can be typed in two ways, which should make no difference.
type Piece = letter | space | accent | apostrophe | unseen(Unseen) | other(Char)
type Pieces = List<Piece> where it.size <= 6

table Unseen       | typed: Str {
  soft_hyphen      | "\u{ad}"
  zero_width_space | "\u{200b}"
  word_joiner      | "\u{2060}"
  byte_order_mark  | "\u{feff}"
}

fn Piece.spellings(self) -> (Text, Text) {
  match self {
    :letter => ("e", "e")
    :space => (" ", " ")
    :accent => ("\u{301}", "\u{301}")
    :apostrophe => ("'", "’")
    :unseen(character) => ("", character.typed)
    :other(c) => if Printable.of("{c}") is none { ("", "") } else { ("{c}", "{c}") }
  }
}

fn plain(pieces: [Piece]) -> Text { pieces.map(piece => piece.spellings().0).join("") }
fn typeset(pieces: [Piece]) -> Text { pieces.map(piece => piece.spellings().1).join("") }

test "how a name or a query is typed never changes whether it fits" (name: Pieces, other: Pieces) {
  for query in [other[..]] + List.filled_by(name.size + 1, size => name[..size]) {
    for strategy in Strategy.all {
      count = found([plain(name)], strategy, plain(query)).size
      expect found([typeset(name)], strategy, plain(query)).size == count
      expect found([plain(name)], strategy, typeset(query)).size == count
      expect found([typeset(name)], strategy, typeset(query)).size == count
    }
  }
}

test "nor does it change where the name is filed" (name: Pieces, other: Pieces) {
  for neighbor in [plain(name), plain(other)] {
    is_first = found([plain(name), neighbor], :prefix, "")[0] == plain(name)
    expect (found([typeset(name), neighbor], :prefix, "")[0] == typeset(name)) == is_first
  }
}

test "any other invisible character counts" {
  for code in 0..=u32(0xe0fff) {
    c = Char.of(code) else continue
    if not unicode.is_default_ignorable(c) { continue }
    is_dropped = Unseen.all.any(each => each.typed == "{c}")
    expect found(["a{c}b"], :exact, "ab").is_empty() != is_dropped
  }
}
