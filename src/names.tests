// Which spellings a search takes to be alike. volume_file.tests has those that a file can't repeat.
import ./asking { found, lines_for }
import ./entry { Printable }
import ./query { Strategy }
import ./syntax { quote }
import ./volume_file

test "an exact search ignores case, spacing and how an accent was typed" {
  expect found(["coal", "bath", "baths", "Bath"], :exact, "BATH") == ["bath", "Bath"]
  expect found(["steam", "steam\u{a0}engine"], :exact, " Steam  engine ") == ["steam\u{a0}engine"]
  expect found(["Séguin"], :exact, "SE\u{301}GUIN") == ["Séguin"]
}

test "case is folded by Unicode's full rules" {
  expect found(["Strase", "Straße"], each(Strategy.all), each("STRASSE", "STRAẞE")) == ["Straße"]
  expect found(["STRASSE"], each(Strategy.all), "Straße") == ["STRASSE"]

  // Lower case alone would end this prefix in ς, which the heading doesn't have.
  expect found(["Οδυσσέας"], :prefix, "ΟΔΥΣ") == ["Οδυσσέας"]
}

test "words lose their accents before they're found, and keep any other mark" {
  expect found(["Séguin", "Se\u{301}guin!"], :words, each("seguin", "SÉGUIN", "sègu")).size == 2
  expect found(["Se\u{301}guin"], :words, "guin").is_empty()
  expect found(["İzmir"], :words, "izm") == ["İzmir"]
  expect found(["Ørsted"], :words, each("o", "rsted")).is_empty()
  expect found(["किताब"], :words, "कि") == ["किताब"]
  expect found(["किताब"], :words, each("ताब", "कत")).is_empty()
  expect found(["がく", "한국"], :words, each("か", "하")).is_empty()
  expect found(["がく"], :words, "か\u{3099}") == ["がく"]
  expect found(["ᾠδή"], :words, "ωιδη") == ["ᾠδή"]
}

test "just letters, marks and numbers are in a word" {
  // A letter, a modifier letter, two marks, and three kinds of number.
  for c in "語ʻ\u{20dd}\u{93f}٣Ⅷ²".chars { expect found(["a{c}b"], :words, "b").is_empty() }
  for c in "_'’–+€©\u{a0}\u{200d}😀".chars { expect found(["a{c}b"], :words, "b").size == 1 }
}

// A piece of a name or a query. Some can be typed in two ways, which should make no difference.
type Piece = letter | space | accent | apostrophe | unseen(Unseen) | other(Char)
type Pieces = List<Piece> where it.size <= 6

table Unseen       | typed: Str {
  soft_hyphen      | "\u{ad}"
  zero_width_space | "\u{200b}"
  word_joiner      | "\u{2060}"
  byte_order_mark  | "\u{feff}"
}

fn Piece.spellings(self) -> (Text, Text) {
  match self {
    :letter => ("e", "e")
    :space => (" ", " ")
    :accent => ("\u{301}", "\u{301}")
    :apostrophe => ("'", "’")
    :unseen(character) => ("", character.typed)
    :other(c) => if Printable.of("{c}") is none { ("", "") } else { ("{c}", "{c}") }
  }
}

fn plain(pieces: [Piece]) -> Text { pieces.map(piece => piece.spellings().0).join("") }
fn typeset(pieces: [Piece]) -> Text { pieces.map(piece => piece.spellings().1).join("") }

test "how a name or a query is typed never changes whether it fits" (name: Pieces, other: Pieces) {
  for query in [other[..]] + List.filled_by(name.size + 1, size => name[..size]) {
    for strategy in Strategy.all {
      count = found([plain(name)], strategy, plain(query)).size
      expect found([typeset(name)], strategy, plain(query)).size == count
      expect found([plain(name)], strategy, typeset(query)).size == count
      expect found([typeset(name)], strategy, typeset(query)).size == count
    }
  }
}

test "nor does it change where the name is filed" (name: Pieces, other: Pieces) {
  for neighbor in [plain(name), plain(other)] {
    is_first = found([plain(name), neighbor], :prefix, "")[0] == plain(name)
    expect (found([typeset(name), neighbor], :prefix, "")[0] == typeset(name)) == is_first
  }
}

test "an invisible character at any place in a name changes no search of a file" {
  names: List<Text> = [" e\u{301} b ", " c ", " d "]
  file = "volume: v\ntitle: T\nheading:{names[0]}\nsubheading:{names[1]}\nsubsubheading:{names[2]}"
  unseen = each("\u{ad}", "\u{200b}", "\u{2060}", "\u{feff}")
  for name in names {
    for cut in 0..=name.size {
      start = name.slice(0, cut) else continue
      marked = volume_file.parse(file.replace(name, "{start}{unseen}{name[cut..]}"))
      for strategy in Strategy.all {
        for query in ["é b", "é b: c", "é b: c: d"] {
          listed = lines_for("MATCH v {strategy.name} {quote(query)}", marked)
          expect listed[0] == "152 1 matches found"
          expect lines_for("DEFINE {listed[1]}", marked)[1] == "151 {listed[1][2..]} v \"T\""
        }
      }
    }
  }
}

test "any other invisible character counts" {
  for code in 0..=u32(0xe0fff) {
    c = Char.of(code) else continue
    if not unicode.is_default_ignorable(c) { continue }
    is_dropped = Unseen.all.any(each => each.typed == "{c}")
    expect found(["a{c}b"], :exact, "ab").is_empty() != is_dropped
  }
}
