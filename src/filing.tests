// The order in which matches are listed.
import random
import ./asking { found, lines_for }
import ./model
import ./syntax { quote }
import ./volume_file

// Checks that these headings are filed in this order, whichever way round they're given.
fn expect_filed(headings: [Str]) {
  expect found(headings, :prefix, "") == headings.map(each => copy each)
  expect found(headings.reversed(), :prefix, "") == headings.map(each => copy each)
}

test "the first word that differs decides, and what runs out comes first" {
  expect_filed(["?!", "new", "(new) age", "New  York", "new-york city", "newark", "Newton"])
}

test "words are filed with their case folded and their accents dropped, by code point" {
  expect_filed(["Éa", "e\u{301}b", "EC", "Straße a", "STRASSE b", "z", "ø", "ᾠα", "ωκ", "ａ", "𐐨"])
  expect_filed(["かん", "がく", "하늘", "한"])
}

test "just the two apostrophes are dropped, wherever they are" {
  expect_filed(["’", "o‘z", "oa", "o'b", "o’'c", "'od'", "oe", "oʼa"])
}

test "texts with the same words go by their folded forms" {
  expect_filed(["'", "?", "\u{301}", `"o'b"`, each("o'b", "o’b"), "ob", "OB!", "ób"])
}

// The lines of a file for all that's under `parent`, with each entry's subheadings, and the
// headings, in an order that `rng` picks.
fn shuffled_lines(items: [model.Filed], parent: Int?, edit rng: random.Rng) -> Text {
  var siblings = List.filled_by(items.size, at => at).filter(at => items[at].parent == parent)
  rng.shuffle(edit siblings)
  var text = ""
  for at in siblings {
    text.add("{items[at].level.name}: {model.typed(items[at].text)}\n")
    text.add(shuffled_lines(items, at, edit rng))
  }

  text
}

test "rearranging a file doesn't change a list, apart from ties" (work: model.Work, seed: u64) {
  // Leaves out each item that ties with an earlier one, by putting it under no parent there is.
  var items = work.items(0)
  for at in 0..items.size {
    filed = items[at]
    if items[..at].any(
      each => each.parent == filed.parent and each.filing_words() == filed.filing_words()
    ) {
      items[at].parent = items.size
    }
  }

  var rng = random.new(seed)
  first = volume_file.parse("volume: v\ntitle: T\n{shuffled_lines(items, none, edit rng)}")
  second = volume_file.parse("volume: v\ntitle: T\n{shuffled_lines(items, none, edit rng)}")
  var commands: List<Text> = ["MATCH v prefix ''", "MATCH v words a", "MATCH v words e"]
  for filed in items {
    commands.push("MATCH v prefix {quote("{model.typed(filed.full_name)}:")}")
  }

  for command in commands {
    expect lines_for(command, first) == lines_for(command, second)
  }
}
