// A slow, plain model of the searches, written from README.md and NOTES.md. It shares no code with
// the server, so keep it that way.

// With so few letters, headings often tie, or begin one another.
pub table Letter | typed: Str | plain: Str | in_word: Str {
  a              | "a"        | "a"        | "a"
  upper_a        | "A"        | "a"        | "a"
  b              | "b"        | "b"        | "b"
  e              | "e"        | "e"        | "e"
  accented       | "É"        | "é"        | "e"
  decomposed     | "e\u{301}" | "é"        | "e"
  space          | " "        | " "        | ""
  period         | "."        | "."        | ""
  colon          | ":"        | ":"        | ""
  quote          | "\""       | "\""       | ""
  apostrophe     | "'"        | "'"        | ""
  curly          | "’"        | "'"        | ""
  backslash      | "\\"       | "\\"       | ""
  opening_brace  | "\{"       | "\{"       | ""
  closing_brace  | "}"        | "}"        | ""
  soft_hyphen    | "\u{ad}"   | ""         | ""
  zero_width     | "\u{200b}" | ""         | ""
}

pub type Phrase = List<Letter> where it.size <= 4

pub fn typed(letters: [Letter]) -> Text { letters.map(letter => letter.typed).join("") }

// Lower case, with no space at the start and none doubled.
fn plain(letters: [Letter]) -> Text {
  var text = ""
  for letter in letters {
    if letter != :space or not (text.is_empty() or text.ends_with(" ")) { text.add(letter.plain) }
  }

  text
}

fn visible(letters: [Letter]) -> List<Letter> {
  letters.filter(letter => letter is not :soft_hyphen | :zero_width)
}

fn words_in(letters: [Letter]) -> List<Text> {
  visible(letters)
    .split_where(letter => letter.in_word.is_empty())
    .map(run => run.map(letter => letter.in_word).join(""))
    .filter(word => not word.is_empty())
}

fn quoted(text: Str) -> Text { "\"{text.replace(`\`, `\\`).replace(`"`, `\"`)}\"" }

pub type Detail = pages(first: u8, more: List<u8>) | see(Phrase) | see_also(Phrase)
pub type Level = heading | subheading | subsubheading
pub data Item { level: Level, text: Phrase, details: List<Detail> }

// An item that's in a volume. Its `parent` is a position among the others, and `seen_name` is what
// its full name would be if nothing invisible had been typed.
pub data Filed {
  level: Level = :heading,
  text: List<Letter>,
  details: List<Detail> = [],
  parent: Int? = none,
  full_name: List<Letter>,
  seen_name: List<Letter>,
}

// With fewer letters still, even long names are often blank, or the same as another.
pub type PlainLetter = Letter where it is :a | :upper_a | :b | :accented | :space

// A heading that's put in a volume without a file, so it may be long, blank, untrimmed or repeated.
pub fn heading(name: [Letter]) -> Filed {
  Filed { text: copy name, full_name: copy name, seen_name: trimmed(visible(name)) }
}

fn trimmed(letters: [Letter]) -> List<Letter> {
  start = letters.find_where(letter => letter != :space) else return []
  copy letters[start..(letters.find_last_where(letter => letter != :space) else start) + 1]
}

// Leaves out each space that has nothing to see after it.
fn before_colon(name: [Letter]) -> List<Letter> {
  List
    .filled_by(name.size, at => at)
    .filter(at => name[at] != :space or visible(name[at..]).any(letter => letter != :space))
    .map(at => name[at])
}

fn Filed.is_named_as(self, other: Filed) -> Bool { @looks().any(look => other.looks().has(look)) }

fn Filed.looks(self) -> List<List<Letter>> { [@seen_name, trimmed(visible(@full_name))] }

// A work's volumes are named v2, v1 and v0, so that the files' order isn't that of their names.
pub data Work { volumes: [List<Item>; 3] }

pub fn name_of(number: Int) -> Text { "v{2 - number}" }

// Leaves out the blank and repeated names, which a file may not have. An item with nothing to
// belong to moves up a level.
pub fn Work.items(self, number: Int) -> List<Filed> {
  var kept = List<Filed>(), heading: Int? = none, subheading: Int? = none
  for item in @volumes[number] {
    (level, parent): (Level, Int?) = if item.level is :subsubheading and subheading is not none {
      (:subsubheading, subheading)
    } else if item.level is not :heading and heading is not none {
      (:subheading, heading)
    } else {
      (:heading, none)
    }

    text = trimmed(item.text)
    seen = trimmed(visible(item.text))
    var full_name = copy text, seen_name = copy seen
    if parent is some(at) {
      full_name = before_colon(kept[at].full_name) + [Letter.colon, Letter.space] + text
      seen_name = kept[at].seen_name + [Letter.colon, Letter.space] + seen
    }

    filed = Filed { level, text: item.text, details: item.details, parent, full_name, seen_name }
    if seen.is_empty() or kept.any(each => each.is_named_as(filed)) { continue }
    if level is :heading {
      heading = kept.size
      subheading = none
    }

    if level is :subheading { subheading = kept.size }
    kept.push(filed)
  }

  kept
}

// A locator or a cross-reference names its volume and its item, so it can't pass for another's.
fn locator(owner: Str, page: u8) -> Text { "{owner}–{page}" }
fn target(owner: Str, phrase: Phrase) -> Text { "{typed(phrase)}{owner}".trim() }

pub fn Work.file(self, number: Int) -> Text {
  var text = "volume: {name_of(number)}\ntitle: Part {number}\n"
  for position, item in @items(number) {
    owner = "{number}:{position}"
    text.add("\n# heading: a comment\n{item.level.name}: {typed(item.text)}\n")
    for detail in item.details {
      text.add(match detail {
        :pages(first, more) =>
          "  pages: {locator(owner, first)}{more.map(page => ",{locator(owner, page)}").join("")}\n"
        :see(phrase) => "  see: {target(owner, phrase)}\n"
        :see_also(phrase) => "see also:{target(owner, phrase)}\n"
      })
    }
  }

  text
}

pub table Database | typed: Str {
  each             | "*"
  first            | "!"
  v0               | "v0"
  v1               | "V1"
  v2               | "'v2'"
  unknown          | "v3"
}

pub table Kind     | verb: Str | strategy: Str {
  define           | "DEFINE"  | ""
  exact            | "match"   | "Exact"
  prefix           | "MATCH"   | "prefix"
  words            | "MATCH"   | "Words"
  default_strategy | "MATCH"   | "."
  unknown_strategy | "MATCH"   | "soundex"
}

pub data Search { kind: Kind, database: Database, query: List<Letter> }

pub fn Search.line(self) -> Text {
  "{@kind.verb} {@database.typed} {@kind.strategy} {quoted(typed(@query))}"
}

pub fn Search.finds(self, filed: Filed) -> Bool {
  if @kind is :words {
    starts = words_in(@query)
    return not starts.is_empty()
      and starts.all(start => words_in(filed.seen_name).any(word => word.starts_with(start)))
  }

  heading = plain(filed.seen_name)
  if @kind is :define | :exact {
    heading.trim() == plain(@query).trim()
  } else {
    heading.trim().starts_with(plain(@query))
  }
}

pub fn Search.finds_above(self, items: [Filed], position: Int) -> Bool {
  items[position].parent is some(parent) and (@finds(items[parent]) or @finds_above(items, parent))
}

// The words that an item is filed by.
pub fn Filed.filing_words(self) -> List<Text> {
  words_in(@text.filter(letter => letter is not :apostrophe | :curly))
}

// The positions of all that's under `parent`, or of every item, as a printed index has them.
fn in_index_order(items: [Filed], parent: Int?) -> List<Int> {
  List
    .filled_by(items.size, at => at)
    .filter(at => items[at].parent == parent)
    .sorted_by(at => (items[at].filing_words(), plain(items[at].seen_name), at))
    .flat_map(at => [at] + in_index_order(items, at))
}

// One volume's items, and their positions in the order of an index.
pub type Index { items: List<Filed>, order: List<Int> }

pub fn Index.new(take items: List<Filed>) -> Index {
  Index { order: in_index_order(items, none), items }
}

pub fn Work.indexes(self) -> List<Index> {
  List.filled_by(@volumes.size, number => Index(@items(number)))
}

// Returns the lines that a client should get, in order.
pub fn answer(volumes: [Index], search: Search) -> List<Text> {
  if search.database is :unknown { return ["550 invalid database, use SHOW DB for a list"] }
  if search.kind is :unknown_strategy { return ["551 invalid strategy, use SHOW STRAT for a list"] }

  var lines = List<Text>(), count = 0
  for number, index in volumes {
    name = name_of(number)
    if not (search.database is :each
        or (search.database is :first and count == 0)
        or search.database.name == name) {
      continue
    }

    items = index.items
    var positions = index.order.filter(at => search.finds(items[at]))
    if search.kind is not :define { positions.retain(at => not search.finds_above(items, at)) }
    for position in positions {
      count += 1
      full_name = typed(items[position].full_name)
      heading = quoted(full_name)
      if search.kind is :define {
        lines.push("151 {heading} {name} \"Part {number}\"")
        lines.push(if full_name.starts_with(".") { ".{full_name}" } else { full_name })
        lines.append(contents(items, number, position, "  "))
        lines.push(".")
      } else {
        lines.push("{name} {heading}")
      }
    }
  }

  if count == 0 { return ["552 no match"] }
  if search.kind is :define {
    return ["150 {count} definitions retrieved"] + lines + ["250 ok"]
  }

  ["152 {count} matches found"] + lines + [".", "250 ok"]
}

// All that belongs to one item.
fn contents(items: [Filed], number: Int, position: Int, margin: Str) -> List<Text> {
  owner = "{number}:{position}"
  var pages = List<Text>(), references = List<Text>()
  for detail in items[position].details {
    match detail {
      :pages(first, more) => {
        pages.push(locator(owner, first))
        for page in more { pages.push(locator(owner, page)) }
      }
      :see(phrase) => references.push("{margin}See: {shown_target(owner, phrase)}")
      :see_also(phrase) => references.push("{margin}See also: {shown_target(owner, phrase)}")
    }
  }

  var lines = List<Text>()
  for word in pages.join(", ").words() {
    if lines.is_empty() {
      lines.push("{margin}Pages: {word}")
    } else if "{lines[lines.size - 1]} {word}".char_count() <= 72 {
      lines[lines.size - 1].add(" {word}")
    } else {
      lines.push("{margin}       {word}")
    }
  }

  lines.append(references)
  for at, filed in items {
    if filed.parent == position {
      lines.push("{margin}- {typed(filed.text).trim()}")
      lines.append(contents(items, number, at, "{margin}  "))
    }
  }

  lines
}

fn shown_target(owner: Str, phrase: Phrase) -> Text {
  written = target(owner, phrase)
  if phrase.has(:opening_brace) or phrase.has(:closing_brace) { written } else { "\{{written}}" }
}
