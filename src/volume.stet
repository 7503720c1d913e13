// One volume's index.
import unicode
import ./word_search
import ./words

// Text that can't end a line of a reply, even for a client that goes by Unicode's line endings.
// All that a volume holds is either this or a Name.
pub type Printable = Text
  where not it.bytes.any(byte => words.is_control(byte))
    and not it.chars.any(c => c is '\u{80}'..='\u{9f}' | '\u{2028}' | '\u{2029}')

// A volume's name, which a reply gives without quotes. It can't be "*" or "!".
pub type Name = Text
  where not it.is_empty()
    and it.bytes.all(b => b.is_letter() or b.is_digit() or b is '-' | '_' | '.')

pub table Relation | label: Str {
  see              | "See"
  see_also         | "See also"
}

pub data CrossReference { relation: Relation, heading: Printable }

// A heading, or a subheading of either kind.
pub type Entry {
  pub readonly full_name: Printable,
  pub readonly own_text: Printable = "",  // A heading has only its full name.
  pub readonly above: List<Size> = [],    // the indexes of all that it's under, outermost first
  key: Text,
  words: Text,
  pub locators: List<Printable> = [],
  pub cross_references: List<CrossReference> = [],
}
  claim @key == key_of(@full_name) and @words == word_search.spaced(@key)

pub fn Entry.new(take heading: Printable) -> Entry {
  key = key_of(heading)
  Entry { words: word_search.spaced(key), key, full_name: heading }
}

// This is 0 for a heading, 1 for a subheading and 2 for a subsubheading.
pub fn Entry.depth(self) -> Size { @above.size }

// Makes the entry that comes after those in `earlier`. Returns none if it's a subheading with
// nothing to belong to.
pub fn next_entry(earlier: [Entry], depth: Size, take text: Printable) -> Entry? {
  proved require is_outline(earlier)

  claim (result is none) == (depth > open_after(earlier).size)
  claim if result is some(entry) {
    entry.can_follow(earlier) and entry.depth() == depth and entry.written() == old text
  }

  claim if result is some(entry) { entry.locators == [] and entry.cross_references == [] }

  if depth == 0 { return Entry(text) }
  var above = copy (try earlier.last()).above
  above.push(earlier.size - 1)
  above.truncate(depth)
  parent = earlier[try above.get(depth - 1)]
  full_name: Printable = "{parent.full_name}: {text}"
  Entry { ..Entry(full_name), own_text: text, above }
}

// What the entry's own line of the file says.
pub spec fn Entry.written(self) -> [u8] {
  if @depth() == 0 { @full_name } else { @own_text }
}

// What a subheading that comes next could be under: the last entry, and all that it's under.
spec fn open_after(earlier: [Entry]) -> [Size] {
  last = earlier.last() else return []
  last.above + [earlier.size - 1]
}

pub spec fn Entry.can_follow(self, earlier: [Entry]) -> Bool {
  @above.is_prefix_of(open_after(earlier))
    and (every index in @above { index < earlier.size })
    and if @above.last() is some(parent) {
      @full_name == earlier[parent].full_name.bytes + ": " + @own_text
    }
}

// Says that each subheading is under the right entries, and is named after the innermost.
pub spec fn is_outline(entries: [Entry]) -> Bool {
  every index, entry in entries { entry.can_follow(entries[..index]) }
}

pub type Volume {
  pub readonly name: Name,
  pub readonly title: Printable,
  pub readonly entries: List<Entry>,  // in the file's order
  pub readonly order: List<Size>,     // their indexes, in the order that a search lists them
  pub readonly heading_count: Size,
}
  claim is_outline(@entries)
  claim @heading_count == @entries.count(entry => entry.depth() == 0)
  claim is_permutation(@order, range_list(0, @entries.size))
  claim @order.size == @entries.size and every index in @order { index < @entries.size }

  // Entries that have the same key, such as "Bath" and "bath", stay in the file's order.
  claim every j in 0..@order.size {
    every i in 0..j {
      @entries[@order[i]].key < @entries[@order[j]].key
        or (@entries[@order[i]].key == @entries[@order[j]].key and @order[i] < @order[j])
    }
  }

pub fn Volume.new(name: Name, title: Printable, take entries: List<Entry>) -> Volume {
  proved require is_outline(entries)

  // No entry is lost, repeated or changed.
  claim result.entries == old entries
  claim result.name == name and result.title == title

  var order: List<Size> = List.filled_by(entries.size, index => index)
  order.sort_by(index => entries[index].key[..])
  heading_count = entries.count(entry => entry.depth() == 0)
  Volume { name, title, entries, order, heading_count }
}

// All that's under one entry, in the file's order.
pub fn Volume.subheadings_of(self, index: Size) -> [Entry] {
  proved require index < @entries.size

  claim result == @entries.filter(entry => entry.above.has(index))

  later = @entries[index + 1..]
  later[..later.find_where(entry => not entry.above.has(index)) else later.size]
}

// A part of a volume's `order`, from `start` up to but not including `end`.
pub data Span { start: Size = 0, end: Size = 0 } where start <= end

pub fn Span.size(self) -> Size { @end - @start }

pub table Strategy | description: Str {
  exact            | "Match whole headings"
  prefix           | "Match the beginnings of headings"
  words            | "Match the beginnings of words, in any order"
}

pub spec fn Span.has(self, rank: Int) -> Bool { @start <= rank < @end }

// Says whether a search should find this entry.
pub spec fn Entry.fits(self, strategy: Strategy, query: Str) -> Bool {
  match strategy {
    :exact => key_of(@full_name) == key_of(query)
    :prefix => key_of(@full_name).starts_with(query_key(strategy, query))
    :words => word_search.fits(key_of(@full_name), key_of(query))
  }
}

// Says whether MATCH should list an entry. It doesn't if something that the entry is under fits
// too, since that definition shows it.
pub spec fn Volume.should_list(self, index: Int, strategy: Strategy, query: Str) -> Bool {
  0 <= index < @entries.size
    and @entries[index].fits(strategy, query)
    and every other, entry in @entries {
      if @entries[index].above.has(other) { not entry.fits(strategy, query) }
    }
}

// What a client is searching for, folded just once for all the entries.
pub type Query {
  pub readonly strategy: Strategy,
  pub readonly text: Text,
  key: Text,
  patterns: List<Text>,
}
  claim @key == query_key(@strategy, @text)
  claim if @strategy is :words { @patterns == word_search.patterns_of(@key) }

pub fn Query.new(strategy: Strategy, text: Str) -> Query {
  claim result.strategy == strategy and result.text == text

  key = query_key(strategy, text)
  patterns: List<Text> = if strategy is :words { word_search.patterns_of(key) } else { [] }
  Query { strategy, text, key, patterns }
}

fn Query.finds(self, entry: Entry) -> Bool {
  claim result == entry.fits(@strategy, @text)

  match @strategy {
    :exact => entry.key == @key
    :prefix => entry.key.starts_with(@key)
    :words => word_search.has_patterns(entry.words, @patterns)
  }
}

// Says that a span has every entry that fits, and is empty if there's none. For `words` it may have
// others between them.
pub spec fn Volume.is_span_of(self, span: Span, strategy: Strategy, query: Str) -> Bool {
  span.end <= @order.size
    and (span.size() == 0 or @entries[@order[span.start]].fits(strategy, query))
    and every rank, index in @order {
      if @entries[index].fits(strategy, query) {
        span.has(rank)
      } else {
        strategy is :words or not span.has(rank)
      }
    }
}

pub fn Volume.find(self, query: Query) -> Span {
  claim @is_span_of(result, query.strategy, query.text)

  if query.strategy is :words {
    start = @order.find_where(index => query.finds(@entries[index])) else return Span {}
    last = @order.find_last_where(index => query.finds(@entries[index])) else panic("one fits")
    return Span { start, end: last + 1 }
  }

  // The order is that of the keys, so the entries that fit are next to each other in it.
  start = @order.partition_point(index => @entries[index].key < query.key)
  size = @order[start..].partition_point(index => query.finds(@entries[index]))
  Span { start, end: start + size }
}

pub fn Volume.lists(self, index: Size, query: Query) -> Bool {
  proved require index < @entries.size

  claim result == @should_list(index, query.strategy, query.text)

  entry = @entries[index]
  query.finds(entry) and not entry.above.any(other => query.finds(@entries[other]))
}

// A space at the end of a prefix counts, so "new " finds "New York" and not "Newton".
fn query_key(strategy: Strategy, query: Str) -> Text {
  claim result == key_of(query) or (strategy is :prefix and result == key_of(query).bytes + " ")

  key = key_of(query)
  ends_a_word = not key.is_empty() and query.chars.last() is some(c) and c.is_space()
  if strategy is :prefix and ends_a_word { "{key} " } else { key }
}

// Headings are compared by this key, which ignores case, spacing, and whether an accented letter
// was typed as one character or two.
fn key_of(text: Str) -> Text { unicode.name_key(unicode.words(text).join(" ")) }
