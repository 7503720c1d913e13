// One volume's index.
import unicode
import ./words

// Text that can't end a line of a reply, even for a client that goes by Unicode's line endings.
// All that a volume holds is either this or a Name.
pub type Printable = Text
  where not it.bytes.any(byte => words.is_control(byte))
    and not it.chars.any(c => c is '\u{80}'..='\u{9f}' | '\u{2028}' | '\u{2029}')

// A volume's name, which a reply gives without quotes. It can't be "*" or "!".
pub type Name = Text
  where not it.is_empty()
    and it.bytes.all(b => b.is_letter() or b.is_digit() or b is '-' | '_' | '.')

pub table Relation | label: Str {
  see              | "See"
  see_also         | "See also"
}

pub data CrossReference { relation: Relation, heading: Printable }

pub type Entry {
  pub readonly full_name: Printable,
  key: Text,
  pub locators: List<Printable> = [],
  pub cross_references: List<CrossReference> = [],
}
  claim @key == key_of(@full_name)

pub fn Entry.new(take heading: Printable) -> Entry {
  Entry { key: key_of(heading), full_name: heading }
}

pub type Volume {
  pub readonly name: Name,
  pub readonly title: Printable,
  pub readonly entries: List<Entry>,  // in the file's order
  pub readonly order: List<Size>,     // their indexes, in the order that a search lists them
}
  claim is_permutation(@order, range_list(0, @entries.size))
  claim @order.size == @entries.size and every index in @order { index < @entries.size }

  // Entries that have the same key, such as "Bath" and "bath", stay in the file's order.
  claim every j in 0..@order.size {
    every i in 0..j {
      @entries[@order[i]].key < @entries[@order[j]].key
        or (@entries[@order[i]].key == @entries[@order[j]].key and @order[i] < @order[j])
    }
  }

pub fn Volume.new(name: Name, title: Printable, take entries: List<Entry>) -> Volume {
  // No entry is lost, repeated or changed.
  claim result.entries == old entries
  claim result.name == name and result.title == title

  var order: List<Size> = List.filled_by(entries.size, index => index)
  order.sort_by(index => entries[index].key[..])
  Volume { name, title, entries, order }
}

// A part of a volume's `order`, from `start` up to but not including `end`.
pub data Span { start: Size = 0, end: Size = 0 } where start <= end

pub fn Span.size(self) -> Size { @end - @start }

pub table Strategy | description: Str {
  exact            | "Match whole headings"
  prefix           | "Match the beginnings of headings"
}

pub spec fn Span.has(self, rank: Int) -> Bool { @start <= rank < @end }

// Says whether a search should find this entry.
pub spec fn Entry.fits(self, strategy: Strategy, query: Str) -> Bool {
  match strategy {
    :exact => key_of(@full_name) == key_of(query)
    :prefix => key_of(@full_name).starts_with(query_key(strategy, query))
  }
}

// The order is that of the keys, so the entries that fit a query are next to each other in it.
pub fn Volume.find(self, strategy: Strategy, query: Str) -> Span {
  claim result.end <= @order.size
  claim every rank, index in @order { result.has(rank) == @entries[index].fits(strategy, query) }

  key = query_key(strategy, query)
  start = @order.partition_point(index => @entries[index].key < key)
  size = @order[start..].partition_point(index => match strategy {
    :exact => @entries[index].key == key
    :prefix => @entries[index].key.starts_with(key)
  })

  Span { start, end: start + size }
}

// A space at the end of a prefix counts, so "new " finds "New York" and not "Newton".
fn query_key(strategy: Strategy, query: Str) -> Text {
  claim result == key_of(query) or (strategy is :prefix and result == key_of(query).bytes + " ")

  key = key_of(query)
  ends_a_word = not key.is_empty() and query.chars.last() is some(c) and c.is_space()
  if strategy is :prefix and ends_a_word { "{key} " } else { key }
}

// Headings are compared by this key, which ignores case, spacing, and whether an accented letter
// was typed as one character or two.
fn key_of(text: Str) -> Text { unicode.name_key(unicode.words(text).join(" ")) }
