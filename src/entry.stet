// A volume's headings and subheadings, and the outline that they make.
part proofs/entry

import ./names { key_of, prefix_key, spaced_words }
import ./query { Strategy }
import ./syntax
import ./word_search

// Text that can't end a line of a reply, even for a client that goes by Unicode's line endings.
// All that a volume holds but its name is one of these.
pub type Printable = Text
  where not it.bytes.any(byte => syntax.is_control(byte))
    and not it.chars.any(c => c is '\u{80}'..='\u{9f}' | '\u{2028}' | '\u{2029}')

pub table Relation | label: Str {
  see              | "See"
  see_also         | "See also"
}

pub data CrossReference { relation: Relation, heading: Printable }

// A heading, or a subheading of either kind.
pub type Entry {
  pub readonly full_name: Printable,
  subheading_text: Printable = "",      // A heading's is empty, to save a copy of its full name.
  pub readonly index: Size = 0,         // how many entries come before it in the file
  pub readonly above: List<Size> = [],  // the indexes of all that it's under, outermost first
  pub readonly key: Text,
  pub locators: List<Printable> = [],
  pub cross_references: List<CrossReference> = [],
}
  claim @key == key_of(@full_name)

pub fn Entry.new(take heading: Printable, index: Size = 0) -> Entry {
  Entry { key: key_of(heading), full_name: heading, index }
}

// Says whether a search should find this entry.
pub spec fn Entry.fits(self, strategy: Strategy, query: Str) -> Bool {
  opaque

  match strategy {
    :exact => key_of(@full_name) == key_of(query)
    :prefix => key_of(@full_name).starts_with(prefix_key(query))
    :words => word_search.fits(spaced_words(key_of(@full_name)), spaced_words(key_of(query)))
  }
}

pub spec fn Entry.is_under(self, other: Entry) -> Bool { @above.has(other.index) }

// This is 0 for a heading, 1 for a subheading and 2 for a subsubheading.
pub fn Entry.depth(self) -> Size { @above.size }

// Makes the entry that comes after those in `earlier`. Returns none if it's a subheading with
// nothing to belong to.
pub fn next_entry(earlier: [Entry], depth: Size, take text: Printable) -> Entry? {
  proved require is_outline(earlier)

  claim (result is none) == (depth > open_after(earlier).size)
  claim if result is some(entry) {
    entry.can_follow(earlier) and entry.depth() == depth and entry.written() == old text
  }

  claim if result is some(entry) { entry.locators == [] and entry.cross_references == [] }

  if depth == 0 { return Entry(text, earlier.size) }
  var above = copy (try earlier.last()).above
  above.push(earlier.size - 1)
  above.truncate(depth)
  parent = earlier[try above.get(depth - 1)]
  full_name: Printable = names.full_name(parent.full_name, text)
  Entry { ..Entry(full_name, earlier.size), subheading_text: text, above }
}

// What the entry's own line of the file says.
pub spec fn Entry.written(self) -> Str {
  if @depth() == 0 { @full_name } else { @subheading_text }
}

// A heading's text, or a subheading's without its parent's name.
pub fn Entry.own_text(self) -> Str {
  claim result == @written()

  if @above.is_empty() { @full_name } else { @subheading_text }
}

// The texts that the entry's full name is made from, its heading's first.
pub fn Entry.own_texts(self, earlier: [Entry]) -> List<Str> {
  proved require @can_follow(earlier)

  var texts = @above.map(index => earlier[index].own_text())
  texts.push(@own_text())
  texts
}

// What a subheading that comes next could be under: the last entry, and all that it's under.
spec fn open_after(earlier: [Entry]) -> [Size] {
  last = earlier.last() else return []
  last.above + [earlier.size - 1]
}

pub spec fn Entry.can_follow(self, earlier: [Entry]) -> Bool {
  @index == earlier.size
    and @above.is_prefix_of(open_after(earlier))
    and (every index in @above { index < earlier.size })
    and if @above.last() is some(parent) {
      @full_name == name_under(earlier[parent].full_name, @written())
    }
}

spec fn name_under(parent: Str, own_text: Str) -> [u8] {
  opaque

  names.before_colon(parent).bytes + ": " + own_text
}

// Says that each subheading is under the right entries, and is named after the innermost.
pub spec fn is_outline(entries: [Entry]) -> Bool {
  every index, entry in entries { entry.can_follow(entries[..index]) }
}
