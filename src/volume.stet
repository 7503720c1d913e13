// One volume's index.
import unicode

pub table Relation | label: Str {
  see              | "See"
  see_also         | "See also"
}

pub data CrossReference { relation: Relation, heading: Text }

pub type Entry {
  pub readonly heading: Text,
  key: Text,
  pub locators: List<Text> = [],
  pub cross_references: List<CrossReference> = [],
}

pub fn Entry.new(heading: Str) -> Entry { Entry { heading, key: key_of(heading) } }

pub type Volume {
  pub readonly name: Text,
  pub readonly title: Text,
  pub readonly entries: List<Entry>,
}

// Entries whose headings have the same key, such as "Bath" and "bath", stay in the given order.
pub fn Volume.new(name: Str, title: Str, take entries: List<Entry>) -> Volume {
  entries.sort_by(entry => entry.key[..])
  Volume { name, title, entries }
}

// Headings are compared by this key, which ignores case, spacing, and whether an accented letter
// was typed as one character or two.
fn key_of(text: Str) -> Text { unicode.name_key(unicode.words(text).join(" ")) }
