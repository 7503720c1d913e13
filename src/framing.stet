// Nothing in a volume can break a reply. These claims read the lines as a client would.
import ./entry { CrossReference, Entry }
import ./layout { Found, lines_of }
import ./library { Library }
import ./reply { Reply }
import ./syntax { in_quotes, is_printable }
import ./wire

spec fn are_printable(lines: [[u8]]) -> Bool {
  every line in lines { is_printable(line) }
}

// No line of any reply has a line ending inside it.
pub proof fn no_line_is_cut_short(answer: Reply, books: Library) {
  claim every line in lines_of(answer, books) { not line.has('\r') and not line.has('\n') }

  reply_is_printable(answer, books)
}

// A line of a text is never taken for its end, and a client that undoes the doubled period gets
// that line back.
pub proof fn text_is_read_back(text: [[u8]]) {
  spec block = layout.text_block(text)
  claim block.find_where(line => line == ".") == some(block.size - 1)
  claim block[..block.size - 1].map(line => if line.starts_with("..") { line[1..] } else { line })
    == text
}

// Wrapping loses, repeats and moves no locator. They begin six bytes past the margin on each line.
pub proof fn wrapping_keeps_locators(items: [[u8]], margin: [u8]) {
  spec start = margin.size + 6
  claim every line in layout.wrapped(items, margin) { line.size >= start }
  claim layout.wrapped(items, margin).flat_map(line => line[min(start, line.size)..])
    == items.flat_map(item => item)

  if items.size > 0 { wrapping_keeps_locators(items[..items.size - 1], margin) }
}

// A client takes what's between two braces for a link. A cross-reference's line is its label and
// the heading just as it was written, or else its only braces are a pair around that whole heading.
pub proof fn no_link_is_false(reference: CrossReference, margin: [u8]) {
  require every byte in margin { byte == ' ' }

  spec line = margin + layout.reference_line(reference)
  spec label = margin + reference.relation.label.bytes + ": "
  claim line == label + reference.heading
    or (line == label + "\{" + reference.heading + "}" and brace_count(line) == 2)

  // It doesn't get there by leaving out the links.
  claim brace_count(line) > 0
}

spec fn brace_count(text: [u8]) -> Int { text.count(byte => byte is '{' | '}') }

// The rest are steps toward `no_line_is_cut_short`.

proof fn quoting_is_printable(text: [u8]) {
  claim if is_printable(text) { is_printable(in_quotes(text)) }
}

proof fn wrapping_is_printable(items: [[u8]], margin: [u8]) {
  require are_printable(items), is_printable(margin)
  claim are_printable(layout.wrapped(items, margin))

  if items.size > 0 { wrapping_is_printable(items[..items.size - 1], margin) }
}

proof fn details_are_printable(entry: Entry, margin: [u8]) {
  require is_printable(margin)
  claim are_printable(layout.details(entry, margin))

  wrapping_is_printable(layout.page_items(entry.locators), margin)
}

proof fn subheading_is_printable(entry: Entry, levels: Int) {
  claim are_printable(layout.subheading_text(entry, levels))

  details_are_printable(entry, repeated_byte(' ', 2 * levels) + "  ")
}

proof fn text_is_printable(text: [[u8]]) {
  require are_printable(text)
  claim are_printable(layout.text_block(text))
}

proof fn definition_is_printable(shown: Found) {
  claim are_printable(layout.definition_lines(shown))

  quoting_is_printable(shown.entry.full_name)
  quoting_is_printable(shown.source.title)
  details_are_printable(shown.entry, "  ")
  prove every entry in shown.source.in_file_order() {
    are_printable(layout.subheading_text(entry, entry.depth() - shown.entry.depth()))
  } by {
    subheading_is_printable(entry, entry.depth() - shown.entry.depth())
  }

  text_is_printable(layout.definition_text(shown))
}

proof fn named_is_printable(name: [u8], phrase: [u8]) {
  require is_printable(name), is_printable(phrase)
  claim is_printable(layout.named(name, phrase))
}

proof fn with_text_is_printable(first: [u8], text: [[u8]]) {
  require is_printable(first), are_printable(text)
  claim are_printable(layout.with_text(first, text))
}

proof fn counted_is_printable(count: Int, noun: [u8]) {
  require is_printable(noun), count >= 0
  claim is_printable(layout.counted(count, noun))
}

proof fn reply_is_printable(answer: Reply, books: Library) {
  claim are_printable(lines_of(answer, books))

  match answer {
    :status(status) => prove is_printable(status.message) by { cases status }
    :definitions(spans) => {
      found = layout.found(books, spans)
      prove every each in found { are_printable(layout.definition_lines(each)) } by {
        definition_is_printable(each)
      }

      prove are_printable(found.flat_map(each => layout.definition_lines(each)))
    }
    :matches(spans, query) => {
      found = layout.matches(books, spans, query)
      prove every each in found { is_printable(layout.listed(each.source, each.entry)) } by {
        named_is_printable(each.source.name, each.entry.full_name)
      }

      with_text_is_printable(
        "152 {found.size} matches found",
        found.map(each => layout.listed(each.source, each.entry)),
      )
    }
    :databases => {
      with_text_is_printable(
        "110 {books.volumes.size} databases present",
        books.volumes.map(each => layout.named(each.name, each.title)),
      )
    }
    :info(position) => if books.volumes.get(position) is some(shown) {
      counted_is_printable(shown.entries.count(entry => entry.depth() == 0), "heading")
      counted_is_printable(shown.entries.count(entry => entry.depth() > 0), "subheading")
      with_text_is_printable("112 database information follows", layout.info_text(shown))
    }
    :strategies | :server => {}
    :help =>
      with_text_is_printable("113 help text follows", wire.help_lines.map(line => line.bytes))
  }
}
