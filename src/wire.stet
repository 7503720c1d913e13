// Writes a reply as the lines that RFC 2229 gives for it.
import ./library { Library }
import ./reply { Reply, Status }
import ./words { quote }

// Passes each line to `send`, without its line ending, so that a large reply is never held whole.
pub fn write<E>(answer: Reply, books: Library, send: fn(Str) fails E) fails E {
  match answer {
    :status(status) => return send(status.line())
    :databases => {
      send("110 {books.volumes.size} databases present")
      send_text(books.volumes.map(each => "{each.name} {quote(each.title)}"), send)
    }
    :info(position) => {
      shown = books.volumes[position]
      send("112 database information follows")
      send_text([copy shown.title, shown.entries.size.with_noun("heading", "headings")], send)
    }
  }

  send(Status.ok.line())
}

fn send_text<E>(lines: [Text], send: fn(Str) fails E) fails E {
  for line in lines { send(text_line(line)) }
  send(".")
}

// A text ends at a line with just a period, so a period that begins one of its lines is doubled.
fn text_line(line: Str) -> Text {
  if line.starts_with(".") { ".{line}" } else { line }
}
