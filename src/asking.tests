// Ways for a test to ask a volume something, with no server or connection.
import ./entry { Entry }
import ./library { Library }
import ./query { Query, Strategy }
import ./reply
import ./volume { Volume }
import ./wire

// Returns the lines that are sent in reply to a command, each of which has to end in CR LF.
pub fn reply_lines(command: [u8], books: Library) -> List<Text> {
  var sent = ""
  _ = wire.write(reply.to_line(command, books), books, piece => sent.add(piece))
  expect sent.ends_with("\r\n")
  sent.trim_suffix("\r\n").split_text("\r\n").map(line => copy line)
}

pub fn lines_for(command: Str, take only: Volume) -> List<Text> {
  var books = Library()
  expect books.add(only)
  reply_lines(command, books)
}

// Returns the headings that a search finds in a volume of the given ones.
pub fn found(headings: [Str], strategy: Strategy, query: Str) -> List<Text> {
  searched = Volume("v", "T", List.filled_by(headings.size, at => Entry(headings[at], at)))
  asked = Query(strategy, query)
  span = searched.find(asked)
  searched.filed.positions
    .filter(at => span.start <= at < span.end and searched.lists(at, asked))
    .map(at => copy searched.entries[at].full_name)
}
