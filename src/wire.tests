import ./volume_file

fn lines_for(command: Str, take only: Volume) -> List<Text> {
  var books = Library(), lines = List<Text>()
  expect books.add(only)
  write(reply.to_line(command, books), books, line => lines.push(line))
  lines
}

test "a heading can't end its definition early" {
  expect lines_for("DEFINE v .", Volume("v", "T", [Entry(".")]))
    == ["150 1 definitions retrieved", `151 "." v "T"`, "..", ".", "250 ok"]
}

test "wrapping keeps every locator, in order" (pages: List<u32>) {
  lines = locator_lines(pages.map(page => "{page}"))
  expect lines.all(line => line.size <= 72)
  expect lines.map(line => line.trim_prefix("  Pages:").trim()).join(" ")
    == pages.map(page => "{page}").join(", ")
}

test "the longest values that a file may have fit RFC 2229's lines" {
  long = `"`.repeat(300)
  longest = volume_file.parse("""
    volume: {"v".repeat(64)}
    title: {`"`.repeat(150)}
    heading: {long}
    pages: {long}, {long}, {long}, {long}{", 1".repeat(1000)}
    see also: {long}
    """)
  lines = lines_for("DEFINE * {quote(long)}", longest)
  expect lines[0] == "150 1 definitions retrieved"
  expect lines.all(line => line.char_count() + 2 <= 1024)
}

test "a volume's name can't lose a period in a list of matches" {
  expect lines_for("MATCH * exact coal", Volume(".v", "T", [Entry("coal")]))[1] == `..v "coal"`
}
