// Checks the built server on a heading with very many subheadings, and on the longest queries.
import tasks
import ./built
import ./visits { expect_replies }
import ./volumes { listing }

const subheading_count = 250_000  // each of which has one subsubheading

fn main() {
  port = built.port()
  lines = for_each(part => "subheading: {part}\nsubsubheading: Séguin\npages: 1\n").join("")
  server = built.start(port, [volumes.save("v", "heading: all\n{lines}")])

  tasks.limit_waits(50s, () => {
    text = for_each(part => "  - {part}\r\n    - Séguin\r\n      Pages: 1\r\n").join("")
    expect_replies(
      port,
      "DEFINE v all\r\n",
      "150 1 definitions retrieved\r\n151 \"all\" v \"T\"\r\nall\r\n{text}.\r\n250 ok\r\n",
    )

    expect_replies(port, "MATCH v prefix ''\r\n", listing(["v"], ["all"]))
    subheadings = for_each(part => "all: {part}")
    expect_replies(port, "MATCH v prefix all:\r\n", listing(["v"], subheadings))
    innermost = for_each(part => "all: {part}: Séguin")
    repeats = "a ".repeat(3000)
    expect_replies(port, "MATCH v words '{repeats}seguin'\r\n", listing(["v"], innermost))
    expect_replies(port, "MATCH v words '{repeats}z'\r\n", "552 no match\r\n")
  })

  built.stop(server)
}

// Returns some text for each subheading, in order.
fn for_each(text_of: fn(Str) -> Text) -> List<Text> {
  List.filled_by(subheading_count, number => text_of("part {number.zero_pad(6)}"))
}
