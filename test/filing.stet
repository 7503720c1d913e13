// Checks the built server on a large volume, whose filing order is far from that of its keys.
import tasks
import ./built
import ./visits { expect_replies }
import ./volumes { listing }

const heading_count = 500_000

// The headings begin with each of these in turn, and all are filed under the word "e".
const openings: List<Text> = ["e ", "É-", "(e) ", "’e, "]

fn heading(number: Int) -> Text { "{openings[number % openings.size]}{number.zero_pad(6)}" }

fn main() {
  port = built.port()
  var lines = "heading: [z]\nheading: [a]\n"
  for number in reverse 0..heading_count { lines.add("heading: {heading(number)}\n") }
  server = built.start(port, [volumes.save("v", lines)])

  tasks.limit_waits(50s, () => {
    all = List.filled_by(heading_count, number => heading(number))
    expect_replies(port, "MATCH v prefix ''\r\n", listing(["v"], ["[a]"] + all + ["[z]"]))
    expect_replies(port, "MATCH v words e\r\n", listing(["v"], all))
    for opening in openings {
      expected = listing(["v"], all.filter(each => each.starts_with(opening)))
      expect_replies(port, "MATCH v prefix \"{opening}\"\r\n", expected)
    }

    // These would run out of time if each had to cross the volume between its two matches.
    count = 500_000
    expected = listing(["v"], ["[a]", "[z]"]).repeat(count)
    expect_replies(port, "MATCH v . [\r\n".repeat(count), expected)
  })

  built.stop(server)
}
