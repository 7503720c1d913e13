// The examples in README.md.
import server/scenarios
import ./helpers { ask, crlf, vol1, vol2, with_files }

const readme: [u8] = embed "../../README.md"
const vol3: [u8] = embed "../../sample/vol3.txt"

// The page's indented paragraphs, without their margins.
fn examples() -> List<Text> {
  page = readme.utf8_lossy()
  page.split_text("\n\n")
    .filter(paragraph => paragraph.starts_with("    "))
    .map(paragraph => paragraph[4..].replace("\n    ", "\n"))
}

fn with_samples(scenario: fn()) {
  with_files([("vol1.txt", vol1), ("vol2.txt", vol2), ("vol3.txt", vol3)], scenario)
}

test "the first lookup gets the answer that's shown" with scenarios {
  shown = examples().filter(example => example.starts_with("220 "))
  expect shown.size == 1
  with_samples(() => {
    sent_by_curl = "CLIENT libcurl\r\nDEFINE vol1 steam\\ engine\r\nQUIT"
    expect ask(sent_by_curl) == crlf(shown[0].cut('\n').1 else "")
  })
}

test "so does each command that's typed" with scenarios {
  typed = examples().filter(example => example.starts_with("> "))
  expect not typed.is_empty()
  with_samples(() => {
    for example in typed {
      (command, answer) = example[2..].cut('\n')
      expect ask(command) == crlf(answer else "")
    }
  })
}
