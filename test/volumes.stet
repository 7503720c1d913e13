// The volumes that the scripts serve, and the replies that list their names.
import io

// Returns the file's name.
pub fn save(name: Str, lines: Str) -> Text {
  io.save("index-{name}.txt", "volume: {name}\ntitle: T\n{lines}", durable: false)
  "index-{name}.txt"
}

pub fn subject(number: Int) -> Text { "subject {number.zero_pad(6)}, a note on it" }

// Saves the volume v, which takes about 370 bytes of the server's memory for each subject.
pub fn save_subjects(count: Int) -> Text {
  save("v", List.filled_by(count, number => "heading: {subject(number)}\npages: 1, 2\n").join(""))
}

// The reply that lists these names, from each of these volumes.
pub fn listing(volumes: [Text], names: [Text]) -> Text {
  var text = "152 {volumes.size * names.size} matches found\r\n"
  for volume in volumes {
    for name in names { text.add("{volume} \"{name}\"\r\n") }
  }

  text + ".\r\n250 ok\r\n"
}
