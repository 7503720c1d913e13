part of entry

// What an entry is under is all in one chain, each part of which is under those before it.
pub proof fn above_is_a_chain(file: [Entry], index: Int) {
  require is_outline(file), 0 <= index < file.size
  decreases index

  claim every level, other in file[index].above {
    other < index and file[other].above == file[index].above[..level]
  }

  if index > 0 { above_is_a_chain(file, index - 1) }
}

// Once an entry isn't under an earlier one, nothing after it is.
proof fn none_is_under_after(file: [Entry], index: Size, end: Int, later: Int) {
  require is_outline(file), index < end <= later < file.size, not file[end].above.has(index)
  decreases later

  claim not file[later].above.has(index)

  if later > end { none_is_under_after(file, index, end, later - 1) }
}

pub proof fn subheadings_are_together(file: [Entry], index: Size, end: Int) {
  require is_outline(file), index < end <= file.size
  require every at in index + 1..end { file[at].above.has(index) }
  require end == file.size or not file[end].above.has(index)

  claim file.filter(entry => entry.is_under(file[index])) == file[index + 1..end]

  prove file[index].index == index  // So `is_under` looks for this index.

  // Nothing before the run is under the entry, and nothing after it.
  prove every at in 0..index + 1 { not file[at].above.has(index) } by { above_is_a_chain(file, at) }
  prove every at in end..file.size { not file[at].above.has(index) } by {
    none_is_under_after(file, index, end, at)
  }

  prove file[..index + 1].filter(entry => entry.is_under(file[index])) == []
  prove file[end..].filter(entry => entry.is_under(file[index])) == []
  prove file[index + 1..end].filter(entry => entry.is_under(file[index])) == file[index + 1..end]
  prove file == file[..index + 1] + file[index + 1..end] + file[end..]  // That's all of it.
}
