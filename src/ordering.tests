test "any span is read whole, in the order of its keys" (keys: List<List<Bool>>) {
  order = Ordering(keys)
  for end in 0..=keys.size {
    for first in 0..=end {
      var seen = List<Int>(), start = 0
      while order.next_place(Span { start: first, end }, start) is some(place) {
        seen.push(order.positions[place])
        start = place + 1
      }

      expect seen == List.filled_by(end - first, at => first + at).sorted_by(at => copy keys[at])
    }
  }
}
