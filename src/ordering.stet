// A second order for a list's items, in which any span of that list can be read.
import ./span { Span }

// An item has a position in the list, and a place in this order.
pub type Ordering {
  pub readonly positions: List<Size>,  // which item is in each place
  places: List<Size>,                  // the place of each item
}
  // Each item has just one place.
  claim is_permutation(@positions, range_list(0, @positions.size))
  claim @places.size == @positions.size
  claim every place, at in @positions { at < @places.size and @places[at] == place }
  claim every at, place in @places { place < @positions.size and @positions[place] == at }

// Puts the items in order of these keys, one for each.
pub fn Ordering.new<K: Ordered>(keys: [List<K>]) -> Ordering {
  claim result.positions.size == keys.size
  claim every j in 0..keys.size {
    every i in 0..j { keys[result.positions[i]] <= keys[result.positions[j]] }
  }

  var positions = List.filled_by(keys.size, at => Size(at))
  prove positions == range_list(0, keys.size)
  positions.sort_by(at => keys[at][..])
  Ordering { places: inverse(positions), positions }
}

fn inverse(positions: [Size]) -> List<Size> {
  proved require is_permutation(positions, range_list(0, positions.size))

  claim result.size == positions.size
  claim every place, at in positions { at < result.size and result[at] == place }
  claim every at, place in result { place < positions.size and positions[place] == at }

  var places = List.filled(positions.size, Size(0))
  for place, at in positions { places[at] = place }
  places
}

// The span's positions that are in the first `count` places.
pub spec fn Ordering.in_span(self, span: Span, count: Int) -> [Size] {
  if 0 <= count <= @positions.size { @positions[..count].filter(at => span.has(at)) } else { [] }
}

// This order has each of a span's positions once.
pub proof fn span_is_whole(order: Ordering, span: Span) {
  require span.end <= order.positions.size

  spec size = order.positions.size
  claim is_permutation(order.in_span(span, size), range_list(span.start, span.end))

  prove range_list(0, size)
    == range_list(0, span.start) + range_list(span.start, span.end) + range_list(span.end, size)
  prove range_list(0, span.start).filter(at => span.has(at)) == []
  prove range_list(span.end, size).filter(at => span.has(at)) == []
  prove range_list(span.start, span.end).filter(at => span.has(at))
    == range_list(span.start, span.end)
  prove range_list(0, size).filter(at => span.has(at)) == range_list(span.start, span.end)
}

// Places that have none of the span's items can be skipped.
pub proof fn gap_adds_nothing(order: Ordering, span: Span, start: Int, end: Int) {
  require 0 <= start <= end <= order.positions.size
  require every place in start..end { not span.has(order.positions[place]) }

  claim order.in_span(span, end) == order.in_span(span, start)
}

// Returns the first place, from `start` on, whose item is in the span. A reply asks for one at a
// time, since a stalled client would hold a sorted list of them.
pub fn Ordering.next_place(self, span: Span, start: Size) -> Size? {
  proved require span.end <= @positions.size and start <= @positions.size

  claim if result is some(place) {
    start <= place < @positions.size and span.has(@positions[place])
  }

  claim every place in start..(result else @positions.size) { not span.has(@positions[place]) }

  // It's usually close by. If it isn't, a look at each of the span's items is quicker than going
  // on, so a search with few matches never has to cross a large volume.
  nearby = @positions[start..].first_items(span.size())
  if nearby.find_where(at => span.start <= at < span.end) is some(offset) { return start + offset }

  var next = @positions.size
  for done, place in @places[span.start..span.end] {
    invariant every at in span.start..span.start + done { not (start <= @places[at] < next) }

    if start <= place < next { next = place }
  }

  if next < @positions.size { next } else { none }
}
