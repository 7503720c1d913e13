// A second order for a list's items, in which any span of that list can be read.
import ./volume { Span }

// An item has a position in the list, and a place in this order.
pub type Ordering {
  pub readonly positions: List<Size>,  // which item is in each place
  places: List<Size>,                  // the place of each item
}
  // Each item has just one place.
  claim @places.size == @positions.size
  claim every place, at in @positions { at < @places.size and @places[at] == place }
  claim every at, place in @places { place < @positions.size and @positions[place] == at }

// Puts the items in order of these keys, one for each.
pub fn Ordering.new<K: Ordered>(keys: [List<K>]) -> Ordering {
  var positions = List.filled_by(keys.size, at => Size(at))
  positions.sort_by(at => keys[at][..])
  var places = List.filled(keys.size, Size(0))
  for place, at in positions { places[at] = place }
  Ordering { positions, places }
}

// Returns the first place, from `start` on, whose item is in the span. A reply asks for one at a
// time, since a stalled client would hold a sorted list of them.
pub fn Ordering.next_place(self, span: Span, start: Size) -> Size? {
  proved require span.end <= @positions.size and start <= @positions.size

  // It's usually close by. If it isn't, a look at each of the span's items is quicker than going
  // on, so a search with few matches never has to cross a large volume.
  nearby = @positions[start..].first_items(span.size())
  if nearby.find_where(at => span.start <= at < span.end) is some(offset) { return start + offset }

  var next = @positions.size
  for place in @places[span.start..span.end] {
    if start <= place < next { next = place }
  }

  if next < @positions.size { next } else { none }
}
