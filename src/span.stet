// The positions of some neighboring items in a list, from `start` up to but not including `end`.
pub data Span { start: Size = 0, end: Size = 0 } where start <= end

pub fn Span.size(self) -> Size { @end - @start }

pub spec fn Span.has(self, position: Int) -> Bool { @start <= position < @end }
