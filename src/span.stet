// A run of consecutive positions, such as the bytes of a field or the places of a number.

// The positions from `start` up to, but not including, `end`. It's empty unless start < end.
pub data Span { start: Int, end: Int }

pub fn Span.is_empty(self) -> Bool { @end <= @start }

pub fn Span.size(self) -> Int {
  if @is_empty() { 0 } else { @end - @start }
}

pub fn Span.has(self, position: Int) -> Bool { @start <= position < @end }

pub fn Span.has_all(self, other: Span) -> Bool { @start <= other.start and other.end <= @end }

pub fn Span.intersection(self, other: Span) -> Span {
  Span { start: max(@start, other.start), end: min(@end, other.end) }
}

pub fn Span.overlaps(self, other: Span) -> Bool { not @intersection(other).is_empty() }

pub fn Span.shifted(self, distance: Int) -> Span {
  Span { start: @start + distance, end: @end + distance }
}

test "spans that only touch don't overlap" {
  expect not Span { start: 0, end: 4 }.overlaps(Span { start: 4, end: 8 })
  expect Span { start: 0, end: 5 }.intersection(Span { start: 4, end: 8 }).size() == 1
  expect Span { start: 0, end: 2 }.intersection(Span { start: 4, end: 8 }).size() == 0
}
