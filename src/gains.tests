import ./helpers { batch_of }

type Small = Int where 1 <= it <= 6
data Grown { start: Small, size: Small, count: Small }
type Few = List<Grown> where it.size <= 7

fn Grown.bytes(self) -> Span { Span { start: @start, end: @start + @size } }

// Tries each field both in and out.
fn most(fields: [Grown]) -> Int {
  first = fields.first() else return 0
  apart = fields[1..].filter(other => not other.bytes().overlaps(first.bytes()))
  max(most(fields[1..]), first.count + most(apart))
}

test "a run gains the most of any choice of the fields inside it" (fields: Few) {
  lining = Lining(batch_of(["01 A PIC X(12)"]))
  gains = Gains(lining, fields.map(each => (Run { area: 0, bytes: each.bytes() }, Int(each.count))))
  for start in 0..12 {
    for end in start + 1..=12 {
      inside = fields.filter(each => start <= each.start and each.start + each.size <= end)
      expect gains.within(Run { area: 0, bytes: Span { start, end } }) == most(inside)
    }
  }
}
