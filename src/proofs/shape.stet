// Lemmas about counting a value's digits one by one.
part of shape

pub proof fn Shape.same_tallies(
  self,
  is_kept: fn(Int) -> Bool,
  other: Shape,
  other_keeps: fn(Int) -> Bool,
) {
  require @places == other.places
  require every place in @places.start..@places.end { is_kept(place) == other_keeps(place) }
  claim @lost_leading(is_kept) == other.lost_leading(other_keeps)
  claim @lost_trailing(is_kept) == other.lost_trailing(other_keeps)
  claim @lost_decimals(is_kept) == other.lost_decimals(other_keeps)
}

pub proof fn Shape.is_tallied_by(self, room: Room, is_kept: fn(Int) -> Bool) {
  require every place in @places.start..@places.end { is_kept(place) == room.places.has(place) }
  claim @is_tally(@damage_in(room), is_kept)

  @same_tallies(place => room.places.start <= place < room.places.end, self, is_kept)
}

// How many places are in both of two runs.
spec fn overlap(start: Int, end: Int, low: Int, high: Int) -> Int {
  max(min(end, high) - max(start, low), 0)
}

proof fn count_of_run(start: Int, end: Int, low: Int, high: Int, is_in: fn(Int) -> Bool) {
  require every place in start..end { is_in(place) == (low <= place < high) }
  claim range_list(start, end).count(is_in) == overlap(start, end, low, high)
  decreases end - start

  if start < end { count_of_run(start, end - 1, low, high, is_in) }
}

proof fn count_outside_run(start: Int, end: Int, low: Int, high: Int, from: Int, to: Int) {
  claim range_list(start, end).count(place => from <= place < to and not (low <= place < high))
    == overlap(start, end, from, to) - overlap(max(start, from), min(end, to), low, high)
  decreases end - start

  if start < end { count_outside_run(start, end - 1, low, high, from, to) }
}

proof fn Shape.counts_under(self, low: Int, high: Int) {
  spec (start, end) = (@places.start, @places.end)
  spec whole = overlap(start, end, max(low, 0), high)
  spec leading = if high >= end { whole } else { 0 }
  claim @lost_leading(place => not (low <= place < high)) == leading
  claim @lost_trailing(place => not (low <= place < high)) == whole - leading
  claim @lost_decimals(place => not (low <= place < high)) == overlap(start, end, low, min(high, 0))

  count_of_run(start, end, low, min(high, 0), place => place < 0 and low <= place < high)
  count_of_run(start, end, max(low, 0), high, place => place >= 0 and low <= place < high)
}
