// The possible width, scale and sign of a value, and what it loses when only part of it is kept.
//
// A digit's place is its power of ten: 0 for the units, 2 for the hundreds, and -1 for the first
// decimal place. Text counts as a whole number with a digit for each character.
part proofs/shape

import ./span { Span }

// `places` are those whose digit may be other than zero.
pub data Shape { places: Span, may_be_negative: Bool }

// What a move has room for.
pub data Room { places: Span, has_sign: Bool }

// How many of a value's digits of each sort are lost, and whether its sign is.
pub data Damage { leading: Int = 0, trailing: Int = 0, decimals: Int = 0, sign: Bool = false }

// What's left of the value, or none if none of its digits is.
pub fn Shape.kept_in(self, room: Room) -> Shape? {
  claim every place: Int {
    (result is some(kept) and kept.places.has(place))
      == (@places.has(place) and room.places.has(place))
  }

  places = @places.intersection(room.places)
  if places.is_empty() { return none }

  Shape { places, may_be_negative: @may_be_negative and room.has_sign }
}

pub spec fn Shape.drops(self, room: Room, place: Int) -> Bool {
  @places.start <= place < @places.end and not (room.places.start <= place < room.places.end)
}

// A lost whole digit is trailing if a higher one is kept, and otherwise it's leading.
pub fn Shape.damage_in(self, room: Room) -> Damage {
  spec top = @places.end - 1
  claim result.leading >= 0 and result.trailing >= 0 and result.decimals >= 0
  claim (result.leading > 0) == (top >= 0 and @drops(room, top))
  claim (result.leading + result.trailing > 0)
    == any place: Int { place >= 0 and @drops(room, place) }
  claim (result.decimals > 0) == any place: Int { place < 0 and @drops(room, place) }
  claim result.sign == (@may_be_negative and not room.has_sign)

  claim @is_tally(result, place => room.places.start <= place < room.places.end)

  // Each digit is kept, or else counted once.
  claim result.leading
      + result.trailing
      + result.decimals
      + @places.intersection(room.places).size()
    == @places.size()

  whole = Span { start: max(@places.start, 0), end: @places.end }
  decimal = Span { start: @places.start, end: min(@places.end, 0) }
  kept_whole = whole.intersection(room.places)
  trailing = if kept_whole.is_empty() { 0 } else { kept_whole.start - whole.start }

  // If a run of places loses any, it loses one of its ends.
  prove whole.size() == kept_whole.size() or @drops(room, whole.start) or @drops(room, top)
  prove decimal.size() == decimal.intersection(room.places).size()
    or @drops(room, decimal.start)
    or @drops(room, decimal.end - 1)

  // The lost decimals, the lost whole digits and the leading ones are each counted as runs.
  spec (start, end, low, high) = (@places.start, @places.end, room.places.start, room.places.end)
  spec lost_from = if kept_whole.is_empty() { 0 } else { kept_whole.end }
  proof count_outside_run(start, end, low, high, start, 0)
  proof count_outside_run(start, end, low, high, 0, end)
  proof count_of_run(
    start,
    end,
    lost_from,
    end,
    place => place >= 0 and not @keeps_any_from(place, each => low <= each < high),
  )

  Damage {
    leading: whole.size() - kept_whole.size() - trailing,
    trailing,
    decimals: decimal.size() - decimal.intersection(room.places).size(),
    sign: @may_be_negative and not room.has_sign,
  }
}

// The damage if just the places in `wiped`, and its sign, are lost.
pub fn Shape.damage_under(self, wiped: Room) -> Damage {
  claim @is_tally(result, place => not (wiped.places.start <= place < wiped.places.end))
  claim result.sign == (@may_be_negative and wiped.has_sign)

  lost = @places.intersection(wiped.places)
  whole = Span { start: max(lost.start, 0), end: lost.end }.size()
  leading = if lost.end == @places.end { whole } else { 0 }

  proof @counts_under(wiped.places.start, wiped.places.end)
  Damage {
    leading,
    trailing: whole - leading,
    decimals: lost.size() - whole,
    sign: @may_be_negative and wiped.has_sign,
  }
}

// Writes the shape like a picture, as in S9(7)V99. A place that's always zero is a 0.
pub fn Shape.notation(self) -> Text {
  Span { start, end } = @places
  sign = if @may_be_negative { "S" } else { "" }
  whole = repeated("9", end - max(start, 0)) + repeated("0", start)
  decimals = repeated("0", -end) + repeated("9", min(end, 0) - start)
  if decimals.is_empty() { "{sign}{whole}" } else { "{sign}{whole}V{decimals}" }
}

fn repeated(symbol: Str, count: Int) -> Text {
  if count <= 0 { "" } else if count <= 2 { symbol.repeat(count) } else { "{symbol}({count})" }
}

// The words that claims about counts use. They go through the digits one by one.

pub spec fn Shape.is_tally(self, damage: Damage, is_kept: fn(Int) -> Bool) -> Bool {
  damage.leading == @lost_leading(is_kept)
    and damage.trailing == @lost_trailing(is_kept)
    and damage.decimals == @lost_decimals(is_kept)
}

pub spec fn Shape.lost_leading(self, is_kept: fn(Int) -> Bool) -> Int {
  opaque
  range_list(@places.start, @places.end)
    .count(place => place >= 0 and not @keeps_any_from(place, is_kept))
}

pub spec fn Shape.lost_trailing(self, is_kept: fn(Int) -> Bool) -> Int {
  opaque
  range_list(@places.start, @places.end).count(place => place >= 0 and not is_kept(place))
    - @lost_leading(is_kept)
}

pub spec fn Shape.lost_decimals(self, is_kept: fn(Int) -> Bool) -> Int {
  opaque
  range_list(@places.start, @places.end).count(place => place < 0 and not is_kept(place))
}

spec fn Shape.keeps_any_from(self, lowest: Int, is_kept: fn(Int) -> Bool) -> Bool {
  any place in lowest..@places.end { is_kept(place) }
}
