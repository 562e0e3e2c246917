// Lemmas about cutting a value.
part of value

// A window has the same digits as the part of it that's in the value's bytes.
proof fn Value.cuts_are_in_order(self, window: Span) {
  claim every place in @shape.places.start..@shape.places.end {
    if @picture.usage is not :binary {
      @is_before(place, window.start) == @is_before(place, max(window.start, @bytes.start))
        and @is_before(place, window.end) == @is_before(place, min(window.end, @bytes.end))
        and (window.start < @bytes.end or @is_before(place, window.start))
        and (window.end > @bytes.start or not @is_before(place, window.end))
        and (window.start < window.end or not @has_digit_in(place, window.start, window.end))
    }
  }
}

pub proof fn Value.lies_within_more(self, start: Int, end: Int) {
  claim if start <= @bytes.start and @bytes.end <= end { @lies_within_spec(start, end) }
}

// Cutting a value at `end`, and then at `next_end`, is the same as cutting it once at the nearer.
pub proof fn Value.cuts_add_up(self, rest: Value, start: Int, end: Int, next_end: Int) {
  require @is_copied_to(rest, start, end, 0), @is_remainder(rest, start, end)

  spec nearer = min(end, next_end)
  claim every left: Value? {
    if rest.is_remainder(left, start, next_end) { @is_remainder(left, start, nearer) }
  }

  claim if @lies_within_spec(start, nearer) { @lies_within_spec(start, end) }
  claim if @lies_within_spec(start, end) and rest.shape.may_be_negative == @shape.may_be_negative {
    rest.lies_within_spec(start, next_end) == @lies_within_spec(start, nearer)
  }

  @picture.bytes_are_in_order(end - @origin, next_end - @origin)
}

proof fn Value.tally_in(self, room: Room, sieve: Sieve) {
  require every place in @shape.places.start..@shape.places.end {
    @keeps(sieve, place) == room.places.has(place)
  }

  claim @shape.damage_in(room).leading == @lost_leading(sieve)
  claim @shape.damage_in(room).trailing == @lost_trailing(sieve)
  claim @shape.damage_in(room).decimals == @lost_decimals(sieve)

  @shape.is_tallied_by(room, place => @keeps(sieve, place))
}

proof fn Value.tally_under(self, wiped: Room, sieve: Sieve) {
  require every place in @shape.places.start..@shape.places.end {
    @keeps(sieve, place) != wiped.places.has(place)
  }

  claim @shape.damage_under(wiped).leading == @lost_leading(sieve)
  claim @shape.damage_under(wiped).trailing == @lost_trailing(sieve)
  claim @shape.damage_under(wiped).decimals == @lost_decimals(sieve)

  @shape.same_tallies(
    place => not (wiped.places.start <= place < wiped.places.end),
    @shape,
    place => @keeps(sieve, place),
  )
}

pub proof fn Value.same_losses(self, sieve: Sieve, other: Value, other_sieve: Sieve) {
  require @shape.places == other.shape.places
  require every place in @shape.places.start..@shape.places.end {
    @keeps(sieve, place) == other.keeps(other_sieve, place)
  }

  claim @lost_leading(sieve) == other.lost_leading(other_sieve)
  claim @lost_trailing(sieve) == other.lost_trailing(other_sieve)
  claim @lost_decimals(sieve) == other.lost_decimals(other_sieve)

  @shape.same_tallies(
    place => @keeps(sieve, place),
    other.shape,
    place => other.keeps(other_sieve, place),
  )
}
