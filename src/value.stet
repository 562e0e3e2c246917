// A source's value, or what's left of it, as it lies in storage.
//
// A function `f` is proved to agree with the `f_spec` below it, which states the same rule in its
// own way. Keep the two apart, so that one slip can't change both.
part proofs/value

import ./mask { Mask, Sign }
import ./picture { Length, Picture }
import ./shape { Damage, Room, Shape }
import ./span { Span }

// The value lies in the area numbered `area`, which is a record's, a file's or at first its
// source's own. It was last stored by `picture`, which begins at the byte `origin`. After a
// whole-record move, only `bytes` of that may be left.
pub type Value {
  pub readonly area: Size,
  pub readonly picture: Picture,
  pub readonly origin: Int,
  pub readonly bytes: Span,
  pub readonly shape: Shape,
}
  where shape.places.start < shape.places.end,
    picture.usage is not :text or is_whole_text(picture, origin, bytes, shape)
  // A value never has digits or a sign that its bytes couldn't hold.
  claim @origin <= @bytes.start < @bytes.end <= @origin + @picture.byte_count()
  claim fits(@shape, @picture)
  claim @lies_within_spec(@bytes.start, @bytes.end)

// Text has no decimal point to keep track of, so a piece of one is just a shorter text.
fn is_whole_text(picture: Picture, origin: Int, bytes: Span, shape: Shape) -> Bool {
  picture == Picture { usage: :text, digits: picture.digits }
    and shape == picture.widest()
    and bytes == Span { start: origin, end: origin + picture.digits }
}

// What becomes of a value in one step. It's garbled if its bytes no longer spell its digits.
pub type Fate = cut(damage: Damage, left: Value?) | garbled

// A value of this shape in the field that begins at the byte `origin`.
pub fn Value.new(area: Size, origin: Int, picture: Picture, shape: Shape) -> Value {
  proved require fits(shape, picture)

  bytes = Span { start: origin, end: origin + picture.byte_count() }
  Value { area, picture, origin, bytes, shape }
}

// A value that fills the field.
pub fn Value.widest(area: Size, origin: Int, picture: Picture) -> Value {
  Value(area, origin, picture, picture.widest())
}

fn text_in(area: Size, bytes: Span) -> Value {
  Value.widest(area, bytes.start, Picture { usage: :text, digits: Length(bytes.size()) })
}

// Where the picture ends, even if its last bytes are gone.
fn Value.end(self) -> Int { @origin + @picture.byte_count() }

// How many digits the value has, counting from the picture's last one.
fn Value.stored_digits(self) -> Int { @shape.places.end + @picture.scale }

// The most digits that always fit in this many bytes, with a sign. A bit holds 0.3 of a digit.
fn binary_capacity(byte_count: Int) -> Int { (8 * byte_count - 1) * 3 / 10 }

// The part of the value that's stored in `window`, or none if that part means nothing by itself.
fn Value.room_in(self, window: Span) -> Room? {
  inside = @bytes.intersection(window)
  if inside.is_empty() {
    return Room { places: Span { start: 0, end: 0 }, has_sign: false }
  }

  if @picture.usage is not :binary {
    kept = inside.shifted(-@origin)
    has_sign = @picture.places_signed_in(kept).has_all(@shape.places)
    return Room { places: @picture.places_in(kept), has_sign }
  }

  // A binary number can only do without the high bytes that it doesn't need.
  if inside.end < @end() or @stored_digits() > binary_capacity(inside.size()) { return none }
  @picture.room()
}

// Whether `window` holds none of the value's digits, but at most the zeros or spaces around them.
pub fn Value.is_padding(self, window: Span) -> Bool {
  claim if window.overlaps(@bytes) { result == @is_padding_spec(window) }

  room = @room_in(window) else return false
  prove if @shape.places.overlaps(room.places) and @picture.usage is not :binary {
    @has_digit_in(max(@shape.places.start, room.places.start), window.start, window.end)
  }

  not @shape.places.overlaps(room.places)
}

// Whether these bytes have none of the value's digits. Any byte of a binary number may matter.
pub spec fn Value.is_padding_spec(self, bytes: Span) -> Bool {
  @picture.usage is not :binary
    and every place: Int { not @has_digit_in(place, bytes.start, bytes.end) }
}

// Keeps only the bytes that are in `window`.
pub fn Value.clipped(self, window: Span) -> Fate {
  claim is_harmless(result) == @lies_within_spec(window.start, window.end)
  claim @picture.usage is :binary or result is :cut(_, _)
  claim @is_remainder(remainder(result), window.start, window.end)
  claim if remainder(result) is some(rest) {
    rest.area == @area and @is_copied_to(rest, window.start, window.end, 0)
  }

  claim @is_tally(result, :bytes(window.start, window.end))

  proof @cuts_are_in_order(window)
  room = @room_in(window) else return :garbled
  proof @tally_in(room, :bytes(window.start, window.end))
  bytes = @bytes.intersection(window)
  left = @shape.kept_in(room).map(shape => {
    if @picture.usage is :text { text_in(@area, bytes) } else { Value { ..self, bytes, shape } }
  })

  :cut(@shape.damage_in(room), left)
}

// Whether these bytes hold all of the digits, and the sign if it's needed.
pub fn Value.lies_within(self, window: Span) -> Bool {
  claim result == @lies_within_spec(window.start, window.end)

  @clipped(window) is :cut(Damage { leading: 0, trailing: 0, decimals: 0, sign: false }, some(_))
}

// Whether the bytes from `start` up to `end` hold all of the digits, and the sign if it's needed.
pub spec fn Value.lies_within_spec(self, start: Int, end: Int) -> Bool {
  if @picture.usage is :binary {
    last = @origin + @picture.byte_count()
    bits = 8 * (last - max(start, @bytes.start)) - 1
    return start < last <= end and 10 * (@shape.places.end + @picture.scale) <= 3 * bits
  }

  not @is_before(@shape.places.end - 1, start)
    and @is_before(@shape.places.start, end)
    and (not @shape.may_be_negative
      or (@has_sign_in(@shape.places.start, start, end)
        and @has_sign_in(@shape.places.end - 1, start, end)))
}

// What's lost if something else is stored in `window`. The rest isn't given, since the whole value
// is traced from here anyway.
pub fn Value.overwritten(self, window: Span) -> Fate {
  proved require window.overlaps(@bytes)
  claim @is_tally(result, :outside(window.start, window.end))
  claim match result {
    :garbled => @picture.usage is :binary
    :cut(damage, _) =>
      @picture.usage is not :binary and damage.sign == @may_have_minus_stored_in(window)
  }

  if @picture.usage is :binary { return :garbled }

  under = @bytes.intersection(window).shifted(-@origin)
  has_sign = @picture.places_signed_in(under).overlaps(@shape.places)
  wiped = Room { places: @picture.places_in(under), has_sign }

  spec lowest = max(@shape.places.start, @picture.places_signed_in(under).start)
  prove if has_sign { @has_sign_in(lowest, window.start, window.end) }
  proof @tally_under(wiped, :outside(window.start, window.end))
  :cut(@shape.damage_under(wiped), none)
}

// The same bytes, copied into `area`, `distance` bytes further along.
pub fn Value.copied(self, area: Size, distance: Int) -> Value {
  Value { ..self, area, origin: @origin + distance, bytes: @bytes.shifted(distance) }
}

// Where a picture that begins at `origin` has its decimal point, counted in digits from the start
// of the area. Two pictures' points can be compared if one can read the other's values.
fn point_position(picture: Picture, origin: Int) -> Int {
  match picture.usage {
    :text | :zoned => origin + picture.digits - picture.scale
    :packed => 2 * (origin + picture.byte_count()) - 1 - picture.scale
    :binary => -picture.scale

    // This counts as a display number that begins at its first digit, past any leading sign. That's
    // exact for a separate sign. Any other mask is only read by one with the same digit bytes.
    :edited(mask) => origin + mask.digit_bytes[0].start + picture.digits - picture.scale
  }
}

// Whether a field with this picture, in these bytes, would find the value's digits there.
fn Value.is_legible_to(self, reader: Picture, field: Span) -> Bool {
  match @picture.usage {
    :text | :zoned => reader.usage is :zoned

    // The half byte that holds the sign mustn't be taken for a digit.
    :packed => reader.usage is :packed and (field.end <= @end() or @bytes.end < @end())

    // A negative number fills all of its bytes, and no others.
    :binary => reader.usage is :binary
      and field.end == @end()
      and @stored_digits() <= binary_capacity(field.size())
      and (not @shape.may_be_negative or (reader.is_signed and field.start >= @bytes.start))

    // A separate sign mustn't be taken for a digit either, unless it's been cut off.
    :edited(Mask { sign: some(Sign { style: :separate, bytes }), .. })
        if reader.usage is :zoned => {
      not field.intersection(@bytes).overlaps(bytes.shifted(@origin))
    }

    :edited(mask) => reader.usage is :edited(other)
      and other.is_aligned_with(mask)
      and field == Span { start: @origin, end: @end() }
  }
}

// Reads the value as a number, through a field that overlaps it. If the field's decimal point is
// somewhere else, the digits change their places.
pub fn Value.read_as(self, reader: Picture, field: Span) -> Fate {
  require reader.usage is not :text
  claim @is_tally(result, :read_by(reader, field.start))

  // What's left is each digit that the field reads, in the place that the field gives it.
  claim if remainder(result) is some(number) {
    every place: Int {
      (number.shape.places.start <= @place_in(place, reader, field.start) < number.shape.places.end)
        == (@shape.places.has(place) and @is_read_by(place, reader, field.start))
    }
  }

  // The number may be negative just when the field may find a minus, and any other minus is lost.
  claim if result is :cut(damage, left) {
    has_minus = @may_be_read_as_negative(reader, field)
    damage.sign == (@shape.may_be_negative and not has_minus)
      and if left is some(number) { number.shape.may_be_negative == has_minus } else { true }
  }

  // A field with the value's format and bytes garbles nothing, however many digits it has. Only a
  // negative binary number needs it to have a sign.
  claim if (reader.usage, reader.byte_count()) == (@picture.usage, @picture.byte_count())
      and field == @bytes
      and field.end - field.start == reader.byte_count() {
    (result is :garbled)
      == (reader.usage is :binary and @shape.may_be_negative and not reader.is_signed)
  }

  // A display number can read the digits beside a separate sign, and no other printed amount's.
  claim if @picture.usage is :edited(_) and reader.usage is :zoned {
    (result is :garbled) == not @has_plain_digits_in(field)
  }

  if not @is_legible_to(reader, field) { return :garbled }

  shift = point_position(reader, field.start) - point_position(@picture, @origin)
  room = Room {
    places: reader.room().places.shifted(-shift),
    has_sign: field.end == @end() and reader.reads_sign_of(@picture),
  }

  proof @tally_in(room, :read_by(reader, field.start))

  // A text has no sign of its own, but any of its characters may be a digit with a minus.
  gains_sign = @picture.usage is :text and reader.is_signed and @bytes.has(field.end - 1)
  left = @shape.kept_in(room).map(kept => {
    may_be_negative = kept.may_be_negative or gains_sign
    Value(@area, field.start, reader, Shape { places: kept.places.shifted(shift), may_be_negative })
  })

  :cut(@shape.damage_in(room), left)
}

// How many places higher this field puts the value's digits, if it's numeric and reads them all.
pub fn Value.shift_in(self, picture: Picture, field: Span) -> Int? {
  claim if result is some(shift) {
    every place in @shape.places.start..@shape.places.end {
      @is_read_by(place, picture, field.start)
        and @place_in(place, picture, field.start) == place + shift
    }
  }

  if picture.usage is :text { return none }
  :cut(Damage { leading: 0, trailing: 0, decimals: 0, .. }, some(number)) =
    @read_as(picture, field) else return none
  number.shape.places.start - @shape.places.start
}

// Whether this is a numeric field that takes just the value's bytes, and reads all of its digits.
pub fn Value.is_own_field(self, picture: Picture, field: Span) -> Bool {
  claim result == @is_own_field_spec(picture, field)

  field == @bytes and @shift_in(picture, field) is not none
}

// Whether it's a numeric field in the value's format, with its bytes and a place for each digit.
pub spec fn Value.is_own_field_spec(self, picture: Picture, field: Span) -> Bool {
  has_same_format = match @picture.usage {
    :text | :zoned => picture.usage is :zoned
    :packed => picture.usage is :packed
    :binary => picture.usage is :binary and (picture.is_signed or not @shape.may_be_negative)
    :edited(_) if picture.usage is :zoned => @has_plain_digits_in(field)
    :edited(mask) => picture.usage is :edited(other)
      and other.digit_bytes == mask.digit_bytes
      and other.sign?.bytes.start == mask.sign?.bytes.start
      and (field.start, field.end) == (@origin, @origin + mask.byte_count)
  }

  field == @bytes
    and has_same_format
    and @is_read_by(@shape.places.start, picture, field.start)
    and @is_read_by(@shape.places.end - 1, picture, field.start)
}

// Whether the field also reads those digits in their right places.
pub fn Value.is_right_field(self, picture: Picture, field: Span) -> Bool {
  claim result == @is_right_field_spec(picture, field)

  field == @bytes and @shift_in(picture, field) == 0
}

// Whether it's the value's own field, and leaves its digits in their places.
pub spec fn Value.is_right_field_spec(self, picture: Picture, field: Span) -> Bool {
  top = @shape.places.end - 1
  @is_own_field_spec(picture, field) and @place_in(top, picture, field.start) == top
}

// Stores the value as a number, lined up on the decimal point, in the field at `origin` of `area`.
pub fn Value.stored_as(self, area: Size, origin: Int, picture: Picture) -> Fate {
  require picture.usage is not :text
  claim @is_tally(result, :places_of(picture))

  room = picture.room()
  proof @tally_in(room, :places_of(picture))
  left = @shape.kept_in(room).map(shape => Value(area, origin, picture, shape))
  :cut(@shape.damage_in(room), left)
}

// Stores a number in a text field. Its digits go in from the left, leading zeros and all, and its
// sign has no place.
pub fn Value.spelled_in(self, area: Size, field: Span) -> Fate {
  claim @is_tally(result, :first(field.end - field.start))

  digits = Picture { usage: :zoned, digits: @picture.digits, scale: @picture.scale }
  unsigned = Value(area, field.start, digits, Shape { ..@shape, may_be_negative: false })
  :cut(damage, left) =
    unsigned.clipped(field) else panic("only a binary number is garbled by a cut")
  proof @same_losses(:first(field.end - field.start), unsigned, :bytes(field.start, field.end))
  :cut(Damage { ..damage, sign: @shape.may_be_negative }, left)
}

// The other words that claims about values use.

pub spec fn fits(shape: Shape, picture: Picture) -> Bool {
  -picture.scale <= shape.places.start
    and shape.places.end <= picture.digits - picture.scale
    and (picture.is_signed or not shape.may_be_negative)
}

// Whether the place's digit is stored before this byte of the area.
pub spec fn Value.is_before(self, place: Int, byte: Int) -> Bool {
  @picture.is_before(place, byte - @origin)
}

// Whether the sign is in these bytes when the number's highest digit is at this place.
pub spec fn Value.has_sign_in(self, place: Int, start: Int, end: Int) -> Bool {
  @picture.is_sign_before(place, end - @origin)
    and not @picture.is_sign_before(place, start - @origin)
}

// Whether the minus of a negative value can be in these bytes, so that storing over them loses it.
pub spec fn Value.may_have_minus_stored_in(self, bytes: Span) -> Bool {
  @shape.may_be_negative and any place in @shape.places.start..@shape.places.end {
    @has_sign_in(place, bytes.start, bytes.end)
  }
}

// Whether the value has this place's digit in these bytes. A binary number has all or none there.
pub spec fn Value.has_digit_in(self, place: Int, start: Int, end: Int) -> Bool {
  @shape.places.start <= place < @shape.places.end
    and if @picture.usage is :binary {
      @lies_within_spec(start, end)
    } else {
      @is_before(place, end) and not @is_before(place, start)
    }
}

// Whether the place's digit is stored where a field that begins at the byte `start` has a digit.
pub spec fn Value.is_read_by(self, place: Int, reader: Picture, start: Int) -> Bool {
  match @picture.usage {
    :text | :zoned => start <= @origin + @picture.byte_of(place) < start + reader.digits
    :packed => {
      half_byte = 2 * (@origin + @picture.byte_count()) - 2 - (place + @picture.scale)
      sign_half_byte = 2 * (start + reader.byte_count()) - 1
      sign_half_byte - reader.digits <= half_byte < sign_half_byte
    }

    :binary => place + @picture.scale < reader.digits

    // Any field but a text or a display number reads this whole, or else garbles it.
    :edited(_) => reader.usage is not :text | :zoned
      or (@is_before(place, start + reader.digits) and not @is_before(place, start))
  }
}

// The place that a field gives to this place's digit, if it reads that digit at all.
pub spec fn Value.place_in(self, place: Int, reader: Picture, start: Int) -> Int {
  from_right = match @picture.usage {
    :text | :zoned => start + reader.digits - 1 - (@origin + @picture.byte_of(place))
    :packed => {
      bytes_past = start + reader.byte_count() - (@origin + @picture.byte_count())
      place + @picture.scale + 2 * bytes_past
    }

    :edited(Mask { digit_bytes: [run], .. }) if reader.usage is :zoned => {
      start + reader.digits - (@origin + run.end) + place + @picture.scale
    }

    // These are only read by a field whose last digit is the same as theirs.
    :binary | :edited(_) => place + @picture.scale
  }

  from_right - reader.scale
}

// Whether a field that can read the value may get a negative number, by finding a minus where it
// keeps its own sign. Any character of a text may be a digit with a minus.
pub spec fn Value.may_be_read_as_negative(self, reader: Picture, field: Span) -> Bool {
  reader.is_signed
    and if @picture.usage is :text {
      @bytes.start < field.end <= @bytes.end
    } else {
      @shape.may_be_negative
        and field.end == @origin + @picture.byte_count()
        and are_signs_alike(@picture, reader)
    }
}

// A minus, a CR and a DB are only read as themselves, and a floating sign isn't read as a fixed
// one. The claims of `read_as` check `Picture.reads_sign_of` against this.
spec fn are_signs_alike(stored: Picture, reader: Picture) -> Bool {
  :edited(printed) = stored.usage else return reader.usage is not :edited(_)
  printed.sign is some(ours)
    and reader.usage is :edited(Mask { sign: some(theirs), .. })
    and (ours.style is :credit) == (theirs.style is :credit)
    and (ours.style is :debit) == (theirs.style is :debit)
    and (ours.style is not :floating or theirs.style is :floating)
}

// Whether the value has a separate sign, and the field takes only its digits' bytes.
pub spec fn Value.has_plain_digits_in(self, field: Span) -> Bool {
  @picture.usage is :edited(Mask { sign: some(sign), digit_bytes: [run], .. })
    and sign.style is :separate
    and (max(field.start, @bytes.start) >= min(field.end, @bytes.end)
      or (@origin + run.start <= max(field.start, @bytes.start)
        and min(field.end, @bytes.end) <= @origin + run.end))
}

// What decides which of a value's digits are kept.
pub spec type Sieve =
  | bytes(start: Int, end: Int)    // those that are stored in these bytes
  | outside(start: Int, end: Int)  // those that aren't
  | read_by(Picture, start: Int)   // those that lie under the digits of this overlay
  | places_of(Picture)             // those whose places this picture has
  | first(Int)                     // this many from the left, counting any leading zeros

pub spec fn Value.keeps(self, sieve: Sieve, place: Int) -> Bool {
  match sieve {
    :bytes(start, end) => @has_digit_in(place, start, end)
    :outside(start, end) => not @has_digit_in(place, start, end)
    :read_by(reader, start) => @is_read_by(place, reader, start)
    :places_of(picture) => -picture.scale <= place < picture.digits - picture.scale
    :first(count) => @picture.digits - @picture.scale - place <= count
  }
}

// Whether `fate` counts just the digits that the sieve doesn't keep.
pub spec fn Value.is_tally(self, fate: Fate, sieve: Sieve) -> Bool {
  :cut(damage, _) = fate else return true
  damage.leading == @lost_leading(sieve)
    and damage.trailing == @lost_trailing(sieve)
    and damage.decimals == @lost_decimals(sieve)
}

pub spec fn Value.lost_leading(self, sieve: Sieve) -> Int {
  opaque
  @shape.lost_leading(place => @keeps(sieve, place))
}

pub spec fn Value.lost_trailing(self, sieve: Sieve) -> Int {
  opaque
  @shape.lost_trailing(place => @keeps(sieve, place))
}

pub spec fn Value.lost_decimals(self, sieve: Sieve) -> Int {
  opaque
  @shape.lost_decimals(place => @keeps(sieve, place))
}

pub spec fn remainder(fate: Fate) -> Value? {
  if fate is :cut(_, left) { left } else { none }
}

pub spec fn is_harmless(fate: Fate) -> Bool {
  fate is :cut(Damage { leading: 0, trailing: 0, decimals: 0, sign: false }, some(_))
}

// Whether `left` has just those of the value's digits that are in these bytes.
pub spec fn Value.is_remainder(self, left: Value?, start: Int, end: Int) -> Bool {
  rest = left else return every place: Int { not @has_digit_in(place, start, end) }

  // A text's places are numbered afresh.
  if @picture.usage is :text {
    return rest.shape.places.end == min(@bytes.end, end) - max(@bytes.start, start)
  }

  every place: Int {
    rest.shape.places.has(place) == @has_digit_in(place, start, end)
  }
}

// Whether `copied` is the value's bytes from `start` up to `end`, `distance` bytes further along.
pub spec fn Value.is_copied_to(self, copied: Value, start: Int, end: Int, distance: Int) -> Bool {
  copied.bytes.start == max(@bytes.start, start) + distance
    and copied.bytes.end == min(@bytes.end, end) + distance
    and if @picture.usage is :text {
      copied.picture.usage is :text
    } else {
      copied.picture == @picture and copied.origin == @origin + distance
    }
}
