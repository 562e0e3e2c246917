// A field's COBOL picture and usage: how many digits it has, and which bytes they're stored in.
import ./mask { Mask }
import ./shape { Room, Shape }
import ./span { Span }

// COBOL's own limits.
pub const max_length = 999_999_999
pub const max_binary_digits = 18

pub type Length = Int where 0 <= it <= max_length

pub type Usage =
  | text          // a character in each byte
  | zoned         // a digit in each byte, and the sign in the last one too
  | packed        // two digits in each byte, except the last, which has one digit and the sign
  | binary        // a big-endian integer of 2, 4 or 8 bytes
  | edited(Mask)  // printed, with commas, a point or a sign among the digits

// `digits` counts the characters of a text. The last `scale` of them are decimal places.
pub data Picture { usage: Usage, digits: Length, scale: Length = 0, is_signed: Bool = false }
  where scale <= digits,
    usage is not :binary or digits <= max_binary_digits,
    if usage is :edited(mask) {
      mask.is_for(digits) and is_signed == (mask.sign is not none)
    } else {
      true
    }

pub fn Picture.byte_count(self) -> Int {
  match @usage {
    :text | :zoned => @digits
    :packed => @digits / 2 + 1
    :binary => if @digits <= 4 { 2 } else if @digits <= 9 { 4 } else { 8 }
    :edited(mask) => mask.byte_count
  }
}

// The whole digits, or a text's characters.
pub fn Picture.size(self) -> Int { @digits - @scale }

pub fn Picture.room(self) -> Room {
  Room { places: Span { start: -@scale, end: @digits - @scale }, has_sign: @is_signed }
}

// The shape of any value that the picture can hold.
pub fn Picture.widest(self) -> Shape {
  Shape { places: @room().places, may_be_negative: @is_signed }
}

// How many of the digits are stored in the first `offset` bytes. A binary number's digits aren't
// in any one byte.
fn Picture.digits_before(self, offset: Int) -> Int {
  require @usage is not :binary
  claim if @usage is :edited(mask) { result == mask.digits_before_spec(offset) } else { true }

  if @usage is :edited(mask) { return mask.digits_before(offset) }

  // A packed number with an even count of digits begins with an unused half byte.
  slots = if @usage is :packed { 2 * offset - (1 - @digits % 2) } else { offset }
  slots.clamp(0, @digits)
}

// The byte that holds a place's digit, counting back from the last byte as COBOL defines it.
pub spec fn Picture.byte_of(self, place: Int) -> Int {
  from_right = place + @scale
  if @usage is :packed { @digits / 2 - (from_right + 1) / 2 } else { @digits - 1 - from_right }
}

// Whether the place's digit is stored in the first `offset` bytes of the field.
pub spec fn Picture.is_before(self, place: Int, offset: Int) -> Bool {
  :edited(mask) = @usage else return @byte_of(place) < offset
  @digits - @scale - place <= mask.digits_before_spec(offset)
}

pub proof fn Picture.bytes_are_in_order(self, offset: Int, later: Int) {
  claim every place: Int {
    if offset <= later and @is_before(place, offset) { @is_before(place, later) }
  }

  claim every place: Int {
    if offset <= later and @is_sign_before(place, offset) { @is_sign_before(place, later) }
  }
}

// The places that are stored in these bytes of the field, counted from 0.
pub fn Picture.places_in(self, bytes: Span) -> Span {
  require @usage is not :binary
  claim if @usage is not :edited(_) {
    every place: Int {
      result.has(place)
        == (-@scale <= place < @digits - @scale and bytes.start <= @byte_of(place) < bytes.end)
    }
  }

  claim every place in -@scale..@digits - @scale {
    (place < result.end) == not @is_before(place, bytes.start)
      and (place >= result.start) == @is_before(place, bytes.end)
  }

  top = @digits - @scale
  Span { start: top - @digits_before(bytes.end), end: top - @digits_before(bytes.start) }
}

// Whether a number whose highest digit is at this place has its sign in the first `offset` bytes.
// A floating sign is in the byte before that digit, unless it can't float so far.
pub spec fn Picture.is_sign_before(self, place: Int, offset: Int) -> Bool {
  :edited(Mask { sign: some(sign), .. }) = @usage else return @byte_count() <= offset
  if sign.style is not :floating { return sign.bytes.start < offset }
  sign.bytes.start < offset and (sign.bytes.end <= offset or @is_before(place, offset + 1))
}

// How many places, counted from the top, a number's highest digit can be at if its sign is to be in
// the first `offset` bytes.
fn Picture.places_signed_before(self, offset: Int) -> Int {
  claim every place in -@scale..@digits - @scale {
    (@digits - @scale - place <= result) == @is_sign_before(place, offset)
  }

  // Any other number has its sign in its last byte.
  :edited(Mask { sign: some(sign), .. }) = @usage
    else return if offset < @byte_count() { 0 } else { @digits }
  if offset <= sign.bytes.start { return 0 }
  if offset >= sign.bytes.end { return @digits }

  // The sign floats, and is printed in the byte before the highest digit. So it's in the first
  // `offset` bytes just when that digit is in the first `offset + 1`.
  @digits_before(offset + 1)
}

// The places that a number's highest digit can be at, if its sign is to be in these bytes. That's
// all of them or none, unless the sign floats.
pub fn Picture.places_signed_in(self, bytes: Span) -> Span {
  claim every place in -@scale..@digits - @scale {
    (place < result.end) == not @is_sign_before(place, bytes.start)
      and (place >= result.start) == @is_sign_before(place, bytes.end)
  }

  top = @digits - @scale
  Span {
    start: top - @places_signed_before(bytes.end),
    end: top - @places_signed_before(bytes.start),
  }
}

// Whether a field with this picture knows the sign of a number that ends where it does, and was
// stored by `other`. A display number doesn't see a separate sign.
pub fn Picture.reads_sign_of(self, other: Picture) -> Bool {
  :edited(printed) = other.usage else return @is_signed
  @usage is :edited(mask) and mask.reads_sign_of(printed)
}

pub fn Picture.notation(self) -> Text {
  if @usage is :edited(mask) { mask.spelling } else { @notation_of(@widest()) }
}

// Writes the picture, narrowed to a value that it holds.
pub fn Picture.notation_of(self, shape: Shape) -> Text {
  match @usage {
    :text => "X({shape.places.size()})"
    :zoned => shape.notation()
    :packed => "{shape.notation()} COMP-3"
    :binary => "{shape.notation()} COMP"
    :edited(_) => "{shape.notation()} edited"
  }
}
