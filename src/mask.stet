// Where an edited picture, such as ZZ,ZZ9.99-, prints its digits and its sign.
import ./span { Span }

pub type SignStyle =
  | fixed     // a + or a - that stays in its byte
  | separate  // such a sign, just before or after a display number's digits
  | floating  // a + or a - just before the first digit or point that's shown
  | credit    // CR
  | debit     // DB

// A negative number is marked in one of `bytes`. There are several only if the sign floats. The
// mark of a CR or a DB is its last letter, which by itself still differs from a positive's space.
pub data Sign { style: SignStyle, bytes: Span }

// An unsigned picture has no `sign`.
pub data Mask { spelling: Text, byte_count: Int, digit_bytes: List<Span>, sign: Sign? }

// Whether the mask has this many digits, and they and its sign are within its bytes.
pub fn Mask.is_for(self, digits: Int) -> Bool {
  claim if result {
    @digits_before_spec(0) == 0 and @digits_before_spec(@byte_count) == digits and @byte_count > 0
  }

  @byte_count > 0
    and @digit_bytes.all(span => 0 <= span.start < span.end <= @byte_count)
    and @digit_bytes.sum(span => span.end - span.start) == digits
    and if @sign is some(sign) { @has_place_for(sign) } else { true }
}

fn Mask.has_place_for(self, sign: Sign) -> Bool {
  Span { start, end } = sign.bytes
  0 <= start < end <= @byte_count and match sign.style {
    :floating => true
    :fixed | :credit | :debit => end == start + 1
    :separate => end == start + 1 and @is_all_digits_but(start)
  }
}

// Whether this byte is at one end, and all of the others are digits.
fn Mask.is_all_digits_but(self, byte: Int) -> Bool {
  [digits] = @digit_bytes else return false
  (byte == 0 and digits == Span { start: 1, end: @byte_count })
    or (byte == @byte_count - 1 and digits == Span { start: 0, end: byte })
}

// How many of the digits are in the first `offset` bytes.
pub fn Mask.digits_before(self, offset: Int) -> Int {
  claim result == @digits_before_spec(offset)

  @digit_bytes.sum(span => span.intersection(Span { start: 0, end: offset }).size())
}

pub spec fn Mask.digits_before_spec(self, offset: Int) -> Int {
  @digit_bytes.sum(span => max(min(span.end, offset) - max(span.start, 0), 0))
}

// Whether the masks have their digits in the same bytes, and their signs begin in the same byte.
// The signs may still differ in style, or in how far they float.
pub fn Mask.is_aligned_with(self, other: Mask) -> Bool {
  @digit_bytes == other.digit_bytes and @sign?.bytes.start == other.sign?.bytes.start
}

// Whether both have a sign, and this mask would know one that `other` printed.
pub fn Mask.reads_sign_of(self, other: Mask) -> Bool {
  @sign is some(reader) and other.sign is some(printed) and can_read(reader.style, printed.style)
}

table can_read(reader: SignStyle, printed: SignStyle) -> Bool {
  :fixed or :separate or :floating | :fixed or :separate => true
  :floating                        | :floating           => true
  :credit                          | :credit             => true
  :debit                           | :debit              => true
  _                                | _                   => false
}
