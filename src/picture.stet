// A field's COBOL picture and usage: how many digits it has, and which bytes they're stored in.
import ./shape { Room, Shape }
import ./span { Span }

// COBOL's own limits.
pub const max_length = 999_999_999
const max_binary_digits = 18

pub type Length = Int where 0 <= it <= max_length

pub type Usage =
  | text          // a character in each byte
  | zoned         // a digit in each byte, and the sign in the last one too
  | packed        // two digits in each byte, except the last, which has one digit and the sign
  | binary        // a big-endian integer of 2, 4 or 8 bytes
  | edited(Mask)  // printed, with commas, a point or a sign among the digits

// How an edited picture prints its sign, if it has one.
pub type SignStyle =
  | fixed                        // a + or a - that stays in its byte
  | separate                     // such a sign, just before or after a display number's digits
  | floating(last_byte: Length)  // a + or a - just before the first digit or point that's shown
  | credit                       // CR
  | debit                        // DB

// Where an edited picture puts its digits and its sign.
pub data Mask {
  spelling: Text,
  byte_count: Int,
  digit_bytes: List<Span>,
  sign_byte: Int?,  // for a floating sign, the first that it can be in
  sign_style: SignStyle,
}

// `digits` counts the characters of a text. The last `scale` of them are decimal places.
pub data Picture { usage: Usage, digits: Length, scale: Length = 0, is_signed: Bool = false }
  where scale <= digits,
    usage is not :binary or digits <= max_binary_digits,
    if usage is :edited(mask) { mask.is_for(digits) } else { true }

// Whether the mask has this many digits, and they and its sign are within its bytes.
fn Mask.is_for(self, digits: Length) -> Bool {
  claim if result {
    @digits_before(0) == 0 and @digits_before(@byte_count) == digits and @byte_count > 0
  }

  @digit_bytes.all(span => 0 <= span.start < span.end <= @byte_count)
    and @digit_bytes.sum(span => span.end - span.start) == digits
    and 0 <= (@sign_byte else 0) < @byte_count
    and match @sign_style {
      :separate => @is_sign_beside(digits)
      :floating(last_byte) => last_byte < @byte_count
      :fixed | :credit | :debit => true
    }
}

// Whether the mask is one run of this many digits, and a sign at one end.
fn Mask.is_sign_beside(self, digits: Length) -> Bool {
  [run] = @digit_bytes else return false
  @byte_count == digits + 1 and @sign_byte == if run.start == 0 { digits } else { 0 }
}

pub table BadPicture  | message: Str {
  malformed           | "isn't a picture that's understood, such as X(10), S9(7)V99 or ZZ,ZZ9.99-"
  too_long            | "is longer than COBOL allows"
  not_a_number        | "can't be packed or binary"
  too_long_for_binary | "has more than the 18 digits that a binary field can hold"
}

// A symbol of a picture, and how many times it's repeated.
data Run { symbol: u8, count: Length }

fn read_runs(spelling: Str) -> List<Run> {
  var runs = List<Run>(), rest = spelling.bytes[..], total = 0
  while rest.first() is some(symbol) {
    rest = rest[1..]
    var count = 1
    if rest.strip_prefix("(") is some(inside) {
      (digits, some(after)) = inside.cut(')') else fail BadPicture.malformed
      number = digits.parse_digits(10) else fail BadPicture.malformed
      count = Length.of(number) else fail BadPicture.too_long
      if count == 0 { fail BadPicture.malformed }
      rest = after
    }

    total += count
    if total > max_length { fail BadPicture.too_long }
    runs.push(Run { symbol, count })
  }

  runs
}

fn count_of(runs: [Run], symbols: Str) -> Int {
  runs.sum(run => if symbols.bytes.has(run.symbol) { run.count } else { 0 })
}

fn has_only(runs: [Run], symbols: Str) -> Bool { runs.all(run => symbols.bytes.has(run.symbol)) }

// Joins neighboring digits into one span, so that ZZ9 and 999 have the same spans.
fn Mask.add_digits(edit self, bytes: Span) {
  if bytes.is_empty() { return }
  if edit @digit_bytes.last() is some(last) and last.end == bytes.start {
    last.end = bytes.end
  } else {
    @digit_bytes.push(bytes)
  }
}

// Whether the picture has only 9s, perhaps a V, and one + or - at either end.
fn is_separately_signed(runs: [Run]) -> Bool {
  has_only(runs, "9V+-")
    and count_of(runs, "+-") == 1
    and (runs[0].symbol is '+' | '-' or runs[runs.size - 1].symbol is '+' | '-')
}

fn sign_style_of(spelling: Str, runs: [Run]) -> SignStyle {
  if spelling.ends_with("CR") { return :credit }
  if spelling.ends_with("DB") { return :debit }
  if is_separately_signed(runs) { return :separate }

  // From the first 9 or the point on, even zeros are shown.
  front = runs[..runs.find_where(run => run.symbol is '9' | '.' | 'V') else runs.size]
  if count_of(front, "+-") < 2 { :fixed } else { :floating(front.sum(run => run.count) - 1) }
}

fn parse_edited(spelling: Str) -> Picture {
  without_suffix = spelling.strip_suffix("CR") else spelling.strip_suffix("DB")
  runs = read_runs(without_suffix else spelling)
  signs = [count_of(runs, "+") > 0, count_of(runs, "-") > 0, without_suffix is not none]
  if not has_only(runs, "9Z*$+-,./B0V") or count_of(runs, ".V") > 1 or signs.count(it => it) > 1 {
    fail BadPicture.malformed
  }

  sign_style = sign_style_of(spelling, runs)
  var mask = Mask { spelling, byte_count: 0, digit_bytes: [], sign_byte: none, sign_style }
  var scale = 0, is_past_point = false, has_currency = false, has_fixed_digit = false
  for Run { symbol, count } in runs {
    if symbol is '.' | 'V' { is_past_point = true }
    if symbol == 'V' { continue }

    var digits = Span { start: mask.byte_count, end: mask.byte_count + count }
    mask.byte_count += count
    if symbol is ',' | '.' | '/' | 'B' | '0' { continue }

    // The first $, + or - makes room for that symbol, and any others stand for digits.
    if symbol == '$' and not has_currency {
      has_currency = true
      digits.start += 1
    } else if symbol is '+' | '-' and mask.sign_byte is none {
      mask.sign_byte = digits.start
      digits.start += 1
    }

    // Those floating digits can only come before the fixed ones.
    if symbol is '9' | 'Z' | '*' {
      has_fixed_digit = true
    } else if has_fixed_digit and not digits.is_empty() {
      fail BadPicture.malformed
    }

    mask.add_digits(digits)
    if is_past_point { scale += digits.size() }
  }

  if without_suffix is not none {
    mask.byte_count += 2
    mask.sign_byte = mask.byte_count - 1
  }

  digits = mask.digit_bytes.sum(span => span.size())
  if digits == 0 { fail BadPicture.malformed }

  Picture { digits, scale, is_signed: mask.sign_byte is not none, usage: :edited(mask) }
}

// Reads an upper-case picture such as X(10), S9(7)V99 or ZZ,ZZ9.99-, whose usage is DISPLAY.
pub fn parse(spelling: Str) -> Picture {
  runs = read_runs(spelling)
  if count_of(runs, "XA") > 0 and has_only(runs, "XA9") {
    return Picture { usage: :text, digits: count_of(runs, "XA9") }
  }

  if not has_only(runs, "S9V") { return parse_edited(spelling) }

  is_signed = runs.first() == Run { symbol: 'S', count: 1 }
  body = if is_signed { runs[1..] } else { runs[..] }
  digits = count_of(body, "9")
  if not has_only(body, "9V") or digits == 0 or count_of(body, "V") > 1 {
    fail BadPicture.malformed
  }

  point = body.find_where(run => run.symbol == 'V') else body.size
  Picture { usage: :zoned, digits, scale: count_of(body[point..], "9"), is_signed }
}

// The same number, stored as packed or binary.
pub fn Picture.stored_as(self, usage: Usage) -> Picture {
  if @usage is not :zoned { fail BadPicture.not_a_number }
  if usage is :binary and @digits > max_binary_digits { fail BadPicture.too_long_for_binary }

  Picture { ..self, usage }
}

pub fn Picture.byte_count(self) -> Int {
  match @usage {
    :text | :zoned => @digits
    :packed => @digits / 2 + 1
    :binary => if @digits <= 4 { 2 } else if @digits <= 9 { 4 } else { 8 }
    :edited(mask) => mask.byte_count
  }
}

// The whole digits, or a text's characters.
pub fn Picture.size(self) -> Int { @digits - @scale }

// The picture with another size, or none if it's edited, or an extract couldn't declare that.
pub fn Picture.resized(self, size: Int) -> Picture? {
  claim if result is some(after) {
    after.digits - after.scale == size
      and (after.usage, after.scale, after.is_signed) == (@usage, @scale, @is_signed)
  }

  // COBOL counts an S and a V among a picture's symbols.
  claim (result is none) == match @usage {
    :edited(_) => true
    :binary => size + @scale > 18
    else => size + @scale + Int(@is_signed) + min(@scale, 1) > 999_999_999
  }

  digits = size + @scale
  symbols = digits + Int(@is_signed) + Int(@scale > 0)
  if @usage is :edited(_) or symbols > max_length { return none }
  if @usage is :binary and digits > max_binary_digits { return none }

  Picture { ..self, digits }
}

// Writes an edited picture with a count for each run of symbols, so that ZZ9 and Z(2)9 are equal.
fn counted(spelling: Str) -> Text {
  body = spelling.trim_suffix("CR").trim_suffix("DB")
  runs = read_runs(body) catch _ { panic("an edited picture has been read before") }
  counts = runs
    .chunks_by(run => run.symbol)
    .map(same => "{Char(same[0].symbol)}({same.sum(run => run.count)})")
  counts.join("") + spelling[body.size..]
}

// This is the same for pictures that differ at most by an S, counting X(n) as 9(n).
pub fn Picture.twin_form(self) -> Picture {
  match @usage {
    :text => Picture { ..self, usage: :zoned, is_signed: false }
    :zoned | :packed | :binary => Picture { ..self, is_signed: false }
    :edited(mask) => {
      Picture { ..self, usage: :edited(Mask { ..mask, spelling: counted(mask.spelling) }) }
    }
  }
}

pub fn Picture.room(self) -> Room {
  Room { places: Span { start: -@scale, end: @digits - @scale }, has_sign: @is_signed }
}

// The shape of any value that the picture can hold.
pub fn Picture.widest(self) -> Shape {
  Shape { places: @room().places, may_be_negative: @is_signed }
}

// How many of the digits are stored in the first `offset` bytes. A binary number's digits aren't
// in any one byte.
fn Picture.digits_before(self, offset: Int) -> Int {
  require @usage is not :binary
  claim if @usage is :edited(mask) { result == mask.digits_before(offset) } else { true }

  if @usage is :edited(mask) {
    return mask.digit_bytes.sum(span => span.intersection(Span { start: 0, end: offset }).size())
  }

  // A packed number with an even count of digits begins with an unused half byte.
  slots = if @usage is :packed { 2 * offset - (1 - @digits % 2) } else { offset }
  slots.clamp(0, @digits)
}

// The byte that holds a place's digit, counting back from the last byte as COBOL defines it.
pub spec fn Picture.byte_of(self, place: Int) -> Int {
  from_right = place + @scale
  if @usage is :packed { @digits / 2 - (from_right + 1) / 2 } else { @digits - 1 - from_right }
}

spec fn Mask.digits_before(self, offset: Int) -> Int {
  @digit_bytes.sum(span => max(min(span.end, offset) - max(span.start, 0), 0))
}

// Whether the place's digit is stored in the first `offset` bytes of the field.
pub spec fn Picture.is_before(self, place: Int, offset: Int) -> Bool {
  :edited(mask) = @usage else return @byte_of(place) < offset
  @digits - @scale - place <= mask.digits_before(offset)
}

pub proof fn Picture.bytes_are_in_order(self, offset: Int, later: Int) {
  claim every place: Int {
    if offset <= later and @is_before(place, offset) { @is_before(place, later) }
  }

  claim every place: Int {
    if offset <= later and @is_sign_before(place, offset) { @is_sign_before(place, later) }
  }
}

// The places that are stored in these bytes of the field, counted from 0.
pub fn Picture.places_in(self, bytes: Span) -> Span {
  require @usage is not :binary
  claim if @usage is not :edited(_) {
    every place: Int {
      result.has(place)
        == (-@scale <= place < @digits - @scale and bytes.start <= @byte_of(place) < bytes.end)
    }
  }

  claim every place in -@scale..@digits - @scale {
    (place < result.end) == not @is_before(place, bytes.start)
      and (place >= result.start) == @is_before(place, bytes.end)
  }

  top = @digits - @scale
  Span { start: top - @digits_before(bytes.end), end: top - @digits_before(bytes.start) }
}

// Whether a number whose highest digit is at this place has its sign in the first `offset` bytes.
pub spec fn Picture.is_sign_before(self, place: Int, offset: Int) -> Bool {
  :edited(Mask { sign_byte: some(byte), sign_style, .. }) =
    @usage else return @byte_count() <= offset
  :floating(last_byte) = sign_style else return byte < offset
  byte < offset and (last_byte < offset or @is_before(place, offset + 1))
}

// How many of the places, from the top, would put the sign there as a number's highest digit.
fn Picture.signs_before(self, offset: Int) -> Int {
  claim every place in -@scale..@digits - @scale {
    (@digits - @scale - place <= result) == @is_sign_before(place, offset)
  }

  if @usage is :edited(Mask { sign_byte: some(byte), sign_style, .. }) {
    if offset <= byte { return 0 }
    if sign_style is :floating(last_byte) and offset <= last_byte {
      return @digits_before(offset + 1)
    }
  } else if offset < @byte_count() {
    return 0
  }

  @digits
}

// The places that a number's highest digit can be at, if its sign is to be in these bytes. That's
// all of them or none, unless the sign floats.
pub fn Picture.places_signed_in(self, bytes: Span) -> Span {
  claim every place in -@scale..@digits - @scale {
    (place < result.end) == not @is_sign_before(place, bytes.start)
      and (place >= result.start) == @is_sign_before(place, bytes.end)
  }

  top = @digits - @scale
  Span { start: top - @signs_before(bytes.end), end: top - @signs_before(bytes.start) }
}

table can_read_sign(reader: SignStyle, printed: SignStyle) -> Bool {
  :fixed or :separate or :floating(_) | :fixed or :separate => true
  :floating(_)                        | :floating(_)        => true
  :credit                             | :credit             => true
  :debit                              | :debit              => true
  _                                   | _                   => false
}

// Whether a field with this picture knows the sign of a number that ends where it does, and was
// stored by `other`. A display number doesn't see a separate sign.
pub fn Picture.reads_sign_of(self, other: Picture) -> Bool {
  :edited(printed) = other.usage else return @is_signed
  @is_signed and @usage is :edited(mask) and can_read_sign(mask.sign_style, printed.sign_style)
}

pub fn Picture.notation(self) -> Text {
  if @usage is :edited(mask) { mask.spelling } else { @notation_of(@widest()) }
}

// Writes the picture, narrowed to a value that it holds.
pub fn Picture.notation_of(self, shape: Shape) -> Text {
  match @usage {
    :text => "X({shape.places.size()})"
    :zoned => shape.notation()
    :packed => "{shape.notation()} COMP-3"
    :binary => "{shape.notation()} COMP"
    :edited(_) => "{shape.notation()} edited"
  }
}
