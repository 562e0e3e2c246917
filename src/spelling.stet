// Reads a picture as an extract spells it.
import ./mask { Mask, Sign, SignStyle }
import ./picture { Length, Picture, Usage, max_binary_digits, max_length }
import ./span { Span }

pub table BadPicture  | message: Str {
  malformed           | "isn't a picture that's understood, such as X(10), S9(7)V99 or ZZ,ZZ9.99-"
  too_long            | "is longer than COBOL allows"
  not_a_number        | "can't be packed or binary"
  too_long_for_binary | "has more than the 18 digits that a binary field can hold"
}

// A symbol of a picture, and how many times it's repeated.
data Repeat { symbol: u8, count: Length }

fn read_repeats(spelling: Str) -> List<Repeat> {
  var repeats = List<Repeat>(), rest = spelling.bytes[..], total = 0
  while rest.first() is some(symbol) {
    rest = rest[1..]
    var count = 1
    if rest.strip_prefix("(") is some(inside) {
      (digits, some(after)) = inside.cut(')') else fail BadPicture.malformed
      number = digits.parse_digits(10) else fail BadPicture.malformed
      count = Length.of(number) else fail BadPicture.too_long
      if count == 0 { fail BadPicture.malformed }
      rest = after
    }

    total += count
    if total > max_length { fail BadPicture.too_long }
    repeats.push(Repeat { symbol, count })
  }

  repeats
}

fn count_of(repeats: [Repeat], symbols: Str) -> Int {
  repeats.sum(repeat => if symbols.bytes.has(repeat.symbol) { repeat.count } else { 0 })
}

fn has_only(repeats: [Repeat], symbols: Str) -> Bool {
  repeats.all(repeat => symbols.bytes.has(repeat.symbol))
}

// Joins neighboring digits into one span, so that ZZ9 and 999 have the same spans.
fn add_digits(edit spans: List<Span>, bytes: Span) {
  if bytes.is_empty() { return }
  if edit spans.last() is some(last) and last.end == bytes.start {
    last.end = bytes.end
  } else {
    spans.push(bytes)
  }
}

// Whether the picture has only 9s, perhaps a V, and one + or - at either end.
fn is_separately_signed(repeats: [Repeat]) -> Bool {
  has_only(repeats, "9V+-")
    and count_of(repeats, "+-") == 1
    and (repeats[0].symbol is '+' | '-' or repeats[repeats.size - 1].symbol is '+' | '-')
}

// The sign of a picture whose first + or - is in this byte.
fn plus_or_minus(repeats: [Repeat], start: Int) -> Sign {
  // From the first 9 or the point on, even zeros are shown, so a sign can't float past there.
  shown = repeats.find_where(repeat => repeat.symbol is '9' | '.' | 'V') else repeats.size
  front = repeats[..shown]
  if count_of(front, "+-") >= 2 {
    return Sign { style: :floating, bytes: Span { start, end: front.sum(repeat => repeat.count) } }
  }

  style: SignStyle = if is_separately_signed(repeats) { :separate } else { :fixed }
  Sign { style, bytes: Span { start, end: start + 1 } }
}

// Takes any CR or DB off the end of the picture.
fn cut_suffix(spelling: Str) -> (Str, SignStyle?) {
  if spelling.strip_suffix("CR") is some(body) { return (body, :credit) }
  if spelling.strip_suffix("DB") is some(body) { return (body, :debit) }
  (spelling, none)
}

fn parse_edited(spelling: Str) -> Picture {
  (body, suffix) = cut_suffix(spelling)
  repeats = read_repeats(body)
  signs = [count_of(repeats, "+") > 0, count_of(repeats, "-") > 0, suffix is not none]
  if not has_only(repeats, "9Z*$+-,./B0V")
      or count_of(repeats, ".V") > 1
      or signs.count(it => it) > 1 {
    fail BadPicture.malformed
  }

  var mask = Mask { spelling, byte_count: 0, digit_bytes: [], sign: none }
  var scale = 0, is_past_point = false, has_currency = false, has_fixed_digit = false
  for Repeat { symbol, count } in repeats {
    if symbol is '.' | 'V' { is_past_point = true }
    if symbol == 'V' { continue }

    var digits = Span { start: mask.byte_count, end: mask.byte_count + count }
    mask.byte_count += count
    if symbol is ',' | '.' | '/' | 'B' | '0' { continue }

    // The first $, + or - makes room for that symbol, and any others stand for digits.
    if symbol == '$' and not has_currency {
      has_currency = true
      digits.start += 1
    } else if symbol is '+' | '-' and mask.sign is none {
      mask.sign = plus_or_minus(repeats, digits.start)
      digits.start += 1
    }

    // Those floating digits can only come before the fixed ones.
    if symbol is '9' | 'Z' | '*' {
      has_fixed_digit = true
    } else if has_fixed_digit and not digits.is_empty() {
      fail BadPicture.malformed
    }

    add_digits(edit mask.digit_bytes, digits)
    if is_past_point { scale += digits.size() }
  }

  if suffix is some(style) {
    mask.byte_count += 2
    mask.sign = Sign { style, bytes: Span { start: mask.byte_count - 1, end: mask.byte_count } }
  }

  digits = mask.digit_bytes.sum(span => span.size())
  if digits == 0 { fail BadPicture.malformed }

  Picture { digits, scale, is_signed: mask.sign is not none, usage: :edited(mask) }
}

fn parse_display(spelling: Str) -> Picture {
  repeats = read_repeats(spelling)
  if count_of(repeats, "XA") > 0 and has_only(repeats, "XA9") {
    return Picture { usage: :text, digits: count_of(repeats, "XA9") }
  }

  if not has_only(repeats, "S9V") { return parse_edited(spelling) }

  is_signed = repeats.first() == Repeat { symbol: 'S', count: 1 }
  body = if is_signed { repeats[1..] } else { repeats[..] }
  digits = count_of(body, "9")
  if not has_only(body, "9V") or digits == 0 or count_of(body, "V") > 1 {
    fail BadPicture.malformed
  }

  point = body.find_where(repeat => repeat.symbol == 'V') else body.size
  Picture { usage: :zoned, digits, scale: count_of(body[point..], "9"), is_signed }
}

// Reads an upper-case picture such as X(10), S9(7)V99 or ZZ,ZZ9.99-. `usage` is that of its USAGE
// clause, where `zoned` stands for DISPLAY.
pub fn parse(spelling: Str, usage: Usage = :zoned) -> Picture {
  display = parse_display(spelling)
  if usage is :zoned { return display }
  if display.usage is not :zoned { fail BadPicture.not_a_number }
  if usage is :binary and display.digits > max_binary_digits { fail BadPicture.too_long_for_binary }

  Picture { ..display, usage }
}

// Respells a valid picture with a count for each symbol, so that ZZ9 and Z(2)9 are equal.
pub fn counted(spelling: Str) -> Text {
  (body, _) = cut_suffix(spelling)
  repeats = read_repeats(body) catch _ { panic("the picture has been read before") }
  var text = ""
  for same in repeats.chunks_by(repeat => repeat.symbol) {
    text.add("{Char(same[0].symbol)}({same.sum(repeat => repeat.count)})")
  }

  text + spelling[body.size..]
}
