import ./picture

// A picture such as "S9(5)V99 COMP-3".
fn pic(spelling: Str) -> Picture {
  (symbols, usage) = spelling.cut(' ')
  display = picture.parse(symbols)
  name = usage else return display
  display.stored_as(if name == "COMP-3" { :packed } else { :binary })
}

// The widest value of a picture that begins at the byte `origin` of area 0.
fn full(spelling: Str, origin: Int = 0) -> Value {
  Value(0, origin, pic(spelling), pic(spelling).widest())
}

// A value no wider than `source`, in a field at the start of area 0.
fn holding(spelling: Str, source: Str) -> Value { Value(0, 0, pic(spelling), pic(source).widest()) }

fn group(start: Int, end: Int) -> Field {
  Field { area: 0, bytes: Span { start, end }, picture: none }
}

fn field(spelling: Str, start: Int = 0) -> Field {
  Field { ..group(start, start + pic(spelling).byte_count()), picture: pic(spelling) }
}

// Moves the value into area 1, and describes each loss and then what arrives, and where.
fn moved(value: Value, sender: Field, receiver: Field) -> Text {
  outcome = Move { sender, receiver: Field { ..receiver, area: 1 } }.carry(value)
  var parts = outcome.losses.map(loss => "{loss.stage.name} {loss.kind.name} {loss.count}")
  if outcome.arrival is some(arrival) {
    expect arrival.area == 1
    parts.push("{arrival.shape.notation()} at {arrival.bytes.start}..{arrival.bytes.end}")
  }

  parts.join(", ")
}

test "a whole-record move keeps each byte's position" {
  expect moved(full("S9(5)V99", 12), group(10, 30), group(100, 109)) == "S9(5)V99 at 102..109"
}

test "a short record cuts a number on the right" {
  amount = full("S9(5)V99")
  expect moved(amount, group(0, 7), group(0, 6))
    == "storing decimal_places 1, storing sign 1, 9(5)V9 at 0..6"
  expect moved(amount, group(0, 7), group(0, 3))
    == "storing decimal_places 2, storing trailing_digits 2, storing sign 1, 9(3)00 at 0..3"
}

test "a field that's past the end of a short record is lost altogether" {
  expect moved(full("9(5)V99", 10), group(0, 20), group(0, 10))
    == "storing leading_digits 5, storing decimal_places 2"
}

test "a group that begins inside a number leaves its leading digits behind" {
  expect moved(full("9(12)"), group(2, 12), group(0, 10))
    == "reading leading_digits 2, 9(10) at 0..10"
  expect moved(holding("9(12)", "9(10)"), group(2, 12), group(0, 10)) == "9(10) at 0..10"
}

test "a packed byte holds two digits, and the last one holds the sign" {
  amount = full("S9(6)V99 COMP-3")
  expect moved(amount, group(0, 5), group(0, 4))
    == "storing decimal_places 1, storing sign 1, 9(6)V9 at 0..4"
  expect moved(amount, group(1, 5), group(0, 4)) == "reading leading_digits 1, S9(5)V99 at 0..4"
  expect moved(amount, group(2, 5), group(0, 4)) == "reading leading_digits 3, S9(3)V99 at 0..3"
}

test "a binary number can lose only the high bytes that it doesn't need" {
  expect moved(full("9(9) COMP"), group(0, 4), group(0, 3)) == "storing garbled 1"
  expect moved(holding("9(9) COMP", "9(5)"), group(2, 4), group(0, 2)) == "reading garbled 1"
  expect moved(holding("9(9) COMP", "9(4)"), group(2, 4), group(0, 2)) == "9(4) at 0..2"
  expect moved(full("9(9) COMP", 4), group(0, 8), group(0, 4)) == "storing leading_digits 9"
}

test "what's left of a text is a shorter text" {
  expect moved(full("X(12)"), group(0, 12), group(0, 10))
    == "storing trailing_digits 2, 9(10) at 0..10"
}

test "a move between numbers lines up the decimal points, whatever the usage" {
  from = "S9(7)V99{each("", " COMP-3", " COMP")}"
  to = "9(5)V9{each("", " COMP-3", " COMP")}"
  expect moved(full(from), field(from), field(to))
    .starts_with("storing leading_digits 2, storing decimal_places 1, storing sign 1, 9(5)V9 at")
}

test "a small value passes through a smaller field" {
  expect moved(holding("S9(11)V9(4)", "9(5)V99"), field("S9(11)V9(4)"), field("9(5)V99"))
    == "9(5)V99 at 0..7"
}

test "a number goes into a text from the left, with its leading zeros" {
  expect moved(holding("S9(12)", "S9(8)"), field("S9(12)"), field("X(10)"))
    == "storing trailing_digits 2, storing sign 1, 9(6)00 at 0..10"
  expect moved(full("9(5) COMP-3"), field("9(5) COMP-3"), field("X(8)")) == "9(5) at 0..5"
}

test "a text goes into a number from the right, with its trailing spaces" {
  expect moved(full("X(8)"), field("X(12)"), field("9(10)"))
    == "storing leading_digits 2, 9(6)0(4) at 0..10"
}

test "a move between texts, or to or from a group, converts nothing" {
  amount = full("S9(5) COMP-3")
  expect moved(amount, field("X(3)"), field("X(9)")) == "S9(5) at 0..3"
  expect moved(amount, field("S9(5) COMP-3"), group(0, 9)) == "S9(5) at 0..3"
  expect moved(amount, group(0, 3), field("9(9)")) == "S9(5) at 0..3"
}

test "an overlay reads only its own bytes" {
  expect moved(full("9(12)"), field("9(10)", 2), field("9(12)"))
    == "reading leading_digits 2, 9(10) at 0..12"
  expect moved(full("9(12)"), field("9(10)"), field("9(12)"))
    == "reading trailing_digits 2, 9(10) at 0..12"
  expect moved(full("S9(5)"), field("9(5)"), field("S9(5)")) == "reading sign 1, 9(5) at 0..5"
  expect moved(full("S9(5)"), field("S9(6)"), field("S9(6)")) == "reading sign 1, 9(5)0 at 0..6"
}

test "a text may be negative to a signed field whose last byte is the text's" {
  (text, wide) = (full("X(5)"), field("S9(9)"))
  expect moved(text, field("S9(5)"), wide) == "S9(5) at 0..9"
  expect moved(text, field("S9(3)"), wide) == "reading trailing_digits 2, S9(3) at 0..9"
  expect moved(text, field("S9(5)"), field("X(5)")) == "storing sign 1, 9(5) at 0..5"
  expect moved(text, field("S9(6)"), wide) == "9(5)0 at 0..9"
  expect moved(text, field(each("9(5)", "X(5)")), wide) == "9(5) at 0..9"
  expect moved(text, field("S9(5)"), group(0, 5)) == "9(5) at 0..5"
}

test "an overlay with another scale moves the decimal point" {
  usage = each("", " COMP-3", " COMP")
  expect moved(full("9(5)V99{usage}"), field("9(7){usage}"), field("9(5)V99"))
    == "storing leading_digits 2, 9(5) at 0..7"
}

test "an old packed field reads the front of a widened one" {
  expect moved(full("S9(11)V99 COMP-3"), field("S9(9)V99 COMP-3"), field("S9(9)V99"))
    == "reading decimal_places 2, reading sign 1, 9(9)V99 at 0..11"
}

test "bytes that are read in another format are garbled" {
  garbled = "reading garbled 1"
  wide = field("S9(18)")
  expect moved(full("9(5) COMP-3"), field(each("9(3)", "X(3)", "9(4) COMP")), wide) == garbled
  expect moved(full("9(4)"), field(each("9(7) COMP-3", "9(9) COMP")), wide) == garbled
  expect moved(full("9(5) COMP-3"), field("9(7) COMP-3"), wide) == garbled
  expect moved(full("9(9) COMP"), field("9(4) COMP", each(0, 2)), wide) == garbled
  expect moved(full("S9(4) COMP"), field("9(4) COMP"), wide) == garbled
  expect moved(full("S9(4) COMP", 2), field("S9(9) COMP"), wide) == garbled
}

test "a small binary number can be read from its low half" {
  expect moved(holding("S9(9) COMP", "S9(4)"), field("S9(4) COMP", 2), field("S9(4)"))
    == "S9(4) at 0..4"
}

test "a printed amount is chopped like any other number" {
  expect moved(full("S9(7)V99"), field("S9(7)V99"), field("$$,$$9.9"))
    == "storing leading_digits 3, storing decimal_places 1, storing sign 1, 9(4)V9 at 0..8"
  expect moved(full("ZZ9.99-"), field("ZZ9.99-"), field("S9(3)V99")) == "S9(3)V99 at 0..5"
}

test "a printed amount is copied to a text as it stands" {
  expect moved(full("ZZ9.99-"), field("ZZ9.99-"), field("X(4)"))
    == "storing decimal_places 2, storing sign 1, 9(3) at 0..4"
}

test "a printed amount is garbled by a picture with its digits elsewhere" {
  expect moved(full("ZZ9.99"), field(each("9(6)", "X(6)", "Z9.999", "Z9.99")), field("9(9)V9(4)"))
    == "reading garbled 1"
  expect moved(full("ZZ9.99"), field(each("999.99", "*(3).**")), field("9(3)V99"))
    == "9(3)V99 at 0..5"
}

// Reads a full value through another picture that has its five digits in the same bytes.
fn expect_sign(printed: Str, reader: Str, is_kept: Bool) {
  expect moved(full(printed), field(reader), field("S9(5)"))
    == if is_kept { "S9(5) at 0..5" } else { "reading sign 1, 9(5) at 0..5" }
}

test "a minus, a CR and a DB are each only read as themselves" {
  signs: [(Str, Str); 4] = [("B-", "minus"), ("B+", "minus"), ("CR", "credit"), ("DB", "debit")]
  (ours, theirs) = (signs[each(0..4)], signs[each(0..4)])
  expect_sign("9(5){ours.0}", "{each("9(5)", "Z(4)9")}{theirs.0}", ours.1 == theirs.1)
}

test "a fixed sign can't read a floating one, but a floating one reads either" {
  floating = each("-(5)9", "+(5)9", "-(6)", "--9(4)")
  fixed = each("-9(5)", "+9(5)", "-Z(4)9")
  expect_sign(floating, fixed, false)
  expect_sign(floating, "+(6)", true)
  expect_sign(fixed, floating, true)
  expect_sign(fixed, each("+9(5)", "+*(5)"), true)
}

test "a display number reads the digits beside a separate sign, and loses the sign" {
  (sign, digits) = (each("+", "-"), each("9(5)", "99999", "9(5)V", "9(3)V99", "V9(5)"))
  (value, start) = each((full("{sign}{digits}"), 1), (full("{digits}{sign}"), 0))
  expect moved(value, field("{each("", "S")}{digits}", start), field("S9(5)V9(5)"))
    == "reading sign 1, {pic(digits).notation()} at 0..10"
}

test "the digits beside a separate sign are cut and padded like a display number's" {
  wide = field("S9(9)")
  expect moved(full("+9(5)"), field(each("9(3)", "X(3)"), 3), wide)
    == "reading leading_digits 2, reading sign 1, 9(3) at 0..9"
  expect moved(full("9(5)-"), field("S9(3)"), wide)
    == "reading trailing_digits 2, reading sign 1, 9(3) at 0..9"
  expect moved(holding("+9(5)", "9(5)"), field("S9(7)", 1), wide) == "9(5)00 at 0..9"
}

test "a number whose separate sign is gone can be read by a longer field" {
  copy_front = Move { sender: group(0, 5), receiver: group(0, 5) }
  digits = copy_front.carry(full("9(5)-")).arrival else panic("the digits are left")
  expect moved(digits, field(each("S9(6)", "X(6)")), field("S9(6)")) == "9(5)0 at 0..6"
}

test "any other field garbles a number that has a separate sign" {
  wide = field("S9(9)")
  expect moved(full("+9(5)"), field(each("9(6)", "S9(6)", "9(3)", "X(6)", "X(3)")), wide)
    == "reading garbled 1"
  expect moved(full("9(5)-"), field(each("9(5)", "S9(5)", "X(5)"), 1), wide) == "reading garbled 1"
  expect moved(full("+9(5)"), field(each("Z(4)9", "9(9) COMP-3", "9(9) COMP"), 1), wide)
    == "reading garbled 1"
}

test "a display number garbles the digits of any other printed amount" {
  printed = each(
    "+Z(4)9",
    "+*9(4)",
    "++9(4)",
    "$9(5)",
    "+999.99",
    "+9(5)B",
    "9(5)CR",
    "9+999",
    "V+9(5)",
    "9(5)+V",
    "09(5)",
  )
  expect moved(full(printed), field("99", 2), field("S9(9)")) == "reading garbled 1"
}

test "a packed number whose sign is gone can be read by a longer field" {
  copy_front = Move { sender: group(0, 2), receiver: group(0, 2) }
  front = copy_front.carry(full("9(5) COMP-3")).arrival else panic("four digits are left")
  expect moved(front, field("9(7) COMP-3"), field("9(7)")) == "9(4)0(3) at 0..7"
}
