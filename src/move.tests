import ./move_helpers { field, full, group, holding, moved }

test "a whole-record move keeps each byte's position" {
  expect moved(full("S9(5)V99", 12), group(10, 30), group(100, 109)) == "S9(5)V99 at 102..109"
}

test "a short record cuts a number on the right" {
  amount = full("S9(5)V99")
  expect moved(amount, group(0, 7), group(0, 6))
    == "storing decimal_places 1, storing sign 1, 9(5)V9 at 0..6"
  expect moved(amount, group(0, 7), group(0, 3))
    == "storing decimal_places 2, storing trailing_digits 2, storing sign 1, 9(3)00 at 0..3"
}

test "a field that's past the end of a short record is lost altogether" {
  expect moved(full("9(5)V99", 10), group(0, 20), group(0, 10))
    == "storing leading_digits 5, storing decimal_places 2"
}

test "a group that begins inside a number leaves its leading digits behind" {
  expect moved(full("9(12)"), group(2, 12), group(0, 10))
    == "reading leading_digits 2, 9(10) at 0..10"
  expect moved(holding("9(12)", "9(10)"), group(2, 12), group(0, 10)) == "9(10) at 0..10"
}

test "a packed byte holds two digits, and the last one holds the sign" {
  amount = full("S9(6)V99 COMP-3")
  expect moved(amount, group(0, 5), group(0, 4))
    == "storing decimal_places 1, storing sign 1, 9(6)V9 at 0..4"
  expect moved(amount, group(1, 5), group(0, 4)) == "reading leading_digits 1, S9(5)V99 at 0..4"
  expect moved(amount, group(2, 5), group(0, 4)) == "reading leading_digits 3, S9(3)V99 at 0..3"
}

test "a binary number can lose only the high bytes that it doesn't need" {
  expect moved(full("9(9) COMP"), group(0, 4), group(0, 3)) == "storing garbled 1"
  expect moved(holding("9(9) COMP", "9(5)"), group(2, 4), group(0, 2)) == "reading garbled 1"
  expect moved(holding("9(9) COMP", "9(4)"), group(2, 4), group(0, 2)) == "9(4) at 0..2"
  expect moved(full("9(9) COMP", 4), group(0, 8), group(0, 4)) == "storing leading_digits 9"
}

test "what's left of a text is a shorter text" {
  expect moved(full("X(12)"), group(0, 12), group(0, 10))
    == "storing trailing_digits 2, 9(10) at 0..10"
}

test "a move between numbers lines up the decimal points, whatever the usage" {
  from = "S9(7)V99{each("", " COMP-3", " COMP")}"
  to = "9(5)V9{each("", " COMP-3", " COMP")}"
  expect moved(full(from), field(from), field(to))
    .starts_with("storing leading_digits 2, storing decimal_places 1, storing sign 1, 9(5)V9 at")
}

test "a small value passes through a smaller field" {
  expect moved(holding("S9(11)V9(4)", "9(5)V99"), field("S9(11)V9(4)"), field("9(5)V99"))
    == "9(5)V99 at 0..7"
}

test "a number goes into a text from the left, with its leading zeros" {
  expect moved(holding("S9(12)", "S9(8)"), field("S9(12)"), field("X(10)"))
    == "storing trailing_digits 2, storing sign 1, 9(6)00 at 0..10"
  expect moved(full("9(5) COMP-3"), field("9(5) COMP-3"), field("X(8)")) == "9(5) at 0..5"
}

test "a text goes into a number from the right, with its trailing spaces" {
  expect moved(full("X(8)"), field("X(12)"), field("9(10)"))
    == "storing leading_digits 2, 9(6)0(4) at 0..10"
}

test "a move between texts, or to or from a group, converts nothing" {
  amount = full("S9(5) COMP-3")
  expect moved(amount, field("X(3)"), field("X(9)")) == "S9(5) at 0..3"
  expect moved(amount, field("S9(5) COMP-3"), group(0, 9)) == "S9(5) at 0..3"
  expect moved(amount, group(0, 3), field("9(9)")) == "S9(5) at 0..3"
}

test "an overlay reads only its own bytes" {
  expect moved(full("9(12)"), field("9(10)", 2), field("9(12)"))
    == "reading leading_digits 2, 9(10) at 0..12"
  expect moved(full("9(12)"), field("9(10)"), field("9(12)"))
    == "reading trailing_digits 2, 9(10) at 0..12"
  expect moved(full("S9(5)"), field("9(5)"), field("S9(5)")) == "reading sign 1, 9(5) at 0..5"
  expect moved(full("S9(5)"), field("S9(6)"), field("S9(6)")) == "reading sign 1, 9(5)0 at 0..6"
}

test "a text may be negative to a signed field whose last byte is the text's" {
  (text, wide) = (full("X(5)"), field("S9(9)"))
  expect moved(text, field("S9(5)"), wide) == "S9(5) at 0..9"
  expect moved(text, field("S9(3)"), wide) == "reading trailing_digits 2, S9(3) at 0..9"
  expect moved(text, field("S9(5)"), field("X(5)")) == "storing sign 1, 9(5) at 0..5"
  expect moved(text, field("S9(6)"), wide) == "9(5)0 at 0..9"
  expect moved(text, field(each("9(5)", "X(5)")), wide) == "9(5) at 0..9"
  expect moved(text, field("S9(5)"), group(0, 5)) == "9(5) at 0..5"
}

test "an overlay with another scale moves the decimal point" {
  usage = each("", " COMP-3", " COMP")
  expect moved(full("9(5)V99{usage}"), field("9(7){usage}"), field("9(5)V99"))
    == "storing leading_digits 2, 9(5) at 0..7"
}

test "an old packed field reads the front of a widened one" {
  expect moved(full("S9(11)V99 COMP-3"), field("S9(9)V99 COMP-3"), field("S9(9)V99"))
    == "reading decimal_places 2, reading sign 1, 9(9)V99 at 0..11"
}

test "bytes that are read in another format are garbled" {
  garbled = "reading garbled 1"
  wide = field("S9(18)")
  expect moved(full("9(5) COMP-3"), field(each("9(3)", "X(3)", "9(4) COMP")), wide) == garbled
  expect moved(full("9(4)"), field(each("9(7) COMP-3", "9(9) COMP")), wide) == garbled
  expect moved(full("9(5) COMP-3"), field("9(7) COMP-3"), wide) == garbled
  expect moved(full("9(9) COMP"), field("9(4) COMP", each(0, 2)), wide) == garbled
  expect moved(full("S9(4) COMP"), field("9(4) COMP"), wide) == garbled
  expect moved(full("S9(4) COMP", 2), field("S9(9) COMP"), wide) == garbled
}

test "a small binary number can be read from its low half" {
  expect moved(holding("S9(9) COMP", "S9(4)"), field("S9(4) COMP", 2), field("S9(4)"))
    == "S9(4) at 0..4"
}

test "a printed amount is chopped like any other number" {
  expect moved(full("S9(7)V99"), field("S9(7)V99"), field("$$,$$9.9"))
    == "storing leading_digits 3, storing decimal_places 1, storing sign 1, 9(4)V9 at 0..8"
  expect moved(full("ZZ9.99-"), field("ZZ9.99-"), field("S9(3)V99")) == "S9(3)V99 at 0..5"
}

test "a printed amount is copied to a text as it stands" {
  expect moved(full("ZZ9.99-"), field("ZZ9.99-"), field("X(4)"))
    == "storing decimal_places 2, storing sign 1, 9(3) at 0..4"
}

test "a printed amount is garbled by a picture with its digits elsewhere" {
  expect moved(full("ZZ9.99"), field(each("9(6)", "X(6)", "Z9.999", "Z9.99")), field("9(9)V9(4)"))
    == "reading garbled 1"
  expect moved(full("ZZ9.99"), field(each("999.99", "*(3).**")), field("9(3)V99"))
    == "9(3)V99 at 0..5"
}

test "a packed number whose sign is gone can be read by a longer field" {
  copy_front = Move { sender: group(0, 2), receiver: group(0, 2) }
  front = copy_front.carry(full("9(5) COMP-3")).arrival else panic("four digits are left")
  expect moved(front, field("9(7) COMP-3"), field("9(7)")) == "9(4)0(3) at 0..7"
}
