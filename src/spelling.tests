test "a picture gives the digits, the scale and the sign" {
  expect parse("S9(7)V99") == Picture { usage: :zoned, digits: 9, scale: 2, is_signed: true }
  expect parse("99(2)9") == Picture { usage: :zoned, digits: 4 }
  expect parse("V9(04)") == Picture { usage: :zoned, digits: 4, scale: 4 }
  expect parse("99V") == Picture { usage: :zoned, digits: 2 }
  expect parse("XX9(3)A") == Picture { usage: :text, digits: 6 }
}

test "what isn't a picture is refused" {
  expect parse(
    each("", "S", "V", "9S", "SS9", "S(2)9", "9V9V9", "SX", "XV9", "9PP", "N(4)")
  ) fails :malformed
  expect parse(each("9(", "9()", "9(0)", "9(-1)", "(3)", "9(2)(2)", "9)")) fails :malformed
  expect parse(each("X(1000000000)", "X(999999999)X")) fails :too_long
  expect parse("X(4)", :packed) fails :not_a_number
  expect parse("9(19)", :binary) fails :too_long_for_binary
}

// The style of an edited picture's sign, and the bytes that it can be in.
fn sign_of(spelling: Str) -> Text {
  :edited(mask) = parse(spelling).usage else panic("not an edited picture")
  sign = mask.sign else return "none"
  "{sign.style.name} {sign.bytes.start}..{sign.bytes.end}"
}

test sign_of {
  "-(9)9"   => "floating 0..9"
  "$++9.99" => "floating 1..3"
  "-,--9"   => "floating 0..4"
  "--.--"   => "floating 0..2"
  "-$$9"    => "fixed 0..1"
  "-.--"    => "fixed 0..1"
  ".--"     => "fixed 1..2"
  "-99"     => "separate 0..1"
  "99+"     => "separate 2..3"
  "99CR"    => "credit 3..4"
  "99DB"    => "debit 3..4"
  "ZZ9"     => "none"
}

test "an edited picture has one point, one sign and some digits" {
  expect parse(each("9.9.9", "9.9V9", "+9-", "-9CR", "$", "CR", "SZ9", "XBX")) fails :malformed
  expect parse("ZZ9", :packed) fails :not_a_number
}

test "a sign or a currency symbol after a fixed digit is never a digit" {
  start = each("", "+", "-", "$", "--", "$$", "-$") + each("9", "Z9", "**", "9.99", "9,999.")
  with_symbol = parse(start + each("+", "-", "$", "++", "--", "$$")) catch _ { return }
  expect with_symbol.digits == parse(start).digits
}
