test "a picture gives the digits, the scale and the sign" {
  expect parse("S9(7)V99") == Picture { usage: :zoned, digits: 9, scale: 2, is_signed: true }
  expect parse("99(2)9") == Picture { usage: :zoned, digits: 4 }
  expect parse("V9(04)") == Picture { usage: :zoned, digits: 4, scale: 4 }
  expect parse("99V") == Picture { usage: :zoned, digits: 2 }
  expect parse("XX9(3)A") == Picture { usage: :text, digits: 6 }
}

test "what isn't a picture is refused" {
  expect parse(
    each("", "S", "V", "9S", "SS9", "S(2)9", "9V9V9", "SX", "XV9", "9PP", "N(4)")
  ) fails :malformed
  expect parse(each("9(", "9()", "9(0)", "9(-1)", "(3)", "9(2)(2)", "9)")) fails :malformed
  expect parse(each("X(1000000000)", "X(999999999)X")) fails :too_long
  expect parse("X(4)").stored_as(:packed) fails :not_a_number
  expect parse("9(19)").stored_as(:binary) fails :too_long_for_binary
}

test "each usage takes the bytes that it does on a mainframe" {
  expect parse("S9(7)V99").byte_count() == 9
  sizes = [1, 4, 5, 9, 10, 18].map(digits => {
    number = Picture { usage: :zoned, digits }
    (number.stored_as(:packed).byte_count(), number.stored_as(:binary).byte_count())
  })

  expect sizes == [(1, 2), (3, 2), (3, 4), (5, 4), (6, 8), (10, 8)]
}

test "a picture's notation reads back" (whole: u8, scale: u8, is_signed: Bool) {
  digits = Int(whole) + scale
  if digits == 0 { return }
  number = Picture { usage: :zoned, digits, scale, is_signed }
  expect parse(number.notation()) == number
}

// The picture's shape, and a letter for each byte when it's full: d for a digit, s for the sign, or
// else a dot.
fn anatomy(spelling: Str) -> Text {
  edited = parse(spelling)
  letters = List.filled_by(edited.byte_count(), at => {
    byte = Span { start: at, end: at + 1 }
    has_sign = edited.is_signed and edited.places_signed_in(byte).has(edited.size() - 1)
    if has_sign { "s" } else if edited.places_in(byte).is_empty() { "." } else { "d" }
  })

  "{edited.widest().notation()} {letters.join("")}"
}

test "an edited picture has its digits between its punctuation" {
  expect anatomy("ZZ,ZZ9.99-") == "S9(5)V99 dd.ddd.dds"
  expect anatomy("$*(3)9.99CR") == "S9(4)V99 .dddd.dd.s"
  expect anatomy("+9(3)V99") == "S9(3)V99 sddddd"
  expect anatomy("99/99B0") == "9(4) dd.dd.."
}

test "the first of a floating string isn't a digit" {
  expect anatomy("$$,$$9.99") == "9(4)V99 .d.ddd.dd"
  expect anatomy("-(4)9") == "S9(4) sdddd"
}

fn sign_style(spelling: Str) -> SignStyle {
  :edited(mask) = parse(spelling).usage else panic("not an edited picture")
  mask.sign_style
}

test sign_style {
  "-(9)9"   => :floating(8)
  "$++9.99" => :floating(2)
  "-,--9"   => :floating(3)
  "--.--"   => :floating(1)
  "-$$9"    => :fixed
  "-.--"    => :fixed
  ".--"     => :fixed
  "-99"     => :separate
}

test "an edited picture has one point, one sign and some digits" {
  expect parse(each("9.9.9", "9.9V9", "+9-", "-9CR", "$", "CR", "SZ9", "XBX")) fails :malformed
  expect parse("ZZ9").stored_as(:packed) fails :not_a_number
}

test "a sign or a currency symbol after a fixed digit is never a digit" {
  start = each("", "+", "-", "$", "--", "$$", "-$") + each("9", "Z9", "**", "9.99", "9,999.")
  with_symbol = parse(start + each("+", "-", "$", "++", "--", "$$")) catch _ { return }
  expect with_symbol.digits == parse(start).digits
}

fn resized(before: Picture, size: Size) -> Text { before.resized(size)?.notation() else "none" }

test "a new size keeps the decimal places, the sign and the usage" {
  expect resized(parse("S9(9)V99").stored_as(:packed), 11) == "S9(11)V99 COMP-3"
  expect resized(parse("V9"), 1) == "9V9"
  expect resized(parse("AX9"), 4) == "X(4)"
}

test "an edited picture has no other size, and a binary one has at most 18 digits" {
  expect resized(parse(each("ZZ9", "+999")), 4) == "none"
  expect resized(parse("9V99").stored_as(:binary), 16) == "9(16)V99 COMP"
  expect resized(parse("9V99").stored_as(:binary), 17) == "none"
}

test "a picture can be made just as long as one that can be read" {
  (before, after) = each(("X", ""), ("9", ""), ("S9", ""), ("9", "V9"), ("S9", "V99"))
  size = max_length + each(-5..2)
  declared: Picture? = parse("{before}({size}){after}") catch _ { none }
  expect parse("{before}{after}").resized(size) == declared
}

fn are_twins(one: Str, other: Str) -> Bool { parse(one).twin_form() == parse(other).twin_form() }

test are_twins {
  "9(3)V9", "S999V9"   => true
  "X(3)", "S9(3)"      => true
  "Z(2)Z9CR", "ZZZ9CR" => true
  "X(3)", "99V9"       => false
  "X(3)", "X(4)"       => false
  "ZZ9", "999"         => false
  "ZZ9", "Z99"         => false
  "Z9CR", "Z9DB"       => false
  "+99", "-99"         => false
}

test "pictures with other usages aren't twins, even with the same bytes" {
  number = parse("99")
  forms = [number, number.stored_as(:packed), number.stored_as(:binary)].map(it => it.twin_form())
  expect Set.of(forms).size == 3
}
