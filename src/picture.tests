import ./spelling { parse }

test "each usage takes the bytes that it does on a mainframe" {
  expect parse("S9(7)V99").byte_count() == 9
  sizes = [1, 4, 5, 9, 10, 18].map(digits => {
    number = "9({digits})"
    (parse(number, :packed).byte_count(), parse(number, :binary).byte_count())
  })

  expect sizes == [(1, 2), (3, 2), (3, 4), (5, 4), (6, 8), (10, 8)]
}

test "a picture's notation reads back" (whole: u8, scale: u8, is_signed: Bool) {
  digits = Int(whole) + scale
  if digits == 0 { return }
  number = Picture { usage: :zoned, digits, scale, is_signed }
  expect parse(number.notation()) == number
}

// The picture's shape, and a letter for each byte when it's full: d for a digit, s for the sign, or
// else a dot.
fn anatomy(spelling: Str) -> Text {
  edited = parse(spelling)
  letters = List.filled_by(edited.byte_count(), at => {
    byte = Span { start: at, end: at + 1 }
    has_sign = edited.is_signed and edited.places_signed_in(byte).has(edited.size() - 1)
    if has_sign { "s" } else if edited.places_in(byte).is_empty() { "." } else { "d" }
  })

  "{edited.widest().notation()} {letters.join("")}"
}

test "an edited picture has its digits between its punctuation" {
  expect anatomy("ZZ,ZZ9.99-") == "S9(5)V99 dd.ddd.dds"
  expect anatomy("$*(3)9.99CR") == "S9(4)V99 .dddd.dd.s"
  expect anatomy("+9(3)V99") == "S9(3)V99 sddddd"
  expect anatomy("99/99B0") == "9(4) dd.dd.."
}

test "the first of a floating string isn't a digit" {
  expect anatomy("$$,$$9.99") == "9(4)V99 .d.ddd.dd"
  expect anatomy("-(4)9") == "S9(4) sdddd"
}
