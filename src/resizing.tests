import ./spelling { parse }

fn notation_at(before: Picture, size: Size) -> Text {
  resized(before, size)?.notation() else "none"
}

test "a new size keeps the decimal places, the sign and the usage" {
  expect notation_at(parse("S9(9)V99", :packed), 11) == "S9(11)V99 COMP-3"
  expect notation_at(parse("V9"), 1) == "9V9"
  expect notation_at(parse("AX9"), 4) == "X(4)"
}

test "an edited picture has no other size, and a binary one has at most 18 digits" {
  expect notation_at(parse(each("ZZ9", "+999")), 4) == "none"
  expect notation_at(parse("9V99", :binary), 16) == "9(16)V99 COMP"
  expect notation_at(parse("9V99", :binary), 17) == "none"
}

test "a picture can be made just as long as one that can be read" {
  (before, after) = each(("X", ""), ("9", ""), ("S9", ""), ("9", "V9"), ("S9", "V99"))
  size = max_length + each(-5..2)
  declared: Picture? = parse("{before}({size}){after}") catch _ { none }
  expect resized(parse("{before}{after}"), size) == declared
}

fn are_twins(one: Str, other: Str) -> Bool { twin_form(parse(one)) == twin_form(parse(other)) }

test are_twins {
  "9(3)V9", "S999V9"   => true
  "X(3)", "S9(3)"      => true
  "Z(2)Z9CR", "ZZZ9CR" => true
  "X(3)", "99V9"       => false
  "X(3)", "X(4)"       => false
  "ZZ9", "999"         => false
  "ZZ9", "Z99"         => false
  "Z9CR", "Z9DB"       => false
  "+99", "-99"         => false
}

test "pictures with other usages aren't twins, even with the same bytes" {
  forms = [parse("99"), parse("99", :packed), parse("99", :binary)].map(twin_form)
  expect Set.of(forms).size == 3
}
