fn places(start: Int, end: Int) -> Span { Span { start, end } }

// S9(7)V99
const amount = Shape { places: Span { start: -2, end: 7 }, may_be_negative: true }

test "a value that fits loses nothing" {
  room = Room { places: places(-2, 7), has_sign: true }
  expect amount.damage_in(room) == Damage {}
  expect amount.kept_in(room) == amount
}

test "leading digits, decimal places and the sign are counted apart" {
  room = Room { places: places(-1, 4), has_sign: false }
  expect amount.damage_in(room) == Damage { leading: 3, decimals: 1, sign: true }
  expect amount.kept_in(room) == Shape { places: places(-1, 4), may_be_negative: false }
}

test "a cut on the right can reach the whole digits" {
  expect amount.damage_in(Room { places: places(3, 9), has_sign: true })
    == Damage { trailing: 3, decimals: 2 }
}

test "a value that's dropped altogether loses its leading digits" {
  room = Room { places: places(7, 9), has_sign: false }
  expect amount.damage_in(room) == Damage { leading: 7, decimals: 2, sign: true }
  expect amount.kept_in(room) is none
}

test "a shape is written like a picture" {
  expect amount.notation() == "S9(7)V99"
  expect Shape { places: places(8, 12), may_be_negative: false }.notation() == "9(4)0(8)"
  expect Shape { places: places(-4, -1), may_be_negative: false }.notation() == "V09(3)"
}
