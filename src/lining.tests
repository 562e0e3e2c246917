import ./helpers { batch_of }

// The runs that one copy lines up with these bytes of the record or file `name`. Those that it's
// carried to come first, and then a slash.
fn lined_up(lines: Str, name: Str, start: Int, end: Int) -> Text {
  batch = batch_of([lines])
  area = batch.areas.find_where(each => each.name == name) else panic("there's no {name}")
  run = Run { area, bytes: Span { start, end } }
  lining = Lining(batch)
  onward = lining.onward(run)
  expect lining.either_way(run)[..onward.size] == onward

  var words = lining.either_way(run).map(each => {
    "{batch.areas[each.area].name}:{each.bytes.start}..{each.bytes.end}"
  })

  words.insert(onward.size, "/")
  words.join(" ")
}

test "a move to or from a group lines up the positions that both sides have" {
  (sender, receiver) = each(("G", "H"), ("G", "D"), ("B", "H"))
  lines = "01 R; 05 A PIC X; 05 G; 10 B PIC 9(6); 01 S; 05 C PIC X(3); 05 H; 10 D PIC 9(4); "
    + "MOVE {sender} TO {receiver}"
  expect lined_up(lines, "R", 1, 5) == "S:3..7 /"
  expect lined_up(lines, "S", 4, 6) == "/ R:2..4"
  expect lined_up(lines, "R", each(0, 2), 6) == "/"
  expect lined_up(lines, "S", 2, 4) == "/"
}

test "a move between texts lines up only the parts of its sender" {
  texts = "01 A PIC X(4); 01 B PIC X(6)"
  expect lined_up("{texts}; MOVE A TO B", "A", 1, 4) == "B:1..4 /"
  expect lined_up("{texts}; MOVE A TO B", each("A", "B"), 0, 4) == "/"
  expect lined_up("{texts}; MOVE B TO A", "A", 0, 4) == "/ B:0..4"
}

test "no other move between fields lines anything up" {
  (from, to) = each(("999", "999"), ("XXX", "999"), ("999", "XXX"), ("ZZ9", "XXX"))
  expect lined_up("01 A PIC {from}; 01 B PIC {to}; MOVE A TO B", "A", 0, 1) == "/"
}

test "a file has every position, unless it has a FILE line" {
  lines = "01 A PIC X(4); 01 B PIC X(8); WRITE A TO F; READ F INTO B"
  expect lined_up(lines, "F", 0, 4) == "B:0..4 / A:0..4"
  expect lined_up(lines, "B", 2, 8) == "/ F:2..8"
  expect lined_up("{lines}; FILE F LENGTH 7", "B", 2, 8) == "/"
  expect lined_up("{lines}; FILE F LENGTH 7", "B", 2, 7) == "/ F:2..7"
  expect lined_up("{lines}; FILE F LENGTH 3", "A", 0, 4) == "/"
}
