const here = Location { input: "in", line: 1 }

// Lays out entries that are separated by semicolons.
fn layout_of(text: Str) -> Layout {
  var areas = List<Area>()
  declarations = text.split(';').map(line => {
    :entry(entry) = syntax.parse_line(line, here) else panic("not an entry: {line}")
    Declaration { entry, location: here }
  })

  Layout(declarations, edit areas)
}

// The area and the bytes of the field `name`, or else what's wrong.
fn position(text: Str, name: Str, groups: List<Text> = []) -> Text {
  {
    var layout = layout_of(text)
    field = layout.use_item(Reference { name, groups }, here).field
    "{field.area}:{field.bytes.start}..{field.bytes.end}"
  } catch mistake {
    mistake.message
  }
}

const payment = "01 R; 05 A PIC X(3); 05 G; 10 B PIC S9(5) COMP-3; 10 FILLER PIC X; "
  + "05 H REDEFINES G; 10 C PIC X; 10 D PIC 9; 05 E PIC 9(9) COMP; "
  + "01 S REDEFINES R; 05 F PIC X(20); 77 T PIC 9"

test "fields follow one another, and an overlay shares its bytes" {
  expect "R A G B H C D E".words().map(name => position(payment, name))
    == ["0:0..11", "0:0..3", "0:3..7", "0:3..6", "0:3..5", "0:3..4", "0:4..5", "0:7..11"]
}

test "a record has its own area, unless it redefines another" {
  expect position(payment, "F") == "0:0..20"
  expect position(payment, "T") == "1:0..1"
}

test "a longer overlay pushes the next field along" {
  expect position("01 R; 05 A PIC X; 05 B REDEFINES A PIC XXX; 05 C PIC X", "C") == "0:3..4"
}

test "a group's members needn't have the same level" {
  uneven = "01 R; 10 A PIC X; 05 G; 20 B PIC XX; 07 C PIC X; 03 D PIC X"
  expect "A G C D R".words().map(name => position(uneven, name))
    == ["0:0..1", "0:1..4", "0:3..4", "0:4..5", "0:0..5"]
}

test "a name that's used twice needs its group" {
  twice = "01 R; 05 G; 10 A PIC X; 01 S; 05 G; 10 A PIC XX"
  expect position(twice, "A", ["S"]) == "1:0..2"
  expect position(twice, "A", ["G", "R"]) == "0:0..1"
  expect position(twice, "A", ["G"]).starts_with("A OF G could be any of 2 fields")
  expect position(twice, "A", ["R", "G"]) == "A OF R OF G isn't a field of this program"
  expect position(payment, "FILLER") == "FILLER isn't a field of this program"
}

test "a layout that makes no sense is refused" {
  expect position("01 R; 05 A", "R") == "A has neither a picture nor any fields"
  expect position("01 R PIC X; 05 A PIC X", "R") == "R has both a picture and fields"
  expect position("01 R; 05 G; 10 A PIC X; 05 B REDEFINES A PIC X", "R")
    == "B redefines A, which isn't an earlier item at the same level"
}

test "a group's elementary items leave out fillers and overlays" {
  var layout = layout_of(payment)
  (name, expected) = each(("R", "A B E"), ("H", "C D"), ("D", "D"))
  item = layout.use_item(Reference { name }, here)
  expect layout.elementary_items(item).map(each => each.name).join(" ") == expected
}
