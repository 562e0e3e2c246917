fn parsed(text: Str) -> Line { parse_line(text, Location { input: "in", line: 1 }) }

fn complaint(text: Str) -> Text {
  _ = parsed(text) catch mistake { return mistake.message }
  "none"
}

fn named(name: Str) -> Reference { Reference { name } }

test "comments and empty lines are blank" {
  expect parsed(each("", " \t", "      * MOVE A TO B", "*> 01 A")) == :blank
  expect parsed("program Post. *> nightly") == :program("POST")
}

test "a layout's line has a level, and may have a name, an overlay and a picture" {
  packed = Picture { usage: :packed, digits: 5, scale: 2, is_signed: true }
  expect parsed("01 REC.") == :entry(Entry { level: 1, name: "REC" })
  expect parsed("  05 b redefines a pic s999v99 comp-3.")
    == :entry(Entry { level: 5, name: "B", redefines: "A", picture: packed })
  expect parsed("77 C PICTURE IS S9(3)V99 USAGE IS PACKED-DECIMAL")
    == :entry(Entry { level: 1, name: "C", picture: packed })
  expect parsed("10 PIC X DISPLAY")
    == :entry(Entry { level: 10, name: filler, picture: Picture { usage: :text, digits: 1 } })
}

test "each statement is read" {
  qualified = Reference { name: "A", groups: ["G", "R"] }
  expect parsed("MOVE A OF G IN R TO B C.")
    == :statement(:move(qualified, [named("B"), named("C")]))
  expect parsed("SOURCE A") == :statement(:source(named("A"), none))
  expect parsed("SOURCE A PIC 9(3)")
    == :statement(:source(named("A"), Picture { usage: :zoned, digits: 3 }))
  expect parsed("WRITE R TO PROD.LEDGER") == :statement(:write(named("R"), "PROD.LEDGER"))
  expect parsed("READ F INTO R") == :statement(:read("F", named("R")))
  expect parsed("FILE F LENGTH 80") == :file("F", 80)
}

test "what would change a layout, but isn't understood, is refused" {
  expect complaint("05 A PIC 9 OCCURS 3") == "expected the end of the line, but found OCCURS"
  expect complaint("05 A PIC 9 COMP-5") == "expected the end of the line, but found COMP-5"
  expect complaint("05 COMP-3") == "expected the end of the line, but found COMP-3"
  expect complaint("05 A PIC 9 USAGE INDEX") == "expected DISPLAY, COMP-3 or COMP, but found INDEX"
  expect complaint("05 A PIC X COMP") == "X can't be packed or binary"
  expect complaint("{each(0, 50, 66, 88)} A") == "a level must be from 01 to 49, or 77"
}

test "a separator isn't taken for a byte of the picture, nor a usage for a name" {
  expect complaint("05 A PIC 9(5), USAGE DISPLAY.") == "9(5), ends with a separator, so remove that"
  expect complaint("05 COMP-5 PIC 9(9).") == "expected the end of the line, but found COMP-5"
  expect complaint("05 A PIC -9(5).99-").starts_with("-9(5).99- isn't a picture")
}

test "a separator after any word is refused, or changes nothing" {
  line = "05 A REDEFINES B PIC {each("9(5)", "S9V9", "ZZ9.99-", "XX")} {each("", "USAGE DISPLAY")}"
  var words = line.words().map(word => Text(word))
  words[each(0..words.size)].add(each(",", ";", "."))
  separated = words.join(" ") + each("", " .")
  if complaint(separated) == "none" { expect parsed(separated) == parsed(line) }
}

test "a picture may end with a point or a comma just before the final period" {
  expect parsed("05 A PIC ZZ9{each(".", ",")}.") is :entry(entry)
    and entry.picture?.byte_count() == 4
}

test "a clause that isn't understood is refused, wherever it stands" {
  stem = each("COMP", "COMPUTATIONAL")
  clause = each(
    "{stem}-1",
    "{stem}-2",
    "{stem}-5",
    "{stem}-6",
    "{stem}-X",
    "DISPLAY-1",
    "NATIONAL",
    "SYNC",
    "SYNCHRONIZED",
    "JUST",
    "JUSTIFIED",
    "LEADING",
  )
  line = each("05 #", "05 A #", "05 # PIC 9", "05 A # PIC 9", "05 PIC 9 #", "05 A PIC 9 #")
  expect complaint(line.replace("#", "")) == "none"
  expect complaint(line.replace("#", clause)) == "expected the end of the line, but found {clause}"
}

test "a name may look like a clause" {
  expect complaint(each("05 COMP-CODE PIC 9", "PROGRAM SYNC", "WRITE R TO NATIONAL")) == "none"
}

test "a broken statement says what was expected" {
  expect complaint("MOVE A B") == "expected TO, but found B"
  expect complaint("MOVE A TO") == "expected a name, but the line ends"
  expect complaint("MOVE 1 TO A") == "expected a name, but found 1"
  expect complaint("MOVE A(1:3) TO B") == "expected a name, but found A(1:3)"
  expect complaint("FILE F LENGTH 0") == "expected a length from 1 to 999999999, but found 0"
  expect complaint("ADD A TO B").ends_with("WRITE or READ, but found ADD")
}

test "no kind of line may have words left over" {
  line = each(
    "PROGRAM P",
    "FILE F LENGTH 8",
    "01 R",
    "05 A PIC 9 COMP",
    "SOURCE A",
    "SOURCE A PIC 9",
    "WRITE R TO F",
    "READ F INTO R",
  )
  expect complaint(line) == "none"
  expect complaint("{line} ROUNDED") == "expected the end of the line, but found ROUNDED"
}

test "only a star makes a line a comment" {
  for code in 33..127 {
    mark = Char(u8(code))
    expect (complaint("{mark} MOVE A TO B") == "none") == (mark == '*')
  }
}

test "no line makes the reader panic" (text: Text) { _ = complaint(text) }
