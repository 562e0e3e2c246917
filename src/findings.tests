import ./helpers { found, harms, harms_in_copy }

const fields = "01 A PIC 9(12); 01 B PIC 9(12); 01 C PIC 9(10); 01 D PIC 9(10)"

test "a smaller field is flagged only if a large value reaches it" {
  moves = "MOVE A TO B; MOVE B TO C"
  expect found([fields, moves, "SOURCE A PIC 9(10)"]) == []
  expect found([fields, moves, "SOURCE A"])
    == ["leading_digits 2: SOURCE A, MOVE A TO B, MOVE B TO C"]
}

test "a value that's been chopped isn't flagged again for the same digits" {
  expect found([fields, "SOURCE A; MOVE A TO C; MOVE C TO B; MOVE B TO D"])
    == ["leading_digits 2: SOURCE A, MOVE A TO C"]
}

test "a move is fed by later ones, and a cycle ends" {
  expect found([fields, "MOVE B TO C; MOVE B TO A; MOVE A TO B; MOVE A TO A; SOURCE A"])
    == ["leading_digits 2: SOURCE A, MOVE A TO B, MOVE B TO C"]
}

test "the largest value is reported, by its shortest path" {
  moves = "SOURCE B PIC 9(11); SOURCE A; MOVE A TO E; MOVE E TO B; MOVE A TO B; MOVE B TO C"
  expect found([fields, "01 E PIC 9(15)", moves])
    == ["leading_digits 2: SOURCE A, MOVE A TO B, MOVE B TO C"]
}

test "of two values that lose as much, the one with the shorter path is reported" {
  moves = "01 FAR PIC S9(12); 01 W PIC S9(12); 01 OUT PIC S9(10);"
    + "SOURCE FAR; MOVE FAR TO W; SOURCE W PIC 9(12); MOVE W TO OUT"
  expect found([moves]) == ["leading_digits 2: SOURCE W PIC 9(12), MOVE W TO OUT"]
}

test "findings are in the order of their moves, however far from a source each one is" {
  expect found([fields, "MOVE B TO C; MOVE A TO D; MOVE A TO B; SOURCE A"]) == [
    "leading_digits 2: SOURCE A, MOVE A TO B, MOVE B TO C",
    "leading_digits 2: SOURCE A, MOVE A TO D",
  ]
}

test "what an overlay leaves out and what its receiver cuts are two findings" {
  extract = "01 A PIC 9(3)V9(4); 01 B REDEFINES A PIC 9(3)V999; 01 C PIC 9(3)V9"
  expect found([extract, "SOURCE A; MOVE B TO C"])
    == ["decimal_places 1: SOURCE A, MOVE B TO C", "decimal_places 2: SOURCE A, MOVE B TO C"]
}

test "no part of a binary number is taken for padding" {
  record = "01 N PIC S9(9) COMP; 01 HIGH REDEFINES N PIC S9(4) COMP; 01 W PIC S9(9)"
  expect found([record, "SOURCE N PIC S9; MOVE HIGH TO W"])
    == ["garbled 1: SOURCE N PIC S9, MOVE HIGH TO W"]
}

test "leading digits and decimal places each get the path of their own source" {
  extract = "01 BIG PIC 9(9); 01 FINE PIC 9V9(4); 01 WORK PIC 9(9)V9(4); 01 OUT PIC 9(7)V99;"
    + "SOURCE BIG; SOURCE FINE; MOVE BIG TO WORK; MOVE FINE TO WORK; MOVE WORK TO OUT"
  expect found([extract]) == [
    "leading_digits 2: SOURCE BIG, MOVE BIG TO WORK, MOVE WORK TO OUT",
    "decimal_places 2: SOURCE FINE, MOVE FINE TO WORK, MOVE WORK TO OUT",
  ]
}

test "a source that's wider than its own field is flagged" {
  expect found([fields, "SOURCE C PIC 9(12)"]) == ["leading_digits 2: SOURCE C PIC 9(12)"]
}

test "a whole-record move goes by position, and not by name" {
  records = "01 R; 05 A PIC 9(6); 05 B PIC 9(6); 01 S; 05 B PIC 9(6); 05 A PIC 9(6); 01 T PIC 9(4)"
  moves = "SOURCE A OF R; MOVE R TO S; MOVE A OF S TO T; MOVE B OF S TO T"
  expect found([records, moves])
    == ["leading_digits 2: SOURCE A OF R, MOVE R TO S, MOVE B OF S TO T"]
}

test "each field that a short record cuts has its own finding" {
  extract = "01 R; 05 A PIC 9(4); 05 B PIC 9(3); 05 C PIC 9(2); 01 S PIC XX; SOURCE R; MOVE R TO S"
  expect harms([extract]) == ["trailing_digits 2", "leading_digits 3", "leading_digits 2"]
}

test "an old layout chops a widened field, though the record is as long as ever" {
  writer = "PROGRAM NEW; 01 R; 05 REF PIC 9(12); 05 FILLER PIC X(8); WRITE R TO F"
  reader = "PROGRAM OLD; 01 R; 05 REF PIC 9(10); 05 FILLER PIC X(10); 01 W PIC 9(12);"
    + "READ F INTO R; MOVE REF TO W"
  path = "WRITE R TO F, READ F INTO R, MOVE REF TO W"
  expect found([writer + "; SOURCE REF", reader]) == ["trailing_digits 2: SOURCE REF, {path}"]

  // The old field gets nothing but the padding of a small value.
  expect found([writer + "; SOURCE REF PIC 99", reader])
    == ["leading_digits 2: SOURCE REF PIC 99, {path}"]
}

test "an overlay on a number's padding doesn't send the number" {
  record = "01 N PIC 9(12); 01 R REDEFINES N; 05 HIGH PIC 9(4); 05 LOW PIC 9(8); 01 W PIC 9(8)"
  expect found([record, "SOURCE N PIC 9(8); MOVE HIGH TO W; MOVE LOW TO W"]) == []
}

// A small number in a widened field, of which the old field REF gets only the padding.
const widened = "PROGRAM NEW; 01 REF PIC 9(12); SOURCE REF PIC 99; WRITE REF TO F;"
  + "PROGRAM OLD; 01 W PIC 9(12); 01 LOG PIC X(12); READ F INTO R; MOVE REF TO W;"

const old_fields = "05 REF PIC 9(10); 05 FILLER PIC XX"

test "a buffer or an unused overlay doesn't hide that an old field gets only padding" {
  layout = each(
    "01 R; {old_fields}; 01 BUF REDEFINES R PIC X(12)",
    "01 R; {old_fields}; 01 BUF REDEFINES R PIC X(12); MOVE BUF TO LOG",
    "01 R; {old_fields}; 01 BUF REDEFINES R PIC 9(12)",
    "01 R; {old_fields}; 01 BUF REDEFINES R; 05 N PIC 9(12)",
    "01 BUF PIC X(12); 01 R REDEFINES BUF; {old_fields}",
    "01 BUF PIC 9(23) COMP-3; 01 R REDEFINES BUF; {old_fields}",
  )
  expect found([widened + layout])
    == ["leading_digits 2: SOURCE REF PIC 99, WRITE REF TO F, READ F INTO R, MOVE REF TO W"]
}

test "padding is harmless where the program has a field for the whole number" {
  layout = each(
    "01 N PIC 9(12); 01 R REDEFINES N; {old_fields}",
    "01 N PIC S9(10)V99; 01 R REDEFINES N; {old_fields}",
    "01 R; {old_fields}; 01 N REDEFINES R PIC 9(12); MOVE N TO W",
    "01 R PIC X(12); 01 S REDEFINES R; 03 N PIC 9(12); 03 PARTS REDEFINES N; {old_fields}",
  )
  expect found([widened + layout]) == []
}

test "a number that's made of two fields reports its top one" {
  record = "01 R; 05 HIGH PIC 9(4); 05 LOW PIC 9(8); 01 N REDEFINES R PIC 9(12); 01 W PIC 999"
  expect found([record, "SOURCE LOW; SOURCE HIGH; MOVE N TO W"])
    == ["leading_digits 4: SOURCE HIGH, MOVE N TO W"]
}

test "a fraction that's made of two fields reports its last one" {
  record = "01 R; 05 HIGH PIC 999; 05 LOW PIC 9; 01 N REDEFINES R PIC V9(4); 01 W PIC 9"
  expect found([record, each("SOURCE LOW; SOURCE HIGH", "SOURCE HIGH; SOURCE LOW"), "MOVE N TO W"])
    == ["decimal_places 1: SOURCE LOW, MOVE N TO W"]
}

test "an old binary field with the same bytes loses leading digits, and the rest is traced" {
  writer = "PROGRAM NEW; 01 REF PIC S9(12) COMP; SOURCE REF; WRITE REF TO F"
  reader = "PROGRAM OLD; 01 REF PIC S9(10) COMP; 01 W PIC S9(10); 01 V PIC S9(5);"
    + "READ F INTO REF; MOVE REF TO W; MOVE W TO V"
  path = "SOURCE REF, WRITE REF TO F, READ F INTO REF, MOVE REF TO W"
  expect found([writer, reader])
    == ["leading_digits 2: {path}", "leading_digits 5: {path}, MOVE W TO V"]
}

test "one record type's field doesn't hide another's that begins at the same byte" {
  (ref, path) = (each("9(12)", "X(12)"), "TO F, READ F INTO SHORT")
  extract = "01 REF PIC {ref}; 01 TITLE PIC X(20); 01 SHORT PIC X(10); SOURCE REF; SOURCE TITLE;"
    + "WRITE REF TO F; WRITE TITLE TO F; READ F INTO SHORT"
  expect found([extract]) == [
    "trailing_digits 2: SOURCE REF, WRITE REF {path}",
    "trailing_digits 10: SOURCE TITLE, WRITE TITLE {path}",
  ]
}

test "texts of several lengths in one field are one narrowing" {
  expect found(["01 A PIC X(20); 01 B PIC X(10); SOURCE A PIC X(12); SOURCE A; MOVE A TO B"])
    == ["trailing_digits 10: SOURCE A, MOVE A TO B"]
}

// An old program updates a record in place. Its STATE is where the wider REF now ends.
const updated = "PROGRAM NEW; 01 REF PIC 9(12); SOURCE REF; WRITE REF TO F;"
  + "PROGRAM OLD; 01 DONE PIC XX; READ F INTO R; MOVE DONE TO STATE; WRITE R TO G;"

test "an old field that's stored over part of a widened one chops it" {
  path = "SOURCE REF, WRITE REF TO F, READ F INTO R, MOVE DONE TO STATE"
  expect found([updated + "01 R; 05 REF PIC 9(10); 05 STATE PIC XX"])
    == ["trailing_digits 2: {path}"]
  expect found([updated + "01 R; 05 STATE PIC XX; 05 REF PIC 9(10)"])
    == ["leading_digits 2: {path}"]
}

test "a program may replace a value, or change part of one that it has a field for" {
  layout = each(
    "01 R; 05 STATE PIC 9(12)",
    "01 R; 05 REF PIC 9(12); 05 STATE PIC XX",
    "01 R PIC 9(12); 01 PARTS REDEFINES R; 05 REF PIC 9(10); 05 STATE PIC XX",
    "01 R PIC X(12); 01 PARTS REDEFINES R; 05 REF PIC 9(10); 05 STATE PIC XX",
    "01 R; 05 WIDE PIC {each("9(30)", "Z(30)")}; 01 OTHER-TYPE REDEFINES R; 05 STATE PIC XX",
  )
  expect found([updated + layout]) == []
}

test "a longer text field excuses storing over a text, but not over a number" {
  layout = "01 R; 05 TITLE PIC X(30); 01 OTHER-TYPE REDEFINES R; 05 STATE PIC XX"
  expect harms([updated + layout]) == ["leading_digits 2"]
  expect harms([updated.replace("9(12)", "X(12)") + layout]) == []
}

test "each text that a move stores over has its own finding" {
  extract = "01 A PIC X(11); 01 B PIC X(12); 01 R; 05 REF PIC X(10); 05 STATE PIC XX;"
    + "SOURCE A; SOURCE B; MOVE A TO R; MOVE B TO R; SOURCE STATE"
  expect found([extract]).map(finding => finding.cut(',').0)
    == ["trailing_digits 1: SOURCE A", "trailing_digits 2: SOURCE B"]
}

test "only a field that's in use, and reads a number rightly, excuses misreading it" {
  stale = "01 R; 05 A PIC 9(5); 05 PIC X; MOVE A TO W; 01 OTHER REDEFINES R; 05 B PIC"
  used = "01 G; 05 PIC X(9); MOVE OTHER TO G"
  expect harms_in_copy("9(3)V99", "{stale} {each("9(3)V99", "S9(3)V99")}; {used}") == []
  expect harms_in_copy("9(3)V99", "{stale} 9(3)V99") == ["misread 2"]

  wrong = each("9(4)V9", "X(5)", "9(3)V999", "9(7)V99 COMP-3")
  expect harms_in_copy("9(3)V99", "{stale} {wrong}; {used}") == ["misread 2"]
}

test "an overlay excuses nothing until more than a constant's move names it" {
  (extract, loss) = each(
    ("{widened} 01 R; {old_fields}", "leading_digits 2"),
    (
      "{widened} 01 R; 05 REF PIC 9(10)V99; 01 FINE PIC 9(12)V99".replace("TO W", "TO FINE"),
      "misread 2",
    ),
    ("{updated} 01 R; 05 REF PIC 9(10); 05 STATE PIC XX", "trailing_digits 2"),
  )
  overlaid = "{extract}; 01 V REDEFINES R; 05 N PIC 9(12); 05 SPARE PIC X"
  clearing = "MOVE {each("ZERO", "0")} TO {each("V", "N", "SPARE")}"
  expect harms(["{overlaid}; {clearing}"]) == [loss]

  use = each("WRITE SPARE TO H", "SOURCE SPARE", "01 SPACE PIC X; MOVE SPACE TO SPARE")
  expect harms(["{overlaid}; {each("{clearing}; {use}", "{use}; {clearing}")}"]) == []
}

test "using an overlay doesn't let one that's only cleared inside it excuse anything" {
  layout = "01 R; 05 REF PIC 9(10); 05 STATE PIC XX;"
    + "01 V REDEFINES R; 05 BUF PIC X(13); 05 N REDEFINES BUF PIC 9(12)"
  expect harms(["{updated} {layout}; WRITE V TO H; MOVE ZERO TO N"]) == ["trailing_digits 2"]
}
