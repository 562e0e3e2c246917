import ./helpers { found, harms }

const fields = "01 A PIC 9(12); 01 B PIC 9(12); 01 C PIC 9(10); 01 D PIC 9(10)"

test "a smaller field is flagged only if a large value reaches it" {
  moves = "MOVE A TO B; MOVE B TO C"
  expect found([fields, moves, "SOURCE A PIC 9(10)"]) == []
  expect found([fields, moves, "SOURCE A"])
    == ["leading_digits 2: SOURCE A, MOVE A TO B, MOVE B TO C"]
}

test "a value that's been chopped isn't flagged again for the same digits" {
  expect found([fields, "SOURCE A; MOVE A TO C; MOVE C TO B; MOVE B TO D"])
    == ["leading_digits 2: SOURCE A, MOVE A TO C"]
}

test "a move is fed by later ones, and a cycle ends" {
  expect found([fields, "MOVE B TO C; MOVE B TO A; MOVE A TO B; MOVE A TO A; SOURCE A"])
    == ["leading_digits 2: SOURCE A, MOVE A TO B, MOVE B TO C"]
}

test "the largest value is reported, by its shortest path" {
  moves = "SOURCE B PIC 9(11); SOURCE A; MOVE A TO E; MOVE E TO B; MOVE A TO B; MOVE B TO C"
  expect found([fields, "01 E PIC 9(15)", moves])
    == ["leading_digits 2: SOURCE A, MOVE A TO B, MOVE B TO C"]
}

test "of two values that lose as much, the one with the shorter path is reported" {
  moves = "01 FAR PIC S9(12); 01 W PIC S9(12); 01 OUT PIC S9(10);"
    + "SOURCE FAR; MOVE FAR TO W; SOURCE W PIC 9(12); MOVE W TO OUT"
  expect found([moves]) == ["leading_digits 2: SOURCE W PIC 9(12), MOVE W TO OUT"]
}

test "findings are in the order of their moves, however far from a source each one is" {
  expect found([fields, "MOVE B TO C; MOVE A TO D; MOVE A TO B; SOURCE A"]) == [
    "leading_digits 2: SOURCE A, MOVE A TO B, MOVE B TO C",
    "leading_digits 2: SOURCE A, MOVE A TO D",
  ]
}

test "what an overlay leaves out and what its receiver cuts are two findings" {
  extract = "01 A PIC 9(3)V9(4); 01 B REDEFINES A PIC 9(3)V999; 01 C PIC 9(3)V9"
  expect found([extract, "SOURCE A; MOVE B TO C"])
    == ["decimal_places 1: SOURCE A, MOVE B TO C", "decimal_places 2: SOURCE A, MOVE B TO C"]
}

test "leading digits and decimal places each get the path of their own source" {
  extract = "01 BIG PIC 9(9); 01 FINE PIC 9V9(4); 01 WORK PIC 9(9)V9(4); 01 OUT PIC 9(7)V99;"
    + "SOURCE BIG; SOURCE FINE; MOVE BIG TO WORK; MOVE FINE TO WORK; MOVE WORK TO OUT"
  expect found([extract]) == [
    "leading_digits 2: SOURCE BIG, MOVE BIG TO WORK, MOVE WORK TO OUT",
    "decimal_places 2: SOURCE FINE, MOVE FINE TO WORK, MOVE WORK TO OUT",
  ]
}

test "a source that's wider than its own field is flagged" {
  expect found([fields, "SOURCE C PIC 9(12)"]) == ["leading_digits 2: SOURCE C PIC 9(12)"]
}

test "a whole-record move goes by position, and not by name" {
  records = "01 R; 05 A PIC 9(6); 05 B PIC 9(6); 01 S; 05 B PIC 9(6); 05 A PIC 9(6); 01 T PIC 9(4)"
  moves = "SOURCE A OF R; MOVE R TO S; MOVE A OF S TO T; MOVE B OF S TO T"
  expect found([records, moves])
    == ["leading_digits 2: SOURCE A OF R, MOVE R TO S, MOVE B OF S TO T"]
}

test "each field that a short record cuts has its own finding" {
  extract = "01 R; 05 A PIC 9(4); 05 B PIC 9(3); 05 C PIC 9(2); 01 S PIC XX; SOURCE R; MOVE R TO S"
  expect harms([extract]) == ["trailing_digits 2", "leading_digits 3", "leading_digits 2"]
}

test "an old layout chops a widened field, though the record is as long as ever" {
  writer = "PROGRAM NEW; 01 R; 05 REF PIC 9(12); 05 FILLER PIC X(8); WRITE R TO F"
  reader = "PROGRAM OLD; 01 R; 05 REF PIC 9(10); 05 FILLER PIC X(10); 01 W PIC 9(12);"
    + "READ F INTO R; MOVE REF TO W"
  path = "WRITE R TO F, READ F INTO R, MOVE REF TO W"
  expect found([writer + "; SOURCE REF", reader]) == ["trailing_digits 2: SOURCE REF, {path}"]

  // The old field gets nothing but the padding of a small value.
  expect found([writer + "; SOURCE REF PIC 99", reader])
    == ["leading_digits 2: SOURCE REF PIC 99, {path}"]
}

test "a number that's made of two fields reports its top one" {
  record = "01 R; 05 HIGH PIC 9(4); 05 LOW PIC 9(8); 01 N REDEFINES R PIC 9(12); 01 W PIC 999"
  expect found([record, "SOURCE LOW; SOURCE HIGH; MOVE N TO W"])
    == ["leading_digits 4: SOURCE HIGH, MOVE N TO W"]
}

test "a fraction that's made of two fields reports its last one" {
  record = "01 R; 05 HIGH PIC 999; 05 LOW PIC 9; 01 N REDEFINES R PIC V9(4); 01 W PIC 9"
  expect found([record, each("SOURCE LOW; SOURCE HIGH", "SOURCE HIGH; SOURCE LOW"), "MOVE N TO W"])
    == ["decimal_places 1: SOURCE LOW, MOVE N TO W"]
}

test "an old binary field with the same bytes loses leading digits, and the rest is traced" {
  writer = "PROGRAM NEW; 01 REF PIC S9(12) COMP; SOURCE REF; WRITE REF TO F"
  reader = "PROGRAM OLD; 01 REF PIC S9(10) COMP; 01 W PIC S9(10); 01 V PIC S9(5);"
    + "READ F INTO REF; MOVE REF TO W; MOVE W TO V"
  path = "SOURCE REF, WRITE REF TO F, READ F INTO REF, MOVE REF TO W"
  expect found([writer, reader])
    == ["leading_digits 2: {path}", "leading_digits 5: {path}, MOVE W TO V"]
}

test "one record type's field doesn't hide another's that begins at the same byte" {
  (ref, path) = (each("9(12)", "X(12)"), "TO F, READ F INTO SHORT")
  extract = "01 REF PIC {ref}; 01 TITLE PIC X(20); 01 SHORT PIC X(10); SOURCE REF; SOURCE TITLE;"
    + "WRITE REF TO F; WRITE TITLE TO F; READ F INTO SHORT"
  expect found([extract]) == [
    "trailing_digits 2: SOURCE REF, WRITE REF {path}",
    "trailing_digits 10: SOURCE TITLE, WRITE TITLE {path}",
  ]
}

test "texts of several lengths in one field are one narrowing" {
  expect found(["01 A PIC X(20); 01 B PIC X(10); SOURCE A PIC X(12); SOURCE A; MOVE A TO B"])
    == ["trailing_digits 10: SOURCE A, MOVE A TO B"]
}
