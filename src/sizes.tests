import ./helpers { batch_of }

// The size that each of these fields needs.
fn needs(lines: Str, names: Str) -> List<Int> {
  // A move from a field to itself changes nothing, and shows where the field is.
  probes = names.words().map(name => "MOVE {name} TO {name}")
  batch = batch_of([lines, probes.join(";")])
  sizes = Routes(batch).sizes()
  batch.steps.last_items(probes.size).map(step => {
    sizes.needed(slot_of(step.move.sender) else panic("{step.sender_name} is a group"))
  })
}

test "a source goes on by each move, as if nothing chopped it" {
  fields = "01 A PIC 99; 01 B PIC 9(9); 01 C PIC Z9; 01 D PIC X; 01 E PIC V9 COMP; 01 F PIC 9"
  moves = "MOVE A TO B; MOVE B TO C; MOVE C TO D; MOVE D TO E A; MOVE F TO A"
  expect needs("{fields}; {moves}; SOURCE A PIC S9(4)V99", "A B C D E F") == [4, 9, 4, 4, 4, 1]
}

test "a source reaches the twins in its bytes, and no other overlay" {
  fields = "01 A PIC 99; 01 B REDEFINES A PIC XX; 01 C REDEFINES A PIC 9V9; 01 D PIC 9; 01 E PIC 9"
  expect needs("{fields}; MOVE B TO D; MOVE C TO E; SOURCE A PIC 999", "A B C D E")
    == [3, 3, 1, 3, 1]
}

// A is written to a file, which is read into a buffer, and that's moved to B's record.
const copied =
  "01 R; 05 A PIC 99; 01 BUFFER PIC X(9); 01 S; 05 B PIC S99; 01 A2 PIC 9; 01 B2 PIC 9; "
    + "WRITE R TO F; READ F INTO BUFFER; MOVE BUFFER TO S; MOVE A TO A2; MOVE B TO B2"

test "copies carry a source from sender to receiver, but twins grow both ways" {
  expect needs("{copied}; SOURCE A PIC 9(5)", "A A2 BUFFER B B2") == [5, 5, 9, 5, 5]
  expect needs("{copied}; SOURCE B PIC 9(5)", "A A2 BUFFER B B2") == [5, 1, 9, 5, 5]
}

test "only a source without a PIC grows with its field" {
  expect needs("{copied}; SOURCE B PIC 9(5); SOURCE A PIC 99", "A A2") == [5, 2]
  expect needs("{copied}; SOURCE B PIC 9(5); SOURCE {each("A", "R")}", "A A2") == [5, 5]
}

test "a source with a PIC for a group reaches no field" {
  expect needs("{copied}; SOURCE R PIC {each("99", "999")}", "A A2") == [2, 1]
}
