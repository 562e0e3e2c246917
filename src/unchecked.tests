import ./helpers { batch_of }

fn unchecked_in(inputs: [Str]) -> List<Text> {
  batch = batch_of(inputs)
  find(batch, flow.reach(batch)).map(each => {
    reason = match each.reason {
      :no_source => "no_source"
      :no_writer => "no_writer"
      :unsourced(name) => "{name} is unsourced"
    }

    "{batch.steps[each.step].statement}: {reason}"
  })
}

const fields = "01 R; 05 A PIC S9(4); 05 B PIC 9(4); 01 G; 05 C PIC S9(5)"

test "a narrowing that no source reaches isn't checked" {
  moves = "MOVE A TO B C; MOVE R TO G; MOVE G TO R"

  // A's value comes back by way of C and G, a byte longer than A.
  expect unchecked_in([fields, moves])
    == ["MOVE A TO B: no_source", "MOVE A TO C: A is unsourced", "MOVE R TO G: no_source"]
  expect unchecked_in([fields, moves, "SOURCE A PIC 9"]) == []
}

test "a file that nothing writes needs a source in the record that it's read into" {
  read = "READ F INTO R"
  expect unchecked_in([fields, read, each("", "FILE F LENGTH 8", "SOURCE C; WRITE G TO TYPO")])
    == ["READ F INTO R: no_writer"]
  expect unchecked_in([fields, read, each("SOURCE A", "WRITE G TO F", "01 X PIC X; WRITE X TO F")])
    == []
}

test "a small source doesn't vouch for a field that has none" {
  merge = "01 A PIC 9(12); 01 S PIC 9(4); 01 W PIC 9(12); 01 B PIC 9(10);"
    + "SOURCE S; MOVE A TO W; MOVE S TO W; MOVE W TO B"
  expect unchecked_in([merge, each("", "01 COPY PIC 9(12); MOVE A TO COPY; MOVE COPY TO A")])
    == ["MOVE W TO B: A is unsourced"]
  expect unchecked_in([merge, each("SOURCE A", "SOURCE A PIC 9")]) == []
  expect unchecked_in([merge.replace("A PIC 9(12)", "A PIC 9(10)")]) == []
}

test "a source doesn't vouch for the rest of its record" {
  expect unchecked_in([fields, "SOURCE A; MOVE R TO G"]) == ["MOVE R TO G: B is unsourced"]
}

test "an old layout for a field that has no source isn't checked, though no move narrows" {
  writer = "PROGRAM NEW; 01 REF PIC 9(12); WRITE REF TO F"
  reader = "PROGRAM OLD; 01 R; 05 OLD-REF PIC 9(10); 05 FILLER PIC XX; 01 W PIC 9(12);"
    + "READ F INTO R; MOVE OLD-REF TO W"
  expect unchecked_in([writer, reader]) == ["MOVE OLD-REF TO W: REF is unsourced"]
}
