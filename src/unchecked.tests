import ./helpers { batch_of }

fn unchecked_in(inputs: [Str]) -> List<Text> {
  batch = batch_of(inputs)
  find(batch, flow.reach(batch))
    .map(each => "{batch.steps[each.step].statement}: {each.reason.name}")
}

const fields = "01 R; 05 A PIC S9(4); 05 B PIC 9(4); 01 G; 05 C PIC S9(5)"

test "a narrowing that no source reaches isn't checked" {
  moves = "MOVE A TO B C; MOVE R TO G; MOVE G TO R"
  expect unchecked_in([fields, moves]) == ["MOVE A TO B: no_source", "MOVE R TO G: no_source"]
  expect unchecked_in([fields, moves, "SOURCE A PIC 9"]) == []
}

test "a file that nothing writes needs a source in the record that it's read into" {
  read = "READ F INTO R"
  expect unchecked_in([fields, read, each("", "FILE F LENGTH 8", "SOURCE C; WRITE G TO TYPO")])
    == ["READ F INTO R: no_writer"]
  expect unchecked_in([fields, read, each("SOURCE A", "WRITE G TO F")]) == []
}
