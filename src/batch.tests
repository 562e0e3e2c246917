import ./helpers { batch_of }

// Each step, with the sizes of its sender and its receiver.
fn steps_of(inputs: [Str]) -> List<Text> {
  batch_of(inputs).steps.map(step => {
    Move { sender, receiver } = step.move
    "{step.location.notation()} {step.statement} {sender.bytes.size()}>{receiver.bytes.size()}"
  })
}

fn complaint(inputs: [Str]) -> Text {
  _ = batch_of(inputs) catch e { return "{e.location.notation()}: {e.message}" }
  "none"
}

test "a program's layouts and moves may be in different inputs, in any order" {
  expect steps_of(["PROGRAM P; MOVE A TO B A", "PROGRAM P; 01 A PIC X; 01 B PIC XX"])
    == ["1:2 MOVE A TO B 1>2", "1:2 MOVE A TO A 1>1"]
  expect steps_of(["01 A PIC X; PROGRAM P; 01 A PIC XX", "MOVE A TO A"]) == ["2:1 MOVE A TO A 1>1"]
}

test "every receiver of a move, and every field of a source, gets a step" {
  count = each(1, 2, 3, 50)
  names = List.filled_by(count, index => "F{index}")
  record = "01 A PIC X; 01 R;" + names.map(name => "05 {name} PIC X").join(";")
  batch = batch_of([record, "SOURCE R; MOVE A TO {names.join(" ")}"])
  expect batch.steps.map(step => step.receiver_name) == names + names
  expect batch.sources.size == count
}

test "a program can't see another's fields" {
  expect complaint(["PROGRAM P; 01 A PIC X; PROGRAM Q; SOURCE A"])
    == "1:4: A isn't a field of this program"
}

test "a file is as long as the longest record that's written to it" {
  writers = "PROGRAM W; 01 A PIC X(5); 01 B PIC X(3); WRITE A TO F; WRITE B TO F"
  reader = "PROGRAM R; 01 C PIC X(4); READ F INTO C"
  expect steps_of([reader, writers])
    == ["1:3 READ F INTO C 5>4", "2:4 WRITE A TO F 5>5", "2:5 WRITE B TO F 3>5"]
  expect steps_of([reader, writers, "FILE F LENGTH 2; FILE F LENGTH 2"])
    == ["1:3 READ F INTO C 2>4", "2:4 WRITE A TO F 5>2", "2:5 WRITE B TO F 3>2"]
}

test "a file's length can't be misspelled or given two ways" {
  expect complaint(["FILE F LENGTH 2"]) == "1:1: no program reads or writes F"
  expect complaint(["FILE F LENGTH 2", "FILE F LENGTH 3"]) == "2:1: F has the length 2 at 1:1"
}

test "a source is as wide as its fields, unless it has a picture" {
  record = "01 R; 05 A PIC S9(5)V99 COMP-3; 05 FILLER PIC X; 05 B PIC 9(4)"
  sources = batch_of([record, "SOURCE R; SOURCE B PIC 9(6)"]).sources
  expect sources.map(source => source.shape.notation()) == ["S9(5)V99", "9(4)", "9(6)"]
}

test "a source with nothing in it is refused" {
  expect complaint(["01 R; 05 FILLER PIC X; SOURCE R"]).starts_with("1:3: R has only fillers")
}

test "a field can't join a record that has ended" {
  record = "01 R; 05 A PIC X"
  expect complaint([record, "05 B PIC X"]) == "2:1: B isn't in a record, which begins with 01"
  expect complaint(["{record}; SOURCE A; 05 B PIC X"]).starts_with("1:4: B isn't in a record")
  expect complaint(["{record}; * A comment;; 05 B PIC X"]) == "none"
}
