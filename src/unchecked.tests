import server/scenarios { CommandResult, run_command }
import ./helpers { batch_of, expect_report, with_tool }

fn unchecked_in(inputs: [Str]) -> List<Text> {
  batch = batch_of(inputs)
  find(batch, flow.reach(batch)).map(each => {
    reason = match each.reason {
      :unreached_narrowing => "unreached_narrowing"
      :unwritten_file => "unwritten_file"
      :rewritten_file => "rewritten_file"
      :forgotten_source(name) => "{name} is unsourced"
    }

    "{batch.steps[each.step].statement}: {reason}"
  })
}

const fields = "01 R; 05 A PIC S9(4); 05 B PIC 9(4); 01 G; 05 C PIC S9(5)"

test "a narrowing that no source reaches isn't checked" {
  moves = "MOVE A TO B C; MOVE R TO G; MOVE G TO R"

  // A's value comes back by way of C and G, a byte longer than A.
  expect unchecked_in([fields, moves]) == [
    "MOVE A TO B: unreached_narrowing",
    "MOVE A TO C: A is unsourced",
    "MOVE R TO G: unreached_narrowing",
  ]
  expect unchecked_in([fields, moves, "SOURCE A PIC 9"]) == []
}

test "moves that no source reaches are counted, and listed on request" with scenarios {
  input = "01 A PIC 99\n01 B PIC 9\nSOURCE B\nMOVE A TO B\nREAD F INTO A\n"
  summary = "0 losses found. 2 moves not checked, for lack of a source (see --unchecked).\n"
  list = """
    NOT CHECKED (2)

    -:4  MOVE A TO B    narrows, but no source reaches it
    -:5  READ F INTO A  nothing writes the file, and the record has no source
    """
  with_tool(() => {
    expect run_command("-", input: input) == CommandResult { exit_code: 4, stdout: summary }
    expect run_command("--unchecked -", input: input)
      == CommandResult { exit_code: 4, stdout: "{list}\n\n{summary}" }
  })
}

test "a file that nothing writes needs a source in the record that it's read into" {
  read = "READ F INTO R"
  expect unchecked_in([fields, read, each("", "FILE F LENGTH 8", "SOURCE C; WRITE G TO TYPO")])
    == ["READ F INTO R: unwritten_file"]
  expect unchecked_in([fields, read, each("SOURCE A", "WRITE G TO F", "01 X PIC X; WRITE X TO F")])
    == []
}

const rewriter = "01 R; 05 A PIC 99; 05 B PIC 99; 01 V REDEFINES R; 05 C PIC 99; 05 D PIC 99;"
  + "77 W PIC 99; READ F INTO A"

test "a file is only rewritten from any part of its record, or of an overlay" {
  write =
    "WRITE {each("A", "B", "C", "D")} TO F; {each("", "MOVE ZERO TO R", "SOURCE W; MOVE W TO A")}"
  expect unchecked_in([rewriter, write]) == ["READ F INTO A: rewritten_file"]
}

test "a source anywhere in the record, or one other writer, does more than rewrite a file" {
  more = each(
    "SOURCE A",
    "SOURCE B PIC 9",
    "SOURCE D",
    "WRITE W TO F",
    "READ G INTO W; SOURCE W; WRITE W TO F",
  )
  expect unchecked_in([rewriter, "WRITE A TO F", more]) == []
}

test "each reader of a file that's only rewritten needs a source" {
  other = "PROGRAM OTHER; 01 N PIC 99; READ F INTO N"
  expect unchecked_in([rewriter, "WRITE A TO F", other + each("", "; WRITE N TO F")])
    == ["READ F INTO A: rewritten_file", "READ F INTO N: rewritten_file"]
  expect unchecked_in([rewriter, "WRITE A TO F", other + "; SOURCE N"])
    == ["READ F INTO A: rewritten_file"]
}

test "rewriting a file doesn't hide that its name is misspelled" with scenarios {
  extract = """
    PROGRAM INTAKE
    01 NEW PIC 9(12)
    SOURCE NEW
    WRITE NEW TO PAYMENT
    PROGRAM POSTING
    01 OLD PIC 9(10)
    READ PAYMENTS INTO OLD
    WRITE OLD TO PAYMENTS
    """
  report = """
    NOT CHECKED (1)

    a.txt:7  POSTING: READ PAYMENTS INTO OLD  the file is only rewritten, and the record has no source

    0 losses found. 1 move not checked, for lack of a source (see --unchecked).
    """
  expect_report("--unchecked a.txt", extract, 4, report)
}

test "a rewritten file needs a source in its record" with scenarios {
  extract = """
    01 REC
    05 BAL PIC 9(12)
    01 FEE PIC 999
    01 O PIC 9(5)
    01 RATE PIC 9(4)
    01 LAST-RATE PIC 9(4)
    SOURCE FEE
    READ MASTER INTO REC
    MOVE FEE TO BAL
    WRITE REC TO MASTER
    MOVE BAL TO O
    SOURCE RATE
    READ RATES INTO RATE
    WRITE RATE TO RATES
    READ RATES INTO LAST-RATE
    """
  report = """
    NOT CHECKED (2)

    a.txt:8   READ MASTER INTO REC  the file is only rewritten, and the record has no source
    a.txt:11  MOVE BAL TO O         could lose part of BAL, which has no source

    0 losses found. 2 moves not checked, for lack of a source (see --unchecked).
    """
  expect_report("--unchecked a.txt", extract, 4, report)
}

test "a file that nothing writes is told from one that's rewritten, with or without a length"
    with scenarios {
  extract = """
    FILE SHORT LENGTH 10
    01 REF PIC 9(12)
    01 A PIC X(12)
    01 B PIC X(12)
    01 C PIC X(12)
    SOURCE REF
    WRITE REF TO SHORT
    WRITE REF TO FULL
    READ FULL INTO A
    READ MISSING INTO B
    READ MASTER INTO C
    WRITE C TO MASTER
    FILE MISSING LENGTH 12
    """
  report = """
    TRAILING DIGITS (1)

    a.txt:7  WRITE REF TO SHORT
      Loses 2 trailing digits of 9(12), because SHORT is 10 bytes long.
        a.txt:6  SOURCE REF          9(12) in REF
        a.txt:7  WRITE REF TO SHORT  <- lost here

    NOT CHECKED (2)

    a.txt:10  READ MISSING INTO B  nothing writes the file, and the record has no source
    a.txt:11  READ MASTER INTO C   the file is only rewritten, and the record has no source

    1 loss found. 2 moves not checked, for lack of a source (see --unchecked).
    """
  expect_report("--unchecked a.txt", extract, 1, report)
}

test "a small source doesn't vouch for a field that has none" {
  merge = "01 A PIC 9(12); 01 S PIC 9(4); 01 W PIC 9(12); 01 B PIC 9(10);"
    + "SOURCE S; MOVE A TO W; MOVE S TO W; MOVE W TO B"
  expect unchecked_in([merge, each("", "01 COPY PIC 9(12); MOVE A TO COPY; MOVE COPY TO A")])
    == ["MOVE W TO B: A is unsourced"]
  expect unchecked_in([merge, each("SOURCE A", "SOURCE A PIC 9")]) == []
  expect unchecked_in([merge.replace("A PIC 9(12)", "A PIC 9(10)")]) == []
}

test "a forgotten source is named, though another source reaches the move" with scenarios {
  input = "01 A PIC 99\n01 W PIC 99\n01 B PIC 9\nSOURCE W PIC 9\nMOVE A TO W\nMOVE W TO B\n"
  report = """
    NOT CHECKED (1)

    -:6  MOVE W TO B  could lose part of A, which has no source

    0 losses found. 1 move not checked, for lack of a source (see --unchecked).
    """
  with_tool(() => {
    expect run_command("--unchecked -", input: input)
      == CommandResult { exit_code: 4, stdout: "{report}\n" }
    expect run_command("--unchecked -", input: input + "SOURCE A PIC 9\n")
      == CommandResult { stdout: "0 losses found.\n" }
  })
}

test "a source doesn't vouch for the rest of its record" {
  expect unchecked_in([fields, "SOURCE A; MOVE R TO G"]) == ["MOVE R TO G: B is unsourced"]
}

test "an old layout for a field that has no source isn't checked, though no move narrows" {
  writer = "PROGRAM NEW; 01 REF PIC 9(12); WRITE REF TO F"
  reader = "PROGRAM OLD; 01 R; 05 OLD-REF PIC 9(10); 05 FILLER PIC XX; 01 W PIC 9(12);"
    + "READ F INTO R; MOVE OLD-REF TO W"
  expect unchecked_in([writer, reader]) == ["MOVE OLD-REF TO W: REF is unsourced"]
}

test "a move that would misread a field that has no source isn't checked" {
  extract =
    "01 AMT PIC 9(3)V99; 01 R; 05 CENTS PIC 9(5); 01 W PIC 9(5); MOVE AMT TO R; MOVE CENTS TO W"
  expect unchecked_in([extract]) == ["MOVE CENTS TO W: AMT is unsourced"]
}

test "a small value doesn't vouch for a field that's also read from a file that nothing writes" {
  update = "01 R; 05 KIND PIC 9; 05 REF PIC 9(12); 01 OUT PIC 9(10);"
    + "SOURCE KIND; READ F INTO R; MOVE KIND TO REF; MOVE REF TO OUT"
  expect unchecked_in([update]) == ["MOVE REF TO OUT: REF is unsourced"]
  expect unchecked_in([update, each("SOURCE REF PIC 9", "WRITE KIND TO F")]) == []
}

test "a source doesn't vouch for a read into other bytes of its record" {
  expect unchecked_in([fields, "SOURCE A; READ F INTO B"]) == ["READ F INTO B: unwritten_file"]
}

test "a buffer needs no source if the fields that overlay it have one" {
  record = "01 BUF PIC X(8); 01 R REDEFINES BUF; 05 A PIC 99; 05 FILLER PIC X(6); 01 W PIC 99"
  expect unchecked_in([record, "SOURCE R; READ F INTO BUF; MOVE A TO W"]) == []
}
