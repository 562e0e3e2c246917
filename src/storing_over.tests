// A move that stores over part of a value which lies across its receiver.
import server/scenarios { CommandResult }
import ./helpers { expect_report, explanations, found, harms, run_on, with_tool }

// An old program updates a record in place. Its STATE is where the wider REF now ends.
pub const updated = "PROGRAM NEW; 01 REF PIC 9(12); SOURCE REF; WRITE REF TO F;"
  + "PROGRAM OLD; 01 DONE PIC XX; READ F INTO R; MOVE DONE TO STATE; WRITE R TO G;"

test "an old field that's stored over part of a widened one chops it" {
  path = "SOURCE REF, WRITE REF TO F, READ F INTO R, MOVE DONE TO STATE"
  expect found([updated + "01 R; 05 REF PIC 9(10); 05 STATE PIC XX"])
    == ["trailing_digits 2: {path}"]
  expect found([updated + "01 R; 05 STATE PIC XX; 05 REF PIC 9(10)"])
    == ["leading_digits 2: {path}"]
}

test "a field that's stored over a value says what it wipes" with scenarios {
  old_layout = "01 R; 05 A PIC X(3); 05 B PIC X; 05 C PIC X(3); SOURCE N; MOVE N TO R"
  with_tool(() => {
    expect explanations("01 N PIC S9(5)V99; {old_layout}; SOURCE B; SOURCE C") == [
      "Loses 2 decimal places of S9(5)V99, because C is stored over it, at bytes 5-7.",
      "Loses 1 trailing digit of S9(5)V99, because B is stored over it, at byte 4.",
      "Loses 1 trailing digit of S9(5)V99, because C is stored over it, at bytes 5-7.",
      "Loses the sign of S9(5)V99, because C is stored over it, at bytes 5-7.",
    ]
    expect explanations("01 N PIC 9(9) COMP; {old_layout}; SOURCE B")
      == ["Garbles 9(9) COMP, because B is stored over it, at byte 4."]
  })
}

test "each text that a move stores over has its own finding" {
  extract = "01 A PIC X(11); 01 B PIC X(12); 01 R; 05 REF PIC X(10); 05 STATE PIC XX;"
    + "SOURCE A; SOURCE B; MOVE A TO R; MOVE B TO R; SOURCE STATE"
  expect found([extract]).map(finding => finding.cut(',').0)
    == ["trailing_digits 1: SOURCE A", "trailing_digits 2: SOURCE B"]
}

test "a constant that's stored over part of a widened number chops that number" with scenarios {
  extract = """
    PROGRAM NEW
    01 REF PIC 9(12)
    SOURCE REF
    WRITE REF TO F
    PROGRAM OLD
    01 IN-REC
    05 IN-REF PIC 9(10)
    05 STAT PIC XX
    READ F INTO IN-REC
    move spaces to in-rec stat
    """
  report = """
    TRAILING DIGITS (1)

    a.txt:10  OLD: MOVE SPACES TO STAT
      Loses 2 trailing digits of 9(12), because STAT is stored over it, at bytes 11-12.
        a.txt:3   NEW: SOURCE REF           9(12) in REF
        a.txt:4   NEW: WRITE REF TO F       9(12) in bytes 1-12 of F
        a.txt:9   OLD: READ F INTO IN-REC   9(12) in bytes 1-12 of IN-REC
        a.txt:10  OLD: MOVE SPACES TO STAT  <- lost here

    1 loss found.
    """
  expect_report("a.txt", extract, 1, report)
}

test "a constant that's stored over part of a number with no source isn't checked" with scenarios {
  extract = """
    01 REF PIC 9(12)
    01 OLD-REC
    05 OLD-REF PIC 9(10)
    05 STAT PIC XX
    01 BRANCH PIC 9(4)
    SOURCE BRANCH
    MOVE REF TO OLD-REC
    MOVE SPACES TO STAT
    """
  report = """
    NOT CHECKED (1)

    a.txt:8  MOVE SPACES TO STAT  could lose part of REF, which has no source

    0 losses found. 1 move not checked, for lack of a source (see --unchecked).
    """
  expect_report("--unchecked a.txt", extract, 4, report)
}

test "a program may replace a value, or change part of one that it has a field for" {
  layout = each(
    "01 R; 05 STATE PIC 9(12)",
    "01 R; 05 REF PIC 9(12); 05 STATE PIC XX",
    "01 R PIC 9(12); 01 PARTS REDEFINES R; 05 REF PIC 9(10); 05 STATE PIC XX",
    "01 R PIC X(12); 01 PARTS REDEFINES R; 05 REF PIC 9(10); 05 STATE PIC XX",
    "01 R; 05 WIDE PIC {each("9(30)", "Z(30)")}; 01 OTHER-TYPE REDEFINES R; 05 STATE PIC XX",
  )
  expect found([updated + layout]) == []
}

test "part of a number may be cleared if the layout has a field for all of it" with scenarios {
  date = "01 TODAY PIC 9(8); 01 PARTS REDEFINES TODAY; 05 PIC 9(6); 05 DD PIC 99"
  with_tool(() => {
    expect run_on("--unchecked -", "{date}; SOURCE TODAY; MOVE 0 TO DD")
      == CommandResult { stdout: "0 losses found.\n" }
  })
}

test "part of a number may be changed in a text field of just its size" with scenarios {
  extract = """
    01 REC
    05 DATE-X PIC X(8)
    05 PARTS REDEFINES DATE-X
    10 YEAR-MONTH PIC 9(6)
    10 DD PIC 99
    01 TODAY PIC 9(8)
    01 FIRST-DAY PIC 99
    SOURCE TODAY
    SOURCE FIRST-DAY
    MOVE TODAY TO DATE-X
    MOVE FIRST-DAY TO DD
    """
  expect_report("a.txt", extract, 0, "0 losses found.")
}

test "a buffer doesn't hide a number that's stored over" with scenarios {
  extract = """
    PROGRAM NEW
    01 OUT-REC
    05 REF PIC 9(12)
    05 FILLER PIC X(8)
    SOURCE REF
    WRITE OUT-REC TO F
    PROGRAM OLD
    01 BUF PIC X(20)
    01 IN-REC REDEFINES BUF
    05 IN-REF PIC 9(10)
    05 STAT PIC X(2)
    05 FILLER PIC X(8)
    01 W PIC X(2)
    READ F INTO BUF
    MOVE W TO STAT
    WRITE BUF TO G
    """
  report = """
    TRAILING DIGITS (1)

    a.txt:15  OLD: MOVE W TO STAT
      Loses 2 trailing digits of 9(12), because STAT is stored over it, at bytes 11-12.
        a.txt:5   NEW: SOURCE REF          9(12) in REF, bytes 1-12 of OUT-REC
        a.txt:6   NEW: WRITE OUT-REC TO F  9(12) in bytes 1-12 of F
        a.txt:14  OLD: READ F INTO BUF     9(12) in bytes 1-12 of BUF
        a.txt:15  OLD: MOVE W TO STAT      <- lost here

    1 loss found.
    """
  expect_report("a.txt", extract, 1, report)
}

test "a longer text field excuses storing over a text, but not over a number" {
  layout = "01 R; 05 TITLE PIC X(30); 01 OTHER-TYPE REDEFINES R; 05 STATE PIC XX"
  expect harms([updated + layout]) == ["leading_digits 2"]
  expect harms([updated.replace("9(12)", "X(12)") + layout]) == []
}
