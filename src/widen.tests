// These tests run the real main, with --widen, on a simulated machine.
import server/scenarios { CommandResult, run_command }
import ./helpers { expect_report, rows_of, run_on, with_tool }

fn widen_rows(lines: Str) -> List<Text> { rows_of(run_on("--widen -", lines).stdout) }

test "--widen lists each field that a source outgrows, and reports what's left" with scenarios {
  extract = """
    PROGRAM INTAKE
    01 PAYMENT
    05 REF PIC 9(10)
    05 AMOUNT PIC S9(9)V99 COMP-3
    05 BRANCH PIC 9(6)
    SOURCE REF PIC 9(12)
    SOURCE AMOUNT PIC S9(11)V99
    SOURCE BRANCH PIC 9(4)
    WRITE PAYMENT TO PAYMENTS
    PROGRAM POSTING
    01 IN-REC
    05 IN-REF PIC X(10)
    05 IN-AMOUNT PIC S9(9)V99 COMP-3
    05 IN-BRANCH PIC 9(6)
    01 WS-REF PIC 9(15)
    01 OUT-REF PIC 9(10) COMP-3
    01 OUT-AMOUNT PIC S9(9)
    01 OUT-BRANCH PIC 9(4)
    READ PAYMENTS INTO IN-REC
    MOVE IN-REF TO WS-REF
    MOVE WS-REF TO OUT-REF
    MOVE IN-AMOUNT TO OUT-AMOUNT
    MOVE IN-BRANCH TO OUT-BRANCH
    """
  report = """
    FIELDS TO WIDEN (6)

    a.txt:3   INTAKE: REF          9(10) -> 9(12)                       for a.txt:6
    a.txt:4   INTAKE: AMOUNT       S9(9)V99 COMP-3 -> S9(11)V99 COMP-3  for a.txt:7
    a.txt:12  POSTING: IN-REF      X(10) -> X(12)                       for a.txt:6
    a.txt:13  POSTING: IN-AMOUNT   S9(9)V99 COMP-3 -> S9(11)V99 COMP-3  for a.txt:7
    a.txt:16  POSTING: OUT-REF     9(10) COMP-3 -> 9(12) COMP-3         for a.txt:6
    a.txt:17  POSTING: OUT-AMOUNT  S9(9) -> S9(11)                      for a.txt:7

    After these changes:

    DECIMAL PLACES (1)

    a.txt:22  POSTING: MOVE IN-AMOUNT TO OUT-AMOUNT
      Loses 2 decimal places of S9(11)V99 COMP-3, because OUT-AMOUNT is S9(11).
        a.txt:7   INTAKE: SOURCE AMOUNT PIC S9(11)V99    S9(11)V99 COMP-3 in AMOUNT, bytes 13-19 of PAYMENT
        a.txt:9   INTAKE: WRITE PAYMENT TO PAYMENTS      S9(11)V99 COMP-3 in bytes 13-19 of PAYMENTS
        a.txt:19  POSTING: READ PAYMENTS INTO IN-REC     S9(11)V99 COMP-3 in IN-AMOUNT, bytes 13-19 of IN-REC
        a.txt:22  POSTING: MOVE IN-AMOUNT TO OUT-AMOUNT  <- lost here

    1 loss found.
    """
  expect_report("--widen a.txt", extract, 1, report)
}

test "the other writers of a file keep in step with one that grows" with scenarios {
  extract = """
    PROGRAM CARDS
    01 CARD-REC
    05 CARD-REF PIC 9(10)
    SOURCE CARD-REF PIC 9(12)
    WRITE CARD-REC TO PAYMENTS
    PROGRAM CHEQUES
    01 CHQ-REC
    05 CHQ-REF PIC S9(10)
    01 CHQ-LOG PIC 9(10)
    SOURCE CHQ-REF PIC 9(8)
    MOVE CHQ-REF TO CHQ-LOG
    WRITE CHQ-REC TO PAYMENTS
    PROGRAM CASH
    01 CASH-REC
    05 CASH-REF PIC 9(10)
    01 CASH-LOG PIC 9(10)
    SOURCE CASH-REF
    MOVE CASH-REF TO CASH-LOG
    WRITE CASH-REC TO PAYMENTS
    """
  report = """
    FIELDS TO WIDEN (4)

    a.txt:3   CARDS: CARD-REF   9(10) -> 9(12)    for a.txt:4
    a.txt:8   CHEQUES: CHQ-REF  S9(10) -> S9(12)  to keep in step
    a.txt:15  CASH: CASH-REF    9(10) -> 9(12)    to keep in step
    a.txt:16  CASH: CASH-LOG    9(10) -> 9(12)    to keep in step

    After these changes:

    0 losses found.
    """
  expect_report("--widen a.txt", extract, 1, report)
}

test "an edited field and a binary one that can't grow still pass a source on" with scenarios {
  extract = """
    01 REF PIC 9(16)
    01 BIN-REF PIC 9(16) COMP
    01 LAST-REF PIC 9(16)
    01 AMOUNT PIC 9(4)V99 COMP
    01 SHOWN PIC ZZZ9.99
    01 LAST-AMOUNT PIC 9(4)V99
    SOURCE REF PIC 9(19)
    SOURCE AMOUNT PIC 9(6)V99
    MOVE REF TO BIN-REF
    MOVE BIN-REF TO LAST-REF
    MOVE AMOUNT TO SHOWN
    MOVE SHOWN TO LAST-AMOUNT
    """
  report = """
    FIELDS TO WIDEN (4)

    a.txt:1  REF          9(16) -> 9(19)                for a.txt:7
    a.txt:3  LAST-REF     9(16) -> 9(19)                for a.txt:7
    a.txt:4  AMOUNT       9(4)V99 COMP -> 9(6)V99 COMP  for a.txt:8
    a.txt:6  LAST-AMOUNT  9(4)V99 -> 9(6)V99            for a.txt:8

    After these changes:

    LEADING DIGITS (2)

    a.txt:9  MOVE REF TO BIN-REF
      Loses 3 leading digits of 9(19), because BIN-REF is 9(16) COMP.
        a.txt:7  SOURCE REF PIC 9(19)  9(19) in REF
        a.txt:9  MOVE REF TO BIN-REF   <- lost here

    a.txt:11  MOVE AMOUNT TO SHOWN
      Loses 2 leading digits of 9(6)V99 COMP, because SHOWN is ZZZ9.99.
        a.txt:8   SOURCE AMOUNT PIC 9(6)V99  9(6)V99 COMP in AMOUNT
        a.txt:11  MOVE AMOUNT TO SHOWN       <- lost here

    2 losses found.
    """
  expect_report("--widen a.txt", extract, 1, report)
}

test "changes follow the inputs' order, and name the first source that has their size"
    with scenarios {
  loader = """
    PROGRAM LOADER
    01 FEED-REC
    05 FEED-REF PIC X(10)
    01 SHORT-NAME PIC X(10)
    01 NAME PIC X(10)
    SOURCE FEED-REF PIC X(11)
    SOURCE SHORT-NAME
    READ FEED INTO FEED-REC
    MOVE FEED-REF TO NAME
    MOVE SHORT-NAME TO NAME
    SOURCE FEED-REF PIC X(14)
    SOURCE NAME PIC X(14)
    """
  audit = """
    PROGRAM AUDIT
    01 AUDIT-REC
    05 AUDIT-REF PIC 9(10)
    01 AUDIT-KEY PIC 9(10)
    READ FEED INTO AUDIT-REC
    MOVE AUDIT-REF TO AUDIT-KEY
    """
  report = """
    FIELDS TO WIDEN (3)

    b.txt:3  LOADER: FEED-REF  X(10) -> X(14)  for b.txt:11
    b.txt:5  LOADER: NAME      X(10) -> X(14)  for b.txt:11
    a.txt:3  AUDIT: AUDIT-REF  9(10) -> 9(14)  to keep in step

    After these changes:

    NOT CHECKED (2)

    a.txt:5  AUDIT: READ FEED INTO AUDIT-REC     nothing writes the file, and the record has no source
    a.txt:6  AUDIT: MOVE AUDIT-REF TO AUDIT-KEY  narrows, but no source reaches it

    0 losses found. 2 moves not checked, for lack of a source (see --unchecked).
    """
  with_tool(() => {
    scenarios.write_file("b.txt", loader)
    scenarios.write_file("a.txt", audit)
    expect run_command("--widen --unchecked b.txt a.txt")
      == CommandResult { exit_code: 1, stdout: "{report}\n" }
  })
}

test "a layout that's already out of step is left to the report" with scenarios {
  extract = """
    01 NEW-REC
    05 NEW-REF PIC 9(12)
    01 OLD-REC
    05 OLD-REF PIC 9(10)
    05 FILLER PIC X(2)
    01 OUT-REF PIC 9(10)
    SOURCE NEW-REF
    MOVE NEW-REC TO OLD-REC
    MOVE OLD-REF TO OUT-REF
    """
  report = """
    TRAILING DIGITS (1)

    a.txt:9  MOVE OLD-REF TO OUT-REF
      Loses 2 trailing digits of 9(12), because OLD-REF is 9(10), at bytes 1-10.
        a.txt:7  SOURCE NEW-REF           9(12) in NEW-REF, bytes 1-12 of NEW-REC
        a.txt:8  MOVE NEW-REC TO OLD-REC  9(12) in bytes 1-12 of OLD-REC
        a.txt:9  MOVE OLD-REF TO OUT-REF  <- lost here

    1 loss found.
    """
  expect_report("--widen a.txt", extract, 1, report)
}

test "with nothing to widen, a clean run is still clean" with scenarios {
  extract = """
    01 WIDE PIC 9(12)
    01 NARROW PIC 9(6)
    SOURCE WIDE PIC 9(6)
    MOVE WIDE TO NARROW
    """
  expect_report("--widen a.txt", extract, 0, "0 losses found.")
}

test "buffers, fillers and files make room for the fields inside them" with scenarios {
  extract = """
    FILE PAYMENTS LENGTH 30
    PROGRAM INTAKE
    01 PAYMENT
    05 REF PIC 9(10)
    05 FEE PIC S9(4)V99 COMP-3
    05 AMOUNT PIC S9(7)V99 COMP-3
    05 BRANCH PIC 9(4)
    05 FILLER PIC X(7)
    SOURCE REF PIC 9(12)
    SOURCE FEE PIC S9(5)V99
    SOURCE AMOUNT PIC S9(9)V99
    SOURCE BRANCH
    WRITE PAYMENT TO PAYMENTS
    PROGRAM COPIER
    01 IN-BUF PIC X(30)
    01 OUT-BUF PIC X(30)
    READ PAYMENTS INTO IN-BUF
    MOVE IN-BUF TO OUT-BUF
    WRITE OUT-BUF TO SORTED
    PROGRAM COUNTS
    01 IN-REC
    05 FILLER PIC X(19)
    05 IN-BRANCH PIC 9(4)
    05 FILLER PIC X(7)
    01 WS-BRANCH PIC 9(4)
    READ SORTED INTO IN-REC
    MOVE IN-BRANCH TO WS-BRANCH
    FILE PAYMENTS LENGTH 30
    """
  report = """
    FIELDS TO WIDEN (7)

    a.txt:1   FILE PAYMENTS    30 -> 33                            to keep in step
    a.txt:4   INTAKE: REF      9(10) -> 9(12)                      for a.txt:9
    a.txt:5   INTAKE: FEE      S9(4)V99 COMP-3 -> S9(5)V99 COMP-3  for a.txt:10
    a.txt:6   INTAKE: AMOUNT   S9(7)V99 COMP-3 -> S9(9)V99 COMP-3  for a.txt:11
    a.txt:15  COPIER: IN-BUF   X(30) -> X(33)                      to keep in step
    a.txt:16  COPIER: OUT-BUF  X(30) -> X(33)                      to keep in step
    a.txt:22  COUNTS: FILLER   X(19) -> X(22)                      to keep in step

    After these changes:

    0 losses found.
    """
  expect_report("--widen a.txt", extract, 1, report)
}

test "a buffer makes room for the record types' fields that gain most together" with scenarios {
  extract = """
    01 BUFFER PIC X(20)
    01 DEBIT REDEFINES BUFFER
    05 D-REF PIC 9(6)
    05 D-ACCOUNT PIC 9(8)
    01 CREDIT REDEFINES BUFFER
    05 C-REF PIC 9(10)
    05 FILLER PIC X(4)
    05 C-CODE PIC 9(3)
    01 SPARE REDEFINES BUFFER
    05 S-REF PIC X(6)
    SOURCE D-REF PIC 9(8)
    SOURCE D-ACCOUNT PIC 9(10)
    SOURCE C-REF PIC 9(13)
    SOURCE C-CODE PIC 9(4)
    """
  report = """
    FIELDS TO WIDEN (6)

    a.txt:1   BUFFER     X(20) -> X(25)  to keep in step
    a.txt:3   D-REF      9(6) -> 9(8)    for a.txt:11
    a.txt:4   D-ACCOUNT  9(8) -> 9(10)   for a.txt:12
    a.txt:6   C-REF      9(10) -> 9(13)  for a.txt:13
    a.txt:8   C-CODE     9(3) -> 9(4)    for a.txt:14
    a.txt:10  S-REF      X(6) -> X(8)    for a.txt:11

    After these changes:

    0 losses found.
    """
  expect_report("--widen a.txt", extract, 1, report)
}

test "rows and sources go by their lines, though a program is continued later" with scenarios {
  first = "PROGRAM P; 01 A PIC 9; PROGRAM Q; 01 B PIC 9; SOURCE B PIC 99; WRITE B TO F"
  with_tool(() => {
    expect widen_rows("{first}; PROGRAM P; 01 C PIC 9; SOURCE A PIC 99; READ F INTO A; MOVE A TO C")
      == ["-:2 P: A 9 -> 99 for -:5", "-:4 Q: B 9 -> 99 for -:5", "-:8 P: C 9 -> 99 for -:5"]
  })
}

test "a source without a PIC is named if it had the size already" with scenarios {
  with_tool(() => {
    expect widen_rows("01 R; 05 A PIC 999; 01 B PIC 9; SOURCE R; MOVE A TO B")
      == ["-:3 B 9 -> 9(3) for -:4"]
  })
}

test "a source without a PIC grows with a field that can't" with scenarios {
  fields = "01 A PIC 9(16) COMP; 01 B PIC 9(16) COMP; 01 C PIC 9(16)"
  with_tool(() => {
    expect widen_rows(
      "{fields}; WRITE A TO F; WRITE B TO F; SOURCE A PIC 9(19); SOURCE B; MOVE B TO C"
    ) == ["-:3 C 9(16) -> 9(19) to keep in step"]
  })
}

test "with nothing to widen, the output and the exit code are a plain run's" with scenarios {
  (lines, exit_code) = each(
    ("01 A PIC 99; 01 B PIC 9; SOURCE B; MOVE A TO B", 4),
    ("01 A PIC 9; SOURCE A PIC 9V9", 1),
    ("01 A PIC 9", 2),
    ("01 A PIC 9; SOURCE A PIC 99; MOVE A TO B", 2),
  )
  with_tool(() => {
    plain = run_on("--unchecked -", lines)
    expect plain.exit_code == exit_code
    expect run_on("--unchecked --widen -", lines) == plain
  })
}

test "a text that grows past its source's size is only in step" with scenarios {
  parts = "01 T PIC X(4); 01 P REDEFINES T; 05 A PIC 99; 05 B PIC 99; SOURCE A PIC 9(4)"
  with_tool(() => {
    expect widen_rows("{parts}; SOURCE T PIC X(7)")[0] == "-:1 T X(4) -> X(7) for -:6"
    expect widen_rows("{parts}; SOURCE T PIC X(6)")[0] == "-:1 T X(4) -> X(6) for -:6"
    expect widen_rows("{parts}; SOURCE T PIC X(5)")[0] == "-:1 T X(4) -> X(6) to keep in step"
  })
}

test "a text that makes room sets off no further change" with scenarios {
  parts = "01 T PIC X(4); 01 N REDEFINES T PIC 9(4); 01 P REDEFINES T; 05 A PIC 99"
  with_tool(() => {
    expect widen_rows("{parts}; 01 W PIC 9(4); SOURCE T; SOURCE A PIC 9(3); MOVE T TO W")
      == ["-:1 T X(4) -> X(5) to keep in step", "-:4 A 99 -> 9(3) for -:7"]
  })
}

test "a field adds its bytes at each place where it lines up" with scenarios {
  pair = "01 G; 05 A PIC 9; 01 PAIR; 05 L PIC XX; 05 R PIC XX; MOVE G TO L R; WRITE PAIR TO F"
  with_tool(() => {
    expect widen_rows("FILE F LENGTH 4; {pair}; SOURCE A PIC 9(4)")[0]
      == "-:1 FILE F 4 -> 10 to keep in step"
  })
}

test "a text or a file that would be too long stays as it is" with scenarios {
  lines = "FILE F LENGTH 999999998; 01 T PIC X(999999998); 01 A PIC 9; WRITE A TO F; READ F INTO T"
  with_tool(() => {
    expect widen_rows("{lines}; SOURCE A PIC 99") == [
      "-:1 FILE F 999999998 -> 999999999 to keep in step",
      "-:2 T X(999999998) -> X(999999999) to keep in step",
      "-:3 A 9 -> 99 for -:6",
    ]
    expect widen_rows("{lines}; SOURCE A PIC 9(3)") == ["-:3 A 9 -> 9(3) for -:6"]
    expect widen_rows("{lines}; SOURCE A PIC 9(3); SOURCE T PIC X(999999999)")
      == ["-:3 A 9 -> 9(3) for -:6"]
  })
}

test "a text that grows around a number is reported as misreading it" with scenarios {
  extract = """
    01 A PIC 9(10)
    01 T PIC X(10)
    01 O PIC 9(10)
    SOURCE A
    SOURCE T PIC X(12)
    MOVE A TO T
    MOVE T TO O
    """
  report = """
    FIELDS TO WIDEN (2)

    a.txt:2  T  X(10) -> X(12)  for a.txt:5
    a.txt:3  O  9(10) -> 9(12)  for a.txt:5

    After these changes:

    MISREAD VALUES (1)

    a.txt:7  MOVE T TO O
      Reads 9(10) as 100 times too large, because T is X(12), at bytes 1-12.
        a.txt:4  SOURCE A     9(10) in A
        a.txt:6  MOVE A TO T  9(10) in bytes 1-10 of T
        a.txt:7  MOVE T TO O  <- lost here

    1 loss found.
    """
  expect_report("--widen a.txt", extract, 1, report)
}
