// These tests run the real main on moves that clear a field, on a simulated machine.
import server/scenarios { CommandResult }
import ./helpers { expect_report, refusal, run_on, with_tool }

fn expect_refusal(lines: Str, message: Str) {
  with_tool(() => { expect run_on("--unchecked -", lines) == refusal(message) })
}

const words: List<Text> = [
  "ZERO", "ZEROS", "ZEROES", "SPACE", "SPACES", "LOW-VALUE", "LOW-VALUES", "HIGH-VALUE",
  "HIGH-VALUES",
]

test "a constant fits any receiver" with scenarios {
  extract = """
    01 REC.
       05 NAME PIC X(20).
       05 FLAG PIC X.
       05 TOTAL PIC S9(9)V99 COMP-3.
       05 COUNTER PIC 9(4) COMP.
       05 RATE PIC V99.
       05 SHOWN PIC ZZ9.99-.
    01 AMOUNT PIC S9(7)V99.
    SOURCE AMOUNT
    MOVE 0 TO RATE
    MOVE ZERO TO TOTAL COUNTER OF REC SHOWN
    move zeros to rate.
    MOVE ZEROES TO NAME
    MOVE SPACE TO FLAG
    MOVE SPACES TO REC
    MOVE LOW-VALUE TO FLAG
    MOVE LOW-VALUES TO REC
    MOVE HIGH-VALUE TO FLAG
    MOVE HIGH-VALUES TO NAME COUNTER
    MOVE AMOUNT TO TOTAL
    """
  expect_report("--unchecked a.txt", extract, 0, "0 losses found.")
}

test "a value that reaches a cleared field is still followed" with scenarios {
  extract = """
    PROGRAM POSTING
    01 AMOUNT PIC 9(9).
    01 TOTAL PIC 9(9).
    01 SHOWN PIC 9(7).
    SOURCE AMOUNT
    MOVE AMOUNT TO TOTAL
    MOVE ZERO TO TOTAL SHOWN
    MOVE TOTAL TO SHOWN
    """
  report = """
    LEADING DIGITS (1)

    a.txt:8  POSTING: MOVE TOTAL TO SHOWN
      Loses 2 leading digits of 9(9), because SHOWN is 9(7).
        a.txt:5  POSTING: SOURCE AMOUNT         9(9) in AMOUNT
        a.txt:6  POSTING: MOVE AMOUNT TO TOTAL  9(9) in TOTAL
        a.txt:8  POSTING: MOVE TOTAL TO SHOWN   <- lost here

    1 loss found.
    """
  expect_report("a.txt", extract, 1, report)
}

test "clearing a record garbles nothing further on" with scenarios {
  extract = """
    PROGRAM INTAKE
    01 PAYMENT.
       05 AMOUNT PIC S9(7)V99 COMP-3.
       05 FILLER PIC X(5).
    MOVE SPACES TO PAYMENT
    SOURCE AMOUNT PIC S9(5)V99
    WRITE PAYMENT TO PAYMENTS
    PROGRAM POSTING
    01 IN-REC.
       05 IN-AMOUNT PIC S9(7)V99 COMP-3.
       05 FILLER PIC X(5).
    01 SHOWN PIC S9(5)V99.
    MOVE HIGH-VALUES TO IN-REC
    READ PAYMENTS INTO IN-REC
    MOVE IN-AMOUNT TO SHOWN
    """
  expect_report("a.txt", extract, 0, "0 losses found.")
}

test "with --widen, a constant lines nothing up" with scenarios {
  extract = """
    01 NEW-REC.
       05 NEW-REF PIC 9(10).
    01 OLD-REC.
       05 OLD-REF PIC 9(10).
    MOVE ZEROS TO NEW-REC OLD-REC
    SOURCE NEW-REF PIC 9(12)
    """
  report = """
    FIELDS TO WIDEN (1)

    a.txt:2  NEW-REF  9(10) -> 9(12)  for a.txt:6

    After these changes:

    0 losses found.
    """
  expect_report("--widen a.txt", extract, 1, report)
}

test "a constant's name means a field only in the program that has it" with scenarios {
  extract = """
    PROGRAM ONE
    01 SPACES PIC 9(4).
    01 GAP PIC 99.
    SOURCE SPACES
    MOVE SPACES TO GAP
    PROGRAM TWO
    01 GAP PIC X.
    MOVE SPACES TO GAP
    """
  report = """
    LEADING DIGITS (1)

    a.txt:5  ONE: MOVE SPACES TO GAP
      Loses 2 leading digits of 9(4), because GAP is 99.
        a.txt:4  ONE: SOURCE SPACES       9(4) in SPACES
        a.txt:5  ONE: MOVE SPACES TO GAP  <- lost here

    1 loss found.
    """
  expect_report("a.txt", extract, 1, report)
}

test "a field or a group with a constant's name is like any other, wherever it's declared"
    with scenarios {
  word = words[each(0..words.size)]
  layout =
    each("01 R; 05 # PIC 99", "01 R; 05 #; 10 PIC 99", "01 R PIC 99; 01 # REDEFINES R PIC 99")
  lines = "SOURCE R PIC 99; MOVE # TO GAP; MOVE 0 TO #; 01 GAP PIC 9; {layout}"
  plain_name = "Q".repeat(word.size)
  with_tool(() => {
    report =
      run_on("--unchecked -", lines.replace("#", plain_name)).stdout.replace(plain_name, word)
    expect run_on("--unchecked -", lines.replace("#", word))
      == CommandResult { exit_code: 1, stdout: report }
  })
}

test "two fields with a constant's name don't make it a constant" with scenarios {
  expect_refusal(
    "01 A; 05 ZERO PIC 9; 01 B; 05 ZERO PIC 9; SOURCE A; MOVE ZERO TO B",
    "-:6: ZERO could be any of 2 fields, so add OF and its group's name",
  )
}

test "each receiver of a constant has to be a field" with scenarios {
  expect_refusal(
    "01 TOTAL PIC 9(9).; SOURCE TOTAL; MOVE ZERO TO TOTAL TOTLA",
    "-:3: TOTLA isn't a field of this program",
  )
}

test "any other number, and quoted text, is refused" with scenarios {
  literal = each("100", "00", "+0", "-0", "0.0", "0.", "'0'", `"A"`)
  expect_refusal(
    "01 TOTAL PIC 9(9).; SOURCE TOTAL; MOVE ZERO TO TOTAL; MOVE {literal} TO TOTAL",
    "-:4: expected a name, but found {literal}",
  )
}

test "a constant can only be a move's sender" with scenarios {
  (line, message) = each(
    ("MOVE A TO ZERO", "ZERO isn't a field of this program"),
    ("MOVE ZERO TO A SPACES", "SPACES isn't a field of this program"),
    ("MOVE A TO 0", "expected a name, but found 0"),
    ("MOVE ZERO OF A TO A", "ZERO OF A isn't a field of this program"),
    ("MOVE 0 OF A TO A", "expected TO, but found OF"),
    ("MOVE ALL SPACES TO A", "expected TO, but found SPACES"),
    ("SOURCE ZERO PIC 9", "ZERO isn't a field of this program"),
    ("WRITE SPACES TO F", "SPACES isn't a field of this program"),
    ("READ F INTO SPACES", "SPACES isn't a field of this program"),
    ("01 B PIC 9 VALUE ZERO", "expected the end of the line, but found VALUE"),
    (
      "INITIALIZE A",
      "expected a level number, PROGRAM, FILE, SOURCE, MOVE, WRITE or READ, but found INITIALIZE",
    ),
  )
  expect_refusal("01 A PIC 9; SOURCE A; {line}", "-:3: {message}")
}

test "a constant isn't a source" with scenarios {
  expect_refusal(
    "01 TOTAL PIC 9(9).; MOVE ZERO TO TOTAL",
    "there's no SOURCE line, so there's nothing to trace",
  )
}

test "clearing a field hides neither a forgotten source nor a file that nothing writes"
    with scenarios {
  extract = """
    01 TOTAL PIC 9(9)
    01 SHOWN PIC 9(7)
    01 IN-REC PIC X(80)
    SOURCE SHOWN
    MOVE ZERO TO TOTAL IN-REC
    MOVE TOTAL TO SHOWN
    READ ZERO INTO IN-REC
    """
  report = """
    NOT CHECKED (2)

    a.txt:6  MOVE TOTAL TO SHOWN    narrows, but no source reaches it
    a.txt:7  READ ZERO INTO IN-REC  nothing writes the file, and the record has no source

    0 losses found. 2 moves not checked, for lack of a source (see --unchecked).
    """
  expect_report("--unchecked a.txt", extract, 4, report)
}
