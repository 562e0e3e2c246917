// What becomes of an edited picture's sign, whether it's separate, floating, a CR or a DB.
// machine.tests also compares floating signs with real printed numbers.
import server/scenarios { CommandResult }
import ./helpers { expect_report, harms_in_copy, run_on, with_tool }
import ./move { Move }
import ./move_helpers { field, full, group, holding, moved, pic }

test "a display number reads the digits beside a separate sign, and loses the sign" {
  (sign, digits) = (each("+", "-"), each("9(5)", "99999", "9(5)V", "9(3)V99", "V9(5)"))
  (value, start) = each((full("{sign}{digits}"), 1), (full("{digits}{sign}"), 0))
  expect moved(value, field("{each("", "S")}{digits}", start), field("S9(5)V9(5)"))
    == "reading sign 1, {pic(digits).notation()} at 0..10"
}

test "the digits beside a separate sign are traced without it" with scenarios {
  extract = """
    01 REC
    05 AMT PIC +9(5)
    05 PARTS REDEFINES AMT
    10 AMT-SIGN PIC X
    10 AMT-DIGITS PIC 9(5)
    01 W PIC 9(3)
    SOURCE AMT
    MOVE AMT-DIGITS TO W
    """
  report = """
    LEADING DIGITS (1)

    a.txt:8  MOVE AMT-DIGITS TO W
      Loses 2 leading digits of 9(5), because W is 9(3).
        a.txt:7  SOURCE AMT            S9(5) edited in AMT, bytes 1-6 of REC
        a.txt:8  MOVE AMT-DIGITS TO W  <- lost here

    SIGNS (1)

    a.txt:8  MOVE AMT-DIGITS TO W
      Loses the sign of S9(5) edited, because AMT-DIGITS is 9(5), at bytes 2-6.
        a.txt:7  SOURCE AMT            S9(5) edited in AMT, bytes 1-6 of REC
        a.txt:8  MOVE AMT-DIGITS TO W  <- lost here

    2 losses found.
    """
  expect_report("a.txt", extract, 1, report)
}

test "a text field reads the digits beside a separate sign too" with scenarios {
  extract = """
    01 E PIC +9(5)
    01 R
    05 SG PIC X
    05 D PIC X(5)
    01 O PIC 9(3)
    SOURCE E
    MOVE E TO R
    MOVE D TO O
    """
  report = """
    LEADING DIGITS (1)

    a.txt:8  MOVE D TO O
      Loses 2 leading digits of 9(5), because O is 9(3).
        a.txt:6  SOURCE E     S9(5) edited in E
        a.txt:7  MOVE E TO R  S9(5) edited in bytes 1-6 of R
        a.txt:8  MOVE D TO O  <- lost here

    SIGNS (1)

    a.txt:8  MOVE D TO O
      Loses the sign of S9(5) edited, because D is X(5), at bytes 2-6.
        a.txt:6  SOURCE E     S9(5) edited in E
        a.txt:7  MOVE E TO R  S9(5) edited in bytes 1-6 of R
        a.txt:8  MOVE D TO O  <- lost here

    2 losses found.
    """
  expect_report("a.txt", extract, 1, report)
}

test "those digits come through a text field unharmed if they fit" with scenarios {
  record = "01 E PIC +9(5); 01 R; 05 SG PIC X; 05 D PIC X(5); 01 O PIC 9(5)"
  with_tool(() => {
    expect run_on("-", "{record}; SOURCE E PIC 9(5); MOVE E TO R; MOVE D TO O")
      == CommandResult { stdout: "0 losses found.\n" }
  })
}

test "the digits beside a separate sign are cut and padded like a display number's" {
  wide = field("S9(9)")
  expect moved(full("+9(5)"), field(each("9(3)", "X(3)"), 3), wide)
    == "reading leading_digits 2, reading sign 1, 9(3) at 0..9"
  expect moved(full("9(5)-"), field("S9(3)"), wide)
    == "reading trailing_digits 2, reading sign 1, 9(3) at 0..9"
  expect moved(holding("+9(5)", "9(5)"), field("S9(7)", 1), wide) == "9(5)00 at 0..9"
}

test "the digits beside a separate sign can be misread too" {
  record = "01 R; 05 PIC X; 05 A PIC S9(5); MOVE A TO W"
  expect harms_in_copy("+9(3)V99", record) == ["sign 1", "misread 2"]
  expect harms_in_copy("+9(3)V99", "{record}; 01 B REDEFINES R PIC -9(3)V99; MOVE B TO W")
    == ["sign 1"]
}

test "a number whose separate sign is gone can be read by a longer field" {
  copy_front = Move { sender: group(0, 5), receiver: group(0, 5) }
  digits = copy_front.carry(full("9(5)-")).arrival else panic("the digits are left")
  expect moved(digits, field(each("S9(6)", "X(6)")), field("S9(6)")) == "9(5)0 at 0..6"
}

test "any other field garbles a number that has a separate sign" {
  wide = field("S9(9)")
  expect moved(full("+9(5)"), field(each("9(6)", "S9(6)", "9(3)", "X(6)", "X(3)")), wide)
    == "reading garbled 1"
  expect moved(full("9(5)-"), field(each("9(5)", "S9(5)", "X(5)"), 1), wide) == "reading garbled 1"
  expect moved(full("+9(5)"), field(each("Z(4)9", "9(9) COMP-3", "9(9) COMP"), 1), wide)
    == "reading garbled 1"
}

test "a display number garbles the digits of any other printed amount" {
  printed = each(
    "+Z(4)9",
    "+*9(4)",
    "++9(4)",
    "$9(5)",
    "+999.99",
    "+9(5)B",
    "9(5)CR",
    "9+999",
    "V+9(5)",
    "9(5)+V",
    "09(5)",
  )
  expect moved(full(printed), field("99", 2), field("S9(9)")) == "reading garbled 1"
}

test "a floating sign is lost where its minus can be, and nowhere else" with scenarios {
  extract = """
    01 AMT PIC -(9)9
    01 REC
    05 HEAD PIC X(5)
    05 GAP PIC X
    05 FLAG PIC X
    05 FILLER PIC X(3)
    SOURCE AMT PIC S9(3)
    MOVE AMT TO REC
    MOVE SPACES TO HEAD
    MOVE SPACE TO GAP
    MOVE SPACE TO FLAG
    """
  report = """
    SIGNS (1)

    a.txt:11  MOVE SPACE TO FLAG
      Loses the sign of S9(3) edited, because FLAG is stored over it, at byte 7.
        a.txt:7   SOURCE AMT PIC S9(3)  S9(3) edited in AMT
        a.txt:8   MOVE AMT TO REC       S9(3) edited in bytes 1-10 of REC
        a.txt:11  MOVE SPACE TO FLAG    <- lost here

    1 loss found.
    """
  expect_report("a.txt", extract, 1, report)
}

test "a floating sign is cut off only with a byte where its minus can be" with scenarios {
  extract = """
    01 AMT PIC -(9)9
    01 REC
    05 FILLER PIC X(6)
    05 LAST-4
    10 FILLER PIC X
    10 LAST-3 PIC X(3)
    01 OUT PIC X(10)
    SOURCE AMT PIC S9(3)
    MOVE AMT TO REC
    MOVE LAST-4 TO OUT
    MOVE LAST-3 TO OUT
    """
  report = """
    SIGNS (1)

    a.txt:11  MOVE LAST-3 TO OUT
      Loses the sign of S9(3) edited, because LAST-3 is X(3), at bytes 8-10.
        a.txt:8   SOURCE AMT PIC S9(3)  S9(3) edited in AMT
        a.txt:9   MOVE AMT TO REC       S9(3) edited in bytes 1-10 of REC
        a.txt:11  MOVE LAST-3 TO OUT    <- lost here

    1 loss found.
    """
  expect_report("a.txt", extract, 1, report)
}

// Reads a full value through another picture that has its five digits in the same bytes.
fn expect_sign(printed: Str, reader: Str, is_kept: Bool) {
  expect moved(full(printed), field(reader), field("S9(5)"))
    == if is_kept { "S9(5) at 0..5" } else { "reading sign 1, 9(5) at 0..5" }
}

test "a minus, a CR and a DB are each only read as themselves" {
  signs: [(Str, Str); 4] = [("B-", "minus"), ("B+", "minus"), ("CR", "credit"), ("DB", "debit")]
  (ours, theirs) = (signs[each(0..4)], signs[each(0..4)])
  expect_sign("9(5){ours.0}", "{each("9(5)", "Z(4)9")}{theirs.0}", ours.1 == theirs.1)
}

test "a fixed sign can't read a floating one, but a floating one reads either" {
  floating = each("-(5)9", "+(5)9", "-(6)", "--9(4)")
  fixed = each("-9(5)", "+9(5)", "-Z(4)9")
  expect_sign(floating, fixed, false)
  expect_sign(floating, "+(6)", true)
  expect_sign(fixed, floating, true)
  expect_sign(fixed, each("+9(5)", "+*(5)"), true)
}

test "a sign is lost if it's read as another kind of sign" with scenarios {
  extract = """
    01 AMT PIC -(7)9
    01 REC
    05 IN-AMT PIC +9(7)
    01 FEE PIC 9(5)B-
    01 ROW
    05 IN-FEE PIC 9(5)CR
    01 OUT PIC S9(7)
    SOURCE AMT
    SOURCE FEE
    MOVE AMT TO REC
    MOVE IN-AMT TO OUT
    MOVE FEE TO ROW
    MOVE IN-FEE TO OUT
    MOVE AMT TO OUT
    MOVE FEE TO OUT
    """
  report = """
    SIGNS (2)

    a.txt:11  MOVE IN-AMT TO OUT
      Loses the sign of S9(7) edited, because IN-AMT is +9(7), at bytes 1-8.
        a.txt:8   SOURCE AMT          S9(7) edited in AMT
        a.txt:10  MOVE AMT TO REC     S9(7) edited in IN-AMT, bytes 1-8 of REC
        a.txt:11  MOVE IN-AMT TO OUT  <- lost here

    a.txt:13  MOVE IN-FEE TO OUT
      Loses the sign of S9(5) edited, because IN-FEE is 9(5)CR, at bytes 1-7.
        a.txt:9   SOURCE FEE          S9(5) edited in FEE
        a.txt:12  MOVE FEE TO ROW     S9(5) edited in IN-FEE, bytes 1-7 of ROW
        a.txt:13  MOVE IN-FEE TO OUT  <- lost here

    2 losses found.
    """
  expect_report("a.txt", extract, 1, report)
}

test "neither a CR's first letter nor a shorter floating sign loses the sign" with scenarios {
  extract = """
    01 FEE PIC 9(5)CR
    01 ROW
    05 FILLER PIC X(5)
    05 FIRST-LETTER PIC X
    05 FILLER PIC X
    01 FLOATING PIC -(7)9
    01 FIXED PIC +9(7)
    01 REC
    05 IN-AMT PIC --9(6)
    01 OUT PIC S9(7)
    SOURCE FEE
    SOURCE FLOATING
    SOURCE FIXED
    MOVE FEE TO ROW
    MOVE SPACE TO FIRST-LETTER
    MOVE FLOATING TO REC
    MOVE FIXED TO REC
    MOVE IN-AMT TO OUT
    """
  expect_report("--unchecked a.txt", extract, 0, "0 losses found.")
}
