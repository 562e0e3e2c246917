// A number that's read with all of its digits, but in other places.
import server/scenarios
import ./helpers { expect_report, explanations, harms, harms_in_copy, with_tool }

test "a number that's read with its point elsewhere is misread" with scenarios {
  extract = """
    PROGRAM NEW
    01 OUT-REC
    05 AMT PIC S9(7)V9(4) COMP-3
    05 RATE PIC 9(3)V99
    SOURCE OUT-REC
    WRITE OUT-REC TO F
    PROGRAM OLD
    01 IN-REC
    05 IN-AMT PIC S9(9)V99 COMP-3
    05 IN-RATE PIC 9V9(4)
    01 W PIC S9(11)V9(4)
    READ F INTO IN-REC
    MOVE IN-AMT TO W
    MOVE IN-RATE TO W
    """
  report = """
    MISREAD VALUES (2)

    a.txt:13  OLD: MOVE IN-AMT TO W
      Reads S9(7)V9(4) COMP-3 as 100 times too large, because IN-AMT is S9(9)V99 COMP-3, at bytes 1-6.
        a.txt:5   NEW: SOURCE OUT-REC      S9(7)V9(4) COMP-3 in AMT, bytes 1-6 of OUT-REC
        a.txt:6   NEW: WRITE OUT-REC TO F  S9(7)V9(4) COMP-3 in bytes 1-6 of F
        a.txt:12  OLD: READ F INTO IN-REC  S9(7)V9(4) COMP-3 in IN-AMT, bytes 1-6 of IN-REC
        a.txt:13  OLD: MOVE IN-AMT TO W    <- lost here

    a.txt:14  OLD: MOVE IN-RATE TO W
      Reads 9(3)V99 as 100 times too small, because IN-RATE is 9V9(4), at bytes 7-11.
        a.txt:5   NEW: SOURCE OUT-REC      9(3)V99 in RATE, bytes 7-11 of OUT-REC
        a.txt:6   NEW: WRITE OUT-REC TO F  9(3)V99 in bytes 7-11 of F
        a.txt:12  OLD: READ F INTO IN-REC  9(3)V99 in IN-RATE, bytes 7-11 of IN-REC
        a.txt:14  OLD: MOVE IN-RATE TO W   <- lost here

    2 losses found.
    """
  expect_report("a.txt", extract, 1, report)
}

test "a number that's read with its filler is misread, and traced in its new places"
    with scenarios {
  extract = """
    01 OLD-REC
    05 REF PIC 9(10)
    05 FILLER PIC X(2)
    01 NEW-REC
    05 NEW-REF PIC 9(12)
    01 W PIC 9(10)
    SOURCE REF
    MOVE OLD-REC TO NEW-REC
    MOVE NEW-REF TO W
    """
  report = """
    LEADING DIGITS (1)

    a.txt:9  MOVE NEW-REF TO W
      Loses 2 leading digits of 9(10)00, because W is 9(10).
        a.txt:7  SOURCE REF               9(10) in REF, bytes 1-10 of OLD-REC
        a.txt:8  MOVE OLD-REC TO NEW-REC  9(10) in bytes 1-10 of NEW-REC
        a.txt:9  MOVE NEW-REF TO W        <- lost here

    MISREAD VALUES (1)

    a.txt:9  MOVE NEW-REF TO W
      Reads 9(10) as 100 times too large, because NEW-REF is 9(12), at bytes 1-12.
        a.txt:7  SOURCE REF               9(10) in REF, bytes 1-10 of OLD-REC
        a.txt:8  MOVE OLD-REC TO NEW-REC  9(10) in bytes 1-10 of NEW-REC
        a.txt:9  MOVE NEW-REF TO W        <- lost here

    2 losses found.
    """
  expect_report("a.txt", extract, 1, report)
}

test "cents may overlay an amount, and a text is never misread" with scenarios {
  extract = """
    01 REC
    05 AMT PIC 9(7)V99
    05 CENTS REDEFINES AMT PIC 9(9)
    05 AMT-X PIC X(9)
    05 AMT-N REDEFINES AMT-X PIC 9(7)V99
    01 W PIC 9(9)V99
    SOURCE REC
    MOVE CENTS TO W
    MOVE AMT-N TO W
    """
  expect_report("a.txt", extract, 0, "0 losses found.")
}

test "a number that's moved out of a text can be misread" with scenarios {
  extract = """
    01 AMT PIC 9(7)V99
    01 REF PIC 9(9)
    01 CODE PIC X(4)
    01 T PIC X(9)
    01 U PIC X(9)
    01 KEPT PIC X(12)
    01 O PIC 9(9)V99
    SOURCE AMT
    SOURCE REF
    SOURCE CODE
    MOVE AMT TO T
    MOVE T TO O
    MOVE T TO KEPT
    MOVE REF TO U
    MOVE CODE TO U
    MOVE U TO O
    """
  report = """
    MISREAD VALUES (1)

    a.txt:12  MOVE T TO O
      Reads 9(7)V99 as 100 times too large, because T is X(9), at bytes 1-9.
        a.txt:8   SOURCE AMT     9(7)V99 in AMT
        a.txt:11  MOVE AMT TO T  9(7)V99 in T
        a.txt:12  MOVE T TO O    <- lost here

    1 loss found.
    """
  expect_report("a.txt", extract, 1, report)
}

test "a factor is written out, however large it is" with scenarios {
  with_tool(() => {
    expect explanations("01 A PIC 9(25); 01 R; 05 B PIC V9(25); SOURCE A; MOVE A TO R; MOVE B TO B")
      == [
        "Reads 9(25) as 10000000000000000000000000 times too small, because B is V9(25), at bytes 1-25.",
      ]
  })
}

test "a number is misread in any usage, whether it goes to a number or a text" {
  (source, reader) = each(
    ("9(3)V99", "9(5)"),
    ("9(3)V99 COMP-3", "9(5) COMP-3"),
    ("9(3)V99 COMP", "9(5) COMP"),
    ("ZZ9V99", "Z(4)9"),
  )
  expect harms_in_copy(source, "01 R; 05 A PIC {reader}; MOVE A TO W") == ["misread 2"]
  expect harms_in_copy("9(3)V99", "01 R; 05 A PIC 9(5); 01 T PIC X(5); MOVE A TO T")
    == ["misread 2"]
}

test "a read that loses digits or garbles isn't misread too, but one that loses the sign is" {
  expect harms_in_copy("9(3)V99", "01 R; 05 A PIC 9(4); 05 PIC X; MOVE A TO W")
    == ["decimal_places 1"]
  expect harms_in_copy("9(3)V99", "01 R; 05 A PIC 9(9) COMP-3; MOVE A TO W") == ["garbled 1"]
  expect harms_in_copy("S9(3)V99", "01 R; 05 A PIC 9(5); MOVE A TO W") == ["sign 1", "misread 2"]
}

test "a text field misreads a number just as an unsigned whole number would" {
  to = "01 O PIC {each("9(9)V99", "9(9)V99 COMP-3", "Z(9).99")}; MOVE A TO O"
  (source, overlay, expected) = each(
    ("9(5)", "X(5)", ""),
    ("9(3)", "X(5)", "misread 2"),
    ("9(3)V99", "X(5)", "misread 2"),
    ("S9(3)V99", "X(5)", "sign 1, misread 2"),
    ("9(4)V99", "X(6)", "decimal_places 1"),
    ("9(3)V99 COMP-3", "X(5)", "garbled 1"),
    ("X(3)", "X(5)", ""),
    ("9(3)", "9(3)", ""),
    ("9(3)", "X(3)", "misread 2"),
  )
  layout = "01 R; 05 A PIC {each("X(5)", "9(5)")}; 05 B REDEFINES A PIC {overlay}; WRITE B TO F"
  expect harms_in_copy(source, "{layout}; {to}").join(", ") == expected
}

test "a text and a copy of bytes misread nothing" {
  expect harms_in_copy("X(5)", "01 R; 05 A PIC 9(3)V99; MOVE A TO W") == []
  expect harms_in_copy("9(3)V99", "01 R; 05 A PIC X(5); 01 T PIC X(9); MOVE A TO T") == []
  expect harms_in_copy("9(3)V99", "01 R; 05 A PIC 9(5); 01 G; 05 PIC X(5); MOVE A TO G") == []
  expect harms_in_copy("ZZ9V99", "01 R; 05 A PIC Z(4)9; 01 T PIC X(5); MOVE A TO T") == []
}

test "of two numbers that are misread at one byte, the one that's further out is reported" {
  extract = "01 A; 05 N PIC 9(6); 01 B REDEFINES A; 05 PIC X; 05 TAIL PIC X(5); SOURCE N PIC 99;"
    + "01 R; 05 F PIC 9(8); 01 W PIC 9(8); MOVE F TO W"
  expect harms([extract, each("MOVE A TO R; MOVE TAIL TO R", "MOVE TAIL TO R; MOVE A TO R")])
    == ["misread 3"]
}
