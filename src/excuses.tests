// Which fields excuse reading a number's padding, misreading it or storing over it. One in an
// overlay that's unused, or only cleared, never does. model.tests tries that on random systems too.
import server/scenarios
import ./helpers { expect_report, found, harms, harms_in_copy }
import ./storing_over { updated }

test "an overlay on a number's padding doesn't send the number" {
  record = "01 N PIC 9(12); 01 R REDEFINES N; 05 HIGH PIC 9(4); 05 LOW PIC 9(8); 01 W PIC 9(8)"
  expect found([record, "SOURCE N PIC 9(8); MOVE HIGH TO W; MOVE LOW TO W"]) == []
}

test "no part of a binary number is taken for padding" {
  record = "01 N PIC S9(9) COMP; 01 HIGH REDEFINES N PIC S9(4) COMP; 01 W PIC S9(9)"
  expect found([record, "SOURCE N PIC S9; MOVE HIGH TO W"])
    == ["garbled 1: SOURCE N PIC S9, MOVE HIGH TO W"]
}

// A small number in a widened field, of which the old field REF gets only the padding.
const widened = "PROGRAM NEW; 01 REF PIC 9(12); SOURCE REF PIC 99; WRITE REF TO F;"
  + "PROGRAM OLD; 01 W PIC 9(12); 01 LOG PIC X(12); READ F INTO R; MOVE REF TO W;"

const old_fields = "05 REF PIC 9(10); 05 FILLER PIC XX"

test "padding is harmless where the program has a field for the whole number" {
  layout = each(
    "01 N PIC 9(12); 01 R REDEFINES N; {old_fields}",
    "01 N PIC S9(10)V99; 01 R REDEFINES N; {old_fields}",
    "01 R; {old_fields}; 01 N REDEFINES R PIC 9(12); MOVE N TO W",
    "01 R PIC X(12); 01 S REDEFINES R; 03 N PIC 9(12); 03 PARTS REDEFINES N; {old_fields}",
  )
  expect found([widened + layout]) == []
}

test "a buffer or an unused overlay doesn't hide that an old field gets only padding" {
  layout = each(
    "01 R; {old_fields}; 01 BUF REDEFINES R PIC X(12)",
    "01 R; {old_fields}; 01 BUF REDEFINES R PIC X(12); MOVE BUF TO LOG",
    "01 R; {old_fields}; 01 BUF REDEFINES R PIC 9(12)",
    "01 R; {old_fields}; 01 BUF REDEFINES R; 05 N PIC 9(12)",
    "01 BUF PIC X(12); 01 R REDEFINES BUF; {old_fields}",
    "01 BUF PIC 9(23) COMP-3; 01 R REDEFINES BUF; {old_fields}",
  )
  expect found([widened + layout])
    == ["leading_digits 2: SOURCE REF PIC 99, WRITE REF TO F, READ F INTO R, MOVE REF TO W"]
}

test "only a field that's in use, and reads a number rightly, excuses misreading it" {
  stale = "01 R; 05 A PIC 9(5); 05 PIC X; MOVE A TO W; 01 OTHER REDEFINES R; 05 B PIC"
  used = "01 G; 05 PIC X(9); MOVE OTHER TO G"
  expect harms_in_copy("9(3)V99", "{stale} {each("9(3)V99", "S9(3)V99")}; {used}") == []
  expect harms_in_copy("9(3)V99", "{stale} 9(3)V99") == ["misread 2"]

  wrong = each("9(4)V9", "X(5)", "9(3)V999", "9(7)V99 COMP-3")
  expect harms_in_copy("9(3)V99", "{stale} {wrong}; {used}") == ["misread 2"]
}

test "clearing an overlay doesn't hide a misreading" with scenarios {
  extract = """
    01 W PIC S9(7)V9(4)
    01 OLD
    05 A PIC S9(9)V99
    01 NEW REDEFINES OLD
    05 B PIC S9(7)V9(4)
    01 O PIC S9(9)V99
    SOURCE W
    MOVE W TO OLD
    MOVE A TO O
    MOVE SPACES TO NEW
    """
  report = """
    MISREAD VALUES (1)

    a.txt:9  MOVE A TO O
      Reads S9(7)V9(4) as 100 times too large, because A is S9(9)V99, at bytes 1-11.
        a.txt:7  SOURCE W       S9(7)V9(4) in W
        a.txt:8  MOVE W TO OLD  S9(7)V9(4) in A, bytes 1-11 of OLD
        a.txt:9  MOVE A TO O    <- lost here

    1 loss found.
    """
  expect_report("a.txt", extract, 1, report)
}

test "an overlay excuses nothing until more than a constant's move names it" {
  (extract, loss) = each(
    ("{widened} 01 R; {old_fields}", "leading_digits 2"),
    (
      "{widened} 01 R; 05 REF PIC 9(10)V99; 01 FINE PIC 9(12)V99".replace("TO W", "TO FINE"),
      "misread 2",
    ),
    ("{updated} 01 R; 05 REF PIC 9(10); 05 STATE PIC XX", "trailing_digits 2"),
  )
  overlaid = "{extract}; 01 V REDEFINES R; 05 N PIC 9(12); 05 SPARE PIC X"
  clearing = "MOVE {each("ZERO", "0")} TO {each("V", "N", "SPARE")}"
  expect harms(["{overlaid}; {clearing}"]) == [loss]

  use = each("WRITE SPARE TO H", "SOURCE SPARE", "01 SPACE PIC X; MOVE SPACE TO SPARE")
  expect harms(["{overlaid}; {each("{clearing}; {use}", "{use}; {clearing}")}"]) == []
}

test "using an overlay doesn't let one that's only cleared inside it excuse anything" {
  layout = "01 R; 05 REF PIC 9(10); 05 STATE PIC XX;"
    + "01 V REDEFINES R; 05 BUF PIC X(13); 05 N REDEFINES BUF PIC 9(12)"
  expect harms(["{updated} {layout}; WRITE V TO H; MOVE ZERO TO N"]) == ["trailing_digits 2"]
}

test "an overlay that's only cleared doesn't excuse clearing part of its own field" with scenarios {
  extract = """
    01 REF PIC 9(12)
    01 OLD
    05 FILLER PIC X(12)
    01 NEW REDEFINES OLD
    05 N PIC 9(12)
    05 PARTS REDEFINES N
    10 FILLER PIC X(10)
    10 TAIL PIC XX
    SOURCE REF
    MOVE REF TO OLD
    MOVE SPACES TO TAIL
    """
  report = """
    TRAILING DIGITS (1)

    a.txt:11  MOVE SPACES TO TAIL
      Loses 2 trailing digits of 9(12), because TAIL is stored over it, at bytes 11-12.
        a.txt:9   SOURCE REF           9(12) in REF
        a.txt:10  MOVE REF TO OLD      9(12) in N, bytes 1-12 of OLD
        a.txt:11  MOVE SPACES TO TAIL  <- lost here

    1 loss found.
    """
  expect_report("a.txt", extract, 1, report)
}
