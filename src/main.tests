// These tests run the real main on a simulated machine.
import server/scenarios { CommandResult, run_command, start_command }
import ./helpers { expect_report, explanations, refusal, run_on, with_tool }

const intake: [u8] = embed "../example/intake.txt"
const posting: [u8] = embed "../example/posting.txt"
const example_report: [u8] = embed "../example/report.txt"
const payments: [u8] = embed "../example/payments.txt"
const planned: [u8] = embed "../example/planned.txt"
const readme: [u8] = embed "../README.md"

fn with_example(scene: fn()) {
  with_tool(() => {
    scenarios.write_file("intake.txt", intake)
    scenarios.write_file("posting.txt", posting)
    scene()
  })
}

test "the example gives its report, and exits with 1" with scenarios {
  with_example(() => {
    expect run_command("intake.txt posting.txt")
      == CommandResult { exit_code: 1, stdout: example_report.utf8_lossy() }
  })
}

test "README.md shows each example's input and output as they are" with scenarios {
  (options, name, extract) =
    each(("", "payments.txt", payments), ("--widen ", "planned.txt", planned))
  with_tool(() => {
    scenarios.write_file(name, extract)
    run = run_command("{options}{name}")
    expect run.exit_code == 1
    expect readme.contains("truncations {options}{name}")
    expect readme.contains(concat(["```\n", extract, "```\n"]))
    expect readme.contains("```\n{run.stdout}```\n")
  })
}

test "with no losses, it exits with 0" with scenarios {
  with_example(() => {
    expect run_command("intake.txt") == CommandResult { stdout: "0 losses found.\n" }
  })
}

test "each kind of loss says what's lost, and why" with scenarios {
  with_tool(() => {
    expect explanations("01 A PIC S99V9 COMP; 01 B PIC 9; SOURCE A; MOVE A TO B") == [
      "Loses 1 leading digit of S99V9 COMP, because B is 9.",
      "Loses 1 decimal place of S99V9 COMP, because B is 9.",
      "Loses the sign of S99V9 COMP, because B is 9.",
    ]
    expect explanations("01 A PIC X(12); SOURCE A; WRITE A TO F; FILE F LENGTH 10")
      == ["Loses 2 trailing characters of X(12), because F is 10 bytes long."]
    expect explanations("01 A PIC 9(5) COMP-3; 01 B REDEFINES A PIC 9; SOURCE A; MOVE B TO A")
      == ["Garbles 9(5) COMP-3, because B is 9, at byte 1."]
  })
}

test "each kind of loss has its own section, and exits with 1 by itself" with scenarios {
  (receiver, heading) = each(
    ("B PIC S9V9; MOVE A TO B", "LEADING DIGITS"),
    ("B PIC S99; MOVE A TO B", "DECIMAL PLACES"),
    ("B PIC X; 01 T PIC XX; SOURCE T; MOVE T TO B", "TRAILING DIGITS"),
    ("B PIC 99V9; MOVE A TO B", "SIGNS"),
    ("B REDEFINES A PIC 9 COMP; MOVE B TO A", "GARBLED VALUES"),
    ("B PIC S999; 01 R; 05 E PIC S999; MOVE A TO R; MOVE E TO B", "MISREAD VALUES"),
  )
  with_tool(() => {
    run = run_on("-", "01 A PIC S99V9; SOURCE A; 01 {receiver}")
    expect run.exit_code == 1
    expect run.stdout.starts_with("{heading} (1)\n")
    expect run.stdout.ends_with("\n1 loss found.\n")
  })
}

test "a signed overlay of a text source may be negative" with scenarios {
  extract = """
    01 REC
    05 AMT-X PIC X(7)
    05 AMT REDEFINES AMT-X PIC S9(5)V99
    01 W PIC 9(5)V99
    SOURCE REC
    MOVE AMT TO W
    """
  report = """
    SIGNS (1)

    a.txt:6  MOVE AMT TO W
      Loses the sign of S9(5)V99, because W is 9(5)V99.
        a.txt:5  SOURCE REC     X(7) in AMT-X, bytes 1-7 of REC
        a.txt:6  MOVE AMT TO W  <- lost here

    1 loss found.
    """
  expect_report("a.txt", extract, 1, report)
}

test "a printed amount is described by its digits" with scenarios {
  with_tool(() => {
    expect explanations("01 A PIC ZZ9.9; 01 B PIC Z9.9; SOURCE A; MOVE A TO B")
      == ["Loses 1 leading digit of 9(3)V9 edited, because B is Z9.9."]
  })
}

test "a field's shortfall is given if it's more than the digits that are lost" with scenarios {
  record = "01 R; 05 HIGH PIC 9(4); 05 LOW PIC 9(8); SOURCE R; MOVE N TO W; 01 N REDEFINES R PIC"
  with_tool(() => {
    expect explanations("{record} 9(12); 01 W PIC 999")
      == ["Loses 4 leading digits of 9(4)0(8), because W is 9(3). It needs 9 more whole digits."]
    expect explanations("{record} V9(12); 01 W PIC V9")
      == ["Loses 8 decimal places of V0(4)9(8), because W is V9. It needs 11 more decimal places."]
    expect explanations("{record} 9(12); 01 W PIC 9(11)")
      == ["Loses 1 leading digit of 9(4)0(8), because W is 9(11)."]
    expect explanations("{record} {each("9(12); 01 W PIC 9(12)", "V9(12); 01 W PIC V9(12)")}") == []
  })
}

test "a key that's made of two fields is reported by its top one, with its shortfall"
    with scenarios {
  extract = """
    01 KEY-PARTS
    05 BRANCH PIC 9(4)
    05 SERIAL PIC 9(8)
    01 WHOLE REDEFINES KEY-PARTS PIC 9(12)
    01 OUT PIC 9(6)
    SOURCE KEY-PARTS
    MOVE WHOLE TO OUT
    """
  report = """
    LEADING DIGITS (1)

    a.txt:7  MOVE WHOLE TO OUT
      Loses 4 leading digits of 9(4)0(8), because OUT is 9(6). It needs 6 more whole digits.
        a.txt:6  SOURCE KEY-PARTS   9(4) in BRANCH, bytes 1-4 of KEY-PARTS
        a.txt:7  MOVE WHOLE TO OUT  <- lost here

    1 loss found.
    """
  expect_report("a.txt", extract, 1, report)
}

test "with no losses but a move that isn't checked, it exits with 4" with scenarios {
  extract = """
    01 REF PIC 9(12)
    01 OLD-REF PIC 9(10)
    01 BRANCH PIC 9(4)
    SOURCE BRANCH
    MOVE REF TO OLD-REF
    """
  expect_report(
    "a.txt",
    extract,
    4,
    "0 losses found. 1 move not checked, for lack of a source (see --unchecked).",
  )
}

test "a loss exits with 1, though another move isn't checked" with scenarios {
  with_tool(() => {
    run = run_on("-", "01 A PIC 99; 01 B PIC 9; SOURCE B PIC 99; MOVE A TO B")
    expect run.exit_code == 1
    expect run.stdout.contains("1 loss found. 1 move not checked")
  })
}

test "input that can't be checked exits with 2, and gives no report" with scenarios {
  with_example(() => {
    expect run_command("intake.txt x") == refusal("x: no such file or folder")
    expect run_command("posting.txt")
      == refusal("there's no SOURCE line, so there's nothing to trace")
    expect run_on("-", "01 A PIC 9; SOURCE A; MOVE A TO B")
      == refusal("-:3: B isn't a field of this program")
    expect run_command("").exit_code == 2
  })
}

test "two inputs can't give one file different lengths" with scenarios {
  with_tool(() => {
    scenarios.write_file(
      "a.txt",
      "FILE LEDGER LENGTH 80\n01 REF PIC 9(12)\nSOURCE REF\nWRITE REF TO LEDGER\n",
    )
    scenarios.write_file("b.txt", "FILE LEDGER LENGTH 82\n")
    expect run_command("a.txt b.txt") == refusal("b.txt:1: LEDGER has the length 80 at a.txt:1")
  })
}

test "a comment needn't be UTF-8, and lines may end with CR LF" with scenarios {
  with_tool(() => {
    scenarios.write_file("old", concat(["* ", [0xA3], "\r\n01 A PIC 9.\r\nSOURCE A\r\n"]))
    expect run_command("old") == CommandResult { stdout: "0 losses found.\n" }
  })
}

test "standard input may be in lower case, with comments and qualified names" with scenarios {
  extract = """
    * The amount has been packed.
    01 new.
       05 amt pic s9(5) comp-3.
    01 old.
       05 amt pic s9(3).
    01 out pic s9(9).
    source amt of new
    move new to old *> by position
    move amt in old to out.
    """
  report = """
    GARBLED VALUES (1)

    -:9  MOVE AMT OF OLD TO OUT
      Garbles S9(5) COMP-3, because AMT OF OLD is S9(3), at bytes 1-3.
        -:7  SOURCE AMT OF NEW       S9(5) COMP-3 in AMT, bytes 1-3 of NEW
        -:8  MOVE NEW TO OLD         S9(5) COMP-3 in AMT, bytes 1-3 of OLD
        -:9  MOVE AMT OF OLD TO OUT  <- lost here

    1 loss found.
    """
  with_tool(() => {
    expect run_command("-", input: "{extract}\n".replace("\n", "\r\n"))
      == CommandResult { exit_code: 1, stdout: "{report}\n" }
  })
}

test "a comment doesn't swallow an extract whose lines end with a mainframe's NEL" with scenarios {
  with_example(() => {
    scenarios.write_file("old", posting.replace("\n", [0x85]))
    expect run_command("intake.txt old")
      == refusal("old:1: a line ends with CR or NEL (hex 85), so convert the line ends to LF")
  })
}

test "no line end lets a comment hide a move" with scenarios {
  line_ends: List<(List<u8>, Int)> = [
    ([0x0A], 1),
    ([0x0D, 0x0A], 1),
    ([0x0D, 0x0D, 0x0A], 1),
    ([0x0D], 2),
    ([0x85], 2),
    ([0xC2, 0x85], 2),
  ]
  (line_end, exit_code) = line_ends[each(0..line_ends.size)]

  // The last byte of Å is 0x85 too.
  comment = each("*", "* Note", "* Åsa's note", "SOURCE B *> note")
  with_tool(() => {
    start = "01 A PIC 99\n01 B PIC 9\nSOURCE A\n{comment}"
    scenarios.write_file("in", concat([start, line_end, "MOVE A TO B"]))
    expect run_command("in").exit_code == exit_code
  })
}

test "damaged input gives a report or a refusal" (position: u16, new_byte: u8?) with scenarios {
  var input = concat([intake, posting])
  index = Int(position) % input.size
  if new_byte is some(byte) { input[index] = byte } else { input.truncate(index) }
  with_tool(() => {
    scenarios.write_file("damaged", input)
    run = run_command("damaged")
    expected = match run.stdout.lines().last() {
      none => 2
      some("0 losses found.") => 0
      some(summary) => if summary.starts_with("0 losses found. ") { 4 } else { 1 }
    }

    expect run.exit_code == expected
  })
}

test "a reader that goes away ends the tool with 141" with scenarios {
  with_example(() => {
    process = start_command("intake.txt posting.txt")
    process.close_output()
    expect process.wait_for_exit(1m) == 141
  })
}
