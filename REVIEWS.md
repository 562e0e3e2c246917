# Reviews

## 2027-01-07, of c7b2191
I tried constants in every position, odd pictures and line ends, overlays of each usage, the gaps that
README.md names, a file given twice or through a link, a full disk, and several systems of 2,000
programs. I also ran 90,000 small random systems. None panicked, shuffling the statements changed no
loss's move, kind or count, shuffling them and dropping the constants changed no new picture, and
`--widen`'s report always matched a plain run of the rewritten input.

Below, `;` separates an input's lines. *Clean* means "0 losses found." and exit code 0.

### Bugs
**1. A floating sign can be lost in a clean run.** COBOL prints the sign of `-(9)9` or `+(9)9` just
before the first digit that's shown. So -123 has its minus in byte 7.

    01 AMT PIC -(9)9
    01 REC
    05 FILLER PIC X(6)
    05 FLAG PIC X
    05 FILLER PIC X(3)
    SOURCE AMT PIC S9(3)
    MOVE AMT TO REC
    MOVE SPACE TO FLAG

The last move turns -123 into 123, so it should be under SIGNS (NOTES.md, rule 1). The run is clean.

It's also clean for `01 AMT PIC -(7)9; 01 REC; 05 IN-AMT PIC +9(7); 01 OUT PIC S9(7); SOURCE AMT;
MOVE AMT TO REC; MOVE IN-AMT TO OUT`. For -123, `IN-AMT` finds a space in its sign's byte and a minus
among its digits, so that should be a lost sign or a garbled value.

And there's a false alarm (rule 2) for `01 E PIC -(9)9; 01 R; 05 HEAD PIC X(5); 05 TAIL PIC X(5);
SOURCE E PIC S9(3); MOVE E TO R; MOVE SPACES TO HEAD`. `HEAD` only ever holds spaces, so this should be
clean. The program says "Loses the sign of S9(3) edited", and exits with 1.

**2. A comment can still swallow the line after a NEL.** This is minor. It takes a Latin-1 letter just
before the NEL, and no other NEL before the next LF.

    printf '01 A PIC 99\n01 B PIC 9\nSOURCE A\n* caf\351\205MOVE A TO B\n' | tmp/main -

README.md says that a NEL within a line is refused, even in a comment, so this should exit with 2, as
it does after `cafe`. The move is skipped, and the run is clean.

### For the owner to decide
These follow the written rules, but could hurt. The first nine are all clean runs.

1. **A field that has shifted wholly under an old field is wiped.** `01 NEW; 05 REF PIC 9(12);
   05 FEE PIC 99; 01 OLD; 05 O-REF PIC 9(10); 05 O-FEE PIC 99; 05 STAT PIC XX; 01 OUT PIC 99; SOURCE NEW;
   MOVE NEW TO OLD; MOVE SPACES TO STAT; MOVE OLD TO NEW; MOVE FEE TO OUT` loses every fee. Only storing
   over part of a value counts.
2. **Storing over a number's leading zeros changes it.** `01 AMT PIC 9(9) COMP-3; 01 OLD; 05 STAT PIC X;
   05 FILLER PIC X(4); SOURCE AMT PIC 9(7); MOVE AMT TO OLD; MOVE SPACE TO STAT; MOVE OLD TO AMT` adds
   400,000,000 to each amount, since a space is hex 40.
3. **Clearing an overlay hides a misreading.** `01 W PIC S9(7)V9(4); 01 OLD; 05 A PIC S9(9)V99;
   01 NEW REDEFINES OLD; 05 B PIC S9(7)V9(4); 01 O PIC S9(9)V99; SOURCE W; MOVE W TO OLD; MOVE A TO O;
   MOVE SPACES TO NEW` makes each amount 100 times too large. That's only reported without the last line.
4. **A field shifts into a filler,** and the old one reads other bytes: `01 NEW; 05 PIC X(12);
   05 FEE PIC 99; 01 OLD; 05 PIC X(10); 05 O-FEE PIC 99; 05 PIC XX; 01 OUT PIC 99; SOURCE FEE;
   MOVE NEW TO OLD; MOVE O-FEE TO OUT`.
5. **A small source hides a forgotten large one,** here a master file's balance: `01 REC;
   05 BAL PIC 9(12); 01 FEE PIC 999; 01 O PIC 9(5); SOURCE FEE; READ M INTO REC; MOVE FEE TO BAL;
   WRITE REC TO M; MOVE BAL TO O`.
6. **A stale overlay stores in the middle of a widened number.** In `01 N PIC 9(12); 01 P REDEFINES N;
   05 BODY PIC 9(9); 05 CHK PIC 9; SOURCE N; MOVE ZERO TO CHK`, the check digit is no longer the last.
   `--widen` makes this layout from a `9(10)`, and then finds no loss. A stale overlay that reads only
   padding passes too.
7. **A buffer hides harm to a text.** `01 REF PIC X(12); 01 BUF PIC X(20); 01 OLD REDEFINES BUF;
   05 O-REF PIC X(10); 05 STAT PIC XX; SOURCE REF; MOVE REF TO OLD; MOVE SPACES TO STAT` wipes the
   reference's last two characters.
8. **A point is lost in a text.** `01 A PIC 9(7)V99; 01 T PIC X(9); 01 O PIC 9(9)V99; SOURCE A;
   MOVE A TO T; MOVE T TO O` makes each amount 100 times too large.
9. **A `SIGN SEPARATE` field keeps its sign in a text,** once it's written as README.md advises:
   `01 A PIC +9(5); 01 T PIC X(6); SOURCE A; MOVE A TO T`. That's right for an edited field, but COBOL
   drops the original field's sign.
10. **Clearing can fail a run,** as the two open questions in NOTES.md say. A number that lies across
    `Y` and `M` has two losses at `MOVE ZERO TO Y M`, though that clears all of it.
11. **Many record types in one file are slow in a plain run too.** I had 2,000 programs, each with 100
    fields and moves, read and rewrite one file, with a single `SOURCE` in all. One record type took
    2 seconds, 50 took 32 seconds and 2 GB, and 200 took 66 seconds and 4.3 GB.

## 2027-01-07, second review, of 835f507
I looked where the first review didn't. I ran about 180,000 random chains of moves on simulated EBCDIC
bytes, with texts, edited fields, separate signs and overlays, and read samples of each kind of
disagreement with the program. I also tried what `--widen`'s changes do to real values, and a written-out
table of 9,999 entries, which took 11 seconds. Nothing went wrong with odd file names, 5,000 files, a
128 MB line, a BOM, UTF-16, a FIFO, closed streams, or the report piped back in. Nothing panicked.

There's no COBOL compiler here, so the right answers come from COBOL's rules. `;` and *clean* are as
above. The code hasn't changed since the first review, so its two bugs are still open.

### Bugs
Both are minor.

**1. A sign is lost in a clean run, if it's read through another kind of sign that ends at the same byte.**

    01 E PIC 9(5)B-
    01 R
    05 D PIC 9(5)CR
    01 O PIC S9(5)
    SOURCE E
    MOVE E TO R
    MOVE D TO O

-123 is stored as `00123 -`, and `D` finds no `CR` there. So the last move should be a lost sign or a
garbled value (NOTES.md, rule 1). The run is clean. It's also clean with the two pictures swapped, and
for `9(5)CR` read through `9(5)DB`.

**2. The digits beside a separate sign are called garbled if a text field holds them.**

    01 E PIC +9(5)
    01 R
    05 SG PIC X
    05 D PIC X(5)
    01 O PIC 9(5)
    SOURCE E PIC 9(5)
    MOVE E TO R
    MOVE D TO O

`D` holds five plain digits, and NOTES.md says that a text goes into a number as an unsigned whole
number. So `O` gets the value unharmed, and this should be clean (rule 2), as it is if `D` is `9(5)`.
The program says "Garbles 9(5) edited", and exits with 1.

With just `SOURCE E`, and `O` as `9(3)`, the move loses 2 leading digits and the sign. Neither is
reported, only the garbling. The test "any other field garbles a number that has a separate sign"
expects this answer, but neither README.md nor NOTES.md gives it.

### For the owner to decide
These follow the written rules, but could hurt.

1. **`--widen` can break a program that works, and then find no loss.** For `01 A PIC 9(10);
   01 T PIC X(10); 01 O PIC 9(10); SOURCE A; SOURCE T PIC X(12); MOVE A TO T; MOVE T TO O`, it widens `T`
   and `O` to 12, and says "0 losses found." But `A` then leaves two spaces at the end of `T`, so each
   old reference comes out 100 times too large, or as invalid data. Before the changes, it came out right.
2. **A field that's widened into the bytes before it reads whatever they hold.** That's a usual way to
   keep a record's length. `01 OLD; 05 PIC XX; 05 AMT PIC S9(7) COMP-3; 01 NEW; 05 WIDE PIC S9(11) COMP-3;
   01 O PIC S9(11); SOURCE AMT; MOVE SPACES TO OLD; MOVE OLD TO NEW; MOVE WIDE TO O` is clean, though the
   spaces add 40,400,000,000 to each amount. So is a `9(12)` that reads an `XX` source and a `9(10)` one
   together. README.md doesn't list this under what passes unreported.
3. **A misspelled file name can give a clean run.** `01 NEW PIC 9(12); 01 OLD PIC 9(10); SOURCE NEW;
   WRITE NEW TO PAYMENT; READ PAYMENTS INTO OLD; WRITE OLD TO PAYMENTS` is clean, and has a loss once the
   names agree. The `READ` counts as checked if the program rewrites the file, or if any field of its
   record has a `SOURCE`. Nothing mentions a file that's never read, or an extract that's empty.
4. **A packed number can lose its sign's half byte in a clean run,** if it can't be negative.
   `01 A PIC 9(5)V99 COMP-3; 01 O PIC 9(5)V99; FILE F LENGTH 3; SOURCE A PIC 9(5); WRITE A TO F;
   READ F INTO A; MOVE A TO O` leaves a space as the last byte, which isn't valid packed data. It's also
   clean to read the first three bytes as `9(5) COMP-3`, which takes a digit for the sign.
5. **`--widen` lists numbers that IBM's COBOL won't compile.** `01 T PIC X(35); 01 N PIC 9(10) COMP-3;
   SOURCE T; MOVE T TO N` gives `9(35) COMP-3` and no loss. The limit is 18 digits, or 31 with
   `ARITH(EXTEND)`, but only binary fields are held to one.
6. **`--widen` can list a text that's still too short.** `01 N PIC 9(15); 01 T PIC X(10);
   SOURCE N PIC 9(12); MOVE N TO T` gives `X(12)`, where the leading zeros need 15. `ZZZ,ZZ9` moved to an
   `X(5)` gives `X(6)`, where the comma needs 7. The report after the list does show both losses, but
   README.md only warns of this for decimal places.
7. **One conversion job can bury the report.** Take a file `M` whose 2,000-byte record has 200 numbers,
   each of which is moved to a `9(12)`. That's clean. Add `01 NEW; 05 PIC X; 05 BODY PIC X(2000);
   READ M INTO BODY; WRITE NEW TO M`, and the record shifts again and again, for 35,975 losses in 119 MB.
   With 20 programs that update the file, it printed 2.4 GB, and took about 45 seconds and 4 GB of memory.
