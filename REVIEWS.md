# Reviews

## 2027-01-07, of c7b2191
I tried constants in every position, odd pictures and line ends, overlays of each usage, the gaps that
README.md names, a file given twice or through a link, a full disk, and several systems of 2,000
programs. I also ran 90,000 small random systems. None panicked, shuffling the statements changed no
loss's move, kind or count, shuffling them and dropping the constants changed no new picture, and
`--widen`'s report always matched a plain run of the rewritten input.

Below, `;` separates an input's lines. *Clean* means "0 losses found." and exit code 0.

### Bugs
**1. A floating sign can be lost in a clean run.** COBOL prints the sign of `-(9)9` or `+(9)9` just
before the first digit that's shown. So -123 has its minus in byte 7.

    01 AMT PIC -(9)9
    01 REC
    05 FILLER PIC X(6)
    05 FLAG PIC X
    05 FILLER PIC X(3)
    SOURCE AMT PIC S9(3)
    MOVE AMT TO REC
    MOVE SPACE TO FLAG

The last move turns -123 into 123, so it should be under SIGNS (NOTES.md, rule 1). The run is clean.

It's also clean for `01 AMT PIC -(7)9; 01 REC; 05 IN-AMT PIC +9(7); 01 OUT PIC S9(7); SOURCE AMT;
MOVE AMT TO REC; MOVE IN-AMT TO OUT`. For -123, `IN-AMT` finds a space in its sign's byte and a minus
among its digits, so that should be a lost sign or a garbled value.

And there's a false alarm (rule 2) for `01 E PIC -(9)9; 01 R; 05 HEAD PIC X(5); 05 TAIL PIC X(5);
SOURCE E PIC S9(3); MOVE E TO R; MOVE SPACES TO HEAD`. `HEAD` only ever holds spaces, so this should be
clean. The program says "Loses the sign of S9(3) edited", and exits with 1.

**2. A comment can still swallow the line after a NEL.** This is minor. It takes a Latin-1 letter just
before the NEL, and no other NEL before the next LF.

    printf '01 A PIC 99\n01 B PIC 9\nSOURCE A\n* caf\351\205MOVE A TO B\n' | tmp/main -

README.md says that a NEL within a line is refused, even in a comment, so this should exit with 2, as
it does after `cafe`. The move is skipped, and the run is clean.

### For the owner to decide
These follow the written rules, but could hurt. The first nine are all clean runs.

1. **A field that has shifted wholly under an old field is wiped.** `01 NEW; 05 REF PIC 9(12);
   05 FEE PIC 99; 01 OLD; 05 O-REF PIC 9(10); 05 O-FEE PIC 99; 05 STAT PIC XX; 01 OUT PIC 99; SOURCE NEW;
   MOVE NEW TO OLD; MOVE SPACES TO STAT; MOVE OLD TO NEW; MOVE FEE TO OUT` loses every fee. Only storing
   over part of a value counts.
2. **Storing over a number's leading zeros changes it.** `01 AMT PIC 9(9) COMP-3; 01 OLD; 05 STAT PIC X;
   05 FILLER PIC X(4); SOURCE AMT PIC 9(7); MOVE AMT TO OLD; MOVE SPACE TO STAT; MOVE OLD TO AMT` adds
   400,000,000 to each amount, since a space is hex 40.
3. **Clearing an overlay hides a misreading.** `01 W PIC S9(7)V9(4); 01 OLD; 05 A PIC S9(9)V99;
   01 NEW REDEFINES OLD; 05 B PIC S9(7)V9(4); 01 O PIC S9(9)V99; SOURCE W; MOVE W TO OLD; MOVE A TO O;
   MOVE SPACES TO NEW` makes each amount 100 times too large. That's only reported without the last line.
4. **A field shifts into a filler,** and the old one reads other bytes: `01 NEW; 05 PIC X(12);
   05 FEE PIC 99; 01 OLD; 05 PIC X(10); 05 O-FEE PIC 99; 05 PIC XX; 01 OUT PIC 99; SOURCE FEE;
   MOVE NEW TO OLD; MOVE O-FEE TO OUT`.
5. **A small source hides a forgotten large one,** here a master file's balance: `01 REC;
   05 BAL PIC 9(12); 01 FEE PIC 999; 01 O PIC 9(5); SOURCE FEE; READ M INTO REC; MOVE FEE TO BAL;
   WRITE REC TO M; MOVE BAL TO O`.
6. **A stale overlay stores in the middle of a widened number.** In `01 N PIC 9(12); 01 P REDEFINES N;
   05 BODY PIC 9(9); 05 CHK PIC 9; SOURCE N; MOVE ZERO TO CHK`, the check digit is no longer the last.
   `--widen` makes this layout from a `9(10)`, and then finds no loss. A stale overlay that reads only
   padding passes too.
7. **A buffer hides harm to a text.** `01 REF PIC X(12); 01 BUF PIC X(20); 01 OLD REDEFINES BUF;
   05 O-REF PIC X(10); 05 STAT PIC XX; SOURCE REF; MOVE REF TO OLD; MOVE SPACES TO STAT` wipes the
   reference's last two characters.
8. **A point is lost in a text.** `01 A PIC 9(7)V99; 01 T PIC X(9); 01 O PIC 9(9)V99; SOURCE A;
   MOVE A TO T; MOVE T TO O` makes each amount 100 times too large.
9. **A `SIGN SEPARATE` field keeps its sign in a text,** once it's written as README.md advises:
   `01 A PIC +9(5); 01 T PIC X(6); SOURCE A; MOVE A TO T`. That's right for an edited field, but COBOL
   drops the original field's sign.
10. **Clearing can fail a run,** as the two open questions in NOTES.md say. A number that lies across
    `Y` and `M` has two losses at `MOVE ZERO TO Y M`, though that clears all of it.
11. **Many record types in one file are slow in a plain run too.** I had 2,000 programs, each with 100
    fields and moves, read and rewrite one file, with a single `SOURCE` in all. One record type took
    2 seconds, 50 took 32 seconds and 2 GB, and 200 took 66 seconds and 4.3 GB.
