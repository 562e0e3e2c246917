# Notes
README.md explains the words that are used here.

## Rules that must always hold
1. No loss is missed: if some order of the moves can chop a source's digits, decimal places or sign,
   the move that does it is reported.
2. No false alarms: a move into a smaller field is flagged only if a value too large for it can
   reach that move, from its sender or by lying across its receiver.
3. Every path is real: it starts at a source, and each of its moves carries the value to the next.
4. A whole-record move keeps each byte at its exact position, whatever the fields are called.
5. Lost leading digits and lost decimal places are never mixed in one finding.
6. The order of the statements changes neither which losses are found nor the new pictures of `--widen`.
7. A line that the checker doesn't understand stops the run. It's never skipped.
8. A forgotten source can't pass for a clean result: if no source reaches a field, or it has none
   and is read from a file that nothing writes or that's only rewritten, the first move that would harm
   a value that fills it is counted as not checked.
9. A number that's read through a numeric field, or moved out of a text into a number, keeps its size,
   or has a finding, unless the layout has a field that reads it rightly. A move that gets none of the
   number's digits doesn't read it.
10. Exit code 0 means that no loss was found and no move went unchecked. With `--widen`, it also means
    that nothing has to change.
11. The report after the list of `--widen` is just what a plain run gives once the listed changes are
    made in the input.
12. After those changes, no field is smaller than a source that reaches it, unless it's edited or its
    new picture would be invalid. No numeric field grows more than it or a twin needs.
13. A constant is never chopped, garbled or misread, and with `--widen` it makes nothing grow and lines
    nothing up. Adding its move never hides a loss or a move that's not checked, so a value that reaches
    a cleared field is still followed from there. A word that names a field or a group of its program
    is never taken for a constant.

## Other rules
### The input
- The input's order is that of the files on the command line, and then of their lines.
- Lines before a file's first `PROGRAM` belong to one unnamed program, which all the files share.
- The run stops at the first mistake. Input with no `SOURCE` is one, and so are a `FILE` line for a
  file that no program uses, and two that give one file different lengths.
- A name can't end with a period, and a field can't be named like a clause, such as `COMP-5` or `SYNC`.
- A picture can only end with a comma or a point just before the line's final period. It's invalid if it
  has over 999,999,999 symbols, counting its `S` and `V`.
- A constant can only be a `MOVE`'s sender, and takes no `OF`. If several of a program's fields have a
  constant's name, the word needs `OF`, like any other. A file or a program of that name doesn't count.
- An overlay that's longer than what it redefines pushes the later fields along.

### Following values
- Sources add up. A narrow `SOURCE` for a field doesn't cancel a wide one for its record.
- Record types that share a file, or overlay one another, are all assumed to reach every reader.
- A field that lies wholly past the end of a shorter record loses its leading digits.
- A value that lands across the fields of another layout is only flagged where a move reads part of
  it, or stores over part of it. Passing the record on whole loses nothing. A value that's stored
  over is still traced whole, since the other moves may come first.
- What's left of a chopped value is traced further, and so are misread digits, in their new places. A
  garbled value isn't. So what's left of a number that lost its last digits may then be misread.
- A read that loses only a number's sign can also misread it. A move that only copies bytes misreads
  nothing. A text is never misread, but a number that's been moved into a text field is still a number.
- A number goes into a text field from the left, with its leading zeros and without its sign or its
  point. A text goes into a number as an unsigned whole number as long as the text's field.
- A binary field has 2, 4 or 8 bytes, and holds no more digits than its picture. Reading a wider
  number through it loses leading digits if its bytes hold the number, and otherwise garbles it.
- A field that has no source is only followed as far as its first loss, so adding the source may show
  more. Fillers aren't tried.

### Printed signs
- A picture that has only 9s, perhaps a V, and one `+` or `-` at either end has a separate sign. An
  unedited display number that doesn't take the sign's byte reads its digits as a display number's,
  and loses the sign, even if it's signed itself. So does a text that's moved to a number. Once that
  byte has been cut off, no field takes it.
- A sign floats if the picture has two or more `+` or `-` before its first 9 or point, as `-,--9` and
  `$--9` have. Its minus can take a comma's byte, and a `V` stops it as a point does. A floating sign
  reads a fixed one without loss. Once a cut may have lost the minus, what's left has no sign.

### Widening
- Pictures are compared by what they mean, so `ZZ9` is `Z(2)9`, and `A(3)` is `X(3)`. The list writes
  them as the report does. An edited field isn't a text.
- A source without a `PIC` has the size that its field would have had, even if that field can't grow. So
  if a twin needs 19 digits, a binary field stays as it is, but the fields that it's moved to grow to 19.
- A text that would be too long with the fields inside it stays as it is in the input, even if a source
  reaches it.
- A field that lines up at several places in a text or a file adds its bytes at each of them.
- A change to a file's length is to all of its `FILE` lines.
