# Notes

## Open questions about the spec
- **What do the extracts look like?** The spec gives no format. We take the programs to be COBOL on
  an IBM mainframe, and read a one-line-per-item form of its layouts and moves (see README.md).
- **What is a source?** We trace only what an analyst names in a `SOURCE` line. So that a forgotten
  source can't pass for a clean result, a narrowing that no source reaches is listed as not checked.
- **Is reading part of a value through an overlay a loss?** We say that it is, since that's how an
  old layout chops a widened field. So a deliberate split, such as a date's year, is reported too.

## Rules that must always hold
1. No loss is missed: if some order of the moves can chop a source's digits, decimal places or sign,
   the move that does it is reported.
2. No false alarms: a move into a smaller field is flagged only if a value too large for it can
   reach that move.
3. Every path is real: it starts at a source, and each of its moves carries the value to the next.
4. A whole-record move keeps each byte at its exact position, whatever the fields are called.
5. Lost leading digits and lost decimal places are never mixed in one finding.
6. The order in which the moves are listed doesn't change which losses are found.
7. A line that the checker doesn't understand stops the run. It's never skipped.
