#!/bin/sh
# Runs the built program, $PROGRAM, on inputs far larger than a hand-written one.
set -eu

# Runs the program on the file `in`, which has to give this summary, and list each loss.
expect_summary() {
  start=$(date +%s)
  code=0
  "$PROGRAM" in > out || code=$?
  if [ "$code" != 1 ] || [ "$(tail -n 1 out)" != "$2" ]; then
    echo "$1: expected '$2', but got exit code $code and '$(tail -n 1 out)'"
    exit 1
  fi
  if [ "$(grep -c '<- lost here' out)" != "$(echo "${2%% *}" | tr -d ,)" ]; then
    echo "$1: the report doesn't list as many losses as it counts"
    exit 1
  fi
  echo "$1 took $(( $(date +%s) - start )) s"
}

# Runs it with --widen, which has to list this many changes, and leave nothing to report.
expect_changes() {
  start=$(date +%s)
  code=0
  "$PROGRAM" --widen in > out || code=$?
  got="$code, $(head -n 1 out), $(grep -c -e ' -> ' out), $(tail -n 1 out)"
  if [ "$got" != "1, FIELDS TO WIDEN ($2), $2, 0 losses found." ]; then
    echo "$1: expected $2 changes and no losses, but got $got"
    exit 1
  fi
  echo "$1 took $(( $(date +%s) - start )) s"
}

# Each job is a chain of 10 programs, and the last one has an old, narrow field.
awk 'BEGIN {
  for (p = 0; p < 2000; p++) {
    print "PROGRAM P" p "\n01 IN-REC"
    for (f = 0; f < 100; f++) print "05 I" f " PIC S9(11)V99 COMP-3"
    print "01 OUT-REC"
    for (f = 0; f < 100; f++) print "05 O" f " PIC S9(" (p % 10 == 9 && f == 7 ? 9 : 11) ")V99 COMP-3"
    print (p % 10 == 0 ? "SOURCE IN-REC" : "READ F" p " INTO IN-REC")
    for (f = 0; f < 100; f++) print "MOVE I" f " TO O" (f + 1) % 100
    print "WRITE OUT-REC TO F" p + 1
  }
}' > in
expect_summary '2,000 programs with 200,000 moves' '200 losses found.'

# Every field grows if every source does.
mv in jobs
awk '/^SOURCE/ { for (f = 0; f < 100; f++) print "SOURCE I" f " PIC S9(13)V99"; next } 1' jobs > in
expect_changes 'widening all of their fields' 400000

# Clearing each receiver too changes neither answer.
clear_receivers() { awk '/^MOVE/ { print "MOVE ZERO TO " $4 } 1' "$1" > in; }
mv in wider
clear_receivers wider
expect_changes 'widening them with 200,000 constants' 400000
clear_receivers jobs
expect_summary 'a plain run with 200,000 constants' '200 losses found.'

# With a source for only one field in 100, all of the others are tried as forgotten sources.
sed 's/SOURCE IN-REC/SOURCE I0 PIC S9(12)V99/' jobs > in
expect_summary 'the same with few sources' \
  '200 losses found. 200 moves not checked, for lack of a source (see --unchecked).'

awk 'BEGIN {
  print "01 REC"
  for (f = 0; f <= 10000; f++) print "05 F" f " PIC 9(" (f < 10000 ? 12 : 10) ")"
  for (f = 10000; f > 0; f--) print "MOVE F" f - 1 " TO F" f
  print "SOURCE F0"
}' > in
expect_summary 'a path through 10,000 fields of one record' '1 loss found.'
[ "$(grep -c MOVE out)" = 10001 ]
echo 'SOURCE F0 PIC 9(13)' >> in
expect_changes 'widening that path' 10001

# Each program has 100 fields and a buffer, which all grow with the file.
awk 'BEGIN {
  print "FILE MASTER LENGTH 1000"
  for (p = 0; p < 2000; p++) {
    print "PROGRAM P" p "\n01 BUFFER PIC X(1000)\n01 REC"
    for (f = 0; f < 100; f++) print "05 F" f " PIC 9(10)"
    print "READ MASTER INTO BUFFER\nMOVE BUFFER TO REC\nWRITE REC TO MASTER"
  }
  for (f = 0; f < 100; f++) print "SOURCE F" f " PIC 9(12)"
}' > in
expect_changes '2,000 programs that update one file' 202001
grep -q '^in:1 .* 1000 -> 1200 ' out

# Without those sources, and with no other record in between, the file is only rewritten.
sed -e '/^SOURCE/d' -e 's/WRITE REC/WRITE BUFFER/' in > rewriters
printf '01 SMALL PIC 9\nSOURCE SMALL PIC 99\n' | cat rewriters - > in
expect_summary '2,000 programs that only rewrite one file' \
  '1 loss found. 2,000 moves not checked, for lack of a source (see --unchecked).'

# Each program's number has a place of its own, and lines up with all of the other records. So
# every filler grows too, apart from the first and the last.
awk 'BEGIN {
  for (p = 1; p <= 2000; p++) {
    print "PROGRAM P" p "\n01 REC\n05 PIC X(" p ")\n05 N PIC 9\n05 PIC X(" 2001 - p ")"
    print "SOURCE N PIC 99\nWRITE REC TO LOG"
  }
}' > in
expect_changes '2,000 record types in one file' 5998

cat > in <<'END'
01 A PIC X(999999999)
01 B PIC 9(999999990)V9
01 C PIC Z(999999998)-
SOURCE A
MOVE A TO B
MOVE B TO C
END
expect_summary 'the longest fields' '1 loss found.'

cat > in <<'END'
01 A PIC -(999999998)9
01 R
05 HEAD PIC X(999999996)
05 FLAG PIC X
05 FILLER PIC XX
SOURCE A PIC S99
MOVE A TO R
MOVE SPACES TO HEAD FLAG
END
expect_summary 'the longest floating sign' '1 loss found.'
grep -q 'Loses the sign of S99 edited, because FLAG' out

# The only zeros in this report are those of the factor.
cat > in <<'END'
01 A PIC 9(999999998)
01 R
05 B PIC V9(999999998)
SOURCE A
MOVE A TO R
MOVE B TO B
END
zeros=$("$PROGRAM" in | tr -cd 0 | wc -c)
[ "$zeros" -eq 999999998 ] || { echo "the largest factor has $zeros zeros"; exit 1; }

awk 'BEGIN {
  print "01 NEW"
  for (f = 0; f < 10000; f++) print "05 N" f " PIC 9(7)V99"
  print "01 OLD"
  for (f = 0; f < 10000; f++) print "05 O" f " PIC 9(9)"
  print "01 W PIC 9(9)\nSOURCE NEW\nMOVE NEW TO OLD"
  for (f = 0; f < 10000; f++) print "MOVE O" f " TO W"
}' > in
expect_summary 'a record of 10,000 misread fields' '10,000 losses found.'

# No source reaches the buffer, and trying its fields mustn't cost the square of its length.
cat > in <<'END'
01 BUFFER
05 HEAD PIC X
05 TAIL PIC X(29999)
01 SHIFTED REDEFINES BUFFER
05 FRONT PIC X(29999)
01 SMALL PIC 9
SOURCE SMALL PIC 99
MOVE TAIL TO FRONT
MOVE FRONT TO TAIL
END
expect_summary 'a long buffer that has no source, shifted both ways' \
  '1 loss found. 2 moves not checked, for lack of a source (see --unchecked).'
