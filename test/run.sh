#!/bin/sh
# Tests the output and exit codes of the built program, $PROGRAM. It runs in an empty folder.
set -eu

# Runs a command, saves what it prints in the files out and err, and checks its exit code.
expect_exit() {
  expected_code=$1
  shift
  code=0
  "$@" > out 2> err || code=$?
  if [ "$code" != "$expected_code" ]; then
    echo "$*: expected exit code $expected_code, but got $code: $(cat err)"
    exit 1
  fi
}

expect_text() {
  grep -qF -- "$2" "$1" || { echo "expected '$2' in $1, but got: $(cat "$1")"; exit 1; }
}

printf '01 A PIC 9(12)\n01 B PIC 9(10)\nMOVE A TO B\n' > moves
echo 'SOURCE A' > wide
echo 'SOURCE A PIC 9(10)' > narrow

expect_exit 1 "$PROGRAM" moves wide
expect_text out 'Loses 2 leading digits of 9(12), because B is 9(10).'

expect_exit 0 "$PROGRAM" moves - < narrow
expect_text out '0 losses found.'

echo 'SOURCE B' > other
expect_exit 4 "$PROGRAM" moves other
expect_text out '0 losses found. 1 move not checked'

expect_exit 2 "$PROGRAM" missing
expect_text err 'no such file or folder'

expect_exit 0 "$PROGRAM" --help
expect_text out usage

# A report that couldn't be written mustn't look like a result.
if [ -w /dev/full ]; then
  expect_exit 3 sh -c '"$PROGRAM" moves wide > /dev/full'
  expect_text err 'the report is incomplete'
fi
