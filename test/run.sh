#!/bin/sh
# Tests the output and exit codes of the built program, $PROGRAM. It runs in an empty folder.
set -eu

# Runs a command, saves what it prints in the files out and err, and checks its exit code.
expect_exit() {
  expected_code=$1
  shift
  code=0
  "$@" > out 2> err || code=$?
  if [ "$code" != "$expected_code" ]; then
    echo "$*: expected exit code $expected_code, but got $code: $(cat err)"
    exit 1
  fi
}

expect_text() {
  grep -qF -- "$2" "$1" || { echo "expected '$2' in $1, but got: $(cat "$1")"; exit 1; }
}

cat > sheet <<'SHEET'
positive x right
positive y back
limit spacing 3000
limit shift 10
plumb A x 0 y 0
landing G at 0
  left -500 from A
landing 1 at 3000
  left -510 from A
rail car x -400 y 0 wall left from A
  brackets 1500
SHEET

expect_exit 0 "$PROGRAM" sheet
expect_text out '1500.0  105.0  estimated between landings G and 1'

sed 's/-510/-511/' sheet | expect_exit 1 "$PROGRAM" -
expect_text out '1500.0  MEASURE'

sed 's/x -400/x -600/' sheet | expect_exit 1 "$PROGRAM" -
expect_text out '1500.0  CLASH'

sed 's/-510/510/' sheet | expect_exit 2 "$PROGRAM" -
expect_text err 'line 9: 510.0 puts the left wall on the wrong side'
test ! -s out

if [ -e /dev/full ]; then
  expect_exit 3 sh -c '"$PROGRAM" sheet > /dev/full'
  expect_text err 'the report is incomplete'
fi

expect_exit 2 "$PROGRAM" missing
expect_text err 'no such file or folder'

expect_exit 0 "$PROGRAM" --help
expect_text out usage
