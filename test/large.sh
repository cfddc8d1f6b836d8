#!/bin/sh
# Runs a sheet that's far larger than any real shaft's, with heights out to both ends of their range.
set -eu

awk 'BEGIN {
  print "positive x right\npositive y back\nlimit spacing 1000\nlimit shift 10"
  print "plumb A x 0 y 0"
  for (i = 0; i <= 20000; i++) {
    printf "landing L%d at %d\n", i, i * 1000 - 10000000
    offset = 500 + i % 2 * 10
    printf "left -%d from A\nright %d from A\n", offset, offset
    printf "front -%d from A\nback %d from A\n", offset, offset
  }
  split("left right front back", walls)
  for (w = 1; w <= 4; w++) {
    printf "rail R%d x 0 y 0 wall %s from A\n", w, walls[w]
    for (i = 0; i < 20000; i++) printf "brackets %d\n", i * 1000 - 9999500
  }
}' > sheet

"$PROGRAM" sheet > out
test "$(grep -c ' 505\.0  estimated between' out)" = 80000
test "$(tail -n 1 out)" = \
  'Brackets with a reach: 80000 of 80000. Brackets to measure: 0. Rails that clash: 0.'

# With x mirrored, every left and right reading is refused.
code=0
sed 's/positive x right/positive x left/' sheet | "$PROGRAM" - > out 2> err || code=$?
test "$code" = 2
test ! -s out
test "$(grep -c 'on the wrong side' err)" = 40002

# One estimate spans the whole shaft, so all of its brackets depend on all of line B's readings.
# Comparing them afresh for each bracket would take minutes.
awk 'BEGIN {
  print "positive x right\npositive y back\nlimit spacing 10000000\nlimit shift 10"
  print "plumb A x 0 y 0\nplumb B x 100 y 0"
  print "landing G at 0\nleft -500 from A\nlanding top at 10000000\nleft -500 from A"
  for (i = 1; i < 200000; i++) {
    printf "landing L%d at %d\nleft -%d from B\n", i, i * 50, 590 + i % 21
  }
  print "rail R x 0 y 0 wall left from A"
  for (i = 1; i < 400000; i++) printf "brackets %d\n", i * 25
}' > sheet

timeout 20 "$PROGRAM" sheet > out
test "$(grep -c ' 500\.0  estimated between' out)" = 399999

code=0
sed '/^landing L123456 /{n;s/.*/left -610.1 from B/;}' sheet | timeout 20 "$PROGRAM" - > out || code=$?
test "$code" = 1
test "$(grep -c 'MEASURE .* landing L123456 (plumb line B) is 10\.1 off' out)" = 399999
