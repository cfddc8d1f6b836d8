#!/bin/sh
# Runs a sheet that's far larger than any real shaft's, with heights out to both ends of their range.
set -eu

awk 'BEGIN {
  print "positive x right\npositive y back\nlimit spacing 1000\nlimit shift 10"
  print "plumb A x 0 y 0"
  for (i = 0; i <= 20000; i++) {
    printf "landing L%d at %d\n", i, i * 1000 - 10000000
    offset = 500 + i % 2 * 10
    printf "left -%d from A\nright %d from A\n", offset, offset
    printf "front -%d from A\nback %d from A\n", offset, offset
  }
  split("left right front back", walls)
  for (w = 1; w <= 4; w++) {
    printf "rail R%d x 0 y 0 wall %s from A\n", w, walls[w]
    for (i = 0; i < 20000; i++) printf "brackets %d\n", i * 1000 - 9999500
  }
}' > sheet

"$PROGRAM" sheet > out
test "$(grep -c ' 505\.0  estimated between' out)" = 80000
test "$(tail -n 1 out)" = \
  'Brackets with a reach: 80000 of 80000. Brackets to measure: 0. Rails that clash: 0.'

# With x mirrored, every left and right reading is refused.
code=0
sed 's/positive x right/positive x left/' sheet | "$PROGRAM" - > out 2> err || code=$?
test "$code" = 2
test ! -s out
test "$(grep -c 'on the wrong side' err)" = 40002
