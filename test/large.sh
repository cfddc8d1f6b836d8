#!/bin/sh
# Runs a sheet that's far larger than any real shaft's, with heights out to both ends of their range.
set -eu

awk 'BEGIN {
  print "positive x right\npositive y back\nlimit spacing 1000\nlimit shift 10"
  print "plumb A x 0 y 0"
  for (i = 0; i <= 20000; i++) {
    printf "landing L%d at %d\n", i, i * 1000 - 10000000
    offset = 500 + i % 2 * 10
    printf "left -%d from A\nright %d from A\n", offset, offset
    printf "front -%d from A\nback %d from A\n", offset, offset
  }
  split("left right front back", walls)
  for (w = 1; w <= 4; w++) {
    printf "rail R%d x 0 y 0 wall %s from A\n", w, walls[w]
    for (i = 0; i < 20000; i++) printf "brackets %d\n", i * 1000 - 9999500
  }
}' > sheet

"$PROGRAM" sheet > out
test "$(grep -c ' 505\.0  estimated between' out)" = 80000
test "$(tail -n 1 out)" = \
  'Brackets with a reach: 80000 of 80000. Brackets to measure: 0. Rails that clash: 0.'

# With x mirrored, every left and right reading is refused.
code=0
sed 's/positive x right/positive x left/' sheet | "$PROGRAM" - > out 2> err || code=$?
test "$code" = 2
test ! -s out
test "$(grep -c 'on the wrong side' err)" = 40002

# One estimate spans the whole shaft, so all of its brackets depend on all of line B's readings.
# Comparing them afresh for each bracket would take minutes.
awk 'BEGIN {
  print "positive x right\npositive y back\nlimit spacing 10000000\nlimit shift 10"
  print "plumb A x 0 y 0\nplumb B x 100 y 0"
  print "landing G at 0\nleft -500 from A\nlanding top at 10000000\nleft -500 from A"
  for (i = 1; i < 200000; i++) {
    printf "landing L%d at %d\nleft -%d from B\n", i, i * 50, 590 + i % 21
  }
  print "rail R x 0 y 0 wall left from A"
  for (i = 1; i < 400000; i++) printf "brackets %d\n", i * 25
}' > sheet

timeout 20 "$PROGRAM" sheet > out
test "$(grep -c ' 500\.0  estimated between' out)" = 399999

code=0
sed '/^landing L123456 /{n;s/.*/left -610.1 from B/;}' sheet | timeout 20 "$PROGRAM" - > out || code=$?
test "$code" = 1
test "$(grep -c 'MEASURE .* landing L123456 (plumb line B) is 10\.1 off' out)" = 399999

# The rail is asked for the same readings if it's inside the wall.
code=0
sed '/^landing L123456 /{n;s/.*/left -610.1 from B/;}; s/^rail R x 0 /rail R x -520 /' sheet |
  timeout 20 "$PROGRAM" - > out || code=$?
test "$code" = 1
test "$(grep -c 'CLASH .*; take a reading here: landing L123456 ' out)" = 399999
test "$(tail -n 1 out)" = \
  'Brackets with a reach: 0 of 399999. Brackets to measure: 399999. Rails that clash: 1.'

# 400,000 brackets each have their own reach, from 500.1 to 40500.0. The first 47 types each fall
# 0.1 short of spanning them, so the only moves that fit are some 9 km long.
awk 'BEGIN {
  print "positive x right\npositive y back\nlimit spacing 10000000\nlimit shift 40000"
  print "plumb A x 0 y 0"
  print "landing G at 0\nleft -500 from A\nlanding top at 10000000\nleft -40500 from A"
  for (i = 0; i < 47; i++) printf "type T%d from %d to %d.8\n", i, i * 40000, i * 40000 + 39999
  print "type long from 9000000 to 9050000"
  print "rail R x 0 y 0 wall left from A"
  for (i = 1; i <= 400000; i++) printf "brackets %d\n", i * 25
}' > sheet

code=0
timeout 20 "$PROGRAM" sheet > out || code=$?
test "$code" = 1
test "$(tail -n 2 out)" = 'To order: 394998 of T0, 5001 of T1. Brackets left out: 1.
Move all the rails toward the right by 8999499.9 to 9009500.0.'

# Here the types leave out only a few single reaches, but 200,000 brackets take it in turns to land
# on one. Checking every bracket again after each of those steps would take minutes. Rail `near`
# touches the wall, which rules out the left, and ends the move when it gets to the last such reach.
awk 'BEGIN {
  print "positive x right\npositive y back\nlimit spacing 10000000\nlimit shift 20000"
  print "plumb A x 0 y 0"
  print "landing G at 0\nleft -500 from A\nlanding top at 10000000\nleft -20500 from A"
  print "type first from 0 to 20499.9"
  for (i = 1; i < 48; i++) printf "type T%d from %d.1 to %d.9\n", i, i * 20000 + 500, i * 20000 + 20499
  print "type last from 960500.1 to 10000000"
  for (r = 0; r < 2; r++) {
    printf "rail R%d x -0.%d y 0 wall left from A\n", r, r
    for (i = 1; i <= 100000; i++) printf "brackets %d\n", i * 100
  }
  print "rail near x -500 y 0 wall left from A\nbrackets 0"
}' > sheet

code=0
timeout 20 "$PROGRAM" sheet > out || code=$?
test "$code" = 1
test "$(tail -n 1 out)" = 'Move all the rails toward the right by 960000.0 to 960499.9.'

# Once `near` is pinned, it neither rules out the left nor ends a move. The other rails are 499.9
# or more from the wall, and R0's longest reach has to come down to 20499.9.
code=0
{ cat sheet; echo pinned; } | timeout 20 "$PROGRAM" - > out || code=$?
test "$code" = 1
test "$(tail -n 1 out)" = 'Move the unpinned rails toward the left by 0.1 to 499.9.'

# One of R0's 100,000 brackets says NO FIT, and no move of the other rails can mend that.
code=0
sed '/^rail R0 /a pinned' sheet | timeout 20 "$PROGRAM" - > out || code=$?
test "$code" = 1
test "$(tail -n 1 out)" = 'No move toward the left or right makes all the rails fit.'

# 100,000 rails stand in one position, each at its own heights, so comparing every pair of them
# would take minutes.
awk 'BEGIN {
  print "positive x right\npositive y back\nlimit spacing 10000000\nlimit shift 10"
  print "plumb A x 0 y 0"
  print "landing G at 0\nleft -500 from A\nlanding top at 10000000\nleft -500 from A"
  for (i = 0; i < 100000; i++) {
    printf "rail R%d x 0 y 0 wall left from A\nbrackets %d %d\n", i, i * 100, i * 100 + 50
  }
}' > sheet

timeout 20 "$PROGRAM" sheet > out
test "$(tail -n 1 out)" = \
  'Brackets with a reach: 200000 of 200000. Brackets to measure: 0. Rails that clash: 0.'

# Once they all share a height, every rail but the first repeats it.
code=0
sed 's/^brackets /brackets 1 /' sheet | timeout 20 "$PROGRAM" - > out 2> err || code=$?
test "$code" = 2
test ! -s out
test "$(grep -c 'has the same position and wall as rail R0 on line 10,' err)" = 99999
