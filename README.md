# shaft-survey

Checks an elevator shaft survey sheet, and prints how far each rail bracket has to reach from wall to rail. It refuses wrongly signed readings, asks for another measurement where an estimate would be unsafe, and reports rails that would sit inside a wall.

    stet build
    tmp/main examples/mill-street.txt

Give `-` in place of the file to read standard input.

## The sheet

This is examples/mill-street.txt:

    # Mill Street, shaft 1. Lengths are in mm.
    positive x right
    positive y back
    limit spacing 4000
    limit shift 15

    plumb A x -450 y 0
    plumb B x 450 y 0

    landing G at 0
      left -562 from A
      right +548 from B
      front -150 from A
      back +1650 from A
    landing 1 at 3200
      left -570 from A
      right +541 from B
      front -148 from A
      back +1655 from A
    landing 2 at 6400
      left -549.5 from A
      right +530 from B
      front -153 from A
      back +1649 from A

    rail car-left x -850 y 700 wall left from A
      brackets 0 2500 5000
    rail weight x 985 y 1200 wall right from B
      brackets 500 3000 5500 7000

Every number is in millimeters, with at most one decimal place, and within 10 km of zero. The walls are left, right, front and back, as seen from a landing looking in. Names are single words, `#` begins a comment, and indentation is optional.

| Line | Meaning |
|-|-|
| `positive x left` or `right`, `positive y front` or `back` | Which way is positive, for positions and readings alike. Both are required. |
| `limit spacing LENGTH` | The greatest height between two readings that an estimate may span. Required. |
| `limit shift LENGTH` | The most that the wall may move, in or out, between those readings. Required. |
| `plumb NAME x LENGTH y LENGTH` | Where a plumb line hangs, from any origin that you choose. |
| `landing NAME at HEIGHT` | Begins the readings at one height. Up is positive. |
| `WALL OFFSET from PLUMB` | The signed offset from the plumb line to the wall. With no sign, it's positive. |
| `rail NAME x LENGTH y LENGTH wall WALL from PLUMB` | Where a rail goes, the wall that it's fixed to, and the plumb line whose readings of that wall to use. |
| `brackets HEIGHT HEIGHT ...` | The bracket heights of the rail above, on as many lines as you like. |

A rail is treated as a point, so give the position of its back, where the bracket meets it. Its width and any running clearance aren't checked.

## The report

    Lengths are in mm. Limits for an estimate: landing spacing 4000.0, wall shift 15.0.

    Rail car-left at x -850.0, y 700.0, fixed to the left wall (plumb line A)
      Height    Reach  Notes
         0.0    162.0  measured at landing G
      2500.0    168.3  estimated between landings G and 1
      5000.0  MEASURE  take a reading here: shift 20.5 is over 15.0 between landings 1 and 2

    Rail weight at x 985.0, y 1200.0, fixed to the right wall (plumb line B)
      Height    Reach  Notes
       500.0     11.9  estimated between landings G and 1
      3000.0      6.4  estimated between landings G and 1
      5500.0    CLASH  2.0 inside the right wall (plumb line B), estimated between landings 1 and 2
      7000.0  MEASURE  take a reading here: the highest reading is at 6400.0 (landing 2)
      CLASH: the rail is 5.0 inside the right wall (plumb line B), measured at landing 2

    Brackets with a reach: 4 of 7. Brackets to measure: 2. Rails that clash: 1.

To answer a MEASURE, add a `landing` at that height with the new reading. It needn't be a real floor, or have the other walls.

A refused sheet gets no report. Its problems go to standard error, as here, where line 16 has lost its minus sign:

    $ sed 's/-570/570/' examples/mill-street.txt | tmp/main -
    shaft-survey: line 16: 570.0 puts the left wall on the wrong side of plumb line A: positive x is toward the right, so a left reading has to be negative

| Exit code | Meaning |
|-|-|
| 0 | Every bracket has a reach, and nothing clashes. |
| 1 | A rail clashes, or a measurement is needed. |
| 2 | The sheet was refused or couldn't be read, or the command line is wrong. |
| 3 | The report couldn't be written. |

## What's proved, and what's tested

Proved, for all values once they've been read from the sheet:

- A sheet with a wrongly signed reading is never accepted. If it declares both directions, the check lists the line of every such reading.
- A bracket gets a reach only if its wall was measured at that height, or at the nearest heights below and above within both limits. It gets a request for a measurement exactly when that isn't so.
- A reach is the exact distance to the straight line between those readings, rounded to the nearest 0.1 mm. It's never negative, and never outside the range of the two measured gaps.
- A bracket gets no reach if the rail is inside any wall that's known at that height, by however little.
- A rail has a clash at a landing exactly when some reading puts it inside a wall. If it has none, no estimate between landings puts it inside one either.
- Each of a rail's bracket heights gets its own verdict.

Only tested: reading the text and counting its lines, filing the readings unchanged under their walls, the other reasons to refuse a sheet, the depth and wall named in a clash, the printed report, the exit codes, and that mirroring an axis changes no dimension. The tests compare the whole command with a separate plain model on generated shafts, and run a sheet of 20,000 landings.

Checked at run time: that each wall's readings are in order of height, and that no arithmetic overflows.
