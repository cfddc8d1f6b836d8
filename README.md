# shaft-survey

Checks an elevator shaft survey sheet, and prints how far each rail bracket has to reach from wall to rail. It refuses wrongly signed readings, asks for another measurement where an estimate would be unsafe, and reports rails that would sit inside a wall. If the sheet declares bracket types, it also chooses one for each bracket, lists the order, and says how to move the rails that aren't pinned so that they all fit.

    stet build
    tmp/main examples/mill-street.txt

Give `-` in place of the file to read standard input.

## The sheet

This is examples/mill-street.txt:

    # Mill Street, shaft 1. Lengths are in mm.
    positive x right
    positive y back
    limit spacing 4000
    limit shift 15

    plumb A x -450 y 0
    plumb B x 450 y 0

    landing G at 0
      left -562 from A
      right +548 from B
      front -150 from A
      back +1650 from A
    landing 1 at 3200
      left -570 from A
      right +541 from B
      front -148 from A
      back +1655 from A
    landing 2 at 6400
      left -549.5 from A
      right +530 from B
      front -153 from A
      back +1649 from A

    rail car-left x -850 y 700 wall left from A
      brackets 0 2500 5000
    rail weight x 985 y 1200 wall right from B
      brackets 500 3000 5500 7000

Every number is in millimeters, with at most one decimal place, and within 10 km of zero. The walls are left, right, front and back, as seen from a landing looking in. Names are single words, `#` begins a comment, and indentation is optional.

| Line | Meaning |
|-|-|
| `positive x left` or `right`, `positive y front` or `back` | Which way is positive, for positions and readings alike. Both are required. |
| `limit spacing LENGTH` | The greatest height between two readings that an estimate may span. Required. |
| `limit shift LENGTH` | The most that the wall may move, in or out, between those readings, and the most that another plumb line's reading of it may be off the estimate. Required. |
| `plumb NAME x LENGTH y LENGTH` | Where a plumb line hangs, from any origin that you choose. |
| `landing NAME at HEIGHT` | Begins the readings at one height. Up is positive. |
| `WALL OFFSET from PLUMB` | The signed offset from the plumb line to the wall. With no sign, it's positive. |
| `rail NAME x LENGTH y LENGTH wall WALL from PLUMB` | Where a rail goes, the wall that it's fixed to, and the plumb line whose readings of that wall to use. |
| `brackets HEIGHT HEIGHT ...` | The bracket heights of the rail above, on as many lines as you like. |
| `type NAME from LENGTH to LENGTH` | A type of bracket, and the reaches that it covers, both ends included. Neither end may be negative, nor the first above the second. It may go anywhere. |
| `use NAME NAME ...` | The only types that the rail above may use, on as many lines as you like. A rail without it may use any. |
| `pinned` | The rail above can't be moved. It goes on a line of its own, at most once, before, among or after the rail's `brackets` and `use` lines. |

A rail is treated as a point, so give the position of its back, where the bracket meets it. Its width and any running clearance aren't checked. A wall is only checked for a clash at the heights where it was measured or may be estimated.

A rail repeats an earlier one if it has the same x, y and wall, and they share a bracket height, as when a rail is copied and only renamed. That sheet is refused, whatever their plumb lines, `use` or `pinned`. Rails may share a position if their walls differ or they share no height.

**A slip that leaves the sheet well formed is read as it stands, with no warning.** `brackets 2 500` is two brackets, and `2.5`, meant as meters, is 2.5 mm. A sheet that's cut short may lose brackets or rails, or read `7000` as `70`. A rail's position with the wrong sign may just get a very long reach. So check the report's rails, heights and reaches against your drawings before you order.

**A comment can be such a slip.** Commenting out only a `rail` line gives the lines under it to the rail above, so comment out its `brackets`, `use` and `pinned` lines too. A `#` among bracket heights hides the rest of them on that line: `brackets 0 #1 1500 #2 3000` is one bracket.

## The report

    Lengths are in mm. Limits for an estimate: landing spacing 4000.0, wall shift 15.0.

    Rail car-left at x -850.0, y 700.0, fixed to the left wall (plumb line A)
      Height    Reach  Notes
         0.0    162.0  measured at landing G
      2500.0    168.3  estimated between landings G and 1
      5000.0  MEASURE  take a reading here: shift 20.5 is over 15.0 between landings 1 and 2

    Rail weight at x 985.0, y 1200.0, fixed to the right wall (plumb line B)
      Height    Reach  Notes
       500.0     11.9  estimated between landings G and 1
      3000.0      6.4  estimated between landings G and 1
      5500.0    CLASH  2.0 inside the right wall (plumb line B), estimated between landings 1 and 2
      7000.0  MEASURE  take a reading here: the highest reading is at 6400.0 (landing 2)
      CLASH: the rail is 5.0 inside the right wall (plumb line B), measured at landing 2

    Brackets with a reach: 4 of 7. Brackets to measure: 2. Rails that clash: 1.

An estimate is also compared with every reading of the same wall that another plumb line took between its two landings. If one is off the straight line by more than the shift limit, each bracket that would have had a reach from that estimate says MEASURE, and names the reading that's furthest off:

      2500.0  MEASURE  take a reading here: landing mid (plumb line B) is 68.3 off the estimate, which is over 15.0

A bracket that says CLASH, with any wall, asks for that reading too if the estimate of its own wall is contradicted. It counts in "Brackets to measure":

      1500.0  CLASH  10.0 inside the left wall (plumb line A), estimated between landings G and 1; take a reading here: landing mid (plumb line B) is 100.0 off the estimate, which is over 15.0

Readings at the estimate's two end heights aren't compared, since two lines may face different parts of a wall that's out of square. So a reading at landing mid holds nothing back once the rail's own line has one there too.

To answer a request for a reading, add a `landing` at that height with the new reading. It needn't be a real floor, or have the other walls. If there's already a landing at that height, put the reading under it.

A refused sheet gets no report. Its problems go to standard error, as here, where line 16 has lost its minus sign:

    $ sed 's/-570/570/' examples/mill-street.txt | tmp/main -
    shaft-survey: line 16: 570.0 puts the left wall on the wrong side of plumb line A: positive x is toward the right, so a left reading has to be negative

Where a refusal repeats a word from the sheet, it spells out any invisible character, as in `the sheet has no plumb line named A<U+200B>`. Those are every Unicode space separator but the plain space, U+00AD, U+200B to U+200D, U+2060 and U+FEFF. None of them separates words, and a report prints them as they are.

| Exit code | Meaning |
|-|-|
| 0 | Every bracket has a reach, none says NO FIT, and nothing clashes. |
| 1 | A rail clashes, a measurement is needed, or a bracket says NO FIT. |
| 2 | The sheet was refused or couldn't be read, or the command line is wrong. |
| 3 | The report couldn't be written. |
| 141 | The report was piped to a program that stopped reading it. |

## Types, the order and moving the rails

All of this applies only to a sheet that declares a type. With these two lines added to the sample:

    type S from 5 to 90
    type M from 80 to 165

each table gets a Type column, and the summary is followed by the order and any advice:

    Rail car-left at x -850.0, y 700.0, fixed to the left wall (plumb line A)
      Height    Reach  Type    Notes
         0.0    162.0  M       measured at landing G
      2500.0    168.3  NO FIT  estimated between landings G and 1
      5000.0  MEASURE          take a reading here: shift 20.5 is over 15.0 between landings 1 and 2
    ...
    To order: 2 of S, 1 of M. Brackets left out: 4.
    Move all the rails toward the left by 6.9 to 149.5.

A bracket gets the allowed type that covers its printed reach with the most to spare, measured to the nearer end of the range. A tie goes to the type that's declared first. If none covers it, it says NO FIT.

The order lists the types in their declared order, without those that no bracket got, or says `nothing`. The brackets left out are those that say CLASH, MEASURE or NO FIT.

The rails all move together, apart from any that are pinned, and the plumb lines stay. Each axis is judged alone, in steps of 0.1 mm. A move fits if afterwards no reading of that axis's two walls puts any rail inside one, and every bracket that's fixed to those walls has a type. Brackets that say CLASH count too, but none that would say MEASURE if nothing clashed.

| The advice for an axis | Meaning |
|-|-|
| Nothing | It fits with no move. |
| `Move all the rails toward the left by 21.9 to 138.1.` | 21.9 is the shortest move that fits, and so does every step from there to 138.1, but not the next. If both directions tie, it takes the right, or the back. |
| `Move all the rails toward the front by 2.5 or more.` | Nothing on the sheet ends the move. A wall with no readings isn't checked, so it may still be in the way. |
| `No move toward the left or right makes all the rails fit.` | No move of any length fits. That includes when a pinned rail doesn't fit on this axis where it stands. |

This is only advice: the tables and the order use the sheet's positions. So run the sheet again with the new positions before you order.

**The advice leaves out the brackets to measure, so take those readings before you move anything.** They include any CLASH that asks for a reading. A move answers none of them, and once they're measured the advice may change, or no move may fit.

## Pinned rails

Write `pinned` under a rail that has to stay where it is, on both axes:

    rail car-left x -850 y 700 wall left from A
      pinned
      brackets 0 2500 5000

With that line in the sample, and types S from 5 to 90 and M from 80 to 170, the rail's heading says so, and the advice is for the other rails:

    Rail car-left at x -850.0, y 700.0, fixed to the left wall (plumb line A), pinned
    ...
    Move the unpinned rails toward the left by 6.9 to 158.1.

Pinning changes no table, summary, order or exit code. You may pin every rail, or pin one on a sheet with no types, which still gets no advice.

**`pinned` written above a rail pins the rail before it,** even after a blank line. So check which headings in the report say `pinned`.

**A pinned rail still has to fit where it stands.** If it's inside one of an axis's walls, or has a bracket on one of them that no type covers, that axis says "No move", whatever the other rails need. Mend that first, with another type for instance, and run the sheet again.

The advice doesn't check rails against each other, so see for yourself that a move leaves room between the pinned rails and the rest. If a move makes a rail repeat a pinned one, the new sheet is refused like any other.

## What's proved, and what's tested

These are proved for every sheet. A bracket's verdict is what its row shows: a reach, a CLASH or a MEASURE.

They only cover what the sheet measures. "No clash" says nothing about a wall at heights where it was neither measured nor estimated, or about one rail meeting another, as it may after a move. A bracket that says MEASURE may still clash, or say NO FIT, once it's measured.

**Reading the sheet**

- Each line that's accepted is read as what it says, with its own line number and its numbers' signs. Only blank lines and comments are skipped.
- Each reading goes with the landing above it, and each bracket, `use` name and `pinned` with the rail above it.
- The calculation gets every reading of the sheet, with its sign, height, wall and plumb line, and no others. It also gets the sheet's directions, limits, plumb lines and rails, which of those are pinned, and each rail's bracket heights from the bottom up.
- Each rail is allowed just the types that it names, or all of them if it names none, with the ranges and in the order that the sheet declares.
- A rail's reaches come from the readings of its own wall from its own plumb line, with none left out.

**Refusing it**

A sheet with a line that can't be read, or is out of place, is refused before its signs are checked. For any other sheet:

- It's accepted exactly when nothing is missing or repeated, every plumb line and type is declared, and every reading points at its wall. A rail counts as repeated if an earlier one has its position, its wall and one of its bracket heights.
- If it's accepted, no two of its brackets have the same position and height on the same wall.
- Its refusal lists the line of every reading that's zero, or that goes against the direction declared for its axis, whatever else is missing or repeated. The sign check lists no other line.

No line of any refusal has an invisible character raw. Which characters those are, and how they're spelled out, is only tested.

**Reaches and clashes**

- Each of a rail's bracket heights gets its own verdict.
- A bracket gets a reach only if its wall was measured at that height, or at the nearest heights below and above within both limits. We call its wall known there. If it isn't known, the bracket says MEASURE, with a true reason.
- No reach is estimated where a reading of that wall, between the estimate's two landings, is further from its straight line than the shift limit. So an estimated reach is within that limit of any gap that was measured to its wall at its height.
- A bracket whose wall is known says MEASURE exactly when it would have had a reach from an estimate that's contradicted in that way. One that says CLASH keeps its clash, and also asks for a reading exactly when its own wall's estimate is contradicted. Either request names the reading that's furthest off, the lowest if there's a tie, with its plumb line and its difference rounded up to 0.1 mm. The comparison changes no other verdict.
- A bracket asks for a reading exactly when its own wall isn't known there, or that wall's estimate is contradicted. So moving a rail changes neither which of its brackets ask for one, nor their count.
- A reach is the exact distance from the rail to the measured wall, or for an estimate to the straight line between its two readings, rounded to the nearest 0.1 mm. It's never negative, and an estimate is never outside the range of its two measured gaps.
- A bracket whose wall is known says CLASH exactly when the rail is inside some wall that's known at that height, by however little. The clash names such a wall and its plumb line, the bracket's own if it can, and the depth rounded up to 0.1 mm.
- A rail's clashes at landings are all the readings that put it inside a wall, and no others, each with its wall, plumb line, landing and exact depth. If it has none, no estimate between landings puts it inside one either.
- Reversing either axis in the readings and positions changes no bracket's reach, nor whether it says CLASH or MEASURE, or asks for a reading.

**Types, the order and the advice**

- A bracket gets a type exactly when it has a reach that one of its rail's types covers. It gets the one with the most to spare, and the first declared on a tie.
- The order has each type that some bracket got, in declared order, with the number of brackets that got it. The brackets left out are those with no type, and together they add up to all the brackets.
- A move on x and a move on y both fit exactly when, after making them, no rail would have a clash or a NO FIT. The pinned rails count too, left where they are.
- An axis gets no advice exactly when it fits with no move, and "No move" exactly when no move fits. Otherwise it gets the shortest move that fits, toward the right or back on a tie. Every step of its range fits, and the step after its end doesn't.
- So unless an axis says "No move", making the advised moves, by any amounts in their ranges, leaves no rail with a clash or a NO FIT, whether it's pinned or not. What's said here of clashes and NO FIT covers moves that leave the rails within 10 km of zero.
- Reversing either axis in the readings and positions changes no bracket's type, and so nothing in the order, and no advice.
- Pinning a rail changes none of its verdicts, clashes or types, nor whether it fails the run, and no count in the order.
- A move is advised only if every pinned rail already fits on that axis, and some unpinned rail doesn't. If any rail is pinned, a move is worded "Move the unpinned rails".

**The run**

- The command tries to print a report exactly when the sheet is accepted, and first works out the verdicts of all that sheet's rails.
- Once the report is written, the exit code is 0 if every bracket's wall is known, no reading contradicts a bracket's estimate, no reading puts any rail inside a wall and, on a sheet with types, every reach has one. It's 1 otherwise. A refused sheet gives 2, and a report that can't be written gives 3, unless a closed pipe ends the run first. Nothing else gives 0 or 1, leaving aside `--help` and wrong command lines, which are only tested.
- No sheet can make the command panic, by an overflow or in any other way. Running out of memory isn't covered.

The proofs stop at the text on either side. These are only tested:

- That a well-written line is accepted, and that a number such as `3.200` or `3,200` is refused.
- That an unusual line ending can't join two lines, or hide one in a comment.
- The rest of printing a refusal, and the lines that it names for anything but a wrong sign. That includes which rail a repeated one is said to repeat.
- That the printed report shows what was worked out: every rail's heading, rows, notes and types, the summary, and the order and the advice for all of the sheet's rails.
- That when two readings at one landing are equally far off an estimate, the note names the plumb line that's declared first.
- That a whole sheet, rewritten with an axis reversed, gives the same dimensions, types, order and advice.
- That adding `pinned` lines to a whole sheet changes only those rails' headings and the advice.
- That a wrong command line, or a file that can't be read, gives exit code 2.

The tests compare the command's report and exit code with a separate plain model, on generated shafts with up to four rails, of which none, some or all are in trouble, and its refusal on six rails that often repeat one another. For types and advice, the model tries every type and every move in turn, with none, some or all of the rails pinned, and two tests make the advised moves and run the sheet again. They also run a sheet of 20,000 landings, one of 100,000 rails in one position, one where 400,000 brackets share an estimate with 200,000 other readings inside it, and two with some 50 types and up to 400,000 different reaches, whose shortest moves are about 1 and 9 km. No rule relies on a check at run time.
