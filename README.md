# shaft-survey

This command checks the survey of an elevator shaft, and prints how far each bracket has to reach from the wall to its guide rail.

A shaft's walls are never quite straight, but its rails have to be. So before they go in, a surveyor hangs **plumb lines**, which are weighted wires, down the shaft. At each **landing**, or floor stop, the surveyor takes **readings** of the distance from those lines to the walls. The readings go on a sheet, along with where the rails are to stand and the heights of their brackets. A bracket's **reach** is the distance from its wall to its rail, at its own height.

Between landings, the command estimates the wall along a straight line, within limits that you set. It refuses a reading whose sign is wrong, asks for another reading where an estimate would be unsafe, and reports a **clash** where a rail would sit inside a wall. If the sheet declares types of bracket, it also chooses one for each bracket, lists what to order, and says how to move the rails so that they all fit.

## Running it

Run `stet build` in this folder, which makes the program `tmp/main`. Give it a sheet's file, or `-` to read standard input. This sample sheet is examples/mill-street.txt:

    # Mill Street, shaft 1. Lengths are in mm.
    positive x right
    positive y back
    limit spacing 4000
    limit shift 15

    plumb A x -450 y 0
    plumb B x 450 y 0

    landing G at 0
      left -562 from A
      right +548 from B
      front -150 from A
      back +1650 from A
    landing 1 at 3200
      left -570 from A
      right +541 from B
      front -148 from A
      back +1655 from A
    landing 2 at 6400
      left -549.5 from A
      right +530 from B
      front -153 from A
      back +1649 from A

    rail car-left x -850 y 700 wall left from A
      brackets 0 2500 5000
    rail weight x 985 y 1200 wall right from B
      brackets 500 3000 5500 7000

Here are its report and its exit code:

    $ tmp/main examples/mill-street.txt
    Lengths are in mm. Limits for an estimate: landing spacing 4000.0, wall shift 15.0.

    Rail car-left at x -850.0, y 700.0, fixed to the left wall (plumb line A)
      Height    Reach  Notes
         0.0    162.0  measured at landing G
      2500.0    168.3  estimated between landings G and 1
      5000.0  MEASURE  take a reading here: shift 20.5 is over 15.0 between landings 1 and 2

    Rail weight at x 985.0, y 1200.0, fixed to the right wall (plumb line B)
      Height    Reach  Notes
       500.0     11.9  estimated between landings G and 1
      3000.0      6.4  estimated between landings G and 1
      5500.0    CLASH  2.0 inside the right wall (plumb line B), estimated between landings 1 and 2
      7000.0  MEASURE  take a reading here: the highest reading is at 6400.0 (landing 2)
      CLASH: the rail is 5.0 inside the right wall (plumb line B), measured at landing 2

    Brackets with a reach: 4 of 7. Brackets to measure: 2. Rails that clash: 1.
    $ echo $?
    1

| Exit code | Meaning |
|-|-|
| 0 | Every bracket has a reach, none says NO FIT, and nothing clashes. |
| 1 | A rail clashes, a measurement is needed, or a bracket says NO FIT. |
| 2 | The sheet was refused or couldn't be read, or the command line is wrong. |
| 3 | The report couldn't be written. |
| 141 | The report was piped to a program that stopped reading it. |

### The order of the work

1. **Run the sheet.** If it's refused, mend the problems that it lists.
2. **Take the readings that it asks for,** in each row that says "take a reading here". Put each under the landing at that height, adding a `landing` if there's none, and run the sheet until it asks for no more. Such a landing needn't be a real floor, or have the other walls.
3. **Move the rails** if any clashes or says NO FIT, by changing their positions on the sheet. A sheet with types gets advice on how far.
4. **Run it again,** since the tables and the order use the positions on the sheet, and not the advised ones.
5. **Order** the brackets once it exits with 0, and you've been through the warnings below.

## Warnings

**A slip that leaves the sheet well formed is read as it stands, with no warning.** `brackets 2 500` is two brackets, and `2.5`, meant as meters, is 2.5 mm. A sheet that's cut short may lose brackets or rails, or read `7000` as `70`. A rail's position with the wrong sign may just get a very long reach. So check the report's rails, heights and reaches against your drawings before you order.

**A comment can be such a slip.** Commenting out only a `rail` line gives the lines under it to the rail above, so comment out its `brackets`, `use` and `pinned` lines too. A `#` among bracket heights hides the rest of them on that line: `brackets 0 #1 1500 #2 3000` is one bracket.

**`pinned` written above a rail pins the rail before it,** even after a blank line. So check which headings in the report say `pinned`.

**A rail is treated as a point.** Give the position of its back, where the bracket meets it. Its width and any running clearance aren't checked, so an advised move may end with a rail touching a wall.

**A wall is only checked for a clash where it was measured or may be estimated.** A wall with no readings never ends a move, though it may be in the way. A bracket that says MEASURE may still clash, or say NO FIT, once it's measured.

**The advice leaves out the brackets to measure, so take those readings before you move anything.** They include any CLASH that asks for a reading. A move answers none of them, and once they're measured the advice may change, or no move may fit.

**A pinned rail still has to fit where it stands.** If it's inside one of an axis's walls, or has a bracket on one of them that no type covers, that axis says "No move", whatever the other rails need. Mend that first, with another type for instance, and run the sheet again.

**The advice doesn't check rails against each other.** See for yourself that a move leaves room between the pinned rails and the rest. If a move makes a rail repeat a pinned one, the new sheet is refused like any other.

**A refusal spells out invisible characters only in the words that it repeats.** So one in a plumb line's declared name still gives just "no plumb line named A". If a name looks right, type its declaration again.

**`--help` exits with 101 if its text can't be written,** as on a full disk.

## The sheet

Every number is in millimeters, with at most one decimal place, and within 10 km of zero. The walls are left, right, front and back, as seen from a landing looking in. Names are single words, `#` begins a comment, and indentation is optional.

| Line | Meaning |
|-|-|
| `positive x left` or `right`, `positive y front` or `back` | Which way is positive, for positions and readings alike. Both are required. |
| `limit spacing LENGTH` | The greatest height between two readings that an estimate may span. Required. |
| `limit shift LENGTH` | The most that the wall may move, in or out, between those readings, and the most that another plumb line's reading of it may be off the estimate. Required. |
| `plumb NAME x LENGTH y LENGTH` | Where a plumb line hangs, from any origin that you choose. |
| `landing NAME at HEIGHT` | Begins the readings at one height. Up is positive. |
| `WALL OFFSET from PLUMB` | The signed offset from the plumb line to the wall. With no sign, it's positive. |
| `rail NAME x LENGTH y LENGTH wall WALL from PLUMB` | Where a rail goes, the wall that it's fixed to, and the plumb line whose readings of that wall to use. |
| `brackets HEIGHT HEIGHT ...` | The bracket heights of the rail above, on as many lines as you like. |
| `type NAME from LENGTH to LENGTH` | A type of bracket, and the reaches that it covers, both ends included. Neither end may be negative, nor the first above the second. It may go anywhere. |
| `use NAME NAME ...` | The only types that the rail above may use, on as many lines as you like. A rail without it may use any. |
| `pinned` | The rail above can't be moved. It goes on a line of its own, at most once, before, among or after the rail's `brackets` and `use` lines. |

A rail repeats an earlier one if it has the same x, y and wall, and they share a bracket height, as when a rail is copied and only renamed. That sheet is refused, whatever their plumb lines, `use` or `pinned`. Rails may share a position if their walls differ or they share no height.

### Refusals

A refused sheet gets no report. Its problems go to standard error, as here, where line 16 has lost its minus sign:

    $ sed 's/-570/570/' examples/mill-street.txt | tmp/main -
    shaft-survey: line 16: 570.0 puts the left wall on the wrong side of plumb line A: positive x is toward the right, so a left reading has to be negative
    $ echo $?
    2

Where a refusal repeats a word from the sheet, it spells out any invisible character, as in `the sheet has no plumb line named A<U+200B>`. Those are every Unicode space separator but the plain space, U+00AD, U+200B to U+200D, U+2060 and U+FEFF. None of them separates words, and a report prints them as they are.

## The report

Each bracket's row gives its reach, or says CLASH if the rail is inside a wall at that height, or says MEASURE if it needs another reading. The lines under a rail's table list every reading that puts it inside a wall.

An estimate is compared with every reading of the same wall that another plumb line took between its two landings. If one is off the straight line by more than the shift limit, each bracket that would have had a reach from that estimate says MEASURE, and names the reading that's furthest off:

      2500.0  MEASURE  take a reading here: landing mid (plumb line B) is 68.3 off the estimate, which is over 15.0

A bracket that says CLASH, with any wall, asks for that reading too if the estimate of its own wall is contradicted. It counts in "Brackets to measure":

      1500.0  CLASH  10.0 inside the left wall (plumb line A), estimated between landings G and 1; take a reading here: landing mid (plumb line B) is 100.0 off the estimate, which is over 15.0

Readings at the estimate's two end heights aren't compared, since two lines may face different parts of a wall that's out of square. So a reading at landing mid holds nothing back once the rail's own line has one there too.

## Types, the order and moving the rails

All of this applies only to a sheet that declares a type. With these two lines added to the sample:

    type S from 5 to 90
    type M from 80 to 165

each table gets a Type column, and the summary is followed by the order and any advice:

    Rail car-left at x -850.0, y 700.0, fixed to the left wall (plumb line A)
      Height    Reach  Type    Notes
         0.0    162.0  M       measured at landing G
      2500.0    168.3  NO FIT  estimated between landings G and 1
      5000.0  MEASURE          take a reading here: shift 20.5 is over 15.0 between landings 1 and 2
    ...
    To order: 2 of S, 1 of M. Brackets left out: 4.
    Move all the rails toward the left by 6.9 to 149.5.

A bracket gets the allowed type that covers its printed reach with the most to spare, measured to the nearer end of the range. A tie goes to the type that's declared first. If none covers it, it says NO FIT.

The order lists the types in their declared order, without those that no bracket got, or says `nothing`. The brackets left out are those that say CLASH, MEASURE or NO FIT.

The rails all move together, apart from any that are pinned, and the plumb lines stay. Each axis is judged alone, in steps of 0.1 mm. A move fits if afterwards no reading of that axis's two walls puts any rail inside one, and every bracket that's fixed to those walls has a type. Brackets that say CLASH count too, but none that would say MEASURE if nothing clashed.

| The advice for an axis | Meaning |
|-|-|
| Nothing | It fits with no move. |
| `Move all the rails toward the left by 21.9 to 138.1.` | 21.9 is the shortest move that fits, and so does every step from there to 138.1, but not the next. If both directions tie, it takes the right, or the back. |
| `Move all the rails toward the front by 2.5 or more.` | Nothing on the sheet ends the move. A wall with no readings isn't checked, so it may still be in the way. |
| `No move toward the left or right makes all the rails fit.` | No move of any length fits. That includes when a pinned rail doesn't fit on this axis where it stands. |

## Pinned rails

Write `pinned` under a rail that has to stay where it is, on both axes:

    rail car-left x -850 y 700 wall left from A
      pinned
      brackets 0 2500 5000

With that line in the sample, and types S from 5 to 90 and M from 80 to 170, the rail's heading says so, and the advice is for the other rails:

    Rail car-left at x -850.0, y 700.0, fixed to the left wall (plumb line A), pinned
    ...
    Move the unpinned rails toward the left by 6.9 to 158.1.

Pinning changes no table, summary, order or exit code. You may pin every rail, or pin one on a sheet with no types, which still gets no advice.

## What's proved, and what's only tested

These are proved for every sheet, of the walls as it measures them:

- **Reading it.** The calculation gets just what the accepted lines say, signs included. A sheet whose lines are readable and in place is accepted exactly when nothing is missing, repeated, undeclared or wrongly signed. Otherwise its refusal lists the line of every wrong sign. An accepted sheet never has two brackets in one place on one wall.
- **Reaches.** A reach is the exact distance to the wall, rounded to 0.1 mm. It comes from a reading at that height, or from an estimate that's within both limits and that no reading contradicts. A bracket asks for a reading exactly when it has neither, wherever its rail stands, and its reason is true.
- **Clashes.** The clashes under a rail's table are all the readings that put it inside a wall, and no others. No bracket gets a reach where its rail is inside a measured or estimated wall.
- **Types.** A bracket gets the allowed type that covers its reach with the most to spare, if there is one. The order and the brackets left out count every bracket once.
- **Moves.** The advice is the shortest move that fits, and is "No move" only if none does. Unless an axis says that, any advised moves that keep the rails within 10 km of zero leave no clash and no NO FIT, with the pinned rails left where they are.
- **Directions and pins.** Reversing an axis in the readings and positions changes no reach, type or advice. Pinning a rail changes no reach, clash or type, and no count in the order.
- **The run.** Once the report is written, the exit code is 0 or 1 as the table says. A refusal gives 2, and a lost report gives 3 unless a closed pipe ends the run first. No refusal shows an invisible character raw. No sheet can make the command panic, though it could run out of memory.

The proofs stop at the text on either side, so these are only tested:

- Well-written lines are accepted, while numbers such as `3,200` and unusual line endings are refused.
- The printed report shows what was worked out. That includes its summary, and which plumb line a note names on a tie.
- A refusal is printed in the right words, and names the right lines for problems other than signs. The list of invisible characters, and how they're spelled out, is right.
- A whole sheet that's rewritten with an axis reversed gives the same dimensions, types, order and advice. Adding `pinned` to one changes only headings and advice.
- `--help` prints its text, and a wrong command line or an unreadable file gives 2.

The tests in src/tests run the whole command, with a file for each topic. They use worked sheets, and compare generated ones with the separate plain model in src/tests/model.tests. The scripts in test/ run the built program, on sheets of up to 400,000 brackets. To check everything, run `stet prove --thorough` and then `stet test --thorough --scripts`. NOTES.md has the rules that must always hold, and the finer ones that this page leaves out.
