# Reviews

## 2027-01-06, at 352fc82 (after pinned rails)

**No bug found.**

### What I tried
- 20,000 generated sheets against a model written afresh, with exact fractions, that tries every move in turn. They had many ties, up to three plumb lines, missing readings, both directions on each axis, types, `use`, pins, shuffled lines and keywords as names. Every report's words and every exit code agreed. With up to three signs flipped, each sheet with readings was refused at just those lines.
- Odd numbers, both ends of the 10 km range, names in other scripts, UTF-16, a byte-order mark, CR and CR LF endings, and `pinned` misspelled, repeated, misplaced or followed by a word.
- The sample cut short at every byte, given twice, read through a link, a FIFO and a pipe that stalled for 35 s, and its report piped back in. Also a full disk, and closed input or output.
- Large sheets: 100,000 rails, 5,000 rails with 5,000 landings, 5,000 types, 2,000 plumb lines, 400,000 brackets with 48 types that just fail to meet, and 500,000 bad lines. None took over 3 s.

### For the owner to decide
README.md or NOTES.md describes each of these, so none is a bug, but each could hurt a user. Every sheet below begins with these lines, and `/` separates the rest:

    positive x right
    positive y back
    limit spacing 4000
    limit shift 15
    plumb A x 0 y 0
    type S from 40 to 110
    landing G at 0
    left -1000 from A
    right 1000 from A

1. **A pinned rail's own NO FIT hides the move that the other rails need.** `rail car x -880 y 0 wall left from A / pinned / brackets 0 / rail weight x 870 y 0 wall right from A / brackets 0` says "No move toward the left or right makes all the rails fit", though 20.0 to 90.0 toward the right would mend `weight`. The ticket judges a move on the unpinned rails alone, but rule 10 forbids advice that leaves a NO FIT. This is the open question in NOTES.md. Should it give the move, and name the pinned rail that still doesn't fit?
2. **A move can put a rail on top of a pinned one.** `rail car x -940 y 0 wall left from A / pinned / brackets 0 / rail weight x -980 y 0 wall left from A / brackets 0` advises the right "by 20.0 to 90.0". At 40.0 the two rails are in the same place, and after that they've swapped sides. Should a pinned rail end a move?
3. **A misplaced or lost `pinned` gets advice to move the rail that can't move.** In `rail weight x 900 y 0 wall right from A / brackets 0 / (a blank line) / pinned / rail car x -880 y 0 wall left from A / brackets 0`, the pin was meant for `car`, but goes to `weight`. So "Move the unpinned rails toward the left by 10.0 to 80.0" means the car rail, and only the headings show it. Should the advice name the rails that it moves?
4. **A move is advised before all the measuring is done, and may not hold afterwards.** `landing 1 at 3000 / left -1100 from A / rail car x -980 y 0 wall left from A / brackets 0 1500` advises the right "by 20.0 to 90.0", with a MEASURE at 1500. Move it by 20.0 and read -1080 there, and that bracket says NO FIT, with no move that fits. Should the advice say how many brackets it leaves out?
5. **A move can end with a rail touching a wall, or not end at all.** `back 1650 from A / rail w x 1010 y 1600 wall back from A / brackets 0` advises the left "by 10.0 to 2010.0", and at either end the rail touches a side wall. Without the left reading it says "10.0 or more". Should a move leave a clearance?

The owner has already decided these, and they still exit with 0 and no warning:

- The sample, cut short after `brackets 0 25`, loses its clashing rail and passes. A cut can now lose a last `pinned`, `use` or `type` line too.
- On a sheet with no types, a left rail at x 999 gets a reach of 1999.0. It also passes 1.0 from the right wall all the way up, though that wall was only measured at the lowest landing.
- If line B puts the wall 80.0 nearer than line A does at both of an estimate's landings, the rail gets A's reach, 100.0 where B would give 20.0.

## 2027-01-06, at 64e3c68 (a second look at the same code)

**No bug found.**

### What I tried
- All 22 cases that the owner has given, including those of closed tickets.
- 4,000 generated shafts of up to 25 landings, worked as a surveyor would: answer each MEASURE, make the advised moves, and run the sheet again. Each ended with exit code 0 or "No move", and no move left a clash or a NO FIT. Moving the origin 9.8 km, swapping x with y, or turning the shaft upside down changed no reach, type, order or length of a move.
- 31 invisible, look-alike or stray characters, each put at every place in the sample after its first line, with types and a pin (18,600 sheets). Each was refused with a line number, ignored, or taken as part of a name. The exception is a tab inside a bracket height, which splits it as a space does. Also a Windows-1252 comment, a number that would wrap in 64 bits, and Chinese type names in a table.
- Odd command lines and file names, a folder, a terminal as input, a full or closed standard error, and a limit on file size. A reader that stalled for 70 s lost nothing of a report or a refusal, on a blocking pipe or not. A signal never left exit code 0 or 1.
- Several things large at once, with memory. 250 landings, 16 plumb lines, 32 rails and 48 types took 0.2 s and 17 MB. The worst were 1,000 plumb lines with 16,000 brackets (8 s), and 100,000 rails with 48 types (818 MB). No real shaft has either.

### For the owner to decide
The five questions above are still open. These are documented too, so they aren't bugs. Each sheet begins with the same nine lines as above.

6. **A CLASH can hide a measurement that the advised move depends on.** `plumb B x 100 y 0 / landing mid at 1500 / left -1200 from B / landing 1 at 3000 / left -1000 from A / rail car x -1010 y 0 wall left from A / brackets 0 1500` says "Brackets to measure: 0", and advises the right "by 50.0 to 120.0". But the move leaves out the bracket at 1500, whose estimate B contradicts by 100.0. Move by 50.0, and that bracket says MEASURE. Read -1100 from A there, just where B put the wall, and it says NO FIT, with no move that fits. Unlike in question 4, the first report gives no hint. A MEASURE appeared like this after 16 of my 1,300 moves. Should a CLASH row say when its estimate is contradicted?
7. **Commenting out a `rail` line gives its brackets to the rail above.** `landing 1 at 3000 / left -1000 from A / rail car x -940 y 0 wall left from A / brackets 0 3000 / # rail weight x 900 y 0 wall right from A / brackets 500 2500` orders 4 of S for `car`, and exits with 0. Likewise `brackets 0 #1 1500 #2 3000 #3` is one bracket. Both come under the rule on well-formed slips. Should README.md's warning name comments?
8. **Two rails in one place pass.** `rail car x -940 y 0 wall left from A / brackets 0 / rail weight x -940 y 0 wall left from A / brackets 0`, as when a rail is copied and only renamed, orders 2 of S and exits with 0. README.md says that rails aren't checked against each other. Should the same position twice be refused as a repeat?

The owner has already decided these:

- A measured reach is never compared with another line. `plumb B x 100 y 0 / left -1050 from B / rail car x -900 y 0 wall left from A / brackets 0` gives 100.0 and exits with 0, where B would give 50.0.
- A clash at a landing with no bracket takes nothing out of the order. `landing 1 at 3000 / left -900 from A / rail car x -940 y 0 wall left from A / brackets 0` says "To order: 1 of S. Brackets left out: 0.", for a rail that's 40.0 inside the wall. It does list the clash, and exits with 1.

## 2027-01-06, the owner's answers

None of the questions above is still open. A CLASH now asks for the reading that its estimate needs (6), and a repeated rail is refused (8). Everything else stays as built, and README.md warns of 3, 4 and 7.
