# Notes

## Rules that must always hold
1. A reading whose sign puts a wall on the wrong side is refused with its line number. It's never flipped, and its sheet gives no dimensions.
2. A bracket gets no dimension from a guess. Its wall was measured at its height, or else just below and just above it within both limits, and no reading of that wall between those two landings is further from their straight line than my shift limit. Otherwise I'm asked for another measurement.
3. A printed reach is the distance from the rail to that reading or that straight line, to the nearest 0.1 mm. No other reading changes it.
4. A rail that's inside any measured wall, by however little, is reported as a clash, and a bracket there gets no dimension. A contradicted estimate never hides that.
5. Every bracket on my sheet is in the report, and the run succeeds only if each has a dimension, none says NO FIT and nothing clashes.
6. Which way I call positive makes no difference to the dimensions, to which brackets get a reach, or to any type, order or advice.
7. A bracket only gets a type that its rail allows and that covers its reach. The order and the brackets left out add up to all my brackets.
8. Unless an axis says "No move", making the advised moves, by any amounts in their ranges, leaves no clash and no NO FIT. No move changes which brackets I'm asked to measure, or their count.
9. I'm never advised to move a pinned rail, and pinning one changes no table, summary, order or exit code.
10. An accepted sheet never has two brackets at the same position and height on the same wall.
11. A refusal never shows an invisible character raw in a word from my sheet. README.md lists those characters.

## Other rules

### The sheet
- Lines may come in any order, except that readings go under their landing, and `brackets`, `use` and `pinned` under their rail. Only another `landing` or `rail` line ends one.
- Names and keywords are case-sensitive.
- A limit may be zero, but not negative.
- A `use` line needs at least one name, and the order of its names makes no difference.
- Outside comments, a sheet has to be UTF-8 with no control characters but white space. A byte-order mark is accepted.
- Lines end with LF or CR LF. Any other line break inside a line, such as a lone CR, is refused, even in a comment.

### Refusals
- A reading of zero is refused. Any other is judged by the first direction that's declared for its axis, and isn't listed as wrong if there's none.
- A sheet is refused if it has no rail, has a rail with no brackets, or names a plumb line or a type that it doesn't declare. So `use` is refused on a sheet with no types.
- A sheet is refused if it repeats a direction, a limit, a name, a landing's height, a reading at one landing, or a bracket height or a `use` name on one rail.
- A repeated rail's problem names the first rail that it repeats, even if that one is refused too. A rail that repeats both a name and a place gets a problem for each.
- Problems come in three rounds: lines that can't be read, then lines that are out of place, then signs and everything else. A run lists all the problems of the first round that has any.

### Reaches
- A bracket at a landing's height uses that landing's reading from its rail's plumb line, whatever the limits or other lines say.
- A landing may leave out any reading. An estimate then uses the nearest landings that have it, and never mixes readings from two plumb lines.
- A spacing, a shift or a reading's difference from an estimate that's exactly at its limit is allowed. One that's over it holds back only the brackets on its own wall.
- A contradicted estimate's note goes by the exact differences, and rounds the greatest up to 0.1 mm. On a tie it names the lowest reading, and then the one whose plumb line is declared first. A MEASURE for any other reason gives only that reason.
- A reach that's halfway between two tenths is rounded up.

### Clashes
- Clashes are judged exactly, and a depth is always rounded up, so it's never 0.0. A rail that just touches a wall doesn't clash, and its bracket gets a reach of 0.0.
- A rail passes every landing, even above and below its brackets, and a reading from any plumb line can show a clash.
- A bracket's row names one clash, with its own wall first. If its own wall can be neither read nor estimated there, it says MEASURE even if another wall clashes, and that clash is only listed at its landing.
- A rail that clashes still gets reaches for its other brackets, even between two landings where it clashes with another wall that exceeds a limit there.

### Moves
- After a move, types are matched with the reach as it would be printed.
- A pinned rail that fits on an axis never ends a move on it, even one that takes another rail onto it or past it.

### The report
- Rails are reported in the sheet's order, and brackets from the bottom up.
- Only the walls that have no readings at all are named as unchecked for clashes. One that was measured at a single landing gets no warning.
