# Notes

## Open questions about the spec
None.

## Rules that must always hold
1. A reading whose sign puts a wall on the wrong side is refused with its line number. It's never flipped, and its sheet gives no dimensions.
2. A bracket gets no dimension from a guess: its wall was measured at its height, or just below and just above it within both limits. Otherwise I'm asked for another measurement.
3. A printed reach is the distance from the rail to the straight line between those readings, to the nearest 0.1 mm.
4. A rail that's inside any measured wall, by however little, is reported as a clash, and a bracket there gets no dimension.
5. Every bracket on my sheet is in the report, and the run succeeds only if each has a dimension, none says NO FIT and nothing clashes.
6. Which way I call positive makes no difference to the dimensions, to which brackets get a reach, or to any type, order or advice.
7. I never get an estimated reach where a reading of that wall, between the estimate's two landings, is further from its straight line than my shift limit.
8. Comparing an estimate with other readings never hides a clash, and never changes a reach that's still given.
9. A bracket only gets a type that its rail allows and that covers its reach. The order and the brackets left out add up to all my brackets.
10. Unless an axis says "No move", making the advised moves, by any amounts in their ranges, leaves no clash and no NO FIT.
11. Pinning a rail changes no table, summary, order or exit code.
12. I'm never advised to move a pinned rail.
13. Where the rails stand never changes which brackets I'm asked to measure, or their count.
14. An accepted sheet never has two brackets at the same position and height on the same wall.
15. A refusal never shows an invisible character raw in a word from my sheet. README.md lists those characters.

## Other rules
- A reading of zero is refused.
- A rail that just touches a wall doesn't clash. Its bracket gets a reach of 0.0.
- An exceeded limit holds back only the brackets on its own wall. The other walls are checked for a clash wherever they're known.
- A rail passes every landing, even above and below its brackets.
- The rail names the plumb line that its reaches come from. A reading from any line can show a clash.
- A spacing, a shift or a reading's difference from an estimate that's exactly at its limit is allowed. A limit may be zero, but not negative.
- A bracket at a landing's height uses that landing's reading from its rail's plumb line, whatever the limits or other lines say.
- A landing may leave out any reading. The limits then apply to the nearest landings that have it.
- An estimate never mixes readings from two plumb lines.
- A contradicted estimate's note names the reading with the greatest exact difference, which it rounds up to 0.1 mm. On a tie it names the lowest, and then the one whose plumb line is declared first.
- A contradicted estimate can still show a clash, and a MEASURE for any other reason keeps that reason.
- A reach that's halfway between two tenths is rounded up. A clash's depth is always rounded up, so it's never 0.0.
- A bracket whose own wall isn't known says MEASURE, even if another wall clashes there. That clash is still listed at its landing.
- A rail that clashes still gets reaches for its other brackets, even between two landings where it clashes with another wall that exceeds a limit there.
- A bracket's row names one clash, with its own wall first. The lines under the table list every clashing reading.
- The report names only the walls that have no readings at all as unchecked for clashes. One that was measured at a single landing gets no warning.
- A type may cover a single reach, or begin at 0. A `use` line needs at least one name, and the order of its names makes no difference.
- Types are matched with the printed reach, both for the tables and after a move. Clashes are judged exactly.
- A move ignores a CLASH bracket whose estimate is contradicted, since it would say MEASURE once the rail is clear.
- Every rail has to clear an axis's two walls after a move, whichever wall it's fixed to. A wall with no readings never ends a move.
- A pinned rail is judged where it stands, on each axis alone, by the same two tests as a rail that moves. If it passes them, it never ends a move, even one that takes another rail onto it or past it.
- An axis gets its advice even if the other says "No move".
- Rails are reported in the sheet's order, and brackets from the bottom up.
- Lines may come in any order, except that readings go under their landing, and `brackets`, `use` and `pinned` under their rail. A `type` line among them doesn't end that landing or rail.
- A sheet is refused if it has no rail, has a rail with no brackets, or names a plumb line or a type that it doesn't declare. So `use` is refused on a sheet with no types. Names and keywords are case-sensitive.
- A sheet is refused if it repeats a direction, a limit, a name, a landing's height, a reading at one landing, or a bracket height, a `use` name or `pinned` on one rail.
- A repeated rail's problem names the first rail that it repeats, even if that one is refused too. A rail that repeats both a name and a place gets a problem for each.
- A slip that leaves the sheet well formed is read as it stands, and README.md warns of that.
- Problems come in three rounds: lines that can't be read, then lines that are out of place, then signs and everything else. A run lists all the problems of the first round that has any.
- A sign is judged by the first direction that's declared for its axis. If there's none, only a reading of zero is listed as wrong.
- Outside comments, a sheet has to be UTF-8 with no control characters but white space. A byte-order mark is accepted.
- Lines end with LF or CR LF. Any other line break inside a line, such as a lone CR, is refused, even in a comment.
