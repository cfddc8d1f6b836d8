# Notes

## Open questions about the spec
- **Is a reading of zero acceptable?** It has no sign, and a plumb line that touches a wall isn't hanging freely. It's refused.
- **Does a rail that just touches a wall clash?** It isn't inside the wall, so no. Its bracket gets a reach of 0.0.
- **Does an exceeded limit on one wall hold back brackets on another?** No. Only the wall that a bracket is fixed to has to be known at its height. The other walls are checked for a clash wherever they're known.
- **How tall is a rail?** The sheet doesn't say, so it's taken to pass every landing, even above and below its brackets.
- **Which reading counts when two plumb lines measure one wall?** The rail names the line that its reaches come from. A reading from any line can show a clash.

## Rules that must always hold
1. A reading whose sign puts a wall on the wrong side is refused with its line number. It's never flipped, and its sheet gives no dimensions.
2. A bracket gets no dimension from a guess: its wall was measured at its height, or just below and just above it within both limits. Otherwise I'm asked for another measurement.
3. A printed reach is the distance from the rail to the straight line between those readings, to the nearest 0.1 mm.
4. A rail that's inside any measured wall, by however little, is reported as a clash, and a bracket there gets no dimension.
5. Every bracket on my sheet is in the report, and the run succeeds only if each has a dimension and nothing clashes.
6. Which way I call positive makes no difference to the dimensions.
