Lengths are in mm. Limits for an estimate: landing spacing 4000.0, wall shift 15.0.

Rail car-left at x -850.0, y 700.0, fixed to the left wall (plumb line A)
  Height    Reach  Notes
     0.0    162.0  measured at landing G
  2500.0    168.3  estimated between landings G and 1
  5000.0  MEASURE  take a reading here: shift 20.5 is over 15.0 between landings 1 and 2

Rail weight at x 985.0, y 1200.0, fixed to the right wall (plumb line B)
  Height    Reach  Notes
   500.0     11.9  estimated between landings G and 1
  3000.0      6.4  estimated between landings G and 1
  5500.0    CLASH  2.0 inside the right wall (plumb line B), estimated between landings 1 and 2
  7000.0  MEASURE  take a reading here: the highest reading is at 6400.0 (landing 2)
  CLASH: the rail is 5.0 inside the right wall (plumb line B), measured at landing 2

Brackets with a reach: 4 of 7. Brackets to measure: 2. Rails that clash: 1.
