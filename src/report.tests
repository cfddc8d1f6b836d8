import ./sheet { read_sheet }

const survey_lines = """
  positive x right
  positive y back
  limit spacing 3000
  limit shift 10
  plumb A x 0 y 0
  landing G at 0
    right 500 from A
  landing 1 at 3000
    right 490 from A
  landing 2 at 6500
    right 490 from A
  landing 3 at 9000
    right 505 from A
  landing 4 at 13000
    right 520 from A
  """

fn report_for(rails: Str) -> Text {
  sheet = read_sheet("{survey_lines}\n{rails}")
  render(sheet, sheet.rails.map(rail => sheet.survey.assess(rail)))
}

test "each request for a measurement gives its reason, and no dimension" {
  rails = """
    rail car x 400 y 0 wall right from A
      brackets -1 0 1000 4000 7000 10000 13001
    rail weight x -400 y 0 wall left from A
      brackets 0
    """
  expect report_for(rails) == """
    Lengths are in mm. Limits for an estimate: landing spacing 3000.0, wall shift 10.0.

    Rail car at x 400.0, y 0.0, fixed to the right wall (plumb line A)
       Height    Reach  Notes
         -1.0  MEASURE  take a reading here: the lowest reading is at 0.0 (landing G)
          0.0    100.0  measured at landing G
       1000.0     96.7  estimated between landings G and 1
       4000.0  MEASURE  take a reading here: spacing 3500.0 is over 3000.0 between landings 1 and 2
       7000.0  MEASURE  take a reading here: shift 15.0 is over 10.0 between landings 2 and 3
      10000.0  MEASURE  take a reading here: spacing 4000.0 is over 3000.0 and shift 15.0 is over 10.0 between landings 3 and 4
      13001.0  MEASURE  take a reading here: the highest reading is at 13000.0 (landing 4)

    Rail weight at x -400.0, y 0.0, fixed to the left wall (plumb line A)
      Height    Reach  Notes
         0.0  MEASURE  take a reading here: this wall has no readings from this plumb line

    Walls with no readings, and so no check for clashes: left, front, back.
    Brackets with a reach: 2 of 8. Brackets to measure: 6. Rails that clash: 0.

    """
}

test "clashes are shown at brackets and at landings" {
  expect report_for("rail car x 495 y 0 wall right from A\nbrackets 600 2400") == """
    Lengths are in mm. Limits for an estimate: landing spacing 3000.0, wall shift 10.0.

    Rail car at x 495.0, y 0.0, fixed to the right wall (plumb line A)
      Height  Reach  Notes
       600.0    3.0  estimated between landings G and 1
      2400.0  CLASH  3.0 inside the right wall (plumb line A), estimated between landings G and 1
      CLASH: the rail is 5.0 inside the right wall (plumb line A), measured at landing 1
      CLASH: the rail is 5.0 inside the right wall (plumb line A), measured at landing 2

    Walls with no readings, and so no check for clashes: left, front, back.
    Brackets with a reach: 1 of 2. Brackets to measure: 0. Rails that clash: 1.

    """
}

test "a sheet with types gets a column for them, which is blank where there's no reach" {
  rails = """
    type S from 4 to 20
    type longer-arm from 10 to 30
    rail car x 495 y 0 wall right from A
      brackets 0 600 2400 4000
    """
  expect report_for(rails).lines()[3..8] == [
    "  Height    Reach  Type    Notes",
    "     0.0      5.0  S       measured at landing G",
    "   600.0      3.0  NO FIT  estimated between landings G and 1",
    "  2400.0    CLASH          3.0 inside the right wall (plumb line A), estimated between landings G and 1",
    "  4000.0  MEASURE          take a reading here: spacing 3500.0 is over 3000.0 between landings 1 and 2",
  ]
}

test "the order adds up every rail's brackets, and counts the others as left out" {
  rails = """
    type unused from 500 to 600
    type M from 90 to 100
    type S from 4 to 20
    rail car x 495 y 0 wall right from A
      brackets 0 600 2400 4000
    rail weight x 400 y 0 wall right from A
      brackets 0 3000
    rail spare x 480 y 0 wall right from A
      brackets 0
    """
  expect report_for(rails).contains("\nTo order: 2 of M, 2 of S. Brackets left out: 3.\n")
  expect report_for("type S from 1 to 2\nrail car x 0 y 0 wall right from A\nbrackets 0")
    .contains("\nTo order: nothing. Brackets left out: 1.\n")
}
