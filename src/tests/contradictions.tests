// Estimates that another plumb line's readings contradict.
import server/scenarios { run_command }
import ../main { with_tool }
import ./generators { LonePlan, own_readings, with_readings }
import ./model { Distance, Job, Level, LineNumber, Rail, Site, Spot, Taken }
import ./model_runs { expect_as_modeled, sheet_of }
import ./sheets { expect_report, with_limits }

test "a reading from another plumb line holds back the estimate that it contradicts"
    with scenarios {
  sheet = """
    positive x right
    positive y back
    plumb A x -450 y 0
    plumb B x 450 y 0
    landing G at 0
      left -562 from A
    landing mid at 2500
      left -1400 from B
    landing 1 at 3200
      left -570 from A
    landing 2 at 6400
      left -566 from A
    rail car-left x -850 y 700 wall left from A
      brackets 0 1000 2500 3200 4800
    """
  report = """
    Rail car-left at x -850.0, y 700.0, fixed to the left wall (plumb line A)
      Height    Reach  Notes
         0.0    162.0  measured at landing G
      1000.0  MEASURE  take a reading here: landing mid (plumb line B) is 68.3 off the estimate, which is over 15.0
      2500.0  MEASURE  take a reading here: landing mid (plumb line B) is 68.3 off the estimate, which is over 15.0
      3200.0    170.0  measured at landing 1
      4800.0    168.0  estimated between landings 1 and 2

    Walls with no readings, and so no check for clashes: right, front, back.
    Brackets with a reach: 3 of 5. Brackets to measure: 2. Rails that clash: 0.
    """
  expect_report(with_limits(sheet), 1, report)
}

test "a reading at either end of an estimate holds nothing back" with scenarios {
  sheet = """
    positive x right
    positive y back
    plumb A x -450 y 0
    plumb B x 450 y 0
    landing G at 0
      left -562 from A
    landing mid at 2500
      left -1400 from B
      left -565 from A
    landing 1 at 3200
      left -570 from A
    landing 2 at 6400
      left -566 from A
    rail car-left x -850 y 700 wall left from A
      brackets 0 1000 2500 3200 4800
    """
  report = """
    Rail car-left at x -850.0, y 700.0, fixed to the left wall (plumb line A)
      Height  Reach  Notes
         0.0  162.0  measured at landing G
      1000.0  163.2  estimated between landings G and mid
      2500.0  165.0  measured at landing mid
      3200.0  170.0  measured at landing 1
      4800.0  168.0  estimated between landings 1 and 2

    Walls with no readings, and so no check for clashes: right, front, back.
    Brackets with a reach: 5 of 5. Brackets to measure: 0. Rails that clash: 0.
    """
  expect_report(with_limits(sheet), 0, report)
}

test "a difference at the shift limit is allowed, and other walls aren't compared" with scenarios {
  sheet = """
    positive x right
    positive y back
    plumb A x -450 y 0
    plumb B x 450 y 0
    landing G at 0
      left -562 from A
      left -1400 from B
    landing mid at 1600
      left -1451 from B
      right +500 from B
    landing 1 at 3200
      left -570 from A
      left -1550 from B
    rail car-left x -850 y 700 wall left from A
      brackets 800 2400
    """
  report = """
    Rail car-left at x -850.0, y 700.0, fixed to the left wall (plumb line A)
      Height  Reach  Notes
       800.0  164.0  estimated between landings G and 1
      2400.0  168.0  estimated between landings G and 1

    Walls with no readings, and so no check for clashes: front, back.
    Brackets with a reach: 2 of 2. Brackets to measure: 0. Rails that clash: 0.
    """
  expect_report(with_limits(sheet), 0, report)
}

test "a difference that's over the limit by under a tenth is rounded up" with scenarios {
  sheet = """
    positive x left
    positive y front
    plumb A x 0 y 0
    plumb B x 300 y -200
    landing G at 0
      back -1000 from A
    landing mid at 1000
      back -815.7 from B
    landing 1 at 3000
      back -1002 from A
    rail weight x 0 y -880 wall back from A
      brackets 0 2000
    """
  report = """
    Rail weight at x 0.0, y -880.0, fixed to the back wall (plumb line A)
      Height    Reach  Notes
         0.0    120.0  measured at landing G
      2000.0  MEASURE  take a reading here: landing mid (plumb line B) is 15.1 off the estimate, which is over 15.0

    Walls with no readings, and so no check for clashes: left, right, front.
    Brackets with a reach: 1 of 2. Brackets to measure: 1. Rails that clash: 0.
    """
  expect_report(with_limits(sheet), 1, report)
}

test "of equal differences, the note names the lowest, and then the first plumb line"
    with scenarios {
  sheet = """
    positive x right
    positive y back
    plumb A x -450 y 0
    plumb C x 0 y 0
    plumb B x 450 y 0
    landing G at 0
      left -560 from A
    landing p at 1000
      left -1440 from B
    landing r at 2500
      left -970 from C
    landing q at 2000
      left -1420 from B
      left -1050 from C
    landing 1 at 3200
      left -560 from A
    rail car-left x -850 y 700 wall left from A
      brackets 1000
    """
  report = """
    Rail car-left at x -850.0, y 700.0, fixed to the left wall (plumb line A)
      Height    Reach  Notes
      1000.0  MEASURE  take a reading here: landing q (plumb line C) is 40.0 off the estimate, which is over 15.0

    Walls with no readings, and so no check for clashes: right, front, back.
    Brackets with a reach: 0 of 1. Brackets to measure: 1. Rails that clash: 0.
    """
  expect_report(with_limits(sheet), 1, report)
}

test "a contradiction adds to a clash, and leaves another request as it is" with scenarios {
  sheet = """
    positive x right
    positive y back
    plumb A x -450 y 0
    plumb B x 450 y 0
    landing G at 0
      left -562 from A
    landing mid at 2500
      left -1290 from B
    landing 1 at 3200
      left -570 from A
    landing high at 5000
      left -1400 from B
    landing 2 at 8000
      left -566 from A
    rail car-left x -850 y 700 wall left from A
      brackets 1000 2500 5000
    """
  report = """
    Rail car-left at x -850.0, y 700.0, fixed to the left wall (plumb line A)
      Height    Reach  Notes
      1000.0  MEASURE  take a reading here: landing mid (plumb line B) is 178.3 off the estimate, which is over 15.0
      2500.0    CLASH  10.0 inside the left wall (plumb line B), measured at landing mid; take a reading here: landing mid (plumb line B) is 178.3 off the estimate, which is over 15.0
      5000.0  MEASURE  take a reading here: spacing 4800.0 is over 4000.0 between landings 1 and 2
      CLASH: the rail is 10.0 inside the left wall (plumb line B), measured at landing mid

    Walls with no readings, and so no check for clashes: right, front, back.
    Brackets with a reach: 0 of 3. Brackets to measure: 3. Rails that clash: 1.
    """
  expect_report(with_limits(sheet), 1, report)
}

test "a CLASH asks for a reading if its estimate is contradicted" with scenarios {
  sheet = """
    positive x right
    positive y back
    plumb A x 0 y 0
    plumb B x 100 y 0
    type S from 40 to 110
    landing G at 0
      left -1000 from A
      right 1000 from A
    landing mid at 1500
      left -1200 from B
    landing 1 at 3000
      left -1000 from A
    rail car x -1010 y 0 wall left from A
      brackets 0 1500
    """
  report = """
    Rail car at x -1010.0, y 0.0, fixed to the left wall (plumb line A)
      Height  Reach  Type  Notes
         0.0  CLASH        10.0 inside the left wall (plumb line A), measured at landing G
      1500.0  CLASH        10.0 inside the left wall (plumb line A), estimated between landings G and 1; take a reading here: landing mid (plumb line B) is 100.0 off the estimate, which is over 15.0
      CLASH: the rail is 10.0 inside the left wall (plumb line A), measured at landing G
      CLASH: the rail is 10.0 inside the left wall (plumb line A), measured at landing 1

    Walls with no readings, and so no check for clashes: front, back.
    Brackets with a reach: 0 of 2. Brackets to measure: 1. Rails that clash: 1.
    To order: nothing. Brackets left out: 2.
    Move all the rails toward the right by 50.0 to 120.0.
    """
  expect_report(with_limits(sheet), 1, report)
}

test "a CLASH with another wall asks for a reading of the bracket's own" with scenarios {
  sheet = """
    positive x left
    positive y front
    plumb A x 0 y 0
    plumb B x -100 y 0
    landing G at 0
      left 1000 from A
      back -1600 from A
    landing low at 1500
      left 1115 from B
    landing 1 at 3000
      left 1000 from A
      back -1600 from A
    landing high at 4500
      left 1115.1 from B
    landing 2 at 6000
      left 1000 from A
      back -1600 from A
    rail car x 900 y -1605 wall left from A
      brackets 1000 3000 4000 7000
    rail weight x 900 y -300 wall left from A
      brackets 1000 4000
    """
  report = """
    Rail car at x 900.0, y -1605.0, fixed to the left wall (plumb line A)
      Height    Reach  Notes
      1000.0    CLASH  5.0 inside the back wall (plumb line A), estimated between landings G and 1
      3000.0    CLASH  5.0 inside the back wall (plumb line A), measured at landing 1
      4000.0    CLASH  5.0 inside the back wall (plumb line A), estimated between landings 1 and 2; take a reading here: landing high (plumb line B) is 15.1 off the estimate, which is over 15.0
      7000.0  MEASURE  take a reading here: the highest reading is at 6000.0 (landing 2)
      CLASH: the rail is 5.0 inside the back wall (plumb line A), measured at landing G
      CLASH: the rail is 5.0 inside the back wall (plumb line A), measured at landing 1
      CLASH: the rail is 5.0 inside the back wall (plumb line A), measured at landing 2

    Rail weight at x 900.0, y -300.0, fixed to the left wall (plumb line A)
      Height    Reach  Notes
      1000.0    100.0  estimated between landings G and 1
      4000.0  MEASURE  take a reading here: landing high (plumb line B) is 15.1 off the estimate, which is over 15.0

    Walls with no readings, and so no check for clashes: right, front.
    Brackets with a reach: 1 of 6. Brackets to measure: 3. Rails that clash: 1.
    """
  expect_report(with_limits(sheet), 1, report)
}

test "a CLASH asks for no reading if only the wall that it's inside is contradicted"
    with scenarios {
  sheet = """
    positive x right
    positive y back
    plumb A x 0 y 0
    plumb B x 100 y 0
    type S from 40 to 110
    landing G at 0
      left -1000 from A
      back 1600 from A
    landing mid at 1500
      back 1700 from B
    landing 1 at 3000
      left -1000 from A
      back 1600 from A
    rail car x -940 y 1605 wall left from A
      brackets 1000
    """
  report = """
    Rail car at x -940.0, y 1605.0, fixed to the left wall (plumb line A)
      Height  Reach  Type  Notes
      1000.0  CLASH        5.0 inside the back wall (plumb line A), estimated between landings G and 1
      CLASH: the rail is 5.0 inside the back wall (plumb line A), measured at landing G
      CLASH: the rail is 5.0 inside the back wall (plumb line A), measured at landing 1

    Walls with no readings, and so no check for clashes: right, front.
    Brackets with a reach: 0 of 1. Brackets to measure: 0. Rails that clash: 1.
    To order: nothing. Brackets left out: 1.
    Move all the rails toward the front by 5.0 or more.
    """
  expect_report(with_limits(sheet), 1, report)
}

test "each of a rail's estimates gets its own comparison, for the rows and the advice"
    with scenarios {
  sheet = """
    positive x right
    positive y back
    plumb A x 0 y 0
    plumb B x 100 y 0
    type S from 40 to 110
    landing G at 0
      left -1000 from A
    landing low at 1500
      left -1125 from B
    landing 1 at 3000
      left -1010 from A
    landing 2 at 6000
      left -1020 from A
    landing high at 7500
      left -1095 from B
    landing 3 at 9000
      left -1030 from A
    rail car x -900 y 0 wall left from A
      brackets 8000 1000 4500 2000
    """
  report = """
    Rail car at x -900.0, y 0.0, fixed to the left wall (plumb line A)
      Height    Reach  Type    Notes
      1000.0  MEASURE          take a reading here: landing low (plumb line B) is 20.0 off the estimate, which is over 15.0
      2000.0  MEASURE          take a reading here: landing low (plumb line B) is 20.0 off the estimate, which is over 15.0
      4500.0    115.0  NO FIT  estimated between landings 1 and 2
      8000.0  MEASURE          take a reading here: landing high (plumb line B) is 30.0 off the estimate, which is over 15.0

    Walls with no readings, and so no check for clashes: right, front, back.
    Brackets with a reach: 1 of 4. Brackets to measure: 3. Rails that clash: 0.
    To order: nothing. Brackets left out: 4.
    Move all the rails toward the left by 5.0 to 75.0.
    """
  expect_report(with_limits(sheet), 1, report)
}

// Few of a random site's readings fall within an estimate of the same wall, so here they all do.
// The rail's own line reads that wall at both ends of the shaft, and perhaps once in between.
data Crowded { lone: LonePlan, ends: [Distance; 2], others: [(Level, LineNumber, Distance); 8] }

fn Crowded.site(self) -> Site {
  rail = @lone.rail()
  side = rail.side
  own = own_readings(rail, [(0, @ends[0]), (12, @ends[1])] + @lone.own.first_items(1))
  others = @others.map(((level, plumb, distance)) => Taken { level, side, plumb, distance })
  readings = own + others.filter(each => each.plumb != rail.plumb)
  with_readings(Site { ..@lone.rough, spacing: 12 }, readings)
}

test "estimates are compared with every other line's readings of their wall" (
  crowded: Crowded,
  is_clear: Bool,
) with scenarios {
  drawn = Rail { ..crowded.lone.rail(), levels: List.filled_by(13, i => i) }
  inward = -6 * drawn.side.outward
  rail = if is_clear { Rail { ..drawn, x: inward, y: inward } } else { drawn }
  expect_as_modeled(Job { site: crowded.site(), rails: [rail] })
}

// The height and the reason of each reading that's asked for, all of which the summary has to
// count.
fn requests_for(site: Site, rail: Rail) -> List<Text> {
  report = run_command("-", input: sheet_of(Job { site, rails: [rail] })).stdout
  requests = report.lines().filter_map(row => {
    reason = try row.cut_text("take a reading here: ").1
    "{try row.words().first()}: {reason}"
  })

  expect report.contains("Brackets to measure: {requests.size}. ")
  requests
}

test "a rail is asked for the same readings wherever it stands" (crowded: Crowded, spot: Spot)
    with scenarios {
  // The other walls get readings too, so that the rail may clash with any of them.
  own_wall = crowded.site()
  site = with_readings(own_wall, own_wall.readings + crowded.lone.rough.readings)
  rail = crowded.lone.rail()
  with_tool(() => {
    expect requests_for(site, Rail { ..rail, x: spot.x, y: spot.y }) == requests_for(site, rail)
  })
}
