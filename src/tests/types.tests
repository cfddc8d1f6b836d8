// Types of bracket, the order, and the advice to move all the rails.
import server/scenarios { run_command }
import ../main { sample, with_tool }
import ./generators { JobPlan }
import ./model { Job, Rail }
import ./model_runs { checked_run, expect_as_modeled }
import ./sheets { expect_refusal, expect_report, sample_without_rails, with_limits }

test "an undeclared type, or one whose ends are swapped, is refused at its line" with scenarios {
  (ending, complaint) = each(
    ("  use S m\ntype S from 60 to 120\ntype M from 100 to 160", "the sheet has no type named m"),
    ("type S from 120 to 60", "a type's first length can't be above its second"),
  )
  sheet = """
    positive x right
    positive y back
    plumb A x 0 y 0
    landing G at 0
      left -1000 from A
    rail car x -900 y 0 wall left from A
      brackets 0
    {ending}
    """
  expect_refusal(with_limits(sheet), ["line 10: {complaint}"])
}

test "a bracket that none of its rail's types covers fails the run" with scenarios {
  (allowed, row, exit_code) =
    each(("", "162.0  M  ", u8(0)), ("use S M", "162.0  M  ", 0), ("use S", "162.0  NO FIT", 1))
  rail = """
    type S from 60 to 161.9
    type M from 162 to 200
    rail car x -850 y 700 wall left from A
      brackets 0
      {allowed}
    """
  with_tool(() => {
    result = run_command("-", input: sample_without_rails() + rail)
    expect result.exit_code == exit_code and result.stdout.contains(row)
  })
}

test "each bracket gets the allowed type with the most to spare, and is ordered" with scenarios {
  sheet = """
    positive x right
    positive y back
    type S from 60 to 120
    type M from 100 to 160
    type XL from 300 to 400
    type weight-arm from 90 to 110
    plumb A x 0 y 0
    landing G at 0
      left -1005 from A
      right 1000 from A
    landing 1 at 3000
      left -1015 from A
      right 990 from A
    landing 2 at 6000
      left -1000 from A
      right 995 from A
    rail car x -900 y 700 wall left from A
      use M S
      brackets 0 1500 3000 6000
    rail weight x 900 y 1200 wall right from A
      brackets 0 3000
      use weight-arm
    """
  report = """
    Rail car at x -900.0, y 700.0, fixed to the left wall (plumb line A)
      Height  Reach  Type  Notes
         0.0  105.0  S     measured at landing G
      1500.0  110.0  S     estimated between landings G and 1
      3000.0  115.0  M     measured at landing 1
      6000.0  100.0  S     measured at landing 2

    Rail weight at x 900.0, y 1200.0, fixed to the right wall (plumb line A)
      Height  Reach  Type        Notes
         0.0  100.0  weight-arm  measured at landing G
      3000.0   90.0  weight-arm  measured at landing 1

    Walls with no readings, and so no check for clashes: front, back.
    Brackets with a reach: 6 of 6. Brackets to measure: 0. Rails that clash: 0.
    To order: 3 of S, 1 of M, 2 of weight-arm. Brackets left out: 0.
    """
  expect_report(with_limits(sheet), 0, report)
}

test "a move has to clear a clash, and give the clashing bracket a type" with scenarios {
  sheet = sample() + "type S from 20 to 90\ntype M from 80 to 150"
  report = """
    Rail car-left at x -850.0, y 700.0, fixed to the left wall (plumb line A)
      Height    Reach  Type    Notes
         0.0    162.0  NO FIT  measured at landing G
      2500.0    168.3  NO FIT  estimated between landings G and 1
      5000.0  MEASURE          take a reading here: shift 20.5 is over 15.0 between landings 1 and 2

    Rail weight at x 985.0, y 1200.0, fixed to the right wall (plumb line B)
      Height    Reach  Type    Notes
       500.0     11.9  NO FIT  estimated between landings G and 1
      3000.0      6.4  NO FIT  estimated between landings G and 1
      5500.0    CLASH          2.0 inside the right wall (plumb line B), estimated between landings 1 and 2
      7000.0  MEASURE          take a reading here: the highest reading is at 6400.0 (landing 2)
      CLASH: the rail is 5.0 inside the right wall (plumb line B), measured at landing 2

    Brackets with a reach: 4 of 7. Brackets to measure: 2. Rails that clash: 1.
    To order: nothing. Brackets left out: 7.
    Move all the rails toward the left by 21.9 to 138.1.
    """
  expect_report(sheet, 1, report)
}

test "each axis gets its own move, and one that nothing ends says so" with scenarios {
  sheet = """
    positive x left
    positive y front
    type S from 50 to 100
    plumb A x 0 y 0
    landing G at 0
      left 1000 from A
      back -1500 from A
    landing 1 at 3000
      left 1010 from A
      back -1492.5 from A
    rail car x 905 y -1495 wall left from A
      brackets 0 1000 3000
    """
  report = """
    Rail car at x 905.0, y -1495.0, fixed to the left wall (plumb line A)
      Height  Reach  Type  Notes
         0.0   95.0  S     measured at landing G
      1000.0   98.3  S     estimated between landings G and 1
      3000.0  CLASH        2.5 inside the back wall (plumb line A), measured at landing 1
      CLASH: the rail is 2.5 inside the back wall (plumb line A), measured at landing 1

    Walls with no readings, and so no check for clashes: right, front.
    Brackets with a reach: 2 of 3. Brackets to measure: 0. Rails that clash: 1.
    To order: 2 of S. Brackets left out: 1.
    Move all the rails toward the left by 5.0 to 45.0.
    Move all the rails toward the front by 2.5 or more.
    """
  expect_report(with_limits(sheet), 1, report)
}

test "a tie goes to the right, and the move goes on through types that meet" with scenarios {
  sheet = """
    positive x left
    positive y back
    type S from 40 to 90
    type M from 110 to 150
    type L from 150.1 to 200
    plumb A x 0 y 0
    landing G at 0
      left 1000 from A
    rail car x 900 y 0 wall left from A
      brackets 0
    """
  report = """
    Rail car at x 900.0, y 0.0, fixed to the left wall (plumb line A)
      Height  Reach  Type    Notes
         0.0  100.0  NO FIT  measured at landing G

    Walls with no readings, and so no check for clashes: right, front, back.
    Brackets with a reach: 1 of 1. Brackets to measure: 0. Rails that clash: 0.
    To order: nothing. Brackets left out: 1.
    Move all the rails toward the right by 10.0 to 100.0.
    """
  expect_report(with_limits(sheet), 1, report)
}

test "an axis that no move fits doesn't hold back the other's advice" with scenarios {
  sheet = """
    positive x right
    positive y back
    type S from 60 to 120
    plumb A x 0 y 0
    landing G at 0
      left -1000 from A
      right 1000 from A
      back 1500 from A
    rail car-left x 900 y 700 wall left from A
      brackets 0
    rail car-right x 900 y 700 wall right from A
      brackets 0
    rail weight x 0 y 1450 wall back from A
      brackets 0
    """
  report = """
    Rail car-left at x 900.0, y 700.0, fixed to the left wall (plumb line A)
      Height   Reach  Type    Notes
         0.0  1900.0  NO FIT  measured at landing G

    Rail car-right at x 900.0, y 700.0, fixed to the right wall (plumb line A)
      Height  Reach  Type  Notes
         0.0  100.0  S     measured at landing G

    Rail weight at x 0.0, y 1450.0, fixed to the back wall (plumb line A)
      Height  Reach  Type    Notes
         0.0   50.0  NO FIT  measured at landing G

    Walls with no readings, and so no check for clashes: front.
    Brackets with a reach: 3 of 3. Brackets to measure: 0. Rails that clash: 0.
    To order: 1 of S. Brackets left out: 2.
    No move toward the left or right makes all the rails fit.
    Move all the rails toward the front by 10.0 to 70.0.
    """
  expect_report(with_limits(sheet), 1, report)
}

test "types go by the printed reach, and a move ignores a contradicted bracket" with scenarios {
  sheet = """
    positive x right
    positive y back
    type S from 60 to 100
    plumb A x 0 y 0
    plumb B x 100 y 0
    landing G at 0
      left -1000 from A
    landing 1 at 3000
      left -1000.1 from A
    landing mid at 4500
      left -1060 from B
    landing 2 at 6000
      left -1014 from A
    rail car x -900 y 0 wall left from A
      brackets 1000 1500 5000
    """
  report = """
    Rail car at x -900.0, y 0.0, fixed to the left wall (plumb line A)
      Height    Reach  Type    Notes
      1000.0    100.0  S       estimated between landings G and 1
      1500.0    100.1  NO FIT  estimated between landings G and 1
      5000.0  MEASURE          take a reading here: landing mid (plumb line B) is 47.1 off the estimate, which is over 15.0

    Walls with no readings, and so no check for clashes: right, front, back.
    Brackets with a reach: 2 of 3. Brackets to measure: 1. Rails that clash: 0.
    To order: 1 of S. Brackets left out: 2.
    Move all the rails toward the left by 0.1 to 40.0.
    """
  expect_report(with_limits(sheet), 1, report)
}

test "a move goes by the reach that a clashing bracket would get, not its depth" with scenarios {
  sheet = """
    positive x right
    positive y back
    plumb A x 0 y 0
    type S from 60 to 70
    landing G at 0
      left -1000 from A
    landing 1 at 1000
      left -999.9 from A
    rail car x -1005 y 0 wall left from A
      brackets 500 600
    """
  report = """
    Rail car at x -1005.0, y 0.0, fixed to the left wall (plumb line A)
      Height  Reach  Type  Notes
       500.0  CLASH        5.1 inside the left wall (plumb line A), estimated between landings G and 1
       600.0  CLASH        5.1 inside the left wall (plumb line A), estimated between landings G and 1
      CLASH: the rail is 5.0 inside the left wall (plumb line A), measured at landing G
      CLASH: the rail is 5.1 inside the left wall (plumb line A), measured at landing 1

    Walls with no readings, and so no check for clashes: right, front, back.
    Brackets with a reach: 0 of 2. Brackets to measure: 0. Rails that clash: 1.
    To order: nothing. Brackets left out: 2.
    Move all the rails toward the right by 65.1 to 75.0.
    """
  expect_report(with_limits(sheet), 1, report)
}

test "types, the order and the advice agree with the model, whichever way the axes point" (
  plan: JobPlan,
) with scenarios {
  expect_as_modeled(plan.job())
}

// The picks choose a move on each axis, among those that the advice allows.
pub fn expect_moves_to_mend(job: Job, picks: [u8; 2]) {
  (_, across) = job.advice(true)
  (_, along) = job.advice(false)
  if across.is_empty() or along.is_empty() { return }

  right = across[Int(picks[0]) % across.size]
  back = along[Int(picks[1]) % along.size]
  with_tool(() => {
    _ = checked_run(job)
    result = checked_run(job.moved(right, back)) else return
    expect result.stdout.contains("To order: ")
    expect not ["CLASH", "NO FIT", "toward"].any(word => result.stdout.contains(word))
  })
}

test "making the advised moves leaves no clash and no NO FIT" (plan: JobPlan, picks: [u8; 2])
    with scenarios {
  expect_moves_to_mend(plan.job(), picks)
}
