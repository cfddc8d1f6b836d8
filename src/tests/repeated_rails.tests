// Rails that have a bracket where an earlier rail has one.
import server/scenarios { run_command }
import ../main { with_tool }
import ./generators { LonePlan }
import ./model { Job, LineNumber, Rail, Side }
import ./model_runs { expect_as_modeled }
import ./sheets { expect_refusal, expect_report, with_limits }

// With the two limits, this takes up a sheet's first 15 lines.
const three_walls = """
  positive x right
  positive y back
  plumb A x 0 y 0
  plumb B x 100 y 0
  type S from 40 to 110
  landing G at 0
    left -1000 from A
    right 1000 from A
    back 1650 from A
  landing 1 at 3000
    left -1010 from A
    right 1000 from A
    back 1650 from A
  """

test "a rail that was copied and only renamed is refused" with scenarios {
  sheet = """
    {three_walls}
    rail car x -940 y 700 wall left from A
      brackets 0 1500 3000
    rail weight x -940 y 700 wall left from A
      brackets 0 1500 3000
    """
  complaint = "line 18: rail weight has the same position and wall as rail car on line 16, "
    + "and shares a bracket height with it"
  expect_refusal(with_limits(sheet), [complaint])
}

test "one shared height repeats a rail, whatever its plumb line, types or pin" with scenarios {
  sheet = """
    {three_walls}
    rail car-left x -940 y 700 wall left from A
      pinned
      brackets 0 1500 3000
    rail car-right x 940 y 700 wall right from A
      brackets 0 1500 3000
    rail weight x -940.0 y +700 wall left from B
      use S
      brackets 500
      brackets 1500.0 2500
    """
  complaint = "line 21: rail weight has the same position and wall as rail car-left on line 16, "
    + "and shares a bracket height with it"
  expect_refusal(with_limits(sheet), [complaint])
}

test "rails may share a position if their walls differ or they share no height" with scenarios {
  sheet = """
    {three_walls}
    rail lower x -940 y 1590 wall left from A
      brackets 0 1500
    rail upper x -940 y 1590 wall left from A
      brackets 1500.1 3000
    rail tie x -940 y 1590 wall back from A
      brackets 0
    rail near x -940 y 1590.1 wall left from A
      brackets 0
    """
  report = """
    Rail lower at x -940.0, y 1590.0, fixed to the left wall (plumb line A)
      Height  Reach  Type  Notes
         0.0   60.0  S     measured at landing G
      1500.0   65.0  S     estimated between landings G and 1

    Rail upper at x -940.0, y 1590.0, fixed to the left wall (plumb line A)
      Height  Reach  Type  Notes
      1500.1   65.0  S     estimated between landings G and 1
      3000.0   70.0  S     measured at landing 1

    Rail tie at x -940.0, y 1590.0, fixed to the back wall (plumb line A)
      Height  Reach  Type  Notes
         0.0   60.0  S     measured at landing G

    Rail near at x -940.0, y 1590.1, fixed to the left wall (plumb line A)
      Height  Reach  Type  Notes
         0.0   60.0  S     measured at landing G

    Walls with no readings, and so no check for clashes: front.
    Brackets with a reach: 6 of 6. Brackets to measure: 0. Rails that clash: 0.
    To order: 6 of S. Brackets left out: 0.
    """
  expect_report(with_limits(sheet), 0, report)
}

test "a move may be advised onto a pinned rail, and that sheet is then refused" with scenarios {
  sheet = """
    {three_walls}
    rail car x -940 y 700 wall left from A
      pinned
      brackets 0
    rail weight x -980 y 700 wall left from A
      brackets 0
    """
  with_tool(() => {
    result = run_command("-", input: with_limits(sheet))
    expect result.stdout.ends_with("Move the unpinned rails toward the right by 20.0 to 90.0.\n")
  })

  complaint = "line 19: rail weight has the same position and wall as rail car on line 16, "
    + "and shares a bracket height with it"
  expect_refusal(with_limits(sheet.replace("x -980", "x -940")), [complaint])
}

// Rails that are placed at random seldom meet, so these have only a few places and heights.
type Step = Int where 0 <= it <= 1
type LowLevel = Int where 0 <= it <= 3

data Neighbor { x: Step, y: Step, is_on_left: Bool, plumb: LineNumber, levels: [LowLevel; 2] }

test "just the rails that repeat an earlier one are refused, and each names the first" (
  plan: LonePlan,
  neighbors: [Neighbor; 6],
) with scenarios {
  rails = neighbors.map(each => {
    side = if each.is_on_left { Side.left } else { Side.right }
    levels = Set.of(each.levels).keys().map(level => Int(level))
    Rail { x: each.x, y: each.y, side, plumb: each.plumb, levels }
  })

  expect_as_modeled(Job { ..plan.job(), rails })
}
