// Pinned rails, and the advice to move the others.
import server/scenarios
import ../main { with_tool }
import ./generators { JobPlan }
import ./model { Job, Kind, Rail, rail_name }
import ./model_runs { checked_run, expect_as_modeled }
import ./sheets { expect_refusal, expect_report, with_limits }
import ./types { expect_moves_to_mend }

// With the two limits, this takes up a sheet's first 15 lines.
const four_walls = """
  positive x right
  positive y back
  plumb A x 0 y 0
  landing G at 0
    left -1000 from A
    right 1000 from A
    front -150 from A
    back 1650 from A
  landing 1 at 3000
    left -1006 from A
    right 994 from A
    front -150 from A
    back 1644 from A
  """

test "a rail may be pinned on a sheet with no types, which gets no advice" with scenarios {
  sheet = """
    {four_walls}
    rail car x -900 y 700 wall left from A
      pinned
      brackets 1500
    rail weight x 997 y 1200 wall right from A
      brackets 0
    """
  report = """
    Rail car at x -900.0, y 700.0, fixed to the left wall (plumb line A), pinned
      Height  Reach  Notes
      1500.0  103.0  estimated between landings G and 1

    Rail weight at x 997.0, y 1200.0, fixed to the right wall (plumb line A)
      Height  Reach  Notes
         0.0    3.0  measured at landing G
      CLASH: the rail is 3.0 inside the right wall (plumb line A), measured at landing 1

    Brackets with a reach: 2 of 2. Brackets to measure: 0. Rails that clash: 1.
    """
  expect_report(with_limits(sheet), 1, report)
}

test "a `pinned` that's repeated, out of place or followed by a word is refused in its round"
    with scenarios {
  car = "rail car x -900 y 700 wall left from A"
  (ending, complaint) = each(
    ("{car}\npinned\nbrackets 0\npinned", "20: this rail's 'pinned' is already given on line 18"),
    ("pinned\n{car}\nbrackets 0", "17: 'pinned' has to be listed under its rail"),
    ("pinned\n{car}\npinned\npinned", "17: 'pinned' has to be listed under its rail"),
    ("pinned\n{car}\npinned car", "19: expected 'pinned' with nothing after it"),
  )
  sheet = "{four_walls}\ntype S from 40 to 110\n{ending}"
  expect_refusal(with_limits(sheet), ["line {complaint}"])
}

test "only the unpinned rails are advised to move" with scenarios {
  sheet = """
    {four_walls}
    type S from 40 to 110
    rail car x -900 y 700 wall left from A
      pinned
      brackets 0 1500 3000
    rail weight x 400 y 1610 wall back from A
      brackets 0 1500 3000
    """
  report = """
    Rail car at x -900.0, y 700.0, fixed to the left wall (plumb line A), pinned
      Height  Reach  Type  Notes
         0.0  100.0  S     measured at landing G
      1500.0  103.0  S     estimated between landings G and 1
      3000.0  106.0  S     measured at landing 1

    Rail weight at x 400.0, y 1610.0, fixed to the back wall (plumb line A)
      Height  Reach  Type    Notes
         0.0   40.0  S       measured at landing G
      1500.0   37.0  NO FIT  estimated between landings G and 1
      3000.0   34.0  NO FIT  measured at landing 1

    Brackets with a reach: 6 of 6. Brackets to measure: 0. Rails that clash: 0.
    To order: 4 of S. Brackets left out: 2.
    Move the unpinned rails toward the front by 6.0 to 70.0.
    """
  expect_report(with_limits(sheet), 1, report)
}

test "a pinned rail doesn't go along with a move on its own axis" with scenarios {
  sheet = """
    {four_walls}
    type S from 40 to 110
    rail car x -900 y 700 wall left from A
      brackets 0
      pinned # set from the sill
      brackets 3000 3500
    rail weight x 870 y 1200 wall right from A
      brackets 0 3000
    """
  report = """
    Rail car at x -900.0, y 700.0, fixed to the left wall (plumb line A), pinned
      Height    Reach  Type  Notes
         0.0    100.0  S     measured at landing G
      3000.0    106.0  S     measured at landing 1
      3500.0  MEASURE        take a reading here: the highest reading is at 3000.0 (landing 1)

    Rail weight at x 870.0, y 1200.0, fixed to the right wall (plumb line A)
      Height  Reach  Type    Notes
         0.0  130.0  NO FIT  measured at landing G
      3000.0  124.0  NO FIT  measured at landing 1

    Brackets with a reach: 4 of 5. Brackets to measure: 1. Rails that clash: 0.
    To order: 2 of S. Brackets left out: 3.
    Move the unpinned rails toward the right by 20.0 to 84.0.
    """
  expect_report(with_limits(sheet), 1, report)
}

test "a move of the unpinned rails that nothing ends says so" with scenarios {
  sheet = """
    positive x left
    positive y front
    plumb A x 0 y 0
    type S from 40 to 110
    landing G at 0
      right -1000 from A
      back -1650 from A
    rail car x -950 y -1600 wall back from A
      brackets 0
      use S
      pinned
    rail weight x -1010 y -1590 wall back from A
      brackets 0
    """
  report = """
    Rail car at x -950.0, y -1600.0, fixed to the back wall (plumb line A), pinned
      Height  Reach  Type  Notes
         0.0   50.0  S     measured at landing G

    Rail weight at x -1010.0, y -1590.0, fixed to the back wall (plumb line A)
      Height  Reach  Type  Notes
         0.0  CLASH        10.0 inside the right wall (plumb line A), measured at landing G
      CLASH: the rail is 10.0 inside the right wall (plumb line A), measured at landing G

    Walls with no readings, and so no check for clashes: left, front.
    Brackets with a reach: 1 of 2. Brackets to measure: 0. Rails that clash: 1.
    To order: 1 of S. Brackets left out: 1.
    Move the unpinned rails toward the left by 10.0 or more.
    """
  expect_report(with_limits(sheet), 1, report)
}

test "no move fits if the unpinned rails need opposite ones" with scenarios {
  sheet = """
    {four_walls}
    type S from 40 to 110
    rail car x 0 y -100 wall front from A
      pinned
      brackets 0
    rail w1 x -980 y 900 wall left from A
      brackets 0
    rail w2 x 970 y 900 wall right from A
      brackets 0
    """
  report = """
    Rail car at x 0.0, y -100.0, fixed to the front wall (plumb line A), pinned
      Height  Reach  Type  Notes
         0.0   50.0  S     measured at landing G

    Rail w1 at x -980.0, y 900.0, fixed to the left wall (plumb line A)
      Height  Reach  Type    Notes
         0.0   20.0  NO FIT  measured at landing G

    Rail w2 at x 970.0, y 900.0, fixed to the right wall (plumb line A)
      Height  Reach  Type    Notes
         0.0   30.0  NO FIT  measured at landing G

    Brackets with a reach: 3 of 3. Brackets to measure: 0. Rails that clash: 0.
    To order: 1 of S. Brackets left out: 2.
    No move toward the left or right makes all the rails fit.
    """
  expect_report(with_limits(sheet), 1, report)
}

test "every rail may be pinned" with scenarios {
  sheet = """
    {four_walls}
    type S from 40 to 110
    rail a x -900 y 700 wall left from A
      pinned
      brackets 1500
    rail b x 900 y 700 wall right from A
      brackets 1500
      pinned
    """
  report = """
    Rail a at x -900.0, y 700.0, fixed to the left wall (plumb line A), pinned
      Height  Reach  Type  Notes
      1500.0  103.0  S     estimated between landings G and 1

    Rail b at x 900.0, y 700.0, fixed to the right wall (plumb line A), pinned
      Height  Reach  Type  Notes
      1500.0   97.0  S     estimated between landings G and 1

    Brackets with a reach: 2 of 2. Brackets to measure: 0. Rails that clash: 0.
    To order: 2 of S. Brackets left out: 0.
    """
  expect_report(with_limits(sheet), 0, report)
}

test "a pinned rail's NO FIT leaves its axis with no move, and the other with its advice"
    with scenarios {
  sheet = """
    {four_walls}
    type S from 40 to 110
    rail car x -880 y 700 wall left from A
      pinned
      brackets 0
    rail weight x 1010 y 1620 wall back from A
      brackets 0
    """
  report = """
    Rail car at x -880.0, y 700.0, fixed to the left wall (plumb line A), pinned
      Height  Reach  Type    Notes
         0.0  120.0  NO FIT  measured at landing G

    Rail weight at x 1010.0, y 1620.0, fixed to the back wall (plumb line A)
      Height  Reach  Type  Notes
         0.0  CLASH        10.0 inside the right wall (plumb line A), measured at landing G
      CLASH: the rail is 10.0 inside the right wall (plumb line A), measured at landing G
      CLASH: the rail is 16.0 inside the right wall (plumb line A), measured at landing 1

    Brackets with a reach: 1 of 2. Brackets to measure: 0. Rails that clash: 1.
    To order: nothing. Brackets left out: 2.
    No move toward the left or right makes all the rails fit.
    Move the unpinned rails toward the front by 10.0 to 80.0.
    """
  expect_report(with_limits(sheet), 1, report)
}

test "a pinned rail's NO FIT on the back wall doesn't hold back a move to the right"
    with scenarios {
  sheet = """
    positive x right
    positive y back
    plumb A x 0 y 0
    type S from 40 to 110
    landing G at 0
      left -1000 from A
      back 1600 from A
    rail car x 0 y 1480 wall back from A
      pinned
      brackets 0
    rail weight x -980 y 700 wall left from A
      brackets 0
    """
  report = """
    Rail car at x 0.0, y 1480.0, fixed to the back wall (plumb line A), pinned
      Height  Reach  Type    Notes
         0.0  120.0  NO FIT  measured at landing G

    Rail weight at x -980.0, y 700.0, fixed to the left wall (plumb line A)
      Height  Reach  Type    Notes
         0.0   20.0  NO FIT  measured at landing G

    Walls with no readings, and so no check for clashes: right, front.
    Brackets with a reach: 2 of 2. Brackets to measure: 0. Rails that clash: 0.
    To order: nothing. Brackets left out: 2.
    Move the unpinned rails toward the right by 20.0 to 90.0.
    No move toward the front or back makes all the rails fit.
    """
  expect_report(with_limits(sheet), 1, report)
}

data PinnedPlan { plan: JobPlan, is_pinned: [Bool; 3], is_roomy: Bool }

// Few rails fit where they're drawn. So if `is_roomy`, the pinned ones get a type for any reach.
fn PinnedPlan.job(self) -> Job {
  var job = @plan.job()
  for index, edit rail in job.rails { rail.is_pinned = @is_pinned[index] }
  if not @is_roomy { return job }

  declared = List.filled_by(job.kinds.size, i => i)
  for shortest in [0, 10, 20] { job.kinds.push(Kind { shortest, adjustment: 12 }) }
  for edit rail in job.rails {
    if rail.is_pinned {
      rail.named_kinds = []
    } else if rail.named_kinds.is_empty() {
      rail.named_kinds = declared
    }
  }

  job
}

test "the advice agrees with the model, whichever rails are pinned" (plan: PinnedPlan)
    with scenarios {
  expect_as_modeled(plan.job())
}

test "moving just the unpinned rails as advised leaves no clash and no NO FIT on any rail" (
  plan: PinnedPlan,
  picks: [u8; 2],
) with scenarios {
  expect_moves_to_mend(plan.job(), picks)
}

fn without_advice(report: Str) -> List<Str> {
  report.lines().filter(line => not line.starts_with("Move ") and not line.starts_with("No move "))
}

test "pinning marks those rails' headings, and changes nothing else but the advice" (
  plan: PinnedPlan,
) with scenarios {
  job = plan.job()
  unpinned = Job { ..job, rails: job.rails.map(rail => Rail { ..rail, is_pinned: false }) }
  var headings = List<Text>()
  for index, rail in job.rails {
    if rail.is_pinned { headings.push("Rail {rail_name(index)} at ") }
  }

  with_tool(() => {
    (some(free), some(pinned)) = (checked_run(unpinned), checked_run(job)) else return
    expected = without_advice(free.stdout).map(line => {
      if headings.any(start => line.starts_with(start)) { "{line}, pinned" } else { "{line}" }
    })

    expect without_advice(pinned.stdout).join("\n") == expected.join("\n")
    expect pinned.exit_code == free.exit_code and pinned.stderr == ""
  })
}
