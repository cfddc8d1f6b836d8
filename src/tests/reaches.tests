// Reaches, requests for a reading and clashes, with the summary and the exit code.
import server/scenarios { run_command }
import ../main { sample, with_tool }
import ./generators { LonePlan, Plan, mended }
import ./model { Job, Rail, Site }
import ./model_runs { checked_run, expect_as_modeled }
import ./sheets { expect_report, sample_without_rails, with_limits }

test "the sample succeeds once it has more readings and the clash is mended" with scenarios {
  mended = sample().replace("x 985", "x 900") + """
    landing extra at 5000
      left -558 from A
    landing head at 7500
      right +529 from B
    """
  with_tool(() => {
    result = run_command("-", input: mended)
    expect result.exit_code == 0
    expect result.stdout.contains("5000.0  158.0  measured at landing extra\n")
    expect result.stdout.ends_with(
      "\n\nBrackets with a reach: 7 of 7. Brackets to measure: 0. Rails that clash: 0.\n"
    )
  })
}

test "one rail in trouble fails the run, wherever it's listed" with scenarios {
  (trouble, summary) = each(
    (
      "x 900 y 0 wall right from B\nbrackets 6401",
      "2 of 3. Brackets to measure: 1. Rails that clash: 0.",
    ),
    (
      "x 995 y 0 wall right from B\nbrackets 3200",
      "2 of 3. Brackets to measure: 0. Rails that clash: 1.",
    ),
    // This one's bracket is clear, and the clash is only at landing 2.
    (
      "x 985 y 0 wall right from B\nbrackets 500",
      "3 of 3. Brackets to measure: 0. Rails that clash: 1.",
    ),
  )
  var rails: List<Text> = [
    "rail car-left x -850 y 700 wall left from A\nbrackets 2500",
    "rail car-right x 850 y 700 wall right from B\nbrackets 2500",
  ]
  rails.insert(each(0..3), "rail weight {trouble}")
  with_tool(() => {
    result = run_command("-", input: sample_without_rails() + rails.join("\n"))
    expect result.exit_code == 1
    expect result.stdout.ends_with("\nBrackets with a reach: {summary}\n")
  })
}

test "a bracket that's a tenth past the readings or both limits is to be measured" with scenarios {
  sheet = """
    positive x right
    positive y back
    plumb A x 0 y 0
    landing G at 0
      left -1000 from A
    landing 1 at 4000.1
      left -1015.1 from A
    rail car x -900 y 0 wall left from A
      brackets -0.1 2000 4000.1
    rail weight x 900 y 0 wall right from A
      brackets 0
    """
  report = """
    Rail car at x -900.0, y 0.0, fixed to the left wall (plumb line A)
      Height    Reach  Notes
        -0.1  MEASURE  take a reading here: the lowest reading is at 0.0 (landing G)
      2000.0  MEASURE  take a reading here: spacing 4000.1 is over 4000.0 and shift 15.1 is over 15.0 between landings G and 1
      4000.1    115.1  measured at landing 1

    Rail weight at x 900.0, y 0.0, fixed to the right wall (plumb line A)
      Height    Reach  Notes
         0.0  MEASURE  take a reading here: this wall has no readings from this plumb line

    Walls with no readings, and so no check for clashes: right, front, back.
    Brackets with a reach: 1 of 4. Brackets to measure: 3. Rails that clash: 0.
    """
  expect_report(with_limits(sheet), 1, report)
}

test "a reach may round down to 0.0, but the least depth is a clash" with scenarios {
  sheet = """
    positive x right
    positive y back
    plumb A x 0 y 0
    landing G at 0
      right 1001 from A
    landing 1 at 3000
      right 999 from A
    rail car x 1000 y 0 wall right from A
      brackets 1425 1425.1 1500 1500.1
    """
  report = """
    Rail car at x 1000.0, y 0.0, fixed to the right wall (plumb line A)
      Height  Reach  Notes
      1425.0    0.1  estimated between landings G and 1
      1425.1    0.0  estimated between landings G and 1
      1500.0    0.0  estimated between landings G and 1
      1500.1  CLASH  0.1 inside the right wall (plumb line A), estimated between landings G and 1
      CLASH: the rail is 1.0 inside the right wall (plumb line A), measured at landing 1

    Walls with no readings, and so no check for clashes: left, front, back.
    Brackets with a reach: 3 of 4. Brackets to measure: 0. Rails that clash: 1.
    """
  expect_report(with_limits(sheet), 1, report)
}

test "the report agrees with a plain model, whichever way the axes point" (plan: LonePlan)
    with scenarios {
  with_tool(() => { expect checked_run(plan.job())?.exit_code == 1 })
}

// The plan's rail with just the brackets that need no reading, or none if that leaves it with none.
fn measured_rail(site: Site, plan: Plan) -> Rail? {
  var rail = plan.rail()
  rail.levels.push_unique(plan.own[0].0)
  levels = rail.levels.filter(level => not site.needs_reading(rail, level))
  if levels.is_empty() { none } else { Rail { ..rail, levels } }
}

test "a sheet whose rails are all sound succeeds" (rough: Site, plans: [Plan; 3]) with scenarios {
  site = mended(rough, plans, [])
  rails = plans.filter_map(plan => measured_rail(site, plan))
  if rails.is_empty() { return }

  with_tool(() => {
    if checked_run(Job { site, rails }) is some(result) { expect result.exit_code == 0 }
  })
}

type OneOrTwo = Int where 1 <= it <= 2

// A rail that the site wasn't mended for. If `is_measured`, it needs no reading, so it can only
// clash.
data Risk { plan: Plan, is_measured: Bool, place: u8 }

test "rails in trouble among sound ones are reported and counted" (
  rough: Site,
  plans: [Plan; 2],
  drawn: [Risk; 2],
  count: OneOrTwo,
) with scenarios {
  risks = drawn[..count]
  site = mended(rough, plans, risks.map(risk => risk.plan))
  var rails = plans.filter_map(plan => measured_rail(site, plan))
  for risk in risks {
    added: Rail? = if risk.is_measured { measured_rail(site, risk.plan) } else { risk.plan.rail() }
    if added is some(rail) { rails.insert(Int(risk.place) % (rails.size + 1), rail) }
  }

  if rails.is_empty() { return }

  expect_as_modeled(Job { site, rails })
}
