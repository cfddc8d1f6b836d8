// Reaches, requests for a reading and clashes, with the summary and the exit code.
import server/scenarios { run_command }
import ../main { sample, with_tool }
import ./generators { LonePlan, Plan, mended }
import ./model { Job, Rail, Site }
import ./model_runs { checked_run, expect_as_modeled }
import ./sheets { sample_without_rails }

test "the sample succeeds once it has more readings and the clash is mended" with scenarios {
  mended = sample().replace("x 985", "x 900") + """
    landing extra at 5000
      left -558 from A
    landing head at 7500
      right +529 from B
    """
  with_tool(() => {
    result = run_command("-", input: mended)
    expect result.exit_code == 0
    expect result.stdout.contains("5000.0  158.0  measured at landing extra\n")
    expect result.stdout.ends_with(
      "\n\nBrackets with a reach: 7 of 7. Brackets to measure: 0. Rails that clash: 0.\n"
    )
  })
}

test "one rail in trouble fails the run, wherever it's listed" with scenarios {
  (trouble, summary) = each(
    (
      "x 900 y 0 wall right from B\nbrackets 6401",
      "2 of 3. Brackets to measure: 1. Rails that clash: 0.",
    ),
    (
      "x 995 y 0 wall right from B\nbrackets 3200",
      "2 of 3. Brackets to measure: 0. Rails that clash: 1.",
    ),
    // This one's bracket is clear, and the clash is only at landing 2.
    (
      "x 985 y 0 wall right from B\nbrackets 500",
      "3 of 3. Brackets to measure: 0. Rails that clash: 1.",
    ),
  )
  var rails: List<Text> = [
    "rail car-left x -850 y 700 wall left from A\nbrackets 2500",
    "rail car-right x 850 y 700 wall right from B\nbrackets 2500",
  ]
  rails.insert(each(0..3), "rail weight {trouble}")
  with_tool(() => {
    result = run_command("-", input: sample_without_rails() + rails.join("\n"))
    expect result.exit_code == 1
    expect result.stdout.ends_with("\nBrackets with a reach: {summary}\n")
  })
}

test "the report agrees with a plain model, whichever way the axes point" (plan: LonePlan)
    with scenarios {
  with_tool(() => { expect checked_run(plan.job())?.exit_code == 1 })
}

// The plan's rail with just the brackets that need no reading, or none if that leaves it with none.
fn measured_rail(site: Site, plan: Plan) -> Rail? {
  var rail = plan.rail()
  rail.levels.push_unique(plan.own[0].0)
  levels = rail.levels.filter(level => not site.needs_reading(rail, level))
  if levels.is_empty() { none } else { Rail { ..rail, levels } }
}

test "a sheet whose rails are all sound succeeds" (rough: Site, plans: [Plan; 3]) with scenarios {
  site = mended(rough, plans, [])
  rails = plans.filter_map(plan => measured_rail(site, plan))
  if rails.is_empty() { return }

  with_tool(() => {
    if checked_run(Job { site, rails }) is some(result) { expect result.exit_code == 0 }
  })
}

type OneOrTwo = Int where 1 <= it <= 2

// A rail that the site wasn't mended for. If `is_measured`, it needs no reading, so it can only
// clash.
data Risk { plan: Plan, is_measured: Bool, place: u8 }

test "rails in trouble among sound ones are reported and counted" (
  rough: Site,
  plans: [Plan; 2],
  drawn: [Risk; 2],
  count: OneOrTwo,
) with scenarios {
  risks = drawn[..count]
  site = mended(rough, plans, risks.map(risk => risk.plan))
  var rails = plans.filter_map(plan => measured_rail(site, plan))
  for risk in risks {
    added: Rail? = if risk.is_measured { measured_rail(site, risk.plan) } else { risk.plan.rail() }
    if added is some(rail) { rails.insert(Int(risk.place) % (rails.size + 1), rail) }
  }

  if rails.is_empty() { return }

  expect_as_modeled(Job { site, rails })
}
