// These tests run the real main on a simulated machine.
import server/scenarios { CommandResult, run_command, start_command }
import ./tests/generators { JobPlan, LonePlan, Plan, mended, own_readings, with_readings }
import ./tests/model {
  Distance, Job, Kind, Level, LineNumber, Rail, Side, Site, Spot, Taken, rail_name,
}
import ./tests/model_runs { checked_run, expect_as_modeled, sheet_of }

const sample_bytes: [u8] = embed "../examples/mill-street.txt"
const report_bytes: [u8] = embed "../examples/mill-street.report.txt"

pub fn sample() -> Text { sample_bytes.utf8_lossy() }
pub fn sample_report() -> Text { report_bytes.utf8_lossy() }

pub fn with_tool(scene: fn()) {
  scenarios.run(main, autostart: false, files: [("sheet", sample())], scene)
}

test "the sample's report is the same from a file and from standard input" with scenarios {
  expected = CommandResult { exit_code: 1, stdout: sample_report() }
  with_tool(() => {
    expect run_command("sheet") == expected
    expect run_command("-", input: sample()) == expected
  })
}

test "a missing file, a missing operand and --help" with scenarios {
  with_tool(() => {
    expect run_command("x")
      == CommandResult { exit_code: 2, stderr: "shaft-survey: \"x\": no such file or folder\n" }
    expect run_command("").exit_code == 2
    expect run_command("--help").stdout.contains("usage")
  })
}

test "a reader that goes away ends the tool with 141" with scenarios {
  with_tool(() => {
    process = start_command("sheet")
    process.close_output()
    expect process.wait_for_exit(1m) == 141
  })
}

fn expect_flips_to_be_refused(job: Job, picks: [u8]) {
  readings = job.site.readings
  if readings.is_empty() { return }

  right = sheet_of(job)
  wrong = sheet_of(job, picks.map(pick => readings[Int(pick) % readings.size]))
  right_lines = right.lines()
  var expected = List<Text>()
  for index, line in wrong.lines() {
    if line != right_lines[index] { expected.push("shaft-survey: line {index + 1}: ") }
  }

  with_tool(() => {
    result = run_command("-", input: wrong)
    expect result.exit_code == 2 and result.stdout == ""
    complaints = result.stderr.lines()
    expect complaints.size == expected.size
    for index, start in expected { expect complaints[index].starts_with(start) }
  })
}

test "flipping any one reading refuses the sheet at that line" (plan: LonePlan, pick: u8)
    with scenarios {
  expect_flips_to_be_refused(plan.job(), [pick])
}

test "flipping several readings refuses the sheet at just those lines" (
  plan: LonePlan,
  picks: [u8; 4],
) with scenarios {
  expect_flips_to_be_refused(plan.job(), picks)
}

test "the report agrees with a plain model, whichever way the axes point" (plan: LonePlan)
    with scenarios {
  with_tool(() => { expect checked_run(plan.job())?.exit_code == 1 })
}

// The plan's rail with just the brackets that need no reading, or none if that leaves it with none.
fn measured_rail(site: Site, plan: Plan) -> Rail? {
  var rail = plan.rail()
  rail.levels.push_unique(plan.own[0].0)
  levels = rail.levels.filter(level => not site.needs_reading(rail, level))
  if levels.is_empty() { none } else { Rail { ..rail, levels } }
}

test "a sheet whose rails are all sound succeeds" (rough: Site, plans: [Plan; 3]) with scenarios {
  site = mended(rough, plans, [])
  rails = plans.filter_map(plan => measured_rail(site, plan))
  if rails.is_empty() { return }

  with_tool(() => {
    if checked_run(Job { site, rails }) is some(result) { expect result.exit_code == 0 }
  })
}

type OneOrTwo = Int where 1 <= it <= 2

// A rail that the site wasn't mended for. If `is_measured`, it needs no reading, so it can only
// clash.
data Risk { plan: Plan, is_measured: Bool, place: u8 }

test "rails in trouble among sound ones are reported and counted" (
  rough: Site,
  plans: [Plan; 2],
  drawn: [Risk; 2],
  count: OneOrTwo,
) with scenarios {
  risks = drawn[..count]
  site = mended(rough, plans, risks.map(risk => risk.plan))
  var rails = plans.filter_map(plan => measured_rail(site, plan))
  for risk in risks {
    added: Rail? = if risk.is_measured { measured_rail(site, risk.plan) } else { risk.plan.rail() }
    if added is some(rail) { rails.insert(Int(risk.place) % (rails.size + 1), rail) }
  }

  if rails.is_empty() { return }

  expect_as_modeled(Job { site, rails })
}

// Rails that are placed at random seldom meet, so these have only a few places and heights.
type Step = Int where 0 <= it <= 1
type LowLevel = Int where 0 <= it <= 3

data Neighbor { x: Step, y: Step, is_on_left: Bool, plumb: LineNumber, levels: [LowLevel; 2] }

test "just the rails that repeat an earlier one are refused, and each names the first" (
  plan: LonePlan,
  neighbors: [Neighbor; 6],
) with scenarios {
  rails = neighbors.map(each => {
    side = if each.is_on_left { Side.left } else { Side.right }
    levels = Set.of(each.levels).keys().map(level => Int(level))
    Rail { x: each.x, y: each.y, side, plumb: each.plumb, levels }
  })

  expect_as_modeled(Job { ..plan.job(), rails })
}

// Few of a random site's readings fall within an estimate of the same wall, so here they all do.
// The rail's own line reads that wall at both ends of the shaft, and perhaps once in between.
data Crowded { lone: LonePlan, ends: [Distance; 2], others: [(Level, LineNumber, Distance); 8] }

fn Crowded.site(self) -> Site {
  rail = @lone.rail()
  side = rail.side
  own = own_readings(rail, [(0, @ends[0]), (12, @ends[1])] + @lone.own.first_items(1))
  others = @others.map(((level, plumb, distance)) => Taken { level, side, plumb, distance })
  readings = own + others.filter(each => each.plumb != rail.plumb)
  with_readings(Site { ..@lone.rough, spacing: 12 }, readings)
}

test "estimates are compared with every other line's readings of their wall" (
  crowded: Crowded,
  is_clear: Bool,
) with scenarios {
  drawn = Rail { ..crowded.lone.rail(), levels: List.filled_by(13, i => i) }
  inward = -6 * drawn.side.outward
  rail = if is_clear { Rail { ..drawn, x: inward, y: inward } } else { drawn }
  expect_as_modeled(Job { site: crowded.site(), rails: [rail] })
}

// The height and the reason of each reading that's asked for, all of which the summary has to
// count.
fn requests_for(site: Site, rail: Rail) -> List<Text> {
  report = run_command("-", input: sheet_of(Job { site, rails: [rail] })).stdout
  requests = report.lines().filter_map(row => {
    reason = try row.cut_text("take a reading here: ").1
    "{try row.words().first()}: {reason}"
  })

  expect report.contains("Brackets to measure: {requests.size}. ")
  requests
}

test "a rail is asked for the same readings wherever it stands" (crowded: Crowded, spot: Spot)
    with scenarios {
  // The other walls get readings too, so that the rail may clash with any of them.
  own_wall = crowded.site()
  site = with_readings(own_wall, own_wall.readings + crowded.lone.rough.readings)
  rail = crowded.lone.rail()
  with_tool(() => {
    expect requests_for(site, Rail { ..rail, x: spot.x, y: spot.y }) == requests_for(site, rail)
  })
}

test "types, the order and the advice agree with the model, whichever way the axes point" (
  plan: JobPlan,
) with scenarios {
  expect_as_modeled(plan.job())
}

// The picks choose a move on each axis, among those that the advice allows.
fn expect_moves_to_mend(job: Job, picks: [u8; 2]) {
  (_, across) = job.advice(true)
  (_, along) = job.advice(false)
  if across.is_empty() or along.is_empty() { return }

  right = across[Int(picks[0]) % across.size]
  back = along[Int(picks[1]) % along.size]
  with_tool(() => {
    _ = checked_run(job)
    result = checked_run(job.moved(right, back)) else return
    expect result.stdout.contains("To order: ")
    expect not ["CLASH", "NO FIT", "toward"].any(word => result.stdout.contains(word))
  })
}

test "making the advised moves leaves no clash and no NO FIT" (plan: JobPlan, picks: [u8; 2])
    with scenarios {
  expect_moves_to_mend(plan.job(), picks)
}

data PinnedPlan { plan: JobPlan, is_pinned: [Bool; 3], is_roomy: Bool }

// Few rails fit where they're drawn. So if `is_roomy`, the pinned ones get a type for any reach.
fn PinnedPlan.job(self) -> Job {
  var job = @plan.job()
  for index, edit rail in job.rails { rail.is_pinned = @is_pinned[index] }
  if not @is_roomy { return job }

  declared = List.filled_by(job.kinds.size, i => i)
  for shortest in [0, 10, 20] { job.kinds.push(Kind { shortest, adjustment: 12 }) }
  for edit rail in job.rails {
    if rail.is_pinned {
      rail.named_kinds = []
    } else if rail.named_kinds.is_empty() {
      rail.named_kinds = declared
    }
  }

  job
}

test "the advice agrees with the model, whichever rails are pinned" (plan: PinnedPlan)
    with scenarios {
  expect_as_modeled(plan.job())
}

test "moving just the unpinned rails as advised leaves no clash and no NO FIT on any rail" (
  plan: PinnedPlan,
  picks: [u8; 2],
) with scenarios {
  expect_moves_to_mend(plan.job(), picks)
}

fn without_advice(report: Str) -> List<Str> {
  report.lines().filter(line => not line.starts_with("Move ") and not line.starts_with("No move "))
}

test "pinning marks those rails' headings, and changes nothing else but the advice" (
  plan: PinnedPlan,
) with scenarios {
  job = plan.job()
  unpinned = Job { ..job, rails: job.rails.map(rail => Rail { ..rail, is_pinned: false }) }
  var headings = List<Text>()
  for index, rail in job.rails {
    if rail.is_pinned { headings.push("Rail {rail_name(index)} at ") }
  }

  with_tool(() => {
    (some(free), some(pinned)) = (checked_run(unpinned), checked_run(job)) else return
    expected = without_advice(free.stdout).map(line => {
      if headings.any(start => line.starts_with(start)) { "{line}, pinned" } else { "{line}" }
    })

    expect without_advice(pinned.stdout).join("\n") == expected.join("\n")
    expect pinned.exit_code == free.exit_code and pinned.stderr == ""
  })
}
