// These tests run the real main on a simulated machine.
import server/scenarios { CommandResult, run_command, start_command }
import ./tests/sheets { refusal }

const sample_bytes: [u8] = embed "../examples/mill-street.txt"
const report_bytes: [u8] = embed "../examples/mill-street.report.txt"

pub fn sample() -> Text { sample_bytes.utf8_lossy() }
pub fn sample_report() -> Text { report_bytes.utf8_lossy() }

pub fn with_tool(scene: fn()) {
  scenarios.run(main, autostart: false, files: [("sheet", sample())], scene)
}

test "the sample's report is the same from a file and from standard input" with scenarios {
  expected = CommandResult { exit_code: 1, stdout: sample_report() }
  with_tool(() => {
    expect run_command("sheet") == expected
    expect run_command("-", input: sample()) == expected
  })
}

test "a missing file, a missing operand and --help" with scenarios {
  with_tool(() => {
    expect run_command("x")
      == CommandResult { exit_code: 2, stderr: "shaft-survey: \"x\": no such file or folder\n" }
    expect run_command("").exit_code == 2
    expect run_command("--help").stdout.contains("usage")
  })
}

test "a reader that goes away ends the tool with 141" with scenarios {
  with_tool(() => {
    process = start_command("sheet")
    process.close_output()
    expect process.wait_for_exit(1m) == 141
  })
}

// A plain model of what the command should say, which uses none of the program's code.
//
// It works in whole tenths of a millimeter, with right and back positive. Its numbers are small, so
// that they often land exactly on a landing, a limit or a wall, and so that it can try every type
// on every bracket, and every move in turn.
type Level = Int where 0 <= it <= 12
type Small = Int where -6 <= it <= 6
type Distance = Int where 1 <= it <= 9
type LineNumber = Int where 0 <= it <= 2
type Shortest = Int where 0 <= it <= 20
type Adjustment = Int where 0 <= it <= 12

table Side | outward: Int | is_on_x: Bool {
  left     | -1           | true
  right    | 1            | true
  front    | -1           | false
  back     | 1            | false
}

data Spot { x: Small, y: Small }
data Taken { level: Level, side: Side, plumb: LineNumber, distance: Distance }

// The ways of writing a sheet that don't change what it means.
data Style {
  is_x_mirrored: Bool,
  is_y_mirrored: Bool,
  are_rails_first: Bool,
  has_line_per_bracket: Bool,
}

data Site { plumbs: [Spot; 3], spacing: Level, shift: Level, readings: List<Taken>, style: Style }

// A type of bracket.
data Kind { shortest: Shortest, adjustment: Adjustment }

data Rail {
  x: Int,
  y: Int,
  side: Side,
  plumb: LineNumber,
  levels: List<Int>,
  // What its `use` lines name, as places in the job's kinds.
  named_kinds: List<Int> = [],
  is_pinned: Bool = false,
}

// All that one sheet says.
data Job { site: Site, rails: List<Rail>, kinds: List<Kind> = [] }

fn tenths(n: Int) -> Text {
  "{if n < 0 { "-" } else { "" }}{n.abs() / 10}.{n.abs() % 10}"
}

// The names run backward, so that the sheet's order isn't also theirs.
fn rail_name(index: Int) -> Text { "R{9 - index}" }
fn kind_name(index: Int) -> Text { "T{9 - index}" }

// Nor are the plumb lines declared in the order of their names.
const declared_plumbs: [Int; 3] = [1, 2, 0]

fn Site.written(self, n: Int, is_on_x: Bool) -> Text {
  is_mirrored = if is_on_x { @style.is_x_mirrored } else { @style.is_y_mirrored }
  tenths(if is_mirrored { -n } else { n })
}

fn Rail.repeats(self, other: Rail) -> Bool {
  (@x, @y, @side) == (other.x, other.y, other.side)
    and @levels.any(level => other.levels.has(level))
}

fn Site.gap_to(self, rail: Rail, reading: Taken) -> Int {
  plumb = @plumbs[reading.plumb]
  to_plumb = if reading.side.is_on_x { plumb.x - rail.x } else { plumb.y - rail.y }
  to_plumb * reading.side.outward + reading.distance
}

// The nearest readings at or below the level, and at or above it.
fn Site.around(self, side: Side, plumb: Int, level: Int) -> (Taken?, Taken?) {
  readings = @readings.filter(each => each.side == side and each.plumb == plumb)
  lower = readings.filter(each => each.level <= level)
  higher = readings.filter(each => each.level >= level)
  (lower.max_by(each => each.level), higher.min_by(each => each.level))
}

// None if the wall isn't known there. A float is exact enough, since halves and zero are exact.
fn Site.gap_at(self, rail: Rail, side: Side, plumb: Int, level: Int) -> F64? {
  (some(below), some(above)) = @around(side, plumb, level) else return none
  if below == above { return F64(@gap_to(rail, below)) }
  if above.level - below.level > @spacing or (above.distance - below.distance).abs() > @shift {
    return none
  }

  change = (@gap_to(rail, above) - @gap_to(rail, below)) * (level - below.level)
  F64(@gap_to(rail, below)) + F64(change) / F64(above.level - below.level)
}

fn Site.own_gap(self, rail: Rail, level: Int) -> F64? {
  @gap_at(rail, rail.side, rail.plumb, level)
}

// The reading that's furthest off the rail's estimate at the level, if that's over the limit, and
// its difference rounded up. Differences are multiplied by the spacing, to keep ties exact.
fn Site.contradiction(self, rail: Rail, level: Int) -> (Taken, Int)? {
  (some(below), some(above)) = @around(rail.side, rail.plumb, level) else return none
  spacing = above.level - below.level
  start = @gap_to(rail, below)
  var worst: (Taken, Int)? = none, greatest = @shift * spacing
  for between in below.level + 1..above.level {
    line = start * spacing + (@gap_to(rail, above) - start) * (between - below.level)
    for plumb in declared_plumbs.filter(each => each != rail.plumb) {
      (some(reading), _) = @around(rail.side, plumb, between) else continue
      difference = (@gap_to(rail, reading) * spacing - line).abs()
      if reading.level == between and difference > greatest {
        greatest = difference
        worst = (reading, difference.ceil_div(spacing))
      }
    }
  }

  worst
}

fn Site.needs_reading(self, rail: Rail, level: Int) -> Bool {
  @own_gap(rail, level) is none or @contradiction(rail, level) is not none
}

fn Site.says_clash(self, rail: Rail, level: Int) -> Bool {
  @own_gap(rail, level) is not none and Side.all.any(side => {
    declared_plumbs.any(plumb => @gap_at(rail, side, plumb, level) is some(gap) and gap < 0)
  })
}

fn rounded(gap: F64) -> Int { gap.round().to_int() else panic("a gap is small") }

fn Site.reach(self, rail: Rail, level: Int) -> Int? {
  if @says_clash(rail, level) or @needs_reading(rail, level) { return none }
  @own_gap(rail, level).map(rounded)
}

fn Site.source_note(self, side: Side, plumb: Int, level: Int) -> Text {
  (some(below), some(above)) = @around(side, plumb, level) else panic("the wall is known")
  if below == above { return "measured at landing L{level}" }
  "estimated between landings L{below.level} and L{above.level}"
}

fn Site.doubt_note(self, rail: Rail, level: Int) -> Text {
  match @around(rail.side, rail.plumb, level) {
    (none, none) => "this wall has no readings from this plumb line"
    (none, some(lowest)) =>
      "the lowest reading is at {tenths(lowest.level)} (landing L{lowest.level})"
    (some(highest), none) =>
      "the highest reading is at {tenths(highest.level)} (landing L{highest.level})"
    (some(below), some(above)) => {
      spacing = above.level - below.level
      shift = (above.distance - below.distance).abs()
      var over = List<Text>()
      if spacing > @spacing {
        over.push("spacing {tenths(spacing)} is over {tenths(@spacing)}")
      }

      if shift > @shift { over.push("shift {tenths(shift)} is over {tenths(@shift)}") }
      if over.is_empty() and @contradiction(rail, level) is some((reading, difference)) {
        return "landing L{reading.level} (plumb line P{reading.plumb}) is {tenths(difference)} "
          + "off the estimate, which is over {tenths(@shift)}"
      }

      "{over.join(" and ")} between landings L{below.level} and L{above.level}"
    }
  }
}

fn Site.clash_note(self, rail: Rail, side: Side, plumb: Int, level: Int) -> Text? {
  gap = try @gap_at(rail, side, plumb, level)
  if gap >= 0 { return none }
  depth = (-gap).ceil().to_int() else panic("a gap is small")
  "{tenths(depth)} inside the {side.name} wall (plumb line P{plumb}), {@source_note(side, plumb, level)}"
}

// There's a choice only if the rail clears its own wall and is inside several others.
fn Site.clash_notes(self, rail: Rail, level: Int) -> List<Text> {
  if @clash_note(rail, rail.side, rail.plumb, level) is some(own) { return [own] }
  Side.all.flat_map(side => {
    declared_plumbs.filter_map(plumb => @clash_note(rail, side, plumb, level))
  })
}

fn Job.best_kind(self, rail: Rail, reach: Int) -> Int? {
  var best: Int? = none, most = -1
  for index, kind in @kinds {
    to_spare = min(reach - kind.shortest, kind.shortest + kind.adjustment - reach)
    if (rail.named_kinds.is_empty() or rail.named_kinds.has(index)) and to_spare > most {
      best = index
      most = to_spare
    }
  }

  best
}

// The kind of each of the job's brackets, if it has one.
fn Job.chosen_kinds(self) -> List<Int?> {
  @rails.flat_map(rail => rail.levels.map(level => @best_kind(rail, try @site.reach(rail, level))))
}

// No gap or type is as long as 4.0, so nothing changes after a move of twice that.
const longest_move = 80

// The moves that fit the pinned rails or the unpinned ones.
fn Job.fitting_moves(self, is_on_x: Bool, are_pinned: Bool) -> List<Int> {
  var moves = List.filled_by(2 * longest_move + 1, i => i - longest_move)
  for rail in @rails.filter(each => each.is_pinned == are_pinned) {
    for reading in @site.readings.filter(each => each.side.is_on_x == is_on_x) {
      moves.retain(move => @site.gap_to(rail, reading) - move * reading.side.outward >= 0)
    }

    for level in rail.levels {
      gap = @site.own_gap(rail, level) else continue
      if rail.side.is_on_x != is_on_x or @site.contradiction(rail, level) is not none { continue }
      moves.retain(move => {
        @best_kind(rail, rounded(gap - F64(move * rail.side.outward))) is not none
      })
    }
  }

  moves
}

// The advice's line, if it has one, and the moves that it allows.
fn Job.advice(self, is_on_x: Bool) -> (Text, List<Int>) {
  (negative, positive) = if is_on_x { ("left", "right") } else { ("front", "back") }
  var moves = @fitting_moves(is_on_x, are_pinned: false)

  // No move of the others can mend a pinned rail.
  if not @fitting_moves(is_on_x, are_pinned: true).has(0) { moves.clear() }
  if moves.has(0) { return ("", [0]) }
  shortest = moves.min_by(move => (move.abs(), -move))
    else return ("No move toward the {negative} or {positive} makes all the rails fit.\n", [])

  var allowed: List<Int> = [shortest], furthest = shortest
  while moves.has(furthest + shortest.sign()) {
    furthest += shortest.sign()
    allowed.push(furthest)
  }

  side = if shortest > 0 { positive } else { negative }
  ending = if furthest.abs() == longest_move { "or more" } else { "to {tenths(furthest.abs())}" }
  rails = if @rails.any(rail => rail.is_pinned) { "the unpinned rails" } else { "all the rails" }
  ("Move {rails} toward the {side} by {tenths(shortest.abs())} {ending}.\n", allowed)
}

fn Job.moved(self, right: Int, back: Int) -> Job {
  rails = @rails.map(rail => {
    if rail.is_pinned { rail } else { Rail { ..rail, x: rail.x + right, y: rail.y + back } }
  })

  Job { ..self, rails }
}

// The report's first line. The rest of this file follows the report from there down.
fn Site.opening(self) -> Text {
  "Lengths are in mm. Limits for an estimate: "
    + "landing spacing {tenths(@spacing)}, wall shift {tenths(@shift)}."
}

fn Site.heading(self, rail: Rail, name: Str) -> Text {
  pinned = if rail.is_pinned { ", pinned" } else { "" }
  "Rail {name} at x {@written(rail.x, true)}, y {@written(rail.y, false)}, "
    + "fixed to the {rail.side.name} wall (plumb line P{rail.plumb}){pinned}"
}

// What the bracket's row may say, with one space between its words.
fn Job.allowed_rows(self, rail: Rail, level: Int) -> List<Text> {
  height = tenths(level)
  request = "take a reading here: {@site.doubt_note(rail, level)}"
  if @site.says_clash(rail, level) {
    ending = if @site.needs_reading(rail, level) { "; {request}" } else { "" }
    return @site.clash_notes(rail, level).map(note => "{height} CLASH {note}{ending}")
  }

  reach = @site.reach(rail, level) else return ["{height} MEASURE {request}"]
  note = @site.source_note(rail.side, rail.plumb, level)
  if @kinds.is_empty() { return ["{height} {tenths(reach)} {note}"] }

  kind = @best_kind(rail, reach).map(kind_name) else "NO FIT"
  ["{height} {tenths(reach)} {kind} {note}"]
}

fn Site.clash_lines(self, rail: Rail) -> List<Text> {
  @readings.filter(each => @gap_to(rail, each) < 0).map(each => {
    "  CLASH: the rail is {tenths(-@gap_to(rail, each))} inside the {each.side.name} wall "
      + "(plumb line P{each.plumb}), measured at landing L{each.level}"
  })
}

fn Site.warning(self) -> Text {
  unread = Side.all.filter(side => not @readings.any(each => each.side == side))
  if unread.is_empty() { return "" }
  names = unread.map(side => side.name).join(", ")
  "Walls with no readings, and so no check for clashes: {names}.\n"
}

fn Job.summary(self) -> Text {
  brackets = @rails.sum(rail => rail.levels.size)
  with_reach = @rails.sum(rail => rail.levels.count(level => @site.reach(rail, level) is not none))
  to_measure = @rails.sum(rail => rail.levels.count(level => @site.needs_reading(rail, level)))
  clashing = @rails.count(rail => not @site.clash_lines(rail).is_empty())
  "Brackets with a reach: {with_reach} of {brackets}. "
    + "Brackets to measure: {to_measure}. Rails that clash: {clashing}.\n"
}

fn Job.order(self) -> Text {
  chosen = @chosen_kinds()
  var ordered = List<Text>()
  for index, _ in @kinds {
    count = chosen.count(kind => kind == index)
    if count > 0 { ordered.push("{count} of {kind_name(index)}") }
  }

  "To order: {if ordered.is_empty() { "nothing" } else { ordered.join(", ") }}. "
    + "Brackets left out: {chosen.count(kind => kind is none)}.\n"
}

// All that follows the last rail.
fn Job.ending(self) -> Text {
  totals = @site.warning() + @summary()
  if @kinds.is_empty() { totals } else { "{totals}{@order()}{@advice(true).0}{@advice(false).0}" }
}

fn Job.exit_code(self) -> Int {
  is_clear = @rails.all(rail => @site.clash_lines(rail).is_empty())
  has_reaches = @rails.all(rail => rail.levels.all(level => @site.reach(rail, level) is not none))
  has_kinds = @kinds.is_empty() or @chosen_kinds().all(kind => kind is not none)
  if is_clear and has_reaches and has_kinds { 0 } else { 1 }
}

// Writes one of the model's jobs as a sheet, and compares the command's answer with the model's.

fn Site.place(self, x: Int, y: Int) -> Text { "x {@written(x, true)} y {@written(y, false)}" }

fn Site.landing_lines(self, miswritten: [Taken]) -> List<Text> {
  var lines = List<Text>()
  for level in reverse 0..13 {
    lines.push("landing L{level} at {tenths(level)}")
    for reading in @readings.filter(each => each.level == level) {
      sign = if miswritten.has(reading) { -1 } else { 1 }
      offset = @written(sign * reading.side.outward * reading.distance, reading.side.is_on_x)
      lines.push("{reading.side.name} {offset} from P{reading.plumb}")
    }
  }

  lines
}

fn Job.rail_lines(self) -> List<Text> {
  var lines = List<Text>()
  for index, rail in @rails {
    place = @site.place(rail.x, rail.y)
    lines.push("rail {rail_name(index)} {place} wall {rail.side.name} from P{rail.plumb}")
    for kind in rail.named_kinds { lines.push("use {kind_name(kind)}") }
    if rail.is_pinned { lines.push("pinned") }
    if @site.style.has_line_per_bracket {
      for level in rail.levels { lines.push("brackets {tenths(level)}") }
    } else {
      lines.push("brackets {rail.levels.map(tenths).join(" ")}")
    }
  }

  lines
}

// The readings that are `miswritten` get the wrong sign.
fn sheet_of(job: Job, miswritten: [Taken] = []) -> Text {
  site = job.site
  var lines: List<Text> = [
    "positive x {if site.style.is_x_mirrored { "left" } else { "right" }}",
    "positive y {if site.style.is_y_mirrored { "front" } else { "back" }}",
    "limit spacing {tenths(site.spacing)}",
    "limit shift {tenths(site.shift)}",
  ]
  for plumb in declared_plumbs {
    lines.push("plumb P{plumb} {site.place(site.plumbs[plumb].x, site.plumbs[plumb].y)}")
  }

  rails = job.rail_lines()
  landings = site.landing_lines(miswritten)
  lines += if site.style.are_rails_first { rails + landings } else { landings + rails }
  for index, kind in job.kinds {
    longest = kind.shortest + kind.adjustment
    lines.push("type {kind_name(index)} from {tenths(kind.shortest)} to {tenths(longest)}")
  }

  lines.join("\n")
}

fn rail_line(sheet: Str, index: Int) -> Int {
  at = sheet.lines().find_where(line => line.starts_with("rail {rail_name(index)} "))
  1 + (at else panic("the sheet has that rail"))
}

// A complaint for each rail that repeats an earlier one.
fn Job.complaints(self, sheet: Str) -> List<Text> {
  var complaints = List<Text>()
  for index, rail in @rails {
    first = @rails[..index].find_where(earlier => rail.repeats(earlier)) else continue
    complaints.push(
      "line {rail_line(sheet, index)}: rail {rail_name(index)} has the same position and wall as "
        + "rail {rail_name(first)} on line {rail_line(sheet, first)}, "
        + "and shares a bracket height with it"
    )
  }

  complaints
}

fn Job.expect_section(self, section: Str, rail: Rail, name: Str) {
  lines = section.lines()
  expect lines[0] == @site.heading(rail, name)
  for index, level in rail.levels.sorted() {
    expect @allowed_rows(rail, level).has(lines[index + 2].words().list().join(" "))
  }

  clash_lines = lines[rail.levels.size + 2..]
  expect clash_lines.sorted().join("\n") == @site.clash_lines(rail).sorted().join("\n")
}

// Runs the job's sheet, inside `with_tool`, and expects all that the model says of it. Returns the
// result, or none once it has checked the refusal of a repeated rail.
fn checked_run(job: Job) -> CommandResult? {
  sheet = sheet_of(job)
  result = run_command("-", input: sheet)
  complaints = job.complaints(sheet)
  if not complaints.is_empty() {
    expect result == refusal(complaints)
    return none
  }

  sections = result.stdout.split_text("\n\n").list()
  expect result.stderr == "" and sections.size == job.rails.size + 2
  expect sections[0] == job.site.opening()
  for index, rail in job.rails {
    job.expect_section(sections[index + 1], rail, rail_name(index))
  }

  expect sections[job.rails.size + 1] == job.ending()
  expect result.exit_code == job.exit_code()
  result
}

fn expect_as_modeled(job: Job) {
  with_tool(() => { _ = checked_run(job) })
}

// Turns generated values into the model's jobs. A generator that only one topic needs is with that
// topic's tests.

// Keeps the first reading of each wall from each plumb line at each level. Every generated site has
// to go through this, since a sheet that repeats a reading is refused.
fn with_readings(rough: Site, readings: [Taken]) -> Site {
  var seen = Set<(Int, Int, Int)>(), kept = List<Taken>()
  for each in readings {
    key = (Int(each.level), Int(each.side), Int(each.plumb))
    if not seen.has(key) { kept.push(each) }
    seen.add(key)
  }

  Site { ..rough, readings: kept }
}

type BracketLevel = Int where -1 <= it <= 13

// What's generated for a rail. It brings readings of its own wall, since few of a site's are.
data Plan {
  spot: Spot,
  side: Side,
  plumb: LineNumber,
  own: [(Level, Distance); 3],
  levels: [BracketLevel; 4],
}

fn Plan.rail(self) -> Rail {
  var levels = List<Int>()
  for level in @levels { levels.push_unique(level) }
  Rail { x: @spot.x, y: @spot.y, side: @side, plumb: @plumb, levels }
}

fn own_readings(rail: Rail, drawn: [(Level, Distance)]) -> List<Taken> {
  drawn.map(((level, distance)) => Taken { level, side: rail.side, plumb: rail.plumb, distance })
}

// A job with one rail. In place of its plan's three readings it has up to four, or none at all.
data LonePlan { rough: Site, plan: Plan, own: List<(Level, Distance)> }

// The rail has a bracket at every level, and one beyond each end.
fn LonePlan.rail(self) -> Rail {
  Rail { ..@plan.rail(), levels: List.filled_by(15, i => i - 1) }
}

fn LonePlan.job(self) -> Job {
  rail = @rail()
  readings = own_readings(rail, @own.first_items(4)) + @rough.readings
  Job { site: with_readings(@rough, readings), rails: [rail] }
}

// Rails that are placed at random nearly always clash or lack a reading. So this adds the plans'
// own readings, and drops any reading that one of the sound rails is inside.
fn mended(rough: Site, sound: [Plan], risky: [Plan]) -> Site {
  own = (sound + risky).flat_map(plan => own_readings(plan.rail(), plan.own))
  readings = (own + rough.readings).filter(reading => {
    sound.all(plan => rough.gap_to(plan.rail(), reading) >= 0)
  })

  with_readings(rough, readings)
}

type KindCount = Int where 1 <= it <= 4
type RailCount = Int where 1 <= it <= 3

// A job with types. Each plan comes with whether its rail names each kind.
data JobPlan {
  rough: Site,
  plans: [(Plan, [Bool; 4]); 3],
  rail_count: RailCount,
  kinds: [Kind; 4],
  kind_count: KindCount,
  // The site is mended for rails that are this far from where they end up.
  right: Small,
  back: Small,
}

fn Plan.displaced(self, right: Int, back: Int) -> Plan {
  spot = Spot { x: (@spot.x + right).clamp(-6, 6), y: (@spot.y + back).clamp(-6, 6) }
  Plan { ..self, spot }
}

fn JobPlan.job(self) -> Job {
  plans = @plans.first_items(@rail_count)
  site = mended(@rough, plans.map(((plan, _)) => plan.displaced(@right, @back)), [])
  rails = plans.map(((plan, is_named)) => {
    named_kinds = [3, 1, 0, 2].filter(kind => kind < @kind_count and is_named[kind])
    Rail { ..plan.rail(), named_kinds }
  })

  Job { site, rails, kinds: copy @kinds[..@kind_count] }
}

fn expect_flips_to_be_refused(job: Job, picks: [u8]) {
  readings = job.site.readings
  if readings.is_empty() { return }

  right = sheet_of(job)
  wrong = sheet_of(job, picks.map(pick => readings[Int(pick) % readings.size]))
  right_lines = right.lines()
  var expected = List<Text>()
  for index, line in wrong.lines() {
    if line != right_lines[index] { expected.push("shaft-survey: line {index + 1}: ") }
  }

  with_tool(() => {
    result = run_command("-", input: wrong)
    expect result.exit_code == 2 and result.stdout == ""
    complaints = result.stderr.lines()
    expect complaints.size == expected.size
    for index, start in expected { expect complaints[index].starts_with(start) }
  })
}

test "flipping any one reading refuses the sheet at that line" (plan: LonePlan, pick: u8)
    with scenarios {
  expect_flips_to_be_refused(plan.job(), [pick])
}

test "flipping several readings refuses the sheet at just those lines" (
  plan: LonePlan,
  picks: [u8; 4],
) with scenarios {
  expect_flips_to_be_refused(plan.job(), picks)
}

test "the report agrees with a plain model, whichever way the axes point" (plan: LonePlan)
    with scenarios {
  with_tool(() => { expect checked_run(plan.job())?.exit_code == 1 })
}

// The plan's rail with just the brackets that need no reading, or none if that leaves it with none.
fn measured_rail(site: Site, plan: Plan) -> Rail? {
  var rail = plan.rail()
  rail.levels.push_unique(plan.own[0].0)
  levels = rail.levels.filter(level => not site.needs_reading(rail, level))
  if levels.is_empty() { none } else { Rail { ..rail, levels } }
}

test "a sheet whose rails are all sound succeeds" (rough: Site, plans: [Plan; 3]) with scenarios {
  site = mended(rough, plans, [])
  rails = plans.filter_map(plan => measured_rail(site, plan))
  if rails.is_empty() { return }

  with_tool(() => {
    if checked_run(Job { site, rails }) is some(result) { expect result.exit_code == 0 }
  })
}

type OneOrTwo = Int where 1 <= it <= 2

// A rail that the site wasn't mended for. If `is_measured`, it needs no reading, so it can only
// clash.
data Risk { plan: Plan, is_measured: Bool, place: u8 }

test "rails in trouble among sound ones are reported and counted" (
  rough: Site,
  plans: [Plan; 2],
  drawn: [Risk; 2],
  count: OneOrTwo,
) with scenarios {
  risks = drawn[..count]
  site = mended(rough, plans, risks.map(risk => risk.plan))
  var rails = plans.filter_map(plan => measured_rail(site, plan))
  for risk in risks {
    added: Rail? = if risk.is_measured { measured_rail(site, risk.plan) } else { risk.plan.rail() }
    if added is some(rail) { rails.insert(Int(risk.place) % (rails.size + 1), rail) }
  }

  if rails.is_empty() { return }

  expect_as_modeled(Job { site, rails })
}

// Rails that are placed at random seldom meet, so these have only a few places and heights.
type Step = Int where 0 <= it <= 1
type LowLevel = Int where 0 <= it <= 3

data Neighbor { x: Step, y: Step, is_on_left: Bool, plumb: LineNumber, levels: [LowLevel; 2] }

test "just the rails that repeat an earlier one are refused, and each names the first" (
  plan: LonePlan,
  neighbors: [Neighbor; 6],
) with scenarios {
  rails = neighbors.map(each => {
    side = if each.is_on_left { Side.left } else { Side.right }
    levels = Set.of(each.levels).keys().map(level => Int(level))
    Rail { x: each.x, y: each.y, side, plumb: each.plumb, levels }
  })

  expect_as_modeled(Job { ..plan.job(), rails })
}

// Few of a random site's readings fall within an estimate of the same wall, so here they all do.
// The rail's own line reads that wall at both ends of the shaft, and perhaps once in between.
data Crowded { lone: LonePlan, ends: [Distance; 2], others: [(Level, LineNumber, Distance); 8] }

fn Crowded.site(self) -> Site {
  rail = @lone.rail()
  side = rail.side
  own = own_readings(rail, [(0, @ends[0]), (12, @ends[1])] + @lone.own.first_items(1))
  others = @others.map(((level, plumb, distance)) => Taken { level, side, plumb, distance })
  readings = own + others.filter(each => each.plumb != rail.plumb)
  with_readings(Site { ..@lone.rough, spacing: 12 }, readings)
}

test "estimates are compared with every other line's readings of their wall" (
  crowded: Crowded,
  is_clear: Bool,
) with scenarios {
  drawn = Rail { ..crowded.lone.rail(), levels: List.filled_by(13, i => i) }
  inward = -6 * drawn.side.outward
  rail = if is_clear { Rail { ..drawn, x: inward, y: inward } } else { drawn }
  expect_as_modeled(Job { site: crowded.site(), rails: [rail] })
}

// The height and the reason of each reading that's asked for, all of which the summary has to
// count.
fn requests_for(site: Site, rail: Rail) -> List<Text> {
  report = run_command("-", input: sheet_of(Job { site, rails: [rail] })).stdout
  requests = report.lines().filter_map(row => {
    reason = try row.cut_text("take a reading here: ").1
    "{try row.words().first()}: {reason}"
  })

  expect report.contains("Brackets to measure: {requests.size}. ")
  requests
}

test "a rail is asked for the same readings wherever it stands" (crowded: Crowded, spot: Spot)
    with scenarios {
  // The other walls get readings too, so that the rail may clash with any of them.
  own_wall = crowded.site()
  site = with_readings(own_wall, own_wall.readings + crowded.lone.rough.readings)
  rail = crowded.lone.rail()
  with_tool(() => {
    expect requests_for(site, Rail { ..rail, x: spot.x, y: spot.y }) == requests_for(site, rail)
  })
}

test "types, the order and the advice agree with the model, whichever way the axes point" (
  plan: JobPlan,
) with scenarios {
  expect_as_modeled(plan.job())
}

// The picks choose a move on each axis, among those that the advice allows.
fn expect_moves_to_mend(job: Job, picks: [u8; 2]) {
  (_, across) = job.advice(true)
  (_, along) = job.advice(false)
  if across.is_empty() or along.is_empty() { return }

  right = across[Int(picks[0]) % across.size]
  back = along[Int(picks[1]) % along.size]
  with_tool(() => {
    _ = checked_run(job)
    result = checked_run(job.moved(right, back)) else return
    expect result.stdout.contains("To order: ")
    expect not ["CLASH", "NO FIT", "toward"].any(word => result.stdout.contains(word))
  })
}

test "making the advised moves leaves no clash and no NO FIT" (plan: JobPlan, picks: [u8; 2])
    with scenarios {
  expect_moves_to_mend(plan.job(), picks)
}

data PinnedPlan { plan: JobPlan, is_pinned: [Bool; 3], is_roomy: Bool }

// Few rails fit where they're drawn. So if `is_roomy`, the pinned ones get a type for any reach.
fn PinnedPlan.job(self) -> Job {
  var job = @plan.job()
  for index, edit rail in job.rails { rail.is_pinned = @is_pinned[index] }
  if not @is_roomy { return job }

  declared = List.filled_by(job.kinds.size, i => i)
  for shortest in [0, 10, 20] { job.kinds.push(Kind { shortest, adjustment: 12 }) }
  for edit rail in job.rails {
    if rail.is_pinned {
      rail.named_kinds = []
    } else if rail.named_kinds.is_empty() {
      rail.named_kinds = declared
    }
  }

  job
}

test "the advice agrees with the model, whichever rails are pinned" (plan: PinnedPlan)
    with scenarios {
  expect_as_modeled(plan.job())
}

test "moving just the unpinned rails as advised leaves no clash and no NO FIT on any rail" (
  plan: PinnedPlan,
  picks: [u8; 2],
) with scenarios {
  expect_moves_to_mend(plan.job(), picks)
}

fn without_advice(report: Str) -> List<Str> {
  report.lines().filter(line => not line.starts_with("Move ") and not line.starts_with("No move "))
}

test "pinning marks those rails' headings, and changes nothing else but the advice" (
  plan: PinnedPlan,
) with scenarios {
  job = plan.job()
  unpinned = Job { ..job, rails: job.rails.map(rail => Rail { ..rail, is_pinned: false }) }
  var headings = List<Text>()
  for index, rail in job.rails {
    if rail.is_pinned { headings.push("Rail {rail_name(index)} at ") }
  }

  with_tool(() => {
    (some(free), some(pinned)) = (checked_run(unpinned), checked_run(job)) else return
    expected = without_advice(free.stdout).map(line => {
      if headings.any(start => line.starts_with(start)) { "{line}, pinned" } else { "{line}" }
    })

    expect without_advice(pinned.stdout).join("\n") == expected.join("\n")
    expect pinned.exit_code == free.exit_code and pinned.stderr == ""
  })
}
