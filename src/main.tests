// These tests run the real main on a simulated machine.
import server/scenarios { CommandResult, run_command, start_command }

const sample_bytes: [u8] = embed "../examples/mill-street.txt"
const report_bytes: [u8] = embed "../examples/mill-street.report.txt"

pub fn sample() -> Text { sample_bytes.utf8_lossy() }
pub fn sample_report() -> Text { report_bytes.utf8_lossy() }

pub fn with_tool(scene: fn()) {
  scenarios.run(main, autostart: false, files: [("sheet", sample())], scene)
}

test "the sample's report is the same from a file and from standard input" with scenarios {
  expected = CommandResult { exit_code: 1, stdout: sample_report() }
  with_tool(() => {
    expect run_command("sheet") == expected
    expect run_command("-", input: sample()) == expected
  })
}

test "a missing file, a missing operand and --help" with scenarios {
  with_tool(() => {
    expect run_command("x")
      == CommandResult { exit_code: 2, stderr: "shaft-survey: \"x\": no such file or folder\n" }
    expect run_command("").exit_code == 2
    expect run_command("--help").stdout.contains("usage")
  })
}

test "a reader that goes away ends the tool with 141" with scenarios {
  with_tool(() => {
    process = start_command("sheet")
    process.close_output()
    expect process.wait_for_exit(1m) == 141
  })
}

// The rest compares the command with a plain model, on generated shafts. The model works in whole
// tenths of a millimeter, with right and back positive, and its numbers are small so that they
// often land exactly on a landing, a limit or a wall.
type Level = Int where 0 <= it <= 12
type Small = Int where -6 <= it <= 6
type Distance = Int where 1 <= it <= 9
type LineNumber = Int where 0 <= it <= 2

table Side | outward: Int | is_on_x: Bool {
  left     | -1           | true
  right    | 1            | true
  front    | -1           | false
  back     | 1            | false
}

data Spot { x: Small, y: Small }
data Taken { level: Level, side: Side, plumb: LineNumber, distance: Distance }
data Guide { spot: Spot, side: Side, plumb: LineNumber }
data Fitting { guide: Guide, levels: List<Int> }

data Site {
  plumbs: [Spot; 3],
  spacing: Level,
  shift: Level,
  taken: List<Taken>,
  // More readings of the guide's own wall, since few of the others are.
  own: List<(Level, Distance)>,
  guide: Guide,
  is_x_mirrored: Bool,
  is_y_mirrored: Bool,
}

// The first reading of each wall from each plumb line at each level.
fn Site.readings(self) -> List<Taken> {
  own = @own.map(((level, distance)) => Taken {
    level,
    side: @guide.side,
    plumb: @guide.plumb,
    distance,
  })

  var seen = Set<(Int, Int, Int)>(), kept = List<Taken>()
  for each in own.first_items(4) + @taken {
    key = (Int(each.level), Int(each.side), Int(each.plumb))
    if not seen.has(key) { kept.push(each) }
    seen.add(key)
  }

  kept
}

fn tenths(n: Int) -> Text {
  "{if n < 0 { "-" } else { "" }}{n.abs() / 10}.{n.abs() % 10}"
}

// The names run backward, so that the sheet's order isn't also theirs.
fn rail_name(index: Int) -> Text { "R{9 - index}" }

// Nor are the plumb lines declared in the order of their names.
const declared_plumbs: [Int; 3] = [1, 2, 0]

fn Site.written(self, n: Int, is_on_x: Bool) -> Text {
  is_mirrored = if is_on_x { @is_x_mirrored } else { @is_y_mirrored }
  tenths(if is_mirrored { -n } else { n })
}

fn Site.place(self, spot: Spot) -> Text { "x {@written(spot.x, true)} y {@written(spot.y, false)}" }

fn Site.reading_line(self, reading: Taken, sign: Int) -> Text {
  offset = @written(sign * reading.side.outward * reading.distance, reading.side.is_on_x)
  "{reading.side.name} {offset} from P{reading.plumb}"
}

// The sheet has a bracket at every level, and one beyond each end.
fn Site.sheet_lines(self, miswritten: [Taken]) -> List<Text> {
  @lines_with([Fitting { guide: @guide, levels: List.filled_by(15, i => i - 1) }], miswritten)
}

fn Site.lines_with(self, rails: [Fitting], miswritten: [Taken]) -> List<Text> {
  var lines: List<Text> = [
    "positive x {if @is_x_mirrored { "left" } else { "right" }}",
    "positive y {if @is_y_mirrored { "front" } else { "back" }}",
    "limit spacing {tenths(@spacing)}",
    "limit shift {tenths(@shift)}",
  ]
  for plumb in declared_plumbs { lines.push("plumb P{plumb} {@place(@plumbs[plumb])}") }
  for index, rail in rails {
    guide = rail.guide
    lines.push(
      "rail {rail_name(index)} {@place(guide.spot)} wall {guide.side.name} from P{guide.plumb}"
    )
    for level in rail.levels { lines.push("brackets {tenths(level)}") }
  }

  readings = @readings()
  for level in reverse 0..13 {
    lines.push("landing L{level} at {tenths(level)}")
    for reading in readings.filter(each => each.level == level) {
      lines.push(@reading_line(reading, if miswritten.has(reading) { -1 } else { 1 }))
    }
  }

  lines
}

fn Site.gap_to(self, reading: Taken) -> Int {
  plumb = @plumbs[reading.plumb]
  to_plumb = if reading.side.is_on_x { plumb.x - @guide.spot.x } else { plumb.y - @guide.spot.y }
  to_plumb * reading.side.outward + reading.distance
}

// The nearest readings at or below the level, and at or above it.
fn Site.around(self, side: Side, plumb: Int, level: Int) -> (Taken?, Taken?) {
  readings = @readings().filter(each => each.side == side and each.plumb == plumb)
  lower = readings.filter(each => each.level <= level)
  higher = readings.filter(each => each.level >= level)
  (lower.max_by(each => each.level), higher.min_by(each => each.level))
}

// None if the wall isn't known there. A float is exact enough, since halves and zero are exact.
fn Site.gap_at(self, side: Side, plumb: Int, level: Int) -> F64? {
  (some(below), some(above)) = @around(side, plumb, level) else return none
  if below == above { return F64(@gap_to(below)) }
  if above.level - below.level > @spacing or (above.distance - below.distance).abs() > @shift {
    return none
  }

  change = (@gap_to(above) - @gap_to(below)) * (level - below.level)
  F64(@gap_to(below)) + F64(change) / F64(above.level - below.level)
}

// The reading that's furthest off the guide's estimate at the level, if that's over the limit, and
// its difference rounded up. Differences are multiplied by the spacing, to keep ties exact.
fn Site.contradiction(self, level: Int) -> (Taken, Int)? {
  (some(below), some(above)) = @around(@guide.side, @guide.plumb, level) else return none
  spacing = above.level - below.level
  var worst: (Taken, Int)? = none, greatest = @shift * spacing
  for between in below.level + 1..above.level {
    line = @gap_to(below) * spacing + (@gap_to(above) - @gap_to(below)) * (between - below.level)
    for plumb in declared_plumbs.filter(each => each != @guide.plumb) {
      (some(reading), _) = @around(@guide.side, plumb, between) else continue
      difference = (@gap_to(reading) * spacing - line).abs()
      if reading.level == between and difference > greatest {
        greatest = difference
        worst = (reading, difference.ceil_div(spacing))
      }
    }
  }

  worst
}

fn Site.expected_cell(self, level: Int) -> Text {
  gap = @gap_at(@guide.side, @guide.plumb, level) else return "MEASURE"
  for side in Side.all {
    for plumb in declared_plumbs {
      if @gap_at(side, plumb, level) is some(other) and other < 0 { return "CLASH" }
    }
  }

  if @contradiction(level) is not none { return "MEASURE" }
  tenths(gap.round().to_int() else panic("a gap is small"))
}

fn Site.source_note(self, side: Side, plumb: Int, level: Int) -> Text {
  (some(below), some(above)) = @around(side, plumb, level) else panic("the wall is known")
  if below == above { return "measured at landing L{level}" }
  "estimated between landings L{below.level} and L{above.level}"
}

fn Site.doubt_note(self, level: Int) -> Text {
  match @around(@guide.side, @guide.plumb, level) {
    (none, none) => "this wall has no readings from this plumb line"
    (none, some(lowest)) =>
      "the lowest reading is at {tenths(lowest.level)} (landing L{lowest.level})"
    (some(highest), none) =>
      "the highest reading is at {tenths(highest.level)} (landing L{highest.level})"
    (some(below), some(above)) => {
      spacing = above.level - below.level
      shift = (above.distance - below.distance).abs()
      var over = List<Text>()
      if spacing > @spacing {
        over.push("spacing {tenths(spacing)} is over {tenths(@spacing)}")
      }

      if shift > @shift { over.push("shift {tenths(shift)} is over {tenths(@shift)}") }
      if over.is_empty() and @contradiction(level) is some((reading, difference)) {
        return "landing L{reading.level} (plumb line P{reading.plumb}) is {tenths(difference)} "
          + "off the estimate, which is over {tenths(@shift)}"
      }

      "{over.join(" and ")} between landings L{below.level} and L{above.level}"
    }
  }
}

fn Site.clash_note(self, side: Side, plumb: Int, level: Int) -> Text? {
  gap = try @gap_at(side, plumb, level)
  if gap >= 0 { return none }
  depth = (-gap).ceil().to_int() else panic("a gap is small")
  "{tenths(depth)} inside the {side.name} wall (plumb line P{plumb}), {@source_note(side, plumb, level)}"
}

// There's a choice only if the rail clears its own wall and is inside several others.
fn Site.clash_notes(self, level: Int) -> List<Text> {
  if @clash_note(@guide.side, @guide.plumb, level) is some(own) { return [own] }
  Side.all.flat_map(side => declared_plumbs.filter_map(plumb => @clash_note(side, plumb, level)))
}

fn Site.needs_reading(self, level: Int) -> Bool {
  @gap_at(@guide.side, @guide.plumb, level) is none or @contradiction(level) is not none
}

fn Site.allowed_notes(self, level: Int) -> List<Text> {
  cell = @expected_cell(level)
  request = "take a reading here: {@doubt_note(level)}"
  if cell == "MEASURE" { return [request] }
  if cell != "CLASH" { return [@source_note(@guide.side, @guide.plumb, level)] }
  @clash_notes(level).map(note => if @needs_reading(level) { "{note}; {request}" } else { note })
}

fn Site.expect_row(self, row: Str, level: Int) {
  cells = row.words().list()
  expect cells[0] == tenths(level)
  expect cells[1] == @expected_cell(level)
  expect @allowed_notes(level).has(cells[2..].join(" "))
}

fn Site.clash_lines(self) -> List<Text> {
  @readings().filter(each => @gap_to(each) < 0).map(each => {
    "  CLASH: the rail is {tenths(-@gap_to(each))} inside the {each.side.name} wall "
      + "(plumb line P{each.plumb}), measured at landing L{each.level}"
  })
}

test "the report agrees with a plain model, whichever way the axes point" (site: Site)
    with scenarios {
  with_tool(() => {
    result = run_command("-", input: site.sheet_lines([]).join("\n"))
    expect result.exit_code == 1 and result.stderr == ""

    lines = result.stdout.lines()
    for level in -1..=13 { site.expect_row(lines[level + 5], level) }

    printed = lines.filter(line => line.starts_with("  CLASH:"))
    expect printed.sorted().join("\n") == site.clash_lines().sorted().join("\n")
  })
}

test "flipping any one reading refuses the sheet at that line" (site: Site, pick: u8)
    with scenarios {
  readings = site.readings()
  if readings.is_empty() { return }

  right = site.sheet_lines([])
  wrong = site.sheet_lines([readings[Int(pick) % readings.size]])
  var line = 1
  while right[line - 1] == wrong[line - 1] { line += 1 }

  with_tool(() => {
    result = run_command("-", input: wrong.join("\n"))
    expect result.exit_code == 2 and result.stdout == ""
    expect result.stderr.starts_with("shaft-survey: line {line}: ")
    expect result.stderr.lines().size == 1
  })
}

test "flipping several readings refuses the sheet at just those lines" (site: Site, picks: [u8; 4])
    with scenarios {
  readings = site.readings()
  if readings.is_empty() { return }

  right = site.sheet_lines([])
  wrong = site.sheet_lines(picks.map(pick => readings[Int(pick) % readings.size]))
  var expected = List<Text>()
  for index, line in wrong {
    if line != right[index] { expected.push("shaft-survey: line {index + 1}") }
  }

  with_tool(() => {
    result = run_command("-", input: wrong.join("\n"))
    expect result.exit_code == 2 and result.stdout == ""
    complaints = result.stderr.lines()
    expect complaints.size == expected.size
    for index, start in expected { expect complaints[index].starts_with("{start}: ") }
  })
}

// Rails that are placed at random nearly always clash or lack a reading. So the tests below mend
// the sheet until its rails are sound, and then may add rails that it wasn't mended for.
type BracketLevel = Int where -1 <= it <= 13
type OneOrTwo = Int where 1 <= it <= 2

data Plan { guide: Guide, own: [(Level, Distance); 3], levels: [BracketLevel; 4] }

// If `is_measured`, the rail keeps only the brackets that need no measurement, so it can only
// clash.
data Risk { plan: Plan, is_measured: Bool, place: u8 }

fn Site.seen_from(self, guide: Guide) -> Site {
  Site { ..self, guide, own: [], taken: @readings() }
}

// Adds the plans' own readings, and drops any reading that one of the sound rails is inside.
fn Site.mended(self, sound: [Plan], risky: [Plan]) -> Site {
  own = (sound + risky).flat_map(
    plan => Site { ..self, guide: plan.guide, own: copy plan.own[..], taken: [] }.readings()
  )
  views = sound.map(plan => @seen_from(plan.guide))
  taken = (own + @taken).filter(reading => views.all(view => view.gap_to(reading) >= 0))
  Site { ..self, own: [], taken }
}

// None if the rail is left with no brackets.
fn Site.fitting(self, plan: Plan, is_measured: Bool) -> Fitting? {
  guide = plan.guide
  var levels = List<Int>()
  for level in plan.levels { levels.push_unique(level) }
  if is_measured {
    levels.push_unique(plan.own[0].0)
    levels.retain(level => @gap_at(guide.side, guide.plumb, level) is not none)
    levels.retain(level => @seen_from(guide).contradiction(level) is none)
  }

  if levels.is_empty() { none } else { Fitting { guide, levels } }
}

fn Site.expect_section(self, section: Str, name: Str, levels: [Int]) {
  lines = section.lines()
  spot = @guide.spot
  expect lines[0]
    == "Rail {name} at x {@written(spot.x, true)}, y {@written(spot.y, false)}, "
      + "fixed to the {@guide.side.name} wall (plumb line P{@guide.plumb})"
  for index, level in levels.sorted() { @expect_row(lines[index + 2], level) }

  expect lines[levels.size + 2..].sorted().join("\n") == @clash_lines().sorted().join("\n")
}

// Where a rail's brackets go, after any move.
data Placed { x: Int, y: Int, side: Side, levels: List<Int> }

fn Fitting.placed(self, right: Int = 0, back: Int = 0) -> Placed {
  Placed { x: @guide.spot.x + right, y: @guide.spot.y + back, side: @guide.side, levels: @levels }
}

fn Placed.repeats(self, other: Placed) -> Bool {
  (@x, @y, @side) == (other.x, other.y, other.side)
    and @levels.any(level => other.levels.has(level))
}

fn rail_line(sheet: Str, index: Int) -> Int {
  at = sheet.lines().find_where(line => line.starts_with("rail {rail_name(index)} "))
  1 + (at else panic("the sheet has that rail"))
}

// The sheet's refusal, if any of its rails repeats an earlier one.
fn expected_refusal(sheet: Str, rails: [Placed]) -> CommandResult? {
  var stderr = ""
  for index, rail in rails {
    first = rails[..index].find_where(earlier => rail.repeats(earlier)) else continue
    stderr += "shaft-survey: line {rail_line(sheet, index)}: rail {rail_name(index)} has the same "
      + "position and wall as rail {rail_name(first)} on line {rail_line(sheet, first)}, "
      + "and shares a bracket height with it\n"
  }

  if stderr.is_empty() { none } else { CommandResult { exit_code: 2, stderr } }
}

// Returns the sheet's result, or none once it has checked the refusal of a repeated rail.
fn run_unless_repeated(sheet: Str, rails: [Placed]) -> CommandResult? {
  result = run_command("-", input: sheet)
  refusal = expected_refusal(sheet, rails) else return result
  expect result == refusal
  none
}

// Runs the sheet, and compares the result with the model's. Returns the exit code, or none if a
// rail is repeated.
fn Site.checked_run(self, rails: [Fitting]) -> Int? {
  sheet = @lines_with(rails, []).join("\n")
  result = try run_unless_repeated(sheet, rails.map(rail => rail.placed()))
  sections = result.stdout.split_text("\n\n").list()
  expect result.stderr == "" and sections.size == rails.size + 2

  var cells = List<Text>(), to_measure = 0, clashing = 0
  for index, rail in rails {
    view = @seen_from(rail.guide)
    view.expect_section(sections[index + 1], rail_name(index), rail.levels)
    cells.append(rail.levels.map(level => view.expected_cell(level)))
    to_measure += rail.levels.count(level => view.needs_reading(level))
    if not view.clash_lines().is_empty() { clashing += 1 }
  }

  with_reach = cells.count(cell => cell != "MEASURE" and cell != "CLASH")
  unread =
    Side.all.filter(side => not @readings().any(each => each.side == side)).map(side => side.name)
  warning = if unread.is_empty() {
    ""
  } else {
    "Walls with no readings, and so no check for clashes: {unread.join(", ")}.\n"
  }

  expect sections[rails.size + 1]
    == "{warning}Brackets with a reach: {with_reach} of {cells.size}. "
      + "Brackets to measure: {to_measure}. Rails that clash: {clashing}.\n"
  expect result.exit_code == if with_reach == cells.size and clashing == 0 { 0 } else { 1 }
  result.exit_code
}

test "a sheet whose rails are all sound succeeds" (rough: Site, plans: [Plan; 3]) with scenarios {
  site = rough.mended(plans, [])
  rails = plans.filter_map(plan => site.fitting(plan, true))
  if rails.is_empty() { return }

  with_tool(() => {
    if site.checked_run(rails) is some(exit_code) { expect exit_code == 0 }
  })
}

test "rails in trouble among sound ones are reported and counted" (
  rough: Site,
  plans: [Plan; 2],
  drawn: [Risk; 2],
  count: OneOrTwo,
) with scenarios {
  risks = drawn[..count]
  site = rough.mended(plans, risks.map(risk => risk.plan))
  var rails = plans.filter_map(plan => site.fitting(plan, true))
  for risk in risks {
    if site.fitting(risk.plan, risk.is_measured) is some(rail) {
      rails.insert(Int(risk.place) % (rails.size + 1), rail)
    }
  }

  if rails.is_empty() { return }

  with_tool(() => { _ = site.checked_run(rails) })
}

// Rails that are placed at random seldom meet, so these have only a few places and heights.
type Step = Int where 0 <= it <= 1
type LowLevel = Int where 0 <= it <= 3

data Neighbor { x: Step, y: Step, is_on_left: Bool, plumb: LineNumber, levels: [LowLevel; 2] }

test "just the rails that repeat an earlier one are refused, and each names the first" (
  site: Site,
  neighbors: [Neighbor; 6],
) with scenarios {
  rails = neighbors.map(each => {
    side = if each.is_on_left { Side.left } else { Side.right }
    guide = Guide { spot: Spot { x: each.x, y: each.y }, side, plumb: each.plumb }
    Fitting { guide, levels: Set.of(each.levels).keys().map(level => Int(level)) }
  })

  with_tool(() => { _ = site.checked_run(rails) })
}

// Few of a random site's readings fall within an estimate of the same wall, so here they all do.
// The guide's own line reads that wall at both ends of the shaft, and perhaps once in between.
data Crowded { rough: Site, ends: [Distance; 2], others: [(Level, LineNumber, Distance); 8] }

fn Crowded.site(self) -> Site {
  guide = @rough.guide
  side = guide.side
  taken = @others.map(((level, plumb, distance)) => Taken { level, side, plumb, distance })
  Site {
    ..@rough,
    spacing: 12,
    own: [(0, @ends[0]), (12, @ends[1])] + @rough.own.first_items(1),
    taken: taken.filter(each => each.plumb != guide.plumb),
  }
}

test "estimates are compared with every other line's readings of their wall" (
  crowded: Crowded,
  is_clear: Bool,
) with scenarios {
  site = crowded.site()
  inward = -6 * site.guide.side.outward
  spot = if is_clear { Spot { x: inward, y: inward } } else { site.guide.spot }
  rail = Fitting { guide: Guide { ..site.guide, spot }, levels: List.filled_by(13, i => i) }
  with_tool(() => { _ = site.checked_run([rail]) })
}

// The height and the reason of each reading that's asked for, all of which the summary has to
// count.
fn Site.requests_at(self, spot: Spot) -> List<Text> {
  placed = Site { ..self, guide: Guide { ..@guide, spot } }
  report = run_command("-", input: placed.sheet_lines([]).join("\n")).stdout
  requests = report.lines().filter_map(row => {
    reason = try row.cut_text("take a reading here: ").1
    "{try row.words().first()}: {reason}"
  })

  expect report.contains("Brackets to measure: {requests.size}. ")
  requests
}

test "a rail is asked for the same readings wherever it stands" (crowded: Crowded, spot: Spot)
    with scenarios {
  // The other walls get readings too, so that the rail may clash with any of them.
  own_wall = crowded.site()
  site = Site { ..own_wall, taken: own_wall.taken + crowded.rough.taken }
  with_tool(() => {
    expect site.requests_at(spot) == site.requests_at(site.guide.spot)
  })
}

// The model of types and moves tries every type on every bracket, and every move in turn.
type Shortest = Int where 0 <= it <= 20
type Adjustment = Int where 0 <= it <= 12
type KindCount = Int where 1 <= it <= 4
type RailCount = Int where 1 <= it <= 3

data Kind { shortest: Shortest, adjustment: Adjustment }

// A rail that names none of the declared kinds has no `use` line. The pins are places in `rails`.
data Job { site: Site, kinds: List<Kind>, rails: List<(Fitting, List<Int>)>, pins: List<Int> = [] }

// No gap or type is as long as 4.0, so nothing changes after a move of twice that.
const longest_move = 80

// As with rails, the names run backward.
fn kind_name(index: Int) -> Text { "T{9 - index}" }

fn Job.sheet(self, right: Int = 0, back: Int = 0) -> Text {
  var lines = @site.lines_with([], [])
  for index, (rail, named) in @rails {
    guide = rail.guide
    is_pinned = @pins.has(index)
    x = @site.written(guide.spot.x + if is_pinned { 0 } else { right }, true)
    y = @site.written(guide.spot.y + if is_pinned { 0 } else { back }, false)
    lines.push("rail {rail_name(index)} x {x} y {y} wall {guide.side.name} from P{guide.plumb}")
    for kind in named { lines.push("use {kind_name(kind)}") }
    if is_pinned { lines.push("pinned") }
    lines.push("brackets {rail.levels.map(tenths).join(" ")}")
  }

  for index, kind in @kinds {
    longest = kind.shortest + kind.adjustment
    lines.push("type {kind_name(index)} from {tenths(kind.shortest)} to {tenths(longest)}")
  }

  lines.join("\n")
}

// Returns none if a rail is repeated, once the unpinned ones have moved that far.
fn Job.run(self, right: Int = 0, back: Int = 0) -> CommandResult? {
  var placed = List<Placed>()
  for index, (rail, _) in @rails {
    placed.push(if @pins.has(index) { rail.placed() } else { rail.placed(right, back) })
  }

  run_unless_repeated(@sheet(right, back), placed)
}

fn Job.best_kind(self, named: [Int], gap: F64) -> Int? {
  reach = gap.round().to_int() else panic("a gap is small")
  var best: Int? = none, most = -1
  for index, kind in @kinds {
    to_spare = min(reach - kind.shortest, kind.shortest + kind.adjustment - reach)
    if (named.is_empty() or named.has(index)) and to_spare > most {
      best = index
      most = to_spare
    }
  }

  best
}

// The moves that fit the pinned rails or the unpinned ones, with right and back positive.
fn Job.fitting_moves(self, is_on_x: Bool, are_pinned: Bool) -> List<Int> {
  var moves = List.filled_by(2 * longest_move + 1, i => i - longest_move)
  for index, (rail, named) in @rails {
    if @pins.has(index) != are_pinned { continue }
    guide = rail.guide
    view = @site.seen_from(guide)
    for reading in view.readings().filter(each => each.side.is_on_x == is_on_x) {
      moves.retain(move => view.gap_to(reading) - move * reading.side.outward >= 0)
    }

    for level in rail.levels {
      gap = view.gap_at(guide.side, guide.plumb, level) else continue
      if guide.side.is_on_x != is_on_x or view.contradiction(level) is not none { continue }
      moves.retain(move => @best_kind(named, gap - F64(move * guide.side.outward)) is not none)
    }
  }

  moves
}

// The advice's line, if it has one, and the moves that it allows.
fn Job.advice(self, is_on_x: Bool) -> (Text, List<Int>) {
  (negative, positive) = if is_on_x { ("left", "right") } else { ("front", "back") }
  var moves = @fitting_moves(is_on_x, are_pinned: false)

  // No move of the others can mend a pinned rail.
  if not @fitting_moves(is_on_x, are_pinned: true).has(0) { moves.clear() }
  if moves.has(0) { return ("", [0]) }
  shortest = moves.min_by(move => (move.abs(), -move))
    else return ("No move toward the {negative} or {positive} makes all the rails fit.\n", [])

  var allowed: List<Int> = [shortest], furthest = shortest
  while moves.has(furthest + shortest.sign()) {
    furthest += shortest.sign()
    allowed.push(furthest)
  }

  side = if shortest > 0 { positive } else { negative }
  ending = if furthest.abs() == longest_move { "or more" } else { "to {tenths(furthest.abs())}" }
  rails = if @pins.is_empty() { "all the rails" } else { "the unpinned rails" }
  ("Move {rails} toward the {side} by {tenths(shortest.abs())} {ending}.\n", allowed)
}

// Compares a rail's rows with the model's, and returns each bracket's kind.
fn Job.checked_kinds(self, section: Str, rail: Fitting, named: [Int]) -> List<Int?> {
  view = @site.seen_from(rail.guide)
  var chosen = List<Int?>()
  for index, level in rail.levels.sorted() {
    var row = section.lines()[index + 2].words().list().join(" "), kind: Int? = none
    cell = view.expected_cell(level)
    if cell != "CLASH" and cell != "MEASURE" {
      gap = view.gap_at(rail.guide.side, rail.guide.plumb, level) else panic("the wall is known")
      kind = @best_kind(named, gap)
      name = kind.map(kind_name) else "NO FIT"
      expect row.starts_with("{tenths(level)} {cell} {name} ")
      row = row.replace(" {name} ", " ")
    }

    view.expect_row(row, level)
    chosen.push(kind)
  }

  chosen
}

fn Job.expect_report(self) {
  result = @run() else return
  sections = result.stdout.split_text("\n\n").list()
  expect result.stderr == "" and sections.size == @rails.size + 2

  var chosen = List<Int?>(), ordered = List<Text>()
  for index, (rail, named) in @rails { chosen += @checked_kinds(sections[index + 1], rail, named) }
  for index, _ in @kinds {
    count = chosen.count(kind => kind == index)
    if count > 0 { ordered.push("{count} of {kind_name(index)}") }
  }

  left_out = chosen.count(kind => kind is none)
  clashing = @rails.count(((rail, _)) => not @site.seen_from(rail.guide).clash_lines().is_empty())
  to_measure = @rails.sum(((rail, _)) => {
    view = @site.seen_from(rail.guide)
    rail.levels.count(level => view.needs_reading(level))
  })

  expect result.exit_code == if left_out == 0 and clashing == 0 { 0 } else { 1 }
  expect result.stdout.ends_with(
    "Brackets to measure: {to_measure}. Rails that clash: {clashing}.\n"
      + "To order: {if ordered.is_empty() { "nothing" } else { ordered.join(", ") }}. "
      + "Brackets left out: {left_out}.\n{@advice(true).0}{@advice(false).0}"
  )
}

data JobPlan {
  rough: Site,
  plans: [(Plan, [Bool; 4]); 3],
  rail_count: RailCount,
  kinds: [Kind; 4],
  kind_count: KindCount,
  // The site is mended for rails that are this far from where they end up.
  right: Small,
  back: Small,
}

fn Plan.displaced(self, right: Int, back: Int) -> Plan {
  spot = Spot { x: (@guide.spot.x + right).clamp(-6, 6), y: (@guide.spot.y + back).clamp(-6, 6) }
  Plan { ..self, guide: Guide { ..@guide, spot } }
}

fn JobPlan.job(self) -> Job {
  plans = @plans.first_items(@rail_count)
  site = @rough.mended(plans.map(((plan, _)) => plan.displaced(@right, @back)), [])
  rails = plans.map(((plan, is_named)) => {
    rail = site.fitting(plan, false) else panic("a plan has brackets")
    (rail, [3, 1, 0, 2].filter(kind => kind < @kind_count and is_named[kind]))
  })

  Job { site, kinds: copy @kinds[..@kind_count], rails }
}

test "types, the order and the advice agree with the model, whichever way the axes point" (
  plan: JobPlan,
) with scenarios {
  with_tool(() => plan.job().expect_report())
}

test "making the advised moves leaves no clash and no NO FIT" (plan: JobPlan, picks: [u8; 2])
    with scenarios {
  plan.job().expect_moves_to_mend(picks)
}

fn Job.expect_moves_to_mend(self, picks: [u8; 2]) {
  (_, across) = @advice(true)
  (_, along) = @advice(false)
  if across.is_empty() or along.is_empty() { return }

  right = across[Int(picks[0]) % across.size]
  back = along[Int(picks[1]) % along.size]
  with_tool(() => {
    @expect_report()
    result = @run(right, back) else return
    expect result.stdout.contains("To order: ")
    expect not ["CLASH", "NO FIT", "toward"].any(word => result.stdout.contains(word))
  })
}

data PinnedPlan { plan: JobPlan, is_pinned: [Bool; 3], is_roomy: Bool }

// Few rails fit where they're drawn. So if `is_roomy`, the pinned ones get a type for any reach.
fn PinnedPlan.job(self) -> Job {
  var job = @plan.job()
  job.pins = [0, 1, 2].filter(index => index < job.rails.size and @is_pinned[index])
  if not @is_roomy { return job }

  declared = List.filled_by(job.kinds.size, i => i)
  for shortest in [0, 10, 20] { job.kinds.push(Kind { shortest, adjustment: 12 }) }
  for index, edit rail in job.rails {
    if @is_pinned[index] { rail.1 = [] } else if rail.1.is_empty() { rail.1 = declared }
  }

  job
}

test "the advice agrees with the model, whichever rails are pinned" (plan: PinnedPlan)
    with scenarios {
  with_tool(() => plan.job().expect_report())
}

test "moving just the unpinned rails as advised leaves no clash and no NO FIT on any rail" (
  plan: PinnedPlan,
  picks: [u8; 2],
) with scenarios {
  plan.job().expect_moves_to_mend(picks)
}

fn without_advice(report: Str) -> List<Str> {
  report.lines().filter(line => not line.starts_with("Move ") and not line.starts_with("No move "))
}

test "pinning marks those rails' headings, and changes nothing else but the advice" (
  plan: PinnedPlan,
) with scenarios {
  job = plan.job()
  headings = job.pins.map(index => "Rail {rail_name(index)} at ")
  with_tool(() => {
    (some(free), some(pinned)) = (Job { ..job, pins: [] }.run(), job.run()) else return
    expected = without_advice(free.stdout).map(line => {
      if headings.any(start => line.starts_with(start)) { "{line}, pinned" } else { "{line}" }
    })

    expect without_advice(pinned.stdout).join("\n") == expected.join("\n")
    expect pinned.exit_code == free.exit_code and pinned.stderr == ""
  })
}
