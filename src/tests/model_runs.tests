// Writes one of the model's jobs as a sheet, and compares the command's answer with the model's.
import server/scenarios { CommandResult, run_command }
import ../main { with_tool }
import ./model { Job, Rail, Site, Taken, declared_plumbs, kind_name, rail_name, tenths }
import ./sheets { refusal }

fn Site.place(self, x: Int, y: Int) -> Text { "x {@written(x, true)} y {@written(y, false)}" }

fn Site.landing_lines(self, miswritten: [Taken]) -> List<Text> {
  var lines = List<Text>()
  for level in reverse 0..13 {
    lines.push("landing L{level} at {tenths(level)}")
    for reading in @readings.filter(each => each.level == level) {
      sign = if miswritten.has(reading) { -1 } else { 1 }
      offset = @written(sign * reading.side.outward * reading.distance, reading.side.is_on_x)
      lines.push("{reading.side.name} {offset} from P{reading.plumb}")
    }
  }

  lines
}

fn Job.rail_lines(self) -> List<Text> {
  var lines = List<Text>()
  for index, rail in @rails {
    place = @site.place(rail.x, rail.y)
    lines.push("rail {rail_name(index)} {place} wall {rail.side.name} from P{rail.plumb}")
    for kind in rail.named_kinds { lines.push("use {kind_name(kind)}") }
    if rail.is_pinned { lines.push("pinned") }
    if @site.style.has_line_per_bracket {
      for level in rail.levels { lines.push("brackets {tenths(level)}") }
    } else {
      lines.push("brackets {rail.levels.map(tenths).join(" ")}")
    }
  }

  lines
}

// The readings that are `miswritten` get the wrong sign.
pub fn sheet_of(job: Job, miswritten: [Taken] = []) -> Text {
  site = job.site
  var lines: List<Text> = [
    "positive x {if site.style.is_x_mirrored { "left" } else { "right" }}",
    "positive y {if site.style.is_y_mirrored { "front" } else { "back" }}",
    "limit spacing {tenths(site.spacing)}",
    "limit shift {tenths(site.shift)}",
  ]
  for plumb in declared_plumbs {
    lines.push("plumb P{plumb} {site.place(site.plumbs[plumb].x, site.plumbs[plumb].y)}")
  }

  rails = job.rail_lines()
  landings = site.landing_lines(miswritten)
  lines += if site.style.are_rails_first { rails + landings } else { landings + rails }
  for index, kind in job.kinds {
    longest = kind.shortest + kind.adjustment
    lines.push("type {kind_name(index)} from {tenths(kind.shortest)} to {tenths(longest)}")
  }

  lines.join("\n")
}

fn rail_line(sheet: Str, index: Int) -> Int {
  at = sheet.lines().find_where(line => line.starts_with("rail {rail_name(index)} "))
  1 + (at else panic("the sheet has that rail"))
}

// A complaint for each rail that repeats an earlier one.
fn Job.complaints(self, sheet: Str) -> List<Text> {
  var complaints = List<Text>()
  for index, rail in @rails {
    first = @rails[..index].find_where(earlier => rail.repeats(earlier)) else continue
    complaints.push(
      "line {rail_line(sheet, index)}: rail {rail_name(index)} has the same position and wall as "
        + "rail {rail_name(first)} on line {rail_line(sheet, first)}, "
        + "and shares a bracket height with it"
    )
  }

  complaints
}

fn Job.expect_section(self, section: Str, rail: Rail, name: Str) {
  lines = section.lines()
  expect lines[0] == @site.heading(rail, name)
  for index, level in rail.levels.sorted() {
    expect @allowed_rows(rail, level).has(lines[index + 2].words().list().join(" "))
  }

  clash_lines = lines[rail.levels.size + 2..]
  expect clash_lines.sorted().join("\n") == @site.clash_lines(rail).sorted().join("\n")
}

// Runs the job's sheet, inside `with_tool`, and expects all that the model says of it. Returns the
// result, or none once it has checked the refusal of a repeated rail.
pub fn checked_run(job: Job) -> CommandResult? {
  sheet = sheet_of(job)
  result = run_command("-", input: sheet)
  complaints = job.complaints(sheet)
  if not complaints.is_empty() {
    expect result == refusal(complaints)
    return none
  }

  sections = result.stdout.split_text("\n\n").list()
  expect result.stderr == "" and sections.size == job.rails.size + 2
  expect sections[0] == job.site.opening()
  for index, rail in job.rails {
    job.expect_section(sections[index + 1], rail, rail_name(index))
  }

  expect sections[job.rails.size + 1] == job.ending()
  expect result.exit_code == job.exit_code()
  result
}

pub fn expect_as_modeled(job: Job) {
  with_tool(() => { _ = checked_run(job) })
}
