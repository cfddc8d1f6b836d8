// The printed report.
import unicode
import ./advice { Advice, advise }
import ./order { Order, lists_each_type_once, order_for, type_for }
import ./profile { Basis, Doubt, Limits, Span }
import ./shaft { Axis, Wall }
import ./sheet { Sheet }
import ./survey { Assessment, Bracket, Clash, Rail, Request, Survey }

fn basis_text(basis: Basis) -> Text {
  match basis {
    :measured(reading) => "measured at landing {reading.landing}"
    :estimated(span) => "estimated between landings {span.below.landing} and {span.above.landing}"
  }
}

fn exceeded_limits(span: Span, limits: Limits) -> Text {
  var exceeded = List<Text>()
  if not limits.allows_spacing(span) {
    exceeded.push("spacing {span.spacing()} is over {limits.spacing}")
  }

  if not limits.allows_shift(span) { exceeded.push("shift {span.shift()} is over {limits.shift}") }
  "{exceeded.join(" and ")} between landings {span.below.landing} and {span.above.landing}"
}

fn doubt_text(doubt: Doubt, limits: Limits) -> Text {
  match doubt {
    :no_readings => "this wall has no readings from this plumb line"
    :below_lowest(lowest) => "the lowest reading is at {lowest.height} (landing {lowest.landing})"
    :above_highest(highest) =>
      "the highest reading is at {highest.height} (landing {highest.landing})"
    :over_limit(span) => exceeded_limits(span, limits)
  }
}

fn request_text(request: Request, limits: Limits) -> Text {
  reason = match request {
    :unknown(doubt) => doubt_text(doubt, limits)
    :contradicted(found) => "landing {found.reading.landing} (plumb line {found.plumb}) "
      + "is {found.difference} off the estimate, which is over {limits.shift}"
  }

  "take a reading here: {reason}"
}

fn clash_text(clash: Clash) -> Text {
  "{clash.depth} inside the {clash.wall} wall (plumb line {clash.plumb}), {basis_text(clash.basis)}"
}

fn table_row(
  sheet: Sheet,
  take height: Text,
  take reach: Text,
  kind: Str,
  take notes: Text,
) -> List<Text> {
  if sheet.has_types() { [height, reach, kind, notes] } else { [height, reach, notes] }
}

fn bracket_row(sheet: Sheet, rail: Rail, bracket: Bracket) -> List<Text> {
  limits = sheet.survey.limits
  height = "{bracket.height}"
  match bracket.verdict {
    :reach(reach, basis) => {
      kind = if type_for(rail, bracket) is some(chosen) { chosen.name[..] } else { "NO FIT" }
      table_row(sheet, height, "{reach}", kind, basis_text(basis))
    }
    :clash(clash, contradiction) => {
      var notes = clash_text(clash)
      if contradiction is some(found) {
        notes.add("; {request_text(:contradicted(found), limits)}")
      }

      table_row(sheet, height, "CLASH", "", notes)
    }
    :measure(request) => table_row(sheet, height, "MEASURE", "", request_text(request, limits))
  }
}

fn rail_section(sheet: Sheet, assessment: Assessment) -> Text {
  rail = assessment.rail
  var rows: List<List<Text>> = [table_row(sheet, "Height", "Reach", "Type", "Notes")]
  for bracket in assessment.brackets { rows.push(bracket_row(sheet, rail, bracket)) }

  pinned = if rail.is_pinned { ", pinned" } else { "" }
  var section = "Rail {rail.name} at x {rail.position.x}, y {rail.position.y}, "
    + "fixed to the {rail.wall} wall (plumb line {rail.plumb.name}){pinned}\n"
  for line in unicode.format_table(rows, [:right, :right]).lines() { section.add("  {line}\n") }
  for clash in assessment.landing_clashes {
    section.add("  CLASH: the rail is {clash_text(clash)}\n")
  }

  section
}

// A report with no clashes would otherwise seem to vouch for walls that nobody measured.
fn unmeasured_walls(survey: Survey) -> Text {
  walls = Wall.all.filter(wall => not survey.profiles.any(profile => profile.wall == wall))
  if walls.is_empty() { return "" }
  "Walls with no readings, and so no check for clashes: {walls.map(wall => wall.name).join(", ")}.\n"
}

fn summary(assessments: [Assessment]) -> Text {
  // A verdict is large, so only what's counted is copied from it.
  tallies = assessments.flat_map(each => {
    each.brackets.map(bracket => (bracket.verdict is :reach(_, _), bracket.verdict.needs_reading()))
  })

  with_reach = tallies.count(((has_reach, _)) => has_reach)
  to_measure = tallies.count(((_, needs_reading)) => needs_reading)

  // A clash at a bracket always comes with one at a landing: see no_clash_hides_between_landings.
  clashing = assessments.count(each => not each.landing_clashes.is_empty())
  "Brackets with a reach: {with_reach} of {tallies.size}. Brackets to measure: {to_measure}. "
    + "Rails that clash: {clashing}.\n"
}

fn order_text(order: Order) -> Text {
  lines = order.lines.map(line => "{line.count} of {line.name}")
  listed = if lines.is_empty() { "nothing" } else { lines.join(", ") }
  "To order: {listed}. Brackets left out: {order.left_out}.\n"
}

fn advice_text(advice: Advice, axis: Axis, rails: [Rail]) -> Text {
  claim if advice is :move(_) and rails.any(rail => rail.is_pinned) {
    result.starts_with("Move the unpinned rails ")
  }

  match advice {
    :stay => ""
    :move(move) => {
      moving = if rails.any(rail => rail.is_pinned) { "the unpinned" } else { "all the" }
      ending = if move.furthest is some(furthest) { "to {furthest}" } else { "or more" }
      "Move {moving} rails toward the {move.toward} by {move.shortest} {ending}.\n"
    }
    :no_move_fits => {
      (one, other) = axis.walls()
      "No move toward the {one} or {other} makes all the rails fit.\n"
    }
  }
}

pub fn render(sheet: Sheet, assessments: [Assessment]) -> Text {
  proved require lists_each_type_once(sheet.types, assessments)

  survey = sheet.survey
  limits = survey.limits
  var report = "Lengths are in mm. "
    + "Limits for an estimate: landing spacing {limits.spacing}, wall shift {limits.shift}.\n\n"
  for assessment in assessments { report.add("{rail_section(sheet, assessment)}\n") }
  report.add(unmeasured_walls(survey) + summary(assessments))
  if not sheet.has_types() { return report }

  report.add(order_text(order_for(sheet.types, assessments)))
  for axis in Axis.all {
    report.add(advice_text(advise(survey, sheet.rails, axis), axis, sheet.rails))
  }

  report
}
