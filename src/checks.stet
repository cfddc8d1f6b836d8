// Finds what a draft lacks, and where it contradicts itself.
import ./draft { Draft, Landing, RailPlan }
import ./profile { Plumb }
import ./shaft { Axes, Axis, Length, Point, Wall, is_signed_correctly, wall_ahead }
import ./syntax { LimitKind, Numbered, Problem, WallReading }

fn declared_positive(draft: Draft, axis: Axis) -> Wall? {
  claim match result {
    some(wall) => wall.axis == axis and draft.positives.any(each => each.value == wall)
    none => draft.positives.all(each => each.value.axis != axis)
  }

  draft.positives.first_where(each => each.value.axis == axis)?.value
}

pub fn declared_axes(draft: Draft) -> Axes? {
  claim if result is some(axes) {
    draft.positives.any(each => each.value == axes.x)
      and draft.positives.any(each => each.value == axes.y)
  } else {
    draft.positives.all(each => each.value.axis == :x)
      or draft.positives.all(each => each.value.axis == :y)
  }

  Axes { x: try declared_positive(draft, :x), y: try declared_positive(draft, :y) }
}

pub fn declared_limit(draft: Draft, kind: LimitKind) -> Length? {
  draft.limits.first_where(each => each.value.kind == kind)?.value.amount
}

pub fn declared_plumb(draft: Draft, name: Str) -> Plumb? {
  draft.plumbs.first_where(each => each.value.name == name)?.value
}

// Whether the reading misses its wall, whichever way any undeclared axis may point.
spec fn is_wrongly_signed(draft: Draft, reading: WallReading) -> Bool {
  axis = reading.wall.axis
  declared = declared_positive(draft, axis)
  every axes: Axes {
    if declared is none or declared == axes.x or declared == axes.y {
      wall_ahead(axes, axis, reading.offset) != reading.wall
    }
  }
}

pub spec fn lists_each_wrong_sign(problems: [Problem], draft: Draft) -> Bool {
  every landing in draft.landings {
    every reading in landing.value.readings {
      if is_wrongly_signed(draft, reading.value) {
        any problem in problems { problem.line == reading.line }
      }
    }
  }
}

spec fn has_wrong_sign(draft: Draft, line: Int?) -> Bool {
  any landing in draft.landings {
    any reading in landing.value.readings {
      reading.line == line and is_wrongly_signed(draft, reading.value)
    }
  }
}

// A sign is judged by its own axis alone, and zero is wrong in either direction.
fn sign_problem(draft: Draft, reading: WallReading, line: Int) -> Problem? {
  claim (result is not none) == is_wrongly_signed(draft, reading)
  claim if result is some(problem) { problem.line == line }

  wall = reading.wall
  if reading.offset == 0 {
    message = "a reading of 0 has plumb line {reading.plumb} touching the {wall} wall"
    return Problem { line, message }
  }

  // Any other reading points at its wall in one of these, so it takes a direction to refuse it.
  prove wall_ahead(Axes { x: :right, y: :back }, wall.axis, reading.offset) == wall
    or wall_ahead(Axes { x: :left, y: :front }, wall.axis, reading.offset) == wall

  positive = try declared_positive(draft, wall.axis)
  if is_signed_correctly(positive, wall, reading.offset) { return none }

  needed = if wall == positive { "positive" } else { "negative" }
  message =
    "{reading.offset} puts the {wall} wall on the wrong side of plumb line {reading.plumb}: "
      + "positive {wall.axis} is toward the {positive}, so a {wall} reading has to be {needed}"
  Problem { line, message }
}

// Lists each reading whose sign is wrong, and no other.
fn sign_problems(draft: Draft) -> List<Problem> {
  claim lists_each_wrong_sign(result, draft)
  claim every problem in result { has_wrong_sign(draft, problem.line) }

  draft.landings.flat_map(landing => {
    landing.value.readings.filter_map(each => sign_problem(draft, each.value, each.line))
  })
}

spec fn omits_nothing(draft: Draft) -> Bool {
  draft.positives.any(each => each.value.axis == :x)
    and draft.positives.any(each => each.value.axis == :y)
    and draft.limits.any(each => each.value.kind == :spacing)
    and draft.limits.any(each => each.value.kind == :shift)
    and draft.rails.size > 0
    and every rail in draft.rails { rail.value.bracket_heights.size > 0 }
}

// Nothing has a default, since a guessed direction or limit could give a wrong dimension.
fn omissions(draft: Draft) -> List<Problem> {
  claim result.is_empty() == omits_nothing(draft)

  var needed = List<Text>()
  for axis in Axis.all {
    if declared_positive(draft, axis) is none { needed.push("positive {axis}") }
  }

  for kind in LimitKind.all {
    if declared_limit(draft, kind) is none { needed.push("limit {kind}") }
  }

  if draft.rails.is_empty() { needed.push("rail") }

  var problems =
    needed.map(start => Problem { line: none, message: "the sheet has no '{start}' line" })
  for rail in draft.rails {
    if rail.value.bracket_heights.is_empty() {
      problems.push(Problem {
        line: rail.line,
        message: "rail {rail.value.heading.name} has no brackets",
      })
    }
  }

  problems
}

fn already_given(subject: Str, line: Int, first: Int) -> Problem {
  Problem { line, message: "{subject} is already given on line {first}" }
}

// Lists each item that has the same key as an earlier one.
fn repeats<T, K: Key + Copy>(
  items: [Numbered<T>],
  key: fn(T) -> K,
  describe: fn(T) -> Text,
) -> List<Problem> {
  claim result.is_empty() == items.all_distinct(item => key(item.value))

  var first_lines = Map<K, Int>(), problems = List<Problem>()
  for at, item in items {
    // The map has just the keys so far, so a problem is listed exactly when one comes again.
    invariant problems.is_empty() == items[..at].all_distinct(each => key(each.value))
    invariant every seen, _ in first_lines {
      any each in items[..at] { key(each.value) == seen }
    }

    invariant every each in items[..at] { first_lines.has(key(each.value)) }

    subject = key(item.value)
    if first_lines.get(subject) is some(first) {
      problems.push(already_given(describe(item.value), item.line, first))
    } else {
      first_lines[subject] = item.line
    }
  }

  problems
}

pub spec fn repeats_no_reading(landings: [Numbered<Landing>]) -> Bool {
  every landing in landings {
    landing.value.readings.all_distinct(each => (each.value.wall, each.value.plumb))
  }
}

// Where a bracket goes: its rail's position and wall, and its height.
type Place = (Point, Wall, Length)

spec fn has_bracket_at(rail: RailPlan, place: Place) -> Bool {
  rail.heading.position == place.0
    and rail.heading.wall == place.1
    and rail.bracket_heights.any(height => height.value == place.2)
}

spec fn repeats_rail(rail: RailPlan, earlier: RailPlan) -> Bool {
  rail.heading.position == earlier.heading.position
    and rail.heading.wall == earlier.heading.wall
    and any height in rail.bracket_heights {
      earlier.bracket_heights.any(other => other.value == height.value)
    }
}

spec fn repeats_no_rail(rails: [Numbered<RailPlan>]) -> Bool {
  every j in 0..rails.size {
    every i in 0..j { not repeats_rail(rails[j].value, rails[i].value) }
  }
}

// Lists each rail that has a bracket where an earlier rail has one, and names the first such rail.
fn repeated_rails(rails: [Numbered<RailPlan>]) -> List<Problem> {
  claim result.is_empty() == repeats_no_rail(rails)

  var first_rails = Map<Place, Size>(), problems = List<Problem>()
  for at, rail in rails {
    // The map has just the places so far, each with a rail that has a bracket there.
    invariant problems.is_empty() == repeats_no_rail(rails[..at])
    invariant every place, index in first_rails {
      index < at and has_bracket_at(rails[index].value, place)
    }

    invariant every done in rails[..at] {
      every height in done.value.bracket_heights {
        first_rails.has((done.value.heading.position, done.value.heading.wall, height.value))
      }
    }

    heading = rail.value.heading
    places =
      rail.value.bracket_heights.map(height => (heading.position, heading.wall, height.value))
    if places.filter_map(place => first_rails.get(place)).min() is some(index) {
      first = rails[index]
      message = "rail {heading.name} has the same position and wall as rail "
        + "{first.value.heading.name} on line {first.line}, and shares a bracket height with it"
      problems.push(Problem { line: rail.line, message })
    }

    for place in places {
      if not first_rails.has(place) { first_rails[place] = at }
    }
  }

  problems
}

fn repeated_pins(rail: RailPlan) -> List<Problem> {
  first = rail.pin_lines.first() else return []
  rail.pin_lines[1..].map(line => already_given("this rail's 'pinned'", line, first))
}

spec fn repeats_nothing(draft: Draft) -> Bool {
  draft.positives.all_distinct(each => each.value.axis)
    and draft.limits.all_distinct(each => each.value.kind)
    and draft.plumbs.all_distinct(each => each.value.name)
    and draft.types.all_distinct(each => each.value.name)
    and draft.landings.all_distinct(each => each.value.name)
    and draft.landings.all_distinct(each => each.value.height)
    and draft.rails.all_distinct(each => each.value.heading.name)
    and repeats_no_rail(draft.rails)
    and repeats_no_reading(draft.landings)
    and draft.rails.all(rail => rail.value.bracket_heights.all_distinct(each => each.value))
    and draft.rails.all(rail => rail.value.type_names.all_distinct(each => each.value))
    and draft.rails.all(rail => rail.value.pin_lines.size <= 1)
}

fn repetitions(draft: Draft) -> List<Problem> {
  claim result.is_empty() == repeats_nothing(draft)

  repeats(draft.positives, wall => wall.axis, wall => "the positive direction of {wall.axis}")
    + repeats(draft.limits, limit => limit.kind, limit => "the {limit.kind} limit")
    + repeats(draft.plumbs, plumb => plumb.name, plumb => "plumb line {plumb.name}")
    + repeats(draft.types, each => each.name, each => "type {each.name}")
    + repeats(draft.landings, landing => landing.name, landing => "landing {landing.name}")
    + repeats(draft.landings, landing => landing.height, landing => "a landing at {landing.height}")
    + repeats(draft.rails, rail => rail.heading.name, rail => "rail {rail.heading.name}")
    + repeated_rails(draft.rails)
    + draft.landings.flat_map(landing => {
      repeats(
        landing.value.readings,
        each => (each.wall, each.plumb),
        each => "this landing's {each.wall} reading from {each.plumb}",
      )
    })
    + draft.rails.flat_map(rail => {
      repeats(
        rail.value.bracket_heights,
        height => height,
        height => "this rail's bracket at {height}",
      )
    })
    + draft.rails.flat_map(rail => {
      repeats(rail.value.type_names, name => name, name => "this rail's use of {name}")
    })
    + draft.rails.flat_map(rail => repeated_pins(rail.value))
}

fn unknown_plumb(draft: Draft, name: Str, line: Int) -> Problem? {
  if declared_plumb(draft, name) is not none { return none }
  Problem { line, message: "the sheet has no plumb line named {name}" }
}

spec fn has_plumb(draft: Draft, name: Str) -> Bool {
  any plumb in draft.plumbs { plumb.value.name == name }
}

spec fn declares_every_plumb(draft: Draft) -> Bool {
  (every rail in draft.rails { has_plumb(draft, rail.value.heading.plumb) })
    and every landing in draft.landings {
      every reading in landing.value.readings { has_plumb(draft, reading.value.plumb) }
    }
}

fn unknown_plumbs(draft: Draft) -> List<Problem> {
  claim result.is_empty() == declares_every_plumb(draft)

  in_readings = draft.landings.flat_map(landing => {
    landing.value.readings.filter_map(each => unknown_plumb(draft, each.value.plumb, each.line))
  })

  in_readings
    + draft.rails.filter_map(each => unknown_plumb(draft, each.value.heading.plumb, each.line))
}

spec fn declares_every_type(draft: Draft) -> Bool {
  every rail in draft.rails {
    every name in rail.value.type_names {
      any declared in draft.types { declared.value.name == name.value }
    }
  }
}

fn unknown_type(draft: Draft, name: Str, line: Int) -> Problem? {
  if draft.types.any(each => each.value.name == name) { return none }
  Problem { line, message: "the sheet has no type named {name}" }
}

fn unknown_types(draft: Draft) -> List<Problem> {
  claim result.is_empty() == declares_every_type(draft)

  draft.rails.flat_map(rail => {
    rail.value.type_names.filter_map(each => unknown_type(draft, each.value, each.line))
  })
}

// Whether nothing is wrong with the draft, apart perhaps from its signs.
pub spec fn is_well_formed(draft: Draft) -> Bool {
  omits_nothing(draft)
    and repeats_nothing(draft)
    and declares_every_plumb(draft)
    and declares_every_type(draft)
}

pub spec fn is_acceptable(draft: Draft) -> Bool {
  is_well_formed(draft) and declared_axes(draft) is some(axes) and every landing in draft.landings {
    every reading in landing.value.readings {
      wall_ahead(axes, reading.value.wall.axis, reading.value.offset) == reading.value.wall
    }
  }
}

// Lists everything that's wrong with the draft. Omissions come first, and the rest in line order.
pub fn problems_of(draft: Draft) -> List<Problem> {
  claim lists_each_wrong_sign(result, draft)
  claim if is_well_formed(draft) {
    every problem in result { has_wrong_sign(draft, problem.line) }
  }

  claim result.is_empty() == is_acceptable(draft)

  var problems = omissions(draft)
    + repetitions(draft)
    + unknown_plumbs(draft)
    + unknown_types(draft)
    + sign_problems(draft)
  problems.sort_by(problem => problem.line else 0)
  problems
}
