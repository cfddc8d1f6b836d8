// Sorts a sheet's statements by kind, with readings under their landings and brackets, `use`
// names and pins under their rails.
import ./catalog { BracketType }
import ./profile { Plumb }
import ./shaft { Length, Wall }
import ./syntax { Limit, Numbered, Problem, RailHeading, Refusal, Statement, WallReading }

pub data Landing { name: Text, height: Length, readings: List<Numbered<WallReading>> = [] }

pub data RailPlan {
  heading: RailHeading,
  bracket_heights: List<Numbered<Length>> = [],
  type_names: List<Numbered<Text>> = [],
  // Every line that says `pinned` is kept, so that a repeat can be refused at its own.
  pin_lines: List<Int> = [],
}

// A sheet as it was written, which may still contradict itself.
pub data Draft {
  positives: List<Numbered<Wall>> = [],
  limits: List<Numbered<Limit>> = [],
  plumbs: List<Numbered<Plumb>> = [],
  types: List<Numbered<BracketType>> = [],
  landings: List<Numbered<Landing>> = [],
  rails: List<Numbered<RailPlan>> = [],
}

// The last `landing` or `rail` among the statements.
spec fn last_heading(statements: [Numbered<Statement>]) -> Statement? {
  last = try statements.last()
  if last.value is :landing(_, _) | :rail(_) { return last.value }
  last_heading(statements[..statements.size - 1])
}

spec fn are_in_place(statements: [Numbered<Statement>]) -> Bool {
  every at, statement in statements {
    match statement.value {
      :reading(_) => last_heading(statements[..at]) is some(:landing(_, _))
      :brackets(_) | :use(_) | :pinned => last_heading(statements[..at]) is some(:rail(_))
      else => true
    }
  }
}

// Each reading, with the name and height of the landing above it.
spec fn written_readings(
  statements: [Numbered<Statement>],
) -> [(Text, Length, Numbered<WallReading>)] {
  last = statements.last() else return []
  above = statements[..statements.size - 1]
  if last.value is :reading(value) and last_heading(above) is some(:landing(name, height)) {
    written_readings(above) + [(name, height, Numbered { line: last.line, value })]
  } else {
    written_readings(above)
  }
}

spec fn readings_under(landing: Landing) -> [(Text, Length, Numbered<WallReading>)] {
  landing.readings.map(reading => (landing.name, landing.height, reading))
}

spec fn filed_readings(landings: [Numbered<Landing>]) -> [(Text, Length, Numbered<WallReading>)] {
  opaque
  landings.flat_map(landing => readings_under(landing.value))
}

// Each bracket height, with the rail above it.
spec fn written_brackets(statements: [Numbered<Statement>]) -> [(RailHeading, Length)] {
  last = statements.last() else return []
  above = statements[..statements.size - 1]
  if last.value is :brackets(heights) and last_heading(above) is some(:rail(heading)) {
    written_brackets(above) + heights.map(height => (heading, height))
  } else {
    written_brackets(above)
  }
}

spec fn brackets_under(rail: RailPlan) -> [(RailHeading, Length)] {
  rail.bracket_heights.map(height => (rail.heading, height.value))
}

spec fn filed_brackets(rails: [Numbered<RailPlan>]) -> [(RailHeading, Length)] {
  opaque
  rails.flat_map(rail => brackets_under(rail.value))
}

// Each name on a `use` line, with the rail above it.
spec fn written_names(statements: [Numbered<Statement>]) -> [(RailHeading, Text)] {
  last = statements.last() else return []
  above = statements[..statements.size - 1]
  if last.value is :use(names) and last_heading(above) is some(:rail(heading)) {
    written_names(above) + names.map(name => (heading, name))
  } else {
    written_names(above)
  }
}

spec fn names_under(rail: RailPlan) -> [(RailHeading, Text)] {
  rail.type_names.map(name => (rail.heading, name.value))
}

spec fn filed_names(rails: [Numbered<RailPlan>]) -> [(RailHeading, Text)] {
  opaque
  rails.flat_map(rail => names_under(rail.value))
}

// The line of each `pinned`, with the rail above it.
spec fn written_pins(statements: [Numbered<Statement>]) -> [(RailHeading, Int)] {
  last = statements.last() else return []
  above = statements[..statements.size - 1]
  if last.value is :pinned and last_heading(above) is some(:rail(heading)) {
    written_pins(above) + [(heading, last.line)]
  } else {
    written_pins(above)
  }
}

spec fn pins_under(rail: RailPlan) -> [(RailHeading, Int)] {
  rail.pin_lines.map(line => (rail.heading, line))
}

spec fn filed_pins(rails: [Numbered<RailPlan>]) -> [(RailHeading, Int)] {
  opaque
  rails.flat_map(rail => pins_under(rail.value))
}

// Whether the draft has the same statements in the same order, apart from those that go under
// another.
spec fn has_same_declarations(statements: [Numbered<Statement>], draft: Draft) -> Bool {
  written = statements.map(each => each.value)
  draft.positives.map(each => Statement.positive(each.value))
      == written.filter(each => each is :positive(_))
    and draft.limits.map(each => Statement.limit(each.value))
      == written.filter(each => each is :limit(_))
    and draft.plumbs.map(each => Statement.plumb(each.value))
      == written.filter(each => each is :plumb(_))
    and draft.types.map(each => Statement.bracket_type(each.value))
      == written.filter(each => each is :bracket_type(_))
    and draft.landings.map(each => Statement.landing(each.value.name, each.value.height))
      == written.filter(each => each is :landing(_, _))
    and draft.rails.map(each => Statement.rail(each.value.heading))
      == written.filter(each => each is :rail(_))
}

// Only the last landing or rail is ever added to, so the proof takes that one apart from the rest.
proof fn filed_in_order(landings: [Numbered<Landing>], rails: [Numbered<RailPlan>]) {
  claim if landings.last() is some(last) {
    filed_readings(landings)
      == filed_readings(landings[..landings.size - 1]) + readings_under(last.value)
  }

  claim if rails.last() is some(last) {
    filed_brackets(rails) == filed_brackets(rails[..rails.size - 1]) + brackets_under(last.value)
  }

  claim if rails.last() is some(last) {
    filed_names(rails) == filed_names(rails[..rails.size - 1]) + names_under(last.value)
  }

  claim if rails.last() is some(last) {
    filed_pins(rails) == filed_pins(rails[..rails.size - 1]) + pins_under(last.value)
  }
}

// Which heading came last. A reading below a rail is refused, since its landing would be a guess.
type Section = preamble | landing | rail

pub fn gather(statements: [Numbered<Statement>]) -> Draft {
  claim succeeds == are_in_place(statements)
  claim if succeeds { has_same_declarations(statements, result) }
  claim if succeeds {
    filed_readings(result.landings) == written_readings(statements)
  }

  claim if succeeds { filed_brackets(result.rails) == written_brackets(statements) }
  claim if succeeds { filed_names(result.rails) == written_names(statements) }
  claim if succeeds { filed_pins(result.rails) == written_pins(statements) }

  var draft = Draft {}, section = Section.preamble, problems = List<Problem>()
  for at, statement in statements {
    invariant match last_heading(statements[..at]) {
      some(:landing(name, height)) => section == :landing
        and draft.landings.last() is some(last)
        and last.value.name == name
        and last.value.height == height
      some(:rail(heading)) =>
        section == :rail and draft.rails.last() is some(last) and last.value.heading == heading
      else => section == :preamble
    }

    invariant problems.is_empty() == are_in_place(statements[..at])
    invariant has_same_declarations(statements[..at], draft)
    invariant filed_readings(draft.landings) == written_readings(statements[..at])
    invariant filed_brackets(draft.rails) == written_brackets(statements[..at])
    invariant filed_names(draft.rails) == written_names(statements[..at])
    invariant filed_pins(draft.rails) == written_pins(statements[..at])

    spec before = draft
    line = statement.line
    match statement.value {
      :positive(wall) => draft.positives.push(Numbered { line, value: wall })
      :limit(limit) => draft.limits.push(Numbered { line, value: limit })
      :plumb(plumb) => draft.plumbs.push(Numbered { line, value: plumb })
      :bracket_type(declared) => draft.types.push(Numbered { line, value: declared })
      :landing(name, height) => {
        draft.landings.push(Numbered { line, value: Landing { name, height } })
        section = :landing
      }
      :rail(heading) => {
        draft.rails.push(Numbered { line, value: RailPlan { heading } })
        section = :rail
      }
      :reading(reading) => if section == :landing and edit draft.landings.last() is some(landing) {
        landing.value.readings.push(Numbered { line, value: reading })
      } else {
        problems.push(Problem { line, message: "a reading has to be listed under its landing" })
      }
      :brackets(heights) => if section == :rail and edit draft.rails.last() is some(rail) {
        rail.value.bracket_heights.append(heights.map(value => Numbered { line, value }))
      } else {
        problems.push(Problem { line, message: "brackets have to be listed under their rail" })
      }
      :use(names) => if section == :rail and edit draft.rails.last() is some(rail) {
        rail.value.type_names.append(names.map(value => Numbered { line, value }))
      } else {
        problems.push(Problem { line, message: "'use' has to be listed under its rail" })
      }
      :pinned => if section == :rail and edit draft.rails.last() is some(rail) {
        rail.value.pin_lines.push(line)
      } else {
        problems.push(Problem { line, message: "'pinned' has to be listed under its rail" })
      }
    }

    proof filed_in_order(before.landings, before.rails)
    proof filed_in_order(draft.landings, draft.rails)
  }

  if not problems.is_empty() { fail Refusal { problems } }
  draft
}
