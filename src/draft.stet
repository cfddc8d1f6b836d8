// Sorts a sheet's statements by kind, with readings under their landings and brackets under their
// rails.
import ./profile { Plumb }
import ./shaft { Length, Wall }
import ./syntax { Limit, Numbered, Problem, RailHeading, Refusal, Statement, WallReading }

pub data Landing { name: Text, height: Length, readings: List<Numbered<WallReading>> = [] }
pub data RailPlan { heading: RailHeading, bracket_heights: List<Numbered<Length>> = [] }

// A sheet as it was written, which may still contradict itself.
pub data Draft {
  positives: List<Numbered<Wall>> = [],
  limits: List<Numbered<Limit>> = [],
  plumbs: List<Numbered<Plumb>> = [],
  landings: List<Numbered<Landing>> = [],
  rails: List<Numbered<RailPlan>> = [],
}

// Which heading came last. A reading below a rail is refused, since its landing would be a guess.
type Section = preamble | landing | rail

pub fn gather(statements: [Numbered<Statement>]) -> Draft {
  var draft = Draft {}, section = Section.preamble, problems = List<Problem>()
  for statement in statements {
    line = statement.line
    match statement.value {
      :positive(wall) => draft.positives.push(Numbered { line, value: wall })
      :limit(limit) => draft.limits.push(Numbered { line, value: limit })
      :plumb(plumb) => draft.plumbs.push(Numbered { line, value: plumb })
      :landing(name, height) => {
        draft.landings.push(Numbered { line, value: Landing { name, height } })
        section = :landing
      }
      :rail(heading) => {
        draft.rails.push(Numbered { line, value: RailPlan { heading } })
        section = :rail
      }
      :reading(reading) => if section == :landing and edit draft.landings.last() is some(landing) {
        landing.value.readings.push(Numbered { line, value: reading })
      } else {
        problems.push(Problem { line, message: "a reading has to be listed under its landing" })
      }
      :brackets(heights) => if section == :rail and edit draft.rails.last() is some(rail) {
        for height in heights {
          rail.value.bracket_heights.push(Numbered { line, value: height })
        }
      } else {
        problems.push(Problem { line, message: "brackets have to be listed under their rail" })
      }
    }
  }

  if not problems.is_empty() { fail Refusal { problems } }
  draft
}
