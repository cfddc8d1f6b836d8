// How to move all the rails along an axis, so that none clashes and each bracket has a type.
//
// Trying moves in turn could take a billion steps. So each wall and each bracket rules out whole
// stretches of moves, and the advice is the first stretch that's left. Stretches are in tenths of a
// millimeter.
import ./catalog { BracketType }
import ./shaft { Axis, Gap, Mm, Wall, max_length }
import ./stretch { Stretch, cover, is_within, uncovered }
import ./survey { Rail, Survey }

// It has no `furthest` if nothing ends it.
pub data Move { toward: Wall, shortest: Mm, furthest: Mm? }

pub type Advice = stay | move(Move) | no_move_fits

// No type covers this reach, or any that's longer.
const beyond_types = max_length.units + 1

// Rules out the distances that would take a gap below zero. The move is toward the gap's wall if
// `is_closing`, and otherwise away from it.
fn rule_out_negative(edit ruled_out: List<Stretch>, gap: Gap, is_closing: Bool) {
  if is_closing {
    cover(edit ruled_out, Stretch { from: gap.units + 1, until: none })
  } else if gap < 0 {
    cover(edit ruled_out, Stretch { from: 0, until: -gap.units })
  }
}

// Rules out the distances that would take a gap to one of the reaches.
fn rule_out_reaches(edit ruled_out: List<Stretch>, reaches: Stretch, gap: Gap, is_closing: Bool) {
  proved require is_within(reaches, beyond_types)

  if not is_closing {
    until = reaches.until.map(end => end - gap.units)
    cover(edit ruled_out, Stretch { from: reaches.from - gap.units, until })
  } else if reaches.from <= gap.units {
    from = if reaches.until is some(end) { gap.units - end + 1 } else { 0 }
    cover(edit ruled_out, Stretch { from, until: gap.units - reaches.from + 1 })
  }
}

// The reaches that none of the types covers.
fn missing_reaches(types: [BracketType]) -> List<Stretch> {
  claim every reaches in result { is_within(reaches, beyond_types) }

  uncovered(types.map(kind => Stretch { from: kind.shortest.units, until: kind.longest.units + 1 }))
}

// The distances that would leave one of a rail's gaps to its own wall with no type.
fn misfits(gaps: [Gap], types: [BracketType], is_closing: Bool) -> List<Stretch> {
  var ruled_out = List<Stretch>()
  for gap in gaps { rule_out_negative(edit ruled_out, gap, is_closing) }
  for reaches in missing_reaches(types) {
    for gap in gaps { rule_out_reaches(edit ruled_out, reaches, gap, is_closing) }
  }

  ruled_out
}

// The distances toward the wall at which the rail wouldn't fit.
fn ruled_out_by(survey: Survey, rail: Rail, toward: Wall) -> List<Stretch> {
  var ruled_out = List<Stretch>()
  if rail.wall.axis == toward.axis {
    // Gaps that are close rule out nearly the same moves, which `cover` joins if they're in order.
    ruled_out = misfits(survey.settled_gaps(rail).sorted(), rail.types, rail.wall == toward)
  }

  for wall in [toward, toward.opposite()] {
    if survey.clearance(wall, rail.position) is some(gap) {
      rule_out_negative(edit ruled_out, gap, wall == toward)
    }
  }

  ruled_out
}

// The first stretch of moves toward the wall that fit, which may begin with no move at all.
fn first_move(survey: Survey, rails: [Rail], toward: Wall) -> Move? {
  fitting = uncovered(rails.flat_map(rail => ruled_out_by(survey, rail, toward)))
  first = try fitting.first()
  Move {
    toward,
    shortest: Mm.units(first.from),
    furthest: first.until.map(end => Mm.units(end - 1)),
  }
}

pub fn advise(survey: Survey, rails: [Rail], axis: Axis) -> Advice {
  favored = if axis == :x { Wall.right } else { Wall.back }
  first = first_move(survey, rails, favored)
  if first is some(move) and move.shortest == 0 { return :stay }

  match (first, first_move(survey, rails, favored.opposite())) {
    (some(move), some(other)) => :move(if other.shortest < move.shortest { other } else { move })
    (some(move), none) | (none, some(move)) => :move(move)
    (none, none) => :no_move_fits
  }
}
