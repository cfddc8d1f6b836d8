// How to move the unpinned rails along an axis, so that no rail clashes and each bracket has a
// type.
//
// Trying moves in turn could take a billion steps. So each wall and each bracket rules out whole
// stretches of moves, and the advice is the first stretch that's left. Stretches are in tenths of a
// millimeter.
part proofs/mirrored_advice, proofs/moving

import ./catalog { BracketType, has_type_for }
import ./gap { denominator, exact_gap, gap_at_landing, is_rounded, nearest_tenth }
import ./order { covers_every_reach }
import ./room { clearance, settled_gap, settled_gaps }
import ./shaft { Axes, Axis, Gap, Length, Mm, Point, Wall, max_length, wall_ahead }
import ./stretch { Stretch, cover, is_covered, is_in, is_within, uncovered }
import ./survey {
  Assessment, Rail, Survey, gaps_are_equal, is_mirrored_rail, is_mirrored_shaft,
  same_readings_are_used, same_walls_are_settled,
}

// It has no `furthest` if nothing ends it.
pub data Move { toward: Wall, shortest: Mm, furthest: Mm? }

pub type Advice = stay | move(Move) | no_move_fits

// A gap after a move, which is toward the gap's wall if `is_closing`, and otherwise away from it.
spec fn moved(gap: Int, is_closing: Bool, distance: Int) -> Int {
  if is_closing { gap - distance } else { gap + distance }
}

// Whether no reading of the axis's two walls puts the rail inside one after the move.
spec fn stays_clear(survey: Survey, rail: Rail, toward: Wall, distance: Int) -> Bool {
  every profile in survey.profiles {
    every reading in profile.readings {
      gap = gap_at_landing(survey.axes, profile, rail.position, reading)
      if profile.wall.axis == toward.axis {
        moved(gap.units, profile.wall == toward, distance) >= 0
      }
    }
  }
}

// Whether each of the rail's brackets that counts on that axis has a type after the move.
spec fn keeps_types(survey: Survey, rail: Rail, toward: Wall, distance: Int) -> Bool {
  every height in rail.bracket_heights {
    if rail.wall.axis == toward.axis and settled_gap(survey, rail, height) is some(gap) {
      has_type_for(rail.types, moved(gap, rail.wall == toward, distance))
    }
  }
}

spec fn rail_fits(survey: Survey, rail: Rail, toward: Wall, distance: Int) -> Bool {
  stays_clear(survey, rail, toward, distance) and keeps_types(survey, rail, toward, distance)
}

// How far the rail goes in a move of that distance.
spec fn travel(rail: Rail, distance: Int) -> Int {
  if rail.is_pinned { 0 } else { distance }
}

spec fn fits(survey: Survey, rails: [Rail], toward: Wall, distance: Int) -> Bool {
  every rail in rails { rail_fits(survey, rail, toward, travel(rail, distance)) }
}

spec fn allows(move: Move, distance: Int) -> Bool {
  move.shortest.units <= distance
    and if move.furthest is some(furthest) { distance <= furthest.units } else { true }
}

// Whether the move is the shortest in its direction that fits, and goes on for as long as each
// step does. A `Size` of tenths goes up to seven billion kilometers.
spec fn is_first(move: Move, survey: Survey, rails: [Rail]) -> Bool {
  move.shortest >= 0
    and (every distance: Size {
      if distance < move.shortest.units { not fits(survey, rails, move.toward, distance) }
    })
    and (every distance: Size {
      if allows(move, distance) { fits(survey, rails, move.toward, distance) }
    })
    and if move.furthest is some(furthest) {
      move.shortest <= furthest and not fits(survey, rails, move.toward, furthest.units + 1)
    } else {
      true
    }
}

// A tie between the two directions goes to `other`, which is the right or the back.
spec fn is_correct(advice: Advice, survey: Survey, rails: [Rail], axis: Axis) -> Bool {
  (one, other) = if axis == :x { (Wall.left, Wall.right) } else { (Wall.front, Wall.back) }
  match advice {
    :stay => fits(survey, rails, one, 0) and fits(survey, rails, other, 0)
    :no_move_fits => every distance: Size {
      not fits(survey, rails, one, distance) and not fits(survey, rails, other, distance)
    }
    :move(move) => move.toward.axis == axis
      and move.shortest > 0
      and is_first(move, survey, rails)
      and every distance: Size {
        (if fits(survey, rails, one, distance) { move.shortest.units <= distance })
          and if fits(survey, rails, other, distance) {
            move.shortest.units < distance
              or (move.shortest.units == distance and move.toward == other)
          }
      }
  }
}

// No type covers this reach, or any that's longer.
const beyond_types = max_length.units + 1

// Rules out the distances that would take a gap below zero.
fn rule_out_negative(edit ruled_out: List<Stretch>, gap: Gap, is_closing: Bool) {
  claim every distance: Size {
    is_covered(ruled_out, distance)
      == (is_covered(old ruled_out, distance) or moved(gap.units, is_closing, distance) < 0)
  }

  if is_closing {
    cover(edit ruled_out, Stretch { from: gap.units + 1, until: none })
  } else if gap < 0 {
    cover(edit ruled_out, Stretch { from: 0, until: -gap.units })
  }
}

// Rules out the distances that would take a gap to one of the reaches.
fn rule_out_reaches(edit ruled_out: List<Stretch>, reaches: Stretch, gap: Gap, is_closing: Bool) {
  proved require is_within(reaches, beyond_types)
  claim every distance: Size {
    is_covered(ruled_out, distance)
      == (is_covered(old ruled_out, distance)
        or is_in(reaches, moved(gap.units, is_closing, distance)))
  }

  if not is_closing {
    until = reaches.until.map(end => end - gap.units)
    cover(edit ruled_out, Stretch { from: reaches.from - gap.units, until })
  } else if reaches.from <= gap.units {
    from = if reaches.until is some(end) { gap.units - end + 1 } else { 0 }
    cover(edit ruled_out, Stretch { from, until: gap.units - reaches.from + 1 })
  }
}

// The reaches that none of the types covers.
fn missing_reaches(types: [BracketType]) -> List<Stretch> {
  claim every reaches in result { is_within(reaches, beyond_types) }
  claim every reach: Int {
    is_covered(result, reach) == (reach >= 0 and not has_type_for(types, reach))
  }

  uncovered(types.map(kind => Stretch { from: kind.shortest.units, until: kind.longest.units + 1 }))
}

// The distances that would leave one of a rail's gaps to its own wall with no type.
fn distances_with_no_type(gaps: [Gap], types: [BracketType], is_closing: Bool) -> List<Stretch> {
  claim every distance: Size {
    is_covered(result, distance) == any gap in gaps {
      not has_type_for(types, moved(gap.units, is_closing, distance))
    }
  }

  var ruled_out = List<Stretch>()
  for at, gap in gaps {
    invariant every distance: Size {
      is_covered(ruled_out, distance)
        == any done in gaps[..at] { moved(done.units, is_closing, distance) < 0 }
    }

    rule_out_negative(edit ruled_out, gap, is_closing)
  }

  spec negative = ruled_out
  missing = missing_reaches(types)
  for index, reaches in missing {
    invariant every distance: Size {
      is_covered(ruled_out, distance)
        == (is_covered(negative, distance) or any gap in gaps {
          is_covered(missing[..index], moved(gap.units, is_closing, distance))
        })
    }

    spec before = ruled_out
    for at, gap in gaps {
      invariant every distance: Size {
        is_covered(ruled_out, distance)
          == (is_covered(before, distance)
            or any done in gaps[..at] { is_in(reaches, moved(done.units, is_closing, distance)) })
      }

      rule_out_reaches(edit ruled_out, reaches, gap, is_closing)
    }
  }

  ruled_out
}

// The distances toward the wall at which the rail wouldn't fit.
fn unfit_distances(survey: Survey, rail: Rail, toward: Wall) -> List<Stretch> {
  claim every distance: Size {
    is_covered(result, distance) == not rail_fits(survey, rail, toward, distance)
  }

  var ruled_out = List<Stretch>()
  if rail.wall.axis == toward.axis {
    // Gaps that are close rule out nearly the same moves, which `cover` joins if they're in order.
    ruled_out =
      distances_with_no_type(settled_gaps(survey, rail).sorted(), rail.types, rail.wall == toward)
  }

  prove every distance: Size {
    is_covered(ruled_out, distance) == not keeps_types(survey, rail, toward, distance)
  }

  ahead = clearance(survey, toward, rail.position)
  behind = clearance(survey, toward.opposite(), rail.position)
  if ahead is some(gap) { rule_out_negative(edit ruled_out, gap, is_closing: true) }
  if behind is some(gap) { rule_out_negative(edit ruled_out, gap, is_closing: false) }

  ruled_out
}

// The moves toward the wall that would leave the rail unfit. No move changes a pinned rail, so it
// rules out all of them or none.
fn ruled_out_by(survey: Survey, rail: Rail, toward: Wall) -> List<Stretch> {
  claim every distance: Size {
    is_covered(result, distance) == not rail_fits(survey, rail, toward, travel(rail, distance))
  }

  unfit = unfit_distances(survey, rail, toward)
  if not rail.is_pinned { return unfit }
  if unfit.any(stretch => stretch.includes(0)) { [Stretch { from: 0, until: none }] } else { [] }
}

// The first stretch of moves toward the wall that fit, which may begin with no move at all.
fn first_move(survey: Survey, rails: [Rail], toward: Wall) -> Move? {
  claim match result {
    some(move) => move.toward == toward and is_first(move, survey, rails)
    none => every distance: Size { not fits(survey, rails, toward, distance) }
  }

  fitting = uncovered(rails.flat_map(rail => ruled_out_by(survey, rail, toward)))
  prove every distance: Size {
    is_covered(fitting, distance) == fits(survey, rails, toward, distance)
  }

  first = try fitting.first()
  Move {
    toward,
    shortest: Mm.units(first.from),
    furthest: first.until.map(end => Mm.units(end - 1)),
  }
}

pub fn advise(survey: Survey, rails: [Rail], axis: Axis) -> Advice {
  claim is_correct(result, survey, rails, axis)

  (opposite, favored) = axis.walls()
  first = first_move(survey, rails, favored)
  if first is some(move) and move.shortest == 0 { return :stay }

  match (first, first_move(survey, rails, opposite)) {
    (some(move), some(other)) => :move(if other.shortest < move.shortest { other } else { move })
    (some(move), none) | (none, some(move)) => :move(move)
    (none, none) => :no_move_fits
  }
}
