// Proves that a rail which is moved as advised has no clash and no NO FIT, and needs the same
// readings as before.
part of advice

// Whether the advice allows that move. An axis that needs none has to stay where it is.
spec fn follows(advice: Advice, toward: Wall, distance: Int) -> Bool {
  match advice {
    :stay => distance == 0
    :move(move) => toward == move.toward and allows(move, distance)
    :no_move_fits => false
  }
}

// Whether the positions, as a sheet would write them, are that far apart on the wall's axis.
spec fn is_moved(axes: Axes, from: Point, to: Point, toward: Wall, distance: Int) -> Bool {
  step = to.along(toward.axis).units - from.along(toward.axis).units
  step == if wall_ahead(axes, toward.axis, 1) == toward { distance } else { -distance }
}

proof fn whole_tenths_round_alike(gap: Int, divisor: Int, tenths: Int) {
  require divisor > 0

  claim nearest_tenth(gap + tenths * divisor, divisor) == nearest_tenth(gap, divisor) + tenths
}

proof fn a_gap_moves_with_its_rail(
  survey: Survey,
  rail: Rail,
  placed: Rail,
  toward: Wall,
  distance: Size,
  height: Length,
) {
  require placed.wall == rail.wall and placed.plumb == rail.plumb and rail.wall.axis == toward.axis
  require is_moved(survey.axes, rail.position, placed.position, toward, distance)

  claim match settled_gap(survey, rail, height) {
    some(gap) => settled_gap(survey, placed, height) is some(after)
      and after == moved(gap, rail.wall == toward, distance)
    none => settled_gap(survey, placed, height) is none
  }

  own_wall = survey.profile_of(rail.wall, rail.plumb)
  if own_wall.look_up(height, survey.limits) is :known(basis) {
    before = exact_gap(survey.axes, own_wall, rail.position, basis, height)
    change = moved(0, rail.wall == toward, distance)
    prove exact_gap(survey.axes, own_wall, placed.position, basis, height)
      == before + change * denominator(basis)
    whole_tenths_round_alike(before, denominator(basis), change)
  }
}

// Asking whether a move fits is the same as making it, and asking whether the rail fits there.
proof fn a_move_is_judged_where_it_ends(
  survey: Survey,
  rail: Rail,
  placed: Rail,
  toward: Wall,
  distance: Size,
) {
  require placed == Rail { ..rail, position: placed.position }
  require is_moved(survey.axes, rail.position, placed.position, toward, distance)

  claim rail_fits(survey, rail, toward, distance) == rail_fits(survey, placed, toward, 0)

  if rail.wall.axis == toward.axis {
    prove every height in rail.bracket_heights {
      match settled_gap(survey, rail, height) {
        some(gap) => settled_gap(survey, placed, height) is some(after)
          and after == moved(gap, rail.wall == toward, distance)
        none => settled_gap(survey, placed, height) is none
      }
    } by {
      a_gap_moves_with_its_rail(survey, rail, placed, toward, distance, height)
    }
  }
}

// Once nothing clashes, the brackets that have a settled gap are just those that get a reach, and
// that gap is the reach.
pub proof fn a_clear_rail_reaches_its_settled_gaps(survey: Survey, rail: Rail, index: Size) {
  require index < rail.bracket_heights.size and survey.assess(rail).landing_clashes.is_empty()

  spec verdict = survey.assess(rail).brackets[index].verdict
  claim match settled_gap(survey, rail, rail.bracket_heights[index]) {
    some(gap) => verdict is :reach(reach, _) and reach.units == gap
    none => verdict is not :reach(_, _)
  }

  height = rail.bracket_heights[index]
  own_wall = survey.profile_of(rail.wall, rail.plumb)
  if verdict is :reach(reach, basis) {
    gap = exact_gap(survey.axes, own_wall, rail.position, basis, height)
    prove is_rounded(:clear_by(reach), gap, denominator(basis))
    prove reach.units == nearest_tenth(gap, denominator(basis))
  }
}

spec fn has_no_clash_or_misfit(assessment: Assessment) -> Bool {
  assessment.landing_clashes.is_empty()
    and assessment.brackets.all(bracket => bracket.verdict is not :clash(_, _))
    and covers_every_reach(assessment)
}

// The advice and the tables agree on what it is to fit.
proof fn fitting_is_what_the_tables_show(survey: Survey, rail: Rail, across: Wall, along: Wall) {
  require across.axis == :x and along.axis == :y

  claim (rail_fits(survey, rail, across, 0) and rail_fits(survey, rail, along, 0))
    == has_no_clash_or_misfit(survey.assess(rail))

  assessment = survey.assess(rail)
  if assessment.landing_clashes.is_empty() {
    prove every i, height in rail.bracket_heights {
      match settled_gap(survey, rail, height) {
        some(gap) => assessment.brackets[i].verdict is :reach(reach, _) and reach.units == gap
        none => assessment.brackets[i].verdict is not :reach(_, _)
      }
    } by {
      a_clear_rail_reaches_its_settled_gaps(survey, rail, i)
    }
  }
}

// The moves on both axes fit exactly when the rail's report would then have no clash and no NO FIT.
// So the advice passes over no shorter move that would do, and any that it allows is safe. That
// includes a pinned rail, which is placed where it was.
pub proof fn the_advised_moves_mend_every_rail(
  survey: Survey,
  rails: [Rail],
  rail: Rail,
  placed: Rail,
  across: Wall,
  distance_across: Size,
  along: Wall,
  distance_along: Size,
) {
  require rails.has(rail) and placed == Rail { ..rail, position: placed.position }
  require across.axis == :x and along.axis == :y
  require is_moved(
    survey.axes,
    rail.position,
    placed.position,
    across,
    travel(rail, distance_across),
  )
  require is_moved(survey.axes, rail.position, placed.position, along, travel(rail, distance_along))

  claim (rail_fits(survey, rail, across, travel(rail, distance_across))
      and rail_fits(survey, rail, along, travel(rail, distance_along)))
    == has_no_clash_or_misfit(survey.assess(placed))
  claim if follows(advise(survey, rails, :x), across, distance_across)
      and follows(advise(survey, rails, :y), along, distance_along) {
    has_no_clash_or_misfit(survey.assess(placed))
  }

  // Each axis is judged alone, so the move on one makes no difference to the other.
  a_move_is_judged_where_it_ends(survey, rail, placed, across, travel(rail, distance_across))
  a_move_is_judged_where_it_ends(survey, rail, placed, along, travel(rail, distance_along))
  fitting_is_what_the_tables_show(survey, placed, across, along)
}

// A move is never for a pinned rail's sake: each of those already fits, and some other doesn't.
pub proof fn no_move_is_for_a_pinned_rail(survey: Survey, rails: [Rail], axis: Axis, move: Move) {
  require advise(survey, rails, axis) == :move(move)

  claim every rail in rails {
    if rail.is_pinned { rail_fits(survey, rail, move.toward, 0) }
  }

  claim any rail in rails {
    not rail.is_pinned and not rail_fits(survey, rail, move.toward, 0)
  }

  prove fits(survey, rails, move.toward, move.shortest.units)
  prove not fits(survey, rails, move.toward, 0)
}

// No move of a rail brings up a reading that wasn't asked for before it, or does away with one.
pub proof fn a_move_changes_nothing_to_measure(survey: Survey, rail: Rail, placed: Rail) {
  require placed == Rail { ..rail, position: placed.position }

  spec before = survey.assess(rail)
  spec after = survey.assess(placed)
  claim every i, bracket in before.brackets {
    after.brackets[i].verdict.needs_reading() == bracket.verdict.needs_reading()
  }

  claim after.brackets.count(bracket => bracket.verdict.needs_reading())
    == before.brackets.count(bracket => bracket.verdict.needs_reading())
}
