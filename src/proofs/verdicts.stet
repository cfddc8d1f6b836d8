// Proves what follows from each bracket's verdict being the true one.
part of survey

// Checking the landings is enough for the whole rail, since estimates are straight lines.
pub proof fn no_clash_hides_between_landings(
  survey: Survey,
  profile: Profile,
  position: Point,
  height: Length,
) {
  require survey.profiles.has(profile) and clears_every_reading(survey, position)

  claim not is_inside(survey, profile, position, height)

  if profile.look_up(height, survey.limits) is :known(:estimated(span)) {
    clear_between(survey.axes, profile, position, span, height)
  }
}

proof fn landings_show_every_clash(survey: Survey, position: Point, heights: [Length]) {
  claim if clears_every_reading(survey, position) {
    every height in heights { clears_every_wall(survey, position, height) }
  }

  if clears_every_reading(survey, position) {
    prove every height in heights {
      every profile in survey.profiles { not is_inside(survey, profile, position, height) }
    } by {
      no_clash_hides_between_landings(survey, profile, position, height)
    }
  }
}

proof fn only_a_settled_wall_gives_a_reach(
  survey: Survey,
  own_wall: Profile,
  position: Point,
  height: Length,
  verdict: Verdict,
) {
  require is_true_verdict(verdict, survey, own_wall, position, height)

  claim (verdict is :reach(_, _))
    == (verdict is not :clash(_, _) and is_settled(survey, own_wall, height))
  claim verdict.needs_reading() == not is_settled(survey, own_wall, height)

  if own_wall.look_up(height, survey.limits) is :known(basis) {
    neighbors_are_the_basis(own_wall, survey.limits, height, basis)
  }
}

// An estimated reach is never further than the shift limit from a gap that any plumb line measured
// to the same wall at the bracket's own height.
pub proof fn a_reach_fits_what_was_measured_there(
  survey: Survey,
  rail: Rail,
  index: Size,
  other: Profile,
  reading: Reading,
) {
  require index < rail.bracket_heights.size and survey.profiles.has(other)
  require other.wall == rail.wall and other.readings.has(reading)
  require reading.height == rail.bracket_heights[index]

  spec gap = gap_at_landing(survey.axes, other, rail.position, reading)
  claim if survey.assess(rail).brackets[index].verdict is :reach(reach, :estimated(_)) {
    -survey.limits.shift <= reach - gap <= survey.limits.shift
  }

  if survey.assess(rail).brackets[index].verdict is :reach(reach, :estimated(span)) {
    own_wall = survey.profile_of(rail.wall, rail.plumb)
    spacing = denominator(:estimated(span))
    estimated = exact_gap(survey.axes, own_wall, rail.position, :estimated(span), reading.height)
    measured = exact_gap(survey.axes, other, rail.position, :measured(reading), reading.height)
    prove span.below.height < reading.height < span.above.height
    prove is_rounded(:clear_by(reach), estimated, spacing)
    prove exact_difference(own_wall, span.below, span.above, other, reading)
      == (estimated - measured * spacing).abs()
    prove (estimated - measured * spacing).abs() <= survey.limits.shift.units * spacing
  }
}
