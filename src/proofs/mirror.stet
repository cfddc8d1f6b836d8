// Proves that it makes no difference which way a sheet calls positive.
//
// Two values are "mirrored" if they mean the same on two sheets, which may have either axis
// reversed, or both, or neither.
part of survey

// Whether two sheets' numbers on an axis mean the same, given which way each calls positive.
spec fn is_mirrored_step(
  axes: Axes,
  other: Axes,
  axis: Axis,
  step: Length,
  rewritten: Length,
) -> Bool {
  is_reversed = match axis {
    :x => axes.x != other.x
    :y => axes.y != other.y
  }

  rewritten == if is_reversed { -step } else { step }
}

spec fn is_mirrored_point(axes: Axes, other: Axes, point: Point, rewritten: Point) -> Bool {
  is_mirrored_step(axes, other, :x, point.x, rewritten.x)
    and is_mirrored_step(axes, other, :y, point.y, rewritten.y)
}

spec fn is_mirrored_reading(
  axes: Axes,
  other: Axes,
  axis: Axis,
  reading: Reading,
  rewritten: Reading,
) -> Bool {
  rewritten.height == reading.height
    and is_mirrored_step(axes, other, axis, reading.offset, rewritten.offset)
}

spec fn is_mirrored_wall(axes: Axes, other: Axes, profile: Profile, rewritten: Profile) -> Bool {
  rewritten.wall == profile.wall
    and is_mirrored_point(axes, other, profile.plumb.position, rewritten.plumb.position)
    and rewritten.readings.size == profile.readings.size
    and every i, reading in profile.readings {
      is_mirrored_reading(axes, other, profile.wall.axis, reading, rewritten.readings[i])
    }
}

pub spec fn is_mirrored_shaft(survey: Survey, rewritten: Survey) -> Bool {
  rewritten.limits == survey.limits
    and rewritten.profiles.size == survey.profiles.size
    and every i, profile in survey.profiles {
      is_mirrored_wall(survey.axes, rewritten.axes, profile, rewritten.profiles[i])
    }
}

spec fn are_alike(verdict: Verdict, other: Verdict) -> Bool {
  match verdict {
    :reach(reach, _) => other is :reach(same, _) and same == reach
    :clash(_, found) => other is :clash(_, same) and (same is none) == (found is none)
    :measure(_) => other is :measure(_)
  }
}

spec fn is_mirrored_basis(
  axes: Axes,
  other: Axes,
  axis: Axis,
  basis: Basis,
  rewritten: Basis,
) -> Bool {
  match basis {
    :measured(reading) =>
      rewritten is :measured(same) and is_mirrored_reading(axes, other, axis, reading, same)
    :estimated(span) => rewritten is :estimated(same)
      and is_mirrored_reading(axes, other, axis, span.below, same.below)
      and is_mirrored_reading(axes, other, axis, span.above, same.above)
  }
}

pub proof fn same_readings_are_used(
  a: Axes,
  b: Axes,
  wall_a: Profile,
  wall_b: Profile,
  limits: Limits,
  height: Length,
) {
  require is_mirrored_wall(a, b, wall_a, wall_b)

  claim match wall_a.look_up(height, limits) {
    :known(basis) => wall_b.look_up(height, limits) is :known(same)
      and is_mirrored_basis(a, b, wall_a.wall.axis, basis, same)
    :unknown(_) => wall_b.look_up(height, limits) is :unknown(_)
  }

  prove wall_a.readings.partition_point(reading => reading.height < height)
    == wall_b.readings.partition_point(reading => reading.height < height)
}

pub proof fn gaps_are_equal(
  a: Axes,
  b: Axes,
  wall_a: Profile,
  wall_b: Profile,
  position_a: Point,
  position_b: Point,
  basis_a: Basis,
  basis_b: Basis,
  height: Length,
) {
  require is_mirrored_wall(a, b, wall_a, wall_b) and is_mirrored_point(a, b, position_a, position_b)
  require is_mirrored_basis(a, b, wall_a.wall.axis, basis_a, basis_b)

  claim denominator(basis_a) == denominator(basis_b)
  claim exact_gap(a, wall_a, position_a, basis_a, height)
    == exact_gap(b, wall_b, position_b, basis_b, height)
}

proof fn one_wall_gives_the_same_gap(
  a: Survey,
  b: Survey,
  wall_a: Profile,
  wall_b: Profile,
  position_a: Point,
  position_b: Point,
  height: Length,
) {
  require a.limits == b.limits and is_mirrored_wall(a.axes, b.axes, wall_a, wall_b)
  require is_mirrored_point(a.axes, b.axes, position_a, position_b)

  claim is_inside(a, wall_a, position_a, height) == is_inside(b, wall_b, position_b, height)
  claim match wall_a.look_up(height, a.limits) {
    :known(basis) => wall_b.look_up(height, b.limits) is :known(same)
      and rounded_gap_at(a.axes, wall_a, position_a, basis, height)
        == rounded_gap_at(b.axes, wall_b, position_b, same, height)
    :unknown(_) => wall_b.look_up(height, b.limits) is :unknown(_)
  }

  same_readings_are_used(a.axes, b.axes, wall_a, wall_b, a.limits, height)
  if wall_a.look_up(height, a.limits) is :known(basis_a)
      and wall_b.look_up(height, b.limits) is :known(basis_b) {
    gaps_are_equal(a.axes, b.axes, wall_a, wall_b, position_a, position_b, basis_a, basis_b, height)
  }
}

proof fn same_walls_are_cleared(
  a: Survey,
  b: Survey,
  position_a: Point,
  position_b: Point,
  height: Length,
) {
  require is_mirrored_shaft(a, b) and is_mirrored_point(a.axes, b.axes, position_a, position_b)

  claim clears_every_wall(a, position_a, height) == clears_every_wall(b, position_b, height)

  prove every i, profile in a.profiles {
    is_inside(a, profile, position_a, height) == is_inside(b, b.profiles[i], position_b, height)
  } by {
    one_wall_gives_the_same_gap(a, b, profile, b.profiles[i], position_a, position_b, height)
  }
}

proof fn same_estimates_are_borne_out(
  a: Survey,
  b: Survey,
  wall_a: Profile,
  wall_b: Profile,
  span_a: Span,
  span_b: Span,
) {
  require is_mirrored_shaft(a, b) and is_mirrored_wall(a.axes, b.axes, wall_a, wall_b)
  require is_mirrored_basis(
    a.axes,
    b.axes,
    wall_a.wall.axis,
    :estimated(span_a),
    :estimated(span_b),
  )

  claim is_borne_out(a.profiles, wall_a, span_a.below, span_a.above, a.limits.shift)
    == is_borne_out(b.profiles, wall_b, span_b.below, span_b.above, b.limits.shift)

  prove every i, other in a.profiles {
    every j, reading in other.readings {
      if other.wall == wall_a.wall {
        exact_difference(wall_a, span_a.below, span_a.above, other, reading) == exact_difference(
          wall_b,
          span_b.below,
          span_b.above,
          b.profiles[i],
          b.profiles[i].readings[j],
        )
      }
    }
  }
}

proof fn same_brackets_are_contradicted(
  a: Survey,
  b: Survey,
  wall_a: Profile,
  wall_b: Profile,
  height: Length,
) {
  require is_mirrored_shaft(a, b) and is_mirrored_wall(a.axes, b.axes, wall_a, wall_b)

  claim if wall_a.look_up(height, a.limits) is :known(basis_a)
      and wall_b.look_up(height, b.limits) is :known(basis_b) {
    is_compared(none, a, wall_a, basis_a) == is_compared(none, b, wall_b, basis_b)
  }

  same_readings_are_used(a.axes, b.axes, wall_a, wall_b, a.limits, height)
  if wall_a.look_up(height, a.limits) is :known(:estimated(span_a))
      and wall_b.look_up(height, b.limits) is :known(:estimated(span_b)) {
    same_estimates_are_borne_out(a, b, wall_a, wall_b, span_a, span_b)
  }
}

pub proof fn directions_make_no_difference(
  a: Survey,
  b: Survey,
  wall_a: Profile,
  wall_b: Profile,
  position_a: Point,
  position_b: Point,
  heights: [Length],
  index: Size,
) {
  require is_mirrored_shaft(a, b) and is_mirrored_wall(a.axes, b.axes, wall_a, wall_b)
  require is_mirrored_point(a.axes, b.axes, position_a, position_b) and index < heights.size

  claim are_alike(
    a.brackets(wall_a, position_a, heights)[index].verdict,
    b.brackets(wall_b, position_b, heights)[index].verdict,
  )

  height = heights[index]
  one_wall_gives_the_same_gap(a, b, wall_a, wall_b, position_a, position_b, height)
  same_walls_are_cleared(a, b, position_a, position_b, height)
  same_brackets_are_contradicted(a, b, wall_a, wall_b, height)
}

pub spec fn is_mirrored_rail(a: Survey, b: Survey, rail: Rail, rewritten: Rail) -> Bool {
  rewritten.wall == rail.wall
    and rewritten.bracket_heights == rail.bracket_heights
    and rewritten.types == rail.types
    and rewritten.is_pinned == rail.is_pinned
    and is_mirrored_point(a.axes, b.axes, rail.position, rewritten.position)
    and is_mirrored_wall(
      a.axes,
      b.axes,
      a.profile_of(rail.wall, rail.plumb),
      b.profile_of(rewritten.wall, rewritten.plumb),
    )
}

pub proof fn same_walls_are_settled(
  a: Survey,
  b: Survey,
  wall_a: Profile,
  wall_b: Profile,
  height: Length,
) {
  require is_mirrored_shaft(a, b) and is_mirrored_wall(a.axes, b.axes, wall_a, wall_b)

  claim is_settled(a, wall_a, height) == is_settled(b, wall_b, height)

  same_readings_are_used(a.axes, b.axes, wall_a, wall_b, a.limits, height)
  same_brackets_are_contradicted(a, b, wall_a, wall_b, height)
  if wall_a.look_up(height, a.limits) is :known(basis_a)
      and wall_b.look_up(height, b.limits) is :known(basis_b) {
    neighbors_are_the_basis(wall_a, a.limits, height, basis_a)
    neighbors_are_the_basis(wall_b, b.limits, height, basis_b)
  }
}
