// Proves that the advice is the same whichever way a sheet calls positive.
part of advice

proof fn settled_gaps_are_equal(a: Survey, b: Survey, rail_a: Rail, rail_b: Rail, height: Length) {
  require is_mirrored_shaft(a, b) and is_mirrored_rail(a, b, rail_a, rail_b)

  claim settled_gap(a, rail_a, height) == settled_gap(b, rail_b, height)

  wall_a = a.profile_of(rail_a.wall, rail_a.plumb)
  wall_b = b.profile_of(rail_b.wall, rail_b.plumb)
  same_walls_are_settled(a, b, wall_a, wall_b, height)
  same_readings_are_used(a.axes, b.axes, wall_a, wall_b, a.limits, height)
  if wall_a.look_up(height, a.limits) is :known(basis_a)
      and wall_b.look_up(height, b.limits) is :known(basis_b) {
    gaps_are_equal(
      a.axes, b.axes, wall_a, wall_b, rail_a.position, rail_b.position, basis_a, basis_b, height,
    )
  }
}

proof fn a_rail_fits_alike(
  a: Survey,
  b: Survey,
  rail_a: Rail,
  rail_b: Rail,
  toward: Wall,
  distance: Size,
) {
  require is_mirrored_shaft(a, b) and is_mirrored_rail(a, b, rail_a, rail_b)

  claim rail_fits(a, rail_a, toward, distance) == rail_fits(b, rail_b, toward, distance)

  prove every height in rail_a.bracket_heights {
    settled_gap(a, rail_a, height) == settled_gap(b, rail_b, height)
  } by {
    settled_gaps_are_equal(a, b, rail_a, rail_b, height)
  }

  prove every i, profile in a.profiles {
    every j, reading in profile.readings {
      gap_at_landing(a.axes, profile, rail_a.position, reading)
        == gap_at_landing(b.axes, b.profiles[i], rail_b.position, b.profiles[i].readings[j])
    }
  }
}

spec fn are_mirrored_rails(a: Survey, b: Survey, rails_a: [Rail], rails_b: [Rail]) -> Bool {
  rails_a.size == rails_b.size
    and every i, rail in rails_a { is_mirrored_rail(a, b, rail, rails_b[i]) }
}

proof fn all_rails_fit_alike(
  a: Survey,
  b: Survey,
  rails_a: [Rail],
  rails_b: [Rail],
  toward: Wall,
  distance: Size,
) {
  require is_mirrored_shaft(a, b) and are_mirrored_rails(a, b, rails_a, rails_b)

  claim fits(a, rails_a, toward, distance) == fits(b, rails_b, toward, distance)

  prove every i, rail in rails_a {
    rail_fits(a, rail, toward, travel(rail, distance))
      == rail_fits(b, rails_b[i], toward, travel(rail, distance))
  } by {
    a_rail_fits_alike(a, b, rail, rails_b[i], toward, travel(rail, distance))
  }
}

proof fn first_moves_are_equal(
  a: Survey,
  b: Survey,
  rails_a: [Rail],
  rails_b: [Rail],
  toward: Wall,
) {
  require is_mirrored_shaft(a, b) and are_mirrored_rails(a, b, rails_a, rails_b)

  claim first_move(a, rails_a, toward) == first_move(b, rails_b, toward)

  // If the two differed, it would show at one of their ends.
  if first_move(a, rails_a, toward) is some(move) {
    all_rails_fit_alike(a, b, rails_a, rails_b, toward, move.shortest.units)
    if move.furthest is some(furthest) {
      all_rails_fit_alike(a, b, rails_a, rails_b, toward, furthest.units + 1)
    }
  }

  if first_move(b, rails_b, toward) is some(move) {
    all_rails_fit_alike(a, b, rails_a, rails_b, toward, move.shortest.units)
    if move.furthest is some(furthest) {
      all_rails_fit_alike(a, b, rails_a, rails_b, toward, furthest.units + 1)
    }
  }
}

pub proof fn directions_change_no_advice(
  a: Survey,
  b: Survey,
  rails_a: [Rail],
  rails_b: [Rail],
  axis: Axis,
) {
  require is_mirrored_shaft(a, b) and are_mirrored_rails(a, b, rails_a, rails_b)

  claim advise(a, rails_a, axis) == advise(b, rails_b, axis)

  // The advice only compares the first moves toward two walls.
  prove every wall: Wall { first_move(a, rails_a, wall) == first_move(b, rails_b, wall) } by {
    first_moves_are_equal(a, b, rails_a, rails_b, wall)
  }
}
