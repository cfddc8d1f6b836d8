// Proves that each bracket gets the same type whichever way a sheet calls positive.
part of order

pub proof fn directions_change_no_type(
  a: Survey,
  b: Survey,
  rail_a: Rail,
  rail_b: Rail,
  index: Size,
) {
  require is_mirrored_shaft(a, b) and is_mirrored_rail(a, b, rail_a, rail_b)
  require index < rail_a.bracket_heights.size

  claim type_for(rail_a, a.assess(rail_a).brackets[index])
    == type_for(rail_b, b.assess(rail_b).brackets[index])

  wall_a = a.profile_of(rail_a.wall, rail_a.plumb)
  wall_b = b.profile_of(rail_b.wall, rail_b.plumb)
  directions_make_no_difference(
    a, b, wall_a, wall_b, rail_a.position, rail_b.position, rail_a.bracket_heights, index,
  )
}
