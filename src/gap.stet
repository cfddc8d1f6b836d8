// How far a rail stands from a wall, or how deep it is inside it.
import ./profile { Basis, Profile, Reading, Span }
import ./shaft { Axes, Gap, Length, Mm, Point, max_gap, max_length, wall_ahead }

pub type RoundedGap = clear_by(Mm) | inside_by(Mm)

// The claims describe the exact gap from rail to wall as a fraction, `exact_gap / denominator`, in
// tenths of a millimeter. It's negative if the rail is inside the wall.
pub spec fn denominator(basis: Basis) -> Int {
  match basis {
    :measured(_) => 1
    :estimated(span) => span.above.height.units - span.below.height.units
  }
}

pub spec fn exact_gap(
  axes: Axes,
  profile: Profile,
  rail: Point,
  basis: Basis,
  height: Length,
) -> Int {
  offset = match basis {
    :measured(reading) => reading.offset.units
    :estimated(span) => span.below.offset.units * denominator(basis)
      + (span.above.offset.units - span.below.offset.units)
        * (height.units - span.below.height.units)
  }

  rail_to_plumb = match profile.wall {
    :left | :right => profile.plumb.position.x.units - rail.x.units
    :front | :back => profile.plumb.position.y.units - rail.y.units
  }

  rail_to_wall = rail_to_plumb * denominator(basis) + offset
  if wall_ahead(axes, profile.wall.axis, 1) == profile.wall { rail_to_wall } else { -rail_to_wall }
}

// A clearance is rounded to the nearest tenth, with a tie going up. A depth is always rounded up,
// so that no clash is shown as 0.0.
pub spec fn is_rounded(rounded: RoundedGap, gap: Int, divisor: Int) -> Bool {
  match rounded {
    :clear_by(reach) => gap >= 0 and -divisor < 2 * (reach.units * divisor - gap) <= divisor
    :inside_by(depth) => gap < 0 and (depth.units - 1) * divisor < -gap <= depth.units * divisor
  }
}

// Negative if the rail is inside the wall.
pub fn gap_at_landing(axes: Axes, profile: Profile, rail: Point, reading: Reading) -> Gap {
  claim result.units == exact_gap(axes, profile, rail, :measured(reading), reading.height)

  axis = profile.wall.axis
  wall_position = profile.plumb.position.along(axis) + reading.offset
  axes.toward(profile.wall, wall_position - rail.along(axis))
}

// An estimate adds two gaps, each weighted by a difference in height. These are in tenths.
const max_spacing = 2 * max_length.units
const max_weighted_gap = 2 * max_gap.units * max_spacing

// A tie goes up, even below zero.
fn round_to_tenth(gap: Int, divisor: Int) -> Mm {
  require 0 < divisor <= max_spacing and -max_weighted_gap <= gap <= max_weighted_gap

  Mm.units((2 * gap + divisor).floor_div(2 * divisor))
}

// The side of the wall is decided before rounding, which could hide a small clash.
fn round_gap(gap: Int, divisor: Int) -> RoundedGap {
  require 0 < divisor <= max_spacing and -max_weighted_gap <= gap <= max_weighted_gap
  claim is_rounded(result, gap, divisor)

  if gap < 0 {
    :inside_by(Mm.units((-gap).ceil_div(divisor)))
  } else {
    :clear_by(round_to_tenth(gap, divisor))
  }
}

// The exact gap in tenths, as a numerator and a denominator.
fn gap_fraction(
  axes: Axes,
  profile: Profile,
  rail: Point,
  basis: Basis,
  height: Length,
) -> (Int, Int) {
  claim result.0 == exact_gap(axes, profile, rail, basis, height) and result.1 == denominator(basis)
  claim 0 < result.1 <= max_spacing and -max_weighted_gap <= result.0 <= max_weighted_gap

  match basis {
    :measured(reading) => (gap_at_landing(axes, profile, rail, reading).units, 1)
    :estimated(span) => {
      gap_below = gap_at_landing(axes, profile, rail, span.below).units
      gap_above = gap_at_landing(axes, profile, rail, span.above).units
      rise = (height - span.below.height).units
      remaining = (span.above.height - height).units
      (gap_below * remaining + gap_above * rise, span.spacing().units)
    }
  }
}

pub fn rounded_gap_at(
  axes: Axes,
  profile: Profile,
  rail: Point,
  basis: Basis,
  height: Length,
) -> RoundedGap {
  claim is_rounded(result, exact_gap(axes, profile, rail, basis, height), denominator(basis))

  (gap, divisor) = gap_fraction(axes, profile, rail, basis, height)
  round_gap(gap, divisor)
}

// A point on a straight line is never beyond both of its ends.
proof fn lies_between(axes: Axes, profile: Profile, rail: Point, span: Span, height: Length) {
  require span.below.height < height < span.above.height

  spec below = gap_at_landing(axes, profile, rail, span.below).units
  spec above = gap_at_landing(axes, profile, rail, span.above).units
  spec spacing = denominator(:estimated(span))
  claim min(below, above) * spacing
    <= exact_gap(axes, profile, rail, :estimated(span), height)
    <= max(below, above) * spacing

  spec rise = height.units - span.below.height.units
  prove exact_gap(axes, profile, rail, :estimated(span), height)
    == below * spacing + (above - below) * rise
}

pub spec fn nearest_tenth(gap: Int, divisor: Int) -> Int {
  if divisor > 0 { (2 * gap + divisor).floor_div(2 * divisor) } else { 0 }
}

// The gap rounded as a reach is, even if it's negative. So once a move has cleared the wall, the
// reach is this plus the distance moved, which isn't true of a depth that was rounded up.
pub fn nearest_gap(axes: Axes, profile: Profile, rail: Point, basis: Basis, height: Length) -> Gap {
  proved require if basis is :estimated(span) { span.below.height < height < span.above.height }
  claim result.units
    == nearest_tenth(exact_gap(axes, profile, rail, basis, height), denominator(basis))

  (gap, divisor) = gap_fraction(axes, profile, rail, basis, height)
  round_to_tenth(gap, divisor)
}

// An estimated reach is never shorter or longer than both of the measured ones around it.
pub proof fn an_estimate_never_overshoots(
  axes: Axes,
  profile: Profile,
  rail: Point,
  span: Span,
  height: Length,
) {
  require span.below.height < height < span.above.height

  spec below = gap_at_landing(axes, profile, rail, span.below)
  spec above = gap_at_landing(axes, profile, rail, span.above)
  claim match rounded_gap_at(axes, profile, rail, :estimated(span), height) {
    :clear_by(reach) => reach >= 0 and min(below, above) <= reach <= max(below, above)
    :inside_by(depth) => depth > 0 and min(below, above) <= -depth
  }

  lies_between(axes, profile, rail, span, height)
}

// A straight line between two readings that clear the rail clears it too.
pub proof fn clear_between(axes: Axes, profile: Profile, rail: Point, span: Span, height: Length) {
  require span.below.height < height < span.above.height
  require exact_gap(axes, profile, rail, :measured(span.below), span.below.height) >= 0
  require exact_gap(axes, profile, rail, :measured(span.above), span.above.height) >= 0

  claim exact_gap(axes, profile, rail, :estimated(span), height) >= 0
}
