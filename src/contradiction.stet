// Whether a wall's other readings bear out an estimate's straight line.
import ./profile { Profile, Reading, Span }
import ./shaft { Length, Mm }

// A reading from another plumb line, which is `difference` off an estimate's straight line.
pub data Contradiction { plumb: Text, reading: Reading, difference: Mm }

spec fn wall_position(profile: Profile, reading: Reading) -> Int {
  reading.offset.units + match profile.wall {
    :left | :right => profile.plumb.position.x.units
    :front | :back => profile.plumb.position.y.units
  }
}

// The claims describe how far a reading from `other` is off the straight line through two of
// `own`'s as a fraction, `exact_difference / rise`, in tenths of a millimeter.
pub spec fn rise(below: Reading, above: Reading) -> Int { above.height.units - below.height.units }

pub spec fn exact_difference(
  own: Profile,
  below: Reading,
  above: Reading,
  other: Profile,
  reading: Reading,
) -> Int {
  line = wall_position(own, below) * rise(reading, above)
    + wall_position(own, above) * rise(below, reading)
  (wall_position(other, reading) * rise(below, above) - line).abs()
}

// Whether no reading of the wall between the two is further from their line than the limit.
pub spec fn is_borne_out(
  profiles: [Profile],
  own: Profile,
  below: Reading,
  above: Reading,
  limit: Length,
) -> Bool {
  every other in profiles {
    every reading in other.readings {
      if other.wall == own.wall and below.height < reading.height < above.height {
        exact_difference(own, below, above, other, reading) <= limit.units * rise(below, above)
      }
    }
  }
}

// Whether the contradiction names one of the other profile's readings of the wall within the span,
// with its difference rounded up.
spec fn names(found: Contradiction, own: Profile, span: Span, other: Profile) -> Bool {
  difference = exact_difference(own, span.below, span.above, other, found.reading)
  spacing = rise(span.below, span.above)
  other.plumb.name == found.plumb
    and other.wall == own.wall
    and other.readings.has(found.reading)
    and span.below.height < found.reading.height < span.above.height
    and (found.difference.units - 1) * spacing < difference <= found.difference.units * spacing
}

// Whether no reading of the wall within the span is further off than this one from `profiles[at]`.
// A tie goes to the lowest, and then to the earliest profile.
spec fn is_furthest(
  reading: Reading,
  at: Int,
  profiles: [Profile],
  own: Profile,
  span: Span,
) -> Bool {
  0 <= at < profiles.size and every i, other in profiles {
    every rival in other.readings {
      if other.wall == own.wall and span.below.height < rival.height < span.above.height {
        lead = exact_difference(own, span.below, span.above, profiles[at], reading)
          - exact_difference(own, span.below, span.above, other, rival)
        wins_tie = reading.height < rival.height or (reading.height == rival.height and at <= i)
        lead > 0 or (lead == 0 and wins_tie)
      }
    }
  }
}

pub spec fn is_worst(found: Contradiction, profiles: [Profile], own: Profile, span: Span) -> Bool {
  any at, other in profiles {
    names(found, own, span, other) and is_furthest(found.reading, at, profiles, own, span)
  }
}

// How far the reading is off the span's straight line, in tenths. It's multiplied by the span's
// spacing, so that differences can be compared exactly.
fn scaled_difference(own: Profile, span: Span, other: Profile, reading: Reading) -> Int {
  require other.wall == own.wall
  claim result == exact_difference(own, span.below, span.above, other, reading)

  axis = own.wall.axis
  start = own.plumb.position.along(axis) + span.below.offset
  moved = (other.plumb.position.along(axis) + reading.offset - start).units
  lean = (span.above.offset - span.below.offset).units
  (moved * span.spacing().units - lean * (reading.height - span.below.height).units).abs()
}

// The lowest of the other profile's readings within the span that are furthest off its line.
fn furthest_reading(own: Profile, span: Span, other: Profile) -> read Reading? {
  require other.wall == own.wall
  claim if result is some(found) {
    other.readings.has(found) and span.below.height < found.height < span.above.height
  }

  claim every reading in other.readings {
    if span.below.height < reading.height < span.above.height {
      result is some(found) and {
        difference = exact_difference(own, span.below, span.above, other, found)
        rival = exact_difference(own, span.below, span.above, other, reading)
        rival < difference or (rival == difference and found.height <= reading.height)
      }
    }
  }

  from = other.readings.partition_point(reading => reading.height <= span.below.height)
  to = other.readings.partition_point(reading => reading.height < span.above.height)
  other.readings[from..to].max_by(reading => scaled_difference(own, span, other, reading))
}

// The span's readings are neighbors in `own`, so any that are within it come from other plumb
// lines.
pub fn worst_contradiction(
  profiles: [Profile],
  own: Profile,
  span: Span,
  limit: Length,
) -> Contradiction? {
  claim (result is none) == is_borne_out(profiles, own, span.below, span.above, limit)
  claim if result is some(found) {
    found.difference > limit and is_worst(found, profiles, own, span)
  }

  spacing = span.spacing().units
  var worst: Contradiction? = none, greatest = limit.units * spacing
  spec var source = 0
  for at, other in profiles {
    invariant match worst {
      none => greatest == limit.units * spacing
        and is_borne_out(profiles[..at], own, span.below, span.above, limit)
      some(found) => is_furthest(found.reading, source, profiles[..at], own, span)
        and names(found, own, span, profiles[source])
        and greatest
          == exact_difference(own, span.below, span.above, profiles[source], found.reading)
        and greatest > limit.units * spacing
    }

    if other.wall != own.wall { continue }
    reading = furthest_reading(own, span, other) else continue
    difference = scaled_difference(own, span, other, reading)
    is_lower = worst is some(found) and reading.height < found.reading.height
    if difference > greatest or (difference == greatest and is_lower) {
      spec source = at
      greatest = difference
      worst = Contradiction {
        plumb: other.plumb.name,
        reading,
        difference: Mm.units(difference.ceil_div(spacing)),
      }
    }
  }

  worst
}
