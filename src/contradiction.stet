// Whether a wall's other readings bear out an estimate's straight line.
import ./profile { Profile, Reading }
import ./shaft { Length }

spec fn wall_position(profile: Profile, reading: Reading) -> Int {
  reading.offset.units + match profile.wall {
    :left | :right => profile.plumb.position.x.units
    :front | :back => profile.plumb.position.y.units
  }
}

// The claims describe how far a reading from `other` is off the straight line through two of
// `own`'s as a fraction, `exact_difference / rise`, in tenths of a millimeter.
pub spec fn rise(below: Reading, above: Reading) -> Int { above.height.units - below.height.units }

pub spec fn exact_difference(
  own: Profile,
  below: Reading,
  above: Reading,
  other: Profile,
  reading: Reading,
) -> Int {
  line = wall_position(own, below) * rise(reading, above)
    + wall_position(own, above) * rise(below, reading)
  (wall_position(other, reading) * rise(below, above) - line).abs()
}

// Whether no reading of the wall between the two is further from their line than the limit.
pub spec fn is_borne_out(
  profiles: [Profile],
  own: Profile,
  below: Reading,
  above: Reading,
  limit: Length,
) -> Bool {
  every other in profiles {
    every reading in other.readings {
      if other.wall == own.wall and below.height < reading.height < above.height {
        exact_difference(own, below, above, other, reading) <= limit.units * rise(below, above)
      }
    }
  }
}
