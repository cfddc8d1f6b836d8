// A wall's readings up the shaft, and which of them may be used at a given height.
import ./shaft { Length, Mm, Point, Wall }

pub data Plumb { name: Text, position: Point }

// The signed offset from a plumb line to a wall, at a landing.
pub data Reading { landing: Text, height: Length, offset: Length }

// One wall, as measured from one plumb line.
pub data Profile { wall: Wall, plumb: Plumb, readings: List<Reading> }
  where every i in 1..readings.size { readings[i - 1].height < readings[i].height }

// The most that two readings may differ in height and in offset, for an estimate between them.
pub data Limits { spacing: Length, shift: Length }

pub data Span { below: Reading, above: Reading } where below.height < above.height

pub fn Span.spacing(self) -> Mm { @above.height - @below.height }
pub fn Span.shift(self) -> Mm { (@above.offset - @below.offset).abs() }

pub fn Limits.allows_spacing(self, span: Span) -> Bool { span.spacing() <= @spacing }
pub fn Limits.allows_shift(self, span: Span) -> Bool { span.shift() <= @shift }

// The readings that give a wall's position at some height.
pub type Basis = measured(Reading) | estimated(Span)

// Why a wall's position isn't known at some height.
pub type Doubt = no_readings | below_lowest(Reading) | above_highest(Reading) | over_limit(Span)

pub type Lookup = known(Basis) | unknown(Doubt)

// Whether the two readings are the nearest ones below and above the height.
pub spec fn are_neighbors(
  profile: Profile,
  below: Reading,
  above: Reading,
  height: Length,
) -> Bool {
  profile.readings.has(below)
    and profile.readings.has(above)
    and below.height < height < above.height
    and every other in profile.readings {
      other.height <= below.height or other.height >= above.height
    }
}

pub spec fn are_within(limits: Limits, below: Reading, above: Reading) -> Bool {
  above.height - below.height <= limits.spacing
    and -limits.shift <= above.offset - below.offset <= limits.shift
}

// Whether the wall's position at the height may be taken from these readings.
pub spec fn is_sound(basis: Basis, profile: Profile, limits: Limits, height: Length) -> Bool {
  match basis {
    :measured(reading) => profile.readings.has(reading) and reading.height == height
    :estimated(span) => are_neighbors(profile, span.below, span.above, height)
      and are_within(limits, span.below, span.above)
  }
}

// Whether this is a true reason why the wall isn't known at the height.
pub spec fn is_justified(doubt: Doubt, profile: Profile, limits: Limits, height: Length) -> Bool {
  match doubt {
    :no_readings => profile.readings.is_empty()
    :below_lowest(lowest) => profile.readings.has(lowest)
      and every other in profile.readings { height < lowest.height <= other.height }
    :above_highest(highest) => profile.readings.has(highest)
      and every other in profile.readings { other.height <= highest.height < height }
    :over_limit(span) => are_neighbors(profile, span.below, span.above, height)
      and not are_within(limits, span.below, span.above)
  }
}

// Whether the wall was measured at the height, or just below and above it within both limits.
pub spec fn is_known(profile: Profile, limits: Limits, height: Length) -> Bool {
  profile.readings.any(reading => reading.height == height) or any below in profile.readings {
    any above in profile.readings {
      are_neighbors(profile, below, above, height) and are_within(limits, below, above)
    }
  }
}

// A height has at most one pair of neighbors, and none if the wall was measured there.
pub proof fn neighbors_are_the_basis(
  profile: Profile,
  limits: Limits,
  height: Length,
  basis: Basis,
) {
  require is_sound(basis, profile, limits, height)

  claim every below in profile.readings {
    every above in profile.readings {
      if are_neighbors(profile, below, above, height) {
        basis is :estimated(span) and span.below == below and span.above == above
      }
    }
  }
}

pub fn Profile.look_up(self, height: Length, limits: Limits) -> Lookup {
  claim (result is :known(_)) == is_known(self, limits, height)
  claim match result {
    :known(basis) => is_sound(basis, self, limits, height)
    :unknown(doubt) => is_justified(doubt, self, limits, height)
  }

  highest = @readings.last() else return :unknown(:no_readings)
  index = @readings.partition_point(reading => reading.height < height)
  above = @readings.get(index) else return :unknown(:above_highest(highest))
  if above.height == height { return :known(:measured(above)) }
  if index == 0 { return :unknown(:below_lowest(above)) }

  span = Span { below: @readings[index - 1], above }
  if limits.allows_spacing(span) and limits.allows_shift(span) {
    :known(:estimated(span))
  } else {
    :unknown(:over_limit(span))
  }
}
