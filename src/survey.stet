// What the whole survey says about a rail: a verdict for each bracket, and any clashes.
import ./fit { denominator, exact_gap, fit_at, is_rounded }
import ./profile { Basis, Doubt, Limits, Plumb, Profile, is_justified, is_sound }
import ./shaft { Axes, Length, Mm, Point, Wall }

pub data Survey { axes: Axes, limits: Limits, profiles: List<Profile> }

// A rail's brackets reach to `wall`, as it was measured from `plumb`.
pub data Rail {
  name: Text,
  position: Point,
  wall: Wall,
  plumb: Plumb,
  bracket_heights: List<Length>,
}

// A rail is `depth` inside a wall, according to readings from the plumb line.
pub data Clash { wall: Wall, plumb: Text, basis: Basis, depth: Mm }

pub type Verdict = reach(Mm, Basis) | clash(Clash) | measure(Doubt)

// Returns a profile with no readings if that wall was never measured from that plumb line.
pub fn Survey.profile_of(self, wall: Wall, plumb: Plumb) -> Profile {
  claim result.wall == wall and result.plumb == plumb
  claim if @profiles.any(each => each.wall == wall and each.plumb == plumb) {
    @profiles.has(result)
  } else {
    result.readings.is_empty()
  }

  found = @profiles.first_where(each => each.wall == wall and each.plumb == plumb)
  found else Profile { wall, plumb, readings: [] }
}

// Whether the wall is known at the height, and the position is inside it.
spec fn is_inside(survey: Survey, profile: Profile, position: Point, height: Length) -> Bool {
  profile.look_up(height, survey.limits) is :known(basis)
    and exact_gap(survey.axes, profile, position, basis, height) < 0
}

// Judges a bracket by one wall alone.
fn Survey.verdict_against(self, profile: Profile, position: Point, height: Length) -> Verdict {
  claim (result is :clash(_)) == is_inside(self, profile, position, height)

  match profile.look_up(height, @limits) {
    :unknown(doubt) => :measure(doubt)
    :known(basis) => match fit_at(@axes, profile, position, basis, height) {
      :clear_by(reach) => :reach(reach, basis)
      :inside_by(depth) =>
        :clash(Clash { wall: profile.wall, plumb: profile.plumb.name, basis, depth })
    }
  }
}

// Judges a bracket that's fixed to `own_wall`, for a rail at the position.
fn Survey.verdict(self, own_wall: Profile, position: Point, height: Length) -> Verdict {
  claim if result is :reach(reach, basis) {
    is_sound(basis, own_wall, @limits, height)
      and is_rounded(
        :clear_by(reach),
        exact_gap(@axes, own_wall, position, basis, height),
        denominator(basis),
      )
      and every profile in @profiles { not is_inside(self, profile, position, height) }
  }

  claim if result is :measure(doubt) { is_justified(doubt, own_wall, @limits, height) }
  claim if result is :clash(_) {
    is_inside(self, own_wall, position, height)
      or any profile in @profiles { is_inside(self, profile, position, height) }
  }

  verdict = @verdict_against(own_wall, position, height)
  if verdict is not :reach(_, _) { return verdict }

  for profile in @profiles {
    if @verdict_against(profile, position, height) is :clash(clash) { return :clash(clash) }
  }

  verdict
}
