// How much room a rail has where it stands, which is what the advice starts from.
import ./gap { denominator, exact_gap, gap_at_landing, nearest_gap, nearest_tenth }
import ./profile { neighbors_are_the_basis }
import ./shaft { Gap, Length, Point, Wall }
import ./survey { Finder, Rail, Survey, is_settled }

// The least gap that any reading leaves between the position and the wall, if it has any readings.
pub fn clearance(survey: Survey, wall: Wall, position: Point) -> Gap? {
  claim every profile in survey.profiles {
    every reading in profile.readings {
      if profile.wall == wall {
        result is some(least) and least <= gap_at_landing(survey.axes, profile, position, reading)
      }
    }
  }

  claim if result is some(least) {
    any profile in survey.profiles {
      profile.wall == wall and any reading in profile.readings {
        least == gap_at_landing(survey.axes, profile, position, reading)
      }
    }
  }

  survey.profiles
    .filter_map(profile => {
      if profile.wall != wall { return none }
      profile.readings.map(reading => gap_at_landing(survey.axes, profile, position, reading)).min()
    })
    .min()
}

// The gap to the rail's own wall, to the nearest tenth, or none if a bracket at that height would
// say MEASURE even if nothing clashed.
pub spec fn settled_gap(survey: Survey, rail: Rail, height: Length) -> Int? {
  own_wall = survey.profile_of(rail.wall, rail.plumb)
  if not is_settled(survey, own_wall, height) { return none }
  :known(basis) = own_wall.look_up(height, survey.limits) else return none
  nearest_tenth(exact_gap(survey.axes, own_wall, rail.position, basis, height), denominator(basis))
}

// The gap to the rail's own wall at each bracket that would have a reach if nothing clashed.
pub fn settled_gaps(survey: Survey, rail: Rail) -> List<Gap> {
  claim every height in rail.bracket_heights {
    if settled_gap(survey, rail, height) is some(tenths) {
      any gap in result { gap.units == tenths }
    }
  }

  claim every gap in result {
    any height in rail.bracket_heights { settled_gap(survey, rail, height) == gap.units }
  }

  own_wall = survey.profile_of(rail.wall, rail.plumb)
  var finder = Finder(survey, own_wall), gaps = List<Gap>()
  for height in rail.bracket_heights {
    :known(basis, contradiction) = finder.finding_at(height) else continue
    proof neighbors_are_the_basis(own_wall, survey.limits, height, basis)
    if contradiction is none {
      gaps.push(nearest_gap(survey.axes, own_wall, rail.position, basis, height))
    }
  }

  gaps
}
