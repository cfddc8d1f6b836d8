// What the whole survey says about a rail: a verdict for each bracket, and any clashes.
part proofs/mirror, proofs/verdicts

import ./catalog { BracketType }
import ./contradiction {
  Contradiction, exact_difference, is_borne_out, is_worst, worst_contradiction,
}
import ./gap { clear_between, denominator, exact_gap, gap_at_landing, is_rounded, rounded_gap_at }
import ./profile {
  Basis, Doubt, Limits, Plumb, Profile, Reading, Span, are_neighbors, is_justified, is_known,
  is_sound, neighbors_are_the_basis,
}
import ./shaft { Axes, Axis, Length, Mm, Point, Wall }

// The profiles are in the order that their plumb lines were declared.
pub data Survey { axes: Axes, limits: Limits, profiles: List<Profile> }

// A rail's brackets reach to `wall`, as it was measured from `plumb`. Its `types` are those that it
// allows, in the order that they were declared, so it has none only if the sheet has none.
pub data Rail {
  name: Text,
  position: Point,
  wall: Wall,
  plumb: Plumb,
  bracket_heights: List<Length>,
  types: List<BracketType> = [],
  is_pinned: Bool = false,
}

// A rail is `depth` inside a wall, according to readings from the plumb line.
pub data Clash { wall: Wall, plumb: Text, basis: Basis, depth: Mm }

// What the readings say of a bracket's own wall, wherever its rail stands. A wall that's known by
// an estimate may still be contradicted.
pub type Finding = known(Basis, Contradiction?) | unknown(Doubt)

// Why a bracket needs another reading.
pub type Request = unknown(Doubt) | contradicted(Contradiction)

// A clash comes with any contradiction of the estimate of the bracket's own wall, whichever wall
// the rail is inside.
pub type Verdict = reach(Mm, Basis) | clash(Clash, Contradiction?) | measure(Request)

pub fn Verdict.needs_reading(self) -> Bool { self is :measure(_) | :clash(_, some(_)) }

pub data Bracket { height: Length, verdict: Verdict }
pub data Assessment { rail: Rail, brackets: List<Bracket>, landing_clashes: List<Clash> }

// Returns a profile with no readings if that wall was never measured from that plumb line.
pub fn Survey.profile_of(self, wall: Wall, plumb: Plumb) -> Profile {
  claim result.wall == wall and result.plumb == plumb
  claim if @profiles.any(each => each.wall == wall and each.plumb == plumb) {
    @profiles.has(result)
  } else {
    result.readings.is_empty()
  }

  found = @profiles.first_where(each => each.wall == wall and each.plumb == plumb)
  found else Profile { wall, plumb, readings: [] }
}

// Whether there's a contradiction exactly when the basis is an estimate that the wall's other
// readings don't bear out, and it names the worst of them.
spec fn is_compared(
  contradiction: Contradiction?,
  survey: Survey,
  own_wall: Profile,
  basis: Basis,
) -> Bool {
  if basis is :estimated(span)
      and not is_borne_out(survey.profiles, own_wall, span.below, span.above, survey.limits.shift) {
    contradiction is some(found)
      and found.difference > survey.limits.shift
      and is_worst(found, survey.profiles, own_wall, span)
  } else {
    contradiction is none
  }
}

spec fn is_true_finding(
  finding: Finding,
  survey: Survey,
  own_wall: Profile,
  height: Length,
) -> Bool {
  lookup = own_wall.look_up(height, survey.limits)
  match finding {
    :unknown(doubt) => lookup == :unknown(doubt)
    :known(basis, contradiction) =>
      lookup == :known(basis) and is_compared(contradiction, survey, own_wall, basis)
  }
}

// Gives the findings for one rail's brackets. Their heights rise, so keeping the last comparison
// means that each estimate is only compared once, however many brackets share it.
pub type Finder {
  pub readonly survey: read Survey,
  pub readonly own_wall: read Profile,
  compared: Span? = none,
  contradiction: Contradiction? = none,
}
  claim if @compared is some(span) {
    @contradiction == worst_contradiction(@survey.profiles, @own_wall, span, @survey.limits.shift)
  }

pub fn Finder.new(survey: Survey, own_wall: Profile) -> Finder { Finder { survey, own_wall } }

// Inlining lets the compiler leave out copies of the readings that a caller only looks at.
pub inline fn Finder.finding_at(edit self, height: Length) -> Finding {
  claim @survey == old @survey and @own_wall == old @own_wall
  claim is_true_finding(result, @survey, @own_wall, height)

  match @own_wall.look_up(height, @survey.limits) {
    :unknown(doubt) => :unknown(doubt)
    :known(:measured(reading)) => :known(:measured(reading), none)
    :known(:estimated(span)) => {
      if @compared != span {
        @contradiction =
          worst_contradiction(@survey.profiles, @own_wall, span, @survey.limits.shift)
        @compared = span
      }

      :known(:estimated(span), @contradiction)
    }
  }
}

// Whether the wall is known at the height, and the position is inside it.
spec fn is_inside(survey: Survey, profile: Profile, position: Point, height: Length) -> Bool {
  profile.look_up(height, survey.limits) is :known(basis)
    and exact_gap(survey.axes, profile, position, basis, height) < 0
}

spec fn clears_every_wall(survey: Survey, position: Point, height: Length) -> Bool {
  every profile in survey.profiles { not is_inside(survey, profile, position, height) }
}

// Whether the clash names the profile's wall and plumb line, readings of it that may be used at the
// height, and how deep they put the position inside it.
spec fn describes(
  clash: Clash,
  survey: Survey,
  profile: Profile,
  position: Point,
  height: Length,
) -> Bool {
  clash.wall == profile.wall
    and clash.plumb == profile.plumb.name
    and is_sound(clash.basis, profile, survey.limits, height)
    and is_rounded(
      :inside_by(clash.depth),
      exact_gap(survey.axes, profile, position, clash.basis, height),
      denominator(clash.basis),
    )
}

// The first clash with a wall that's known at the height.
fn Survey.first_clash(self, position: Point, height: Length) -> Clash? {
  claim (result is none) == clears_every_wall(self, position, height)
  claim if result is some(clash) {
    any profile in @profiles { describes(clash, self, profile, position, height) }
  }

  for profile in @profiles {
    :known(basis) = profile.look_up(height, @limits) else continue
    if rounded_gap_at(@axes, profile, position, basis, height) is :inside_by(depth) {
      return Clash { wall: profile.wall, plumb: profile.plumb.name, basis, depth }
    }
  }

  none
}

// Whether this is the verdict for a bracket that's fixed to `own_wall`, on a rail at the position.
spec fn is_true_verdict(
  verdict: Verdict,
  survey: Survey,
  own_wall: Profile,
  position: Point,
  height: Length,
) -> Bool {
  :known(basis) = own_wall.look_up(height, survey.limits)
    else return verdict is :measure(:unknown(doubt))
      and is_justified(doubt, own_wall, survey.limits, height)

  is_inside_own = is_inside(survey, own_wall, position, height)
  is_clear = not is_inside_own and clears_every_wall(survey, position, height)
  gap = exact_gap(survey.axes, own_wall, position, basis, height)
  match verdict {
    :reach(reach, used) => is_clear
      and is_compared(none, survey, own_wall, basis)
      and used == basis
      and is_sound(basis, own_wall, survey.limits, height)
      and is_rounded(:clear_by(reach), gap, denominator(basis))
    :clash(clash, contradiction) => not is_clear
      and is_compared(contradiction, survey, own_wall, basis)
      and clash.depth > 0
      and if is_inside_own {
        describes(clash, survey, own_wall, position, height)
      } else {
        any profile in survey.profiles { describes(clash, survey, profile, position, height) }
      }
    :measure(request) =>
      is_clear and request is :contradicted(found) and is_compared(found, survey, own_wall, basis)
  }
}

fn Survey.verdict(
  self,
  own_wall: Profile,
  take finding: Finding,
  position: Point,
  height: Length,
) -> Verdict {
  proved require is_true_finding(finding, self, own_wall, height)
  claim is_true_verdict(result, self, own_wall, position, height)

  match take finding {
    :unknown(doubt) => :measure(:unknown(doubt))
    :known(basis, contradiction) => match rounded_gap_at(@axes, own_wall, position, basis, height) {
      :inside_by(depth) => {
        clash = Clash { wall: own_wall.wall, plumb: own_wall.plumb.name, basis, depth }
        :clash(clash, contradiction)
      }
      :clear_by(reach) => if @first_clash(position, height) is some(clash) {
        :clash(clash, contradiction)
      } else if contradiction is some(found) {
        :measure(:contradicted(found))
      } else {
        :reach(reach, basis)
      }
    }
  }
}

fn Survey.brackets(self, own_wall: Profile, position: Point, heights: [Length]) -> List<Bracket> {
  claim result.size == heights.size
  claim every i, height in heights {
    result[i].height == height
      and is_true_verdict(result[i].verdict, self, own_wall, position, height)
  }

  var finder = Finder(self, own_wall), brackets = List<Bracket>()
  for height in heights {
    verdict = @verdict(own_wall, finder.finding_at(height), position, height)
    brackets.push(Bracket { height, verdict })
  }

  brackets
}

// Whether the reading puts the position inside its wall.
spec fn shows_clash(axes: Axes, profile: Profile, position: Point, reading: Reading) -> Bool {
  exact_gap(axes, profile, position, :measured(reading), reading.height) < 0
}

// Whether the clash names the reading, its wall and its plumb line, with the exact depth.
spec fn names(
  clash: Clash,
  axes: Axes,
  profile: Profile,
  position: Point,
  reading: Reading,
) -> Bool {
  clash.wall == profile.wall
    and clash.plumb == profile.plumb.name
    and clash.basis == :measured(reading)
    and clash.depth.units == -exact_gap(axes, profile, position, :measured(reading), reading.height)
}

fn clash_at(axes: Axes, profile: Profile, position: Point, reading: Reading) -> Clash? {
  claim (result is not none) == shows_clash(axes, profile, position, reading)
  claim if result is some(clash) { names(clash, axes, profile, position, reading) }

  gap = gap_at_landing(axes, profile, position, reading)
  if gap >= 0 { return none }
  Clash { wall: profile.wall, plumb: profile.plumb.name, basis: :measured(reading), depth: -gap }
}

spec fn clears_every_reading(survey: Survey, position: Point) -> Bool {
  every profile in survey.profiles {
    every reading in profile.readings { not shows_clash(survey.axes, profile, position, reading) }
  }
}

// Whether every reading that puts the position inside its wall is listed, and nothing else is.
spec fn lists_each_clash(clashes: [Clash], survey: Survey, position: Point) -> Bool {
  misses_none = every profile in survey.profiles {
    every reading in profile.readings {
      if shows_clash(survey.axes, profile, position, reading) {
        any clash in clashes { names(clash, survey.axes, profile, position, reading) }
      }
    }
  }

  invents_none = every clash in clashes {
    clash.depth > 0 and any profile in survey.profiles {
      any reading in profile.readings { names(clash, survey.axes, profile, position, reading) }
    }
  }

  misses_none and invents_none
}

// A rail runs past every landing, so a wall that bulges there is in its way even if each bracket
// is clear.
fn Survey.landing_clashes(self, position: Point) -> List<Clash> {
  claim result.is_empty() == clears_every_reading(self, position)
  claim lists_each_clash(result, self, position)

  @profiles.flat_map(profile => {
    profile.readings.filter_map(reading => clash_at(@axes, profile, position, reading))
  })
}

// Whether the wall is known at the height, and no other reading contradicts an estimate there.
pub spec fn is_settled(survey: Survey, own_wall: Profile, height: Length) -> Bool {
  is_known(own_wall, survey.limits, height) and every below in own_wall.readings {
    every above in own_wall.readings {
      if are_neighbors(own_wall, below, above, height) {
        is_borne_out(survey.profiles, own_wall, below, above, survey.limits.shift)
      }
    }
  }
}

// Whether no reading puts the rail inside a wall, and its own wall is settled at every bracket.
pub spec fn is_clear_and_settled(survey: Survey, rail: Rail) -> Bool {
  clears_every_reading(survey, rail.position) and every height in rail.bracket_heights {
    is_settled(survey, survey.profile_of(rail.wall, rail.plumb), height)
  }
}

pub fn Survey.assess(self, rail: Rail) -> Assessment {
  claim result.rail == rail and result.brackets.size == rail.bracket_heights.size
  claim every i, height in rail.bracket_heights {
    result.brackets[i].height == height
      and is_true_verdict(
        result.brackets[i].verdict,
        self,
        @profile_of(rail.wall, rail.plumb),
        rail.position,
        height,
      )
  }

  // No reach comes from an estimate that the sheet's own readings contradict.
  claim every bracket in result.brackets {
    if bracket.verdict is :reach(_, :estimated(span)) {
      is_borne_out(
        @profiles,
        @profile_of(rail.wall, rail.plumb),
        span.below,
        span.above,
        @limits.shift,
      )
    }
  }

  // The readings alone decide which brackets are to be measured.
  claim every i, height in rail.bracket_heights {
    result.brackets[i].verdict.needs_reading()
      == not is_settled(self, @profile_of(rail.wall, rail.plumb), height)
  }

  claim result.landing_clashes.is_empty() == clears_every_reading(self, rail.position)
  claim lists_each_clash(result.landing_clashes, self, rail.position)

  // The summary counts a rail as clashing by its landings alone.
  claim if result.landing_clashes.is_empty() {
    every bracket in result.brackets { bracket.verdict is not :clash(_, _) }
  }

  claim result.is_clear_with_all_reaches() == is_clear_and_settled(self, rail)

  own_wall = @profile_of(rail.wall, rail.plumb)
  brackets = @brackets(own_wall, rail.position, rail.bracket_heights)
  proof landings_show_every_clash(self, rail.position, rail.bracket_heights)
  prove every i, height in rail.bracket_heights {
    brackets[i].verdict.needs_reading() == not is_settled(self, own_wall, height)
  } by {
    only_a_settled_wall_gives_a_reach(self, own_wall, rail.position, height, brackets[i].verdict)
  }

  Assessment { rail, brackets, landing_clashes: @landing_clashes(rail.position) }
}

// Whether the rail is clear of the walls, and each of its brackets has a reach.
pub fn Assessment.is_clear_with_all_reaches(self) -> Bool {
  @landing_clashes.is_empty() and @brackets.all(bracket => bracket.verdict is :reach(_, _))
}
