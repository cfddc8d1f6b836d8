// Turns a sheet's text into a survey and its rails, or refuses it.
import ./catalog { BracketType }
import ./checks {
  declared_axes, declared_limit, declared_plumb, is_acceptable, is_well_formed,
  lists_each_wrong_sign, problems_of, repeats_no_reading,
}
import ./draft { Draft, Landing, RailPlan, gather }
import ./profile { Limits, Plumb, Profile, Reading }
import ./shaft { Wall, wall_ahead }
import ./survey { Rail, Survey, is_clear_and_settled }
import ./syntax { Numbered, Refusal, WallReading }

pub data Sheet { survey: Survey, rails: List<Rail>, types: List<BracketType> }

// A sheet with no types gets no Type column, order or advice, and no bracket says NO FIT.
pub fn Sheet.has_types(self) -> Bool { not @types.is_empty() }

// Whether the reading, filed under the profile, says just what the sheet's line does.
spec fn is_copy(
  profile: Profile,
  reading: Reading,
  landing: Landing,
  written: WallReading,
) -> Bool {
  profile.wall == written.wall
    and profile.plumb.name == written.plumb
    and reading.landing == landing.name
    and reading.height == landing.height
    and reading.offset == written.offset
}

spec fn holds(profile: Profile, landing: Landing, written: WallReading) -> Bool {
  any reading in profile.readings { is_copy(profile, reading, landing, written) }
}

spec fn invents_no_reading(landings: [Numbered<Landing>], profile: Profile) -> Bool {
  every reading in profile.readings {
    any landing in landings {
      any written in landing.value.readings {
        is_copy(profile, reading, landing.value, written.value)
      }
    }
  }
}

spec fn loses_no_reading_from(
  landings: [Numbered<Landing>],
  plumb: Str,
  profiles: [Profile],
) -> Bool {
  every landing in landings {
    every written in landing.value.readings {
      if written.value.plumb == plumb {
        any profile in profiles { holds(profile, landing.value, written.value) }
      }
    }
  }
}

// Whether the profiles have every reading of the sheet and no others, with one profile for each
// wall and plumb line that has any.
spec fn has_same_readings(draft: Draft, profiles: [Profile]) -> Bool {
  loses_none = every landing in draft.landings {
    every written in landing.value.readings {
      any profile in profiles { holds(profile, landing.value, written.value) }
    }
  }

  invents_none = every profile in profiles {
    draft.plumbs.any(plumb => plumb.value == profile.plumb)
      and profile.readings.size > 0
      and invents_no_reading(draft.landings, profile)
  }

  loses_none
    and invents_none
    and profiles.all_distinct(profile => (profile.wall, profile.plumb.name))
}

spec fn are_rising(landings: [Numbered<Landing>]) -> Bool {
  every j in 0..landings.size {
    every i in 0..j { landings[i].value.height < landings[j].value.height }
  }
}

fn reading_at(landing: Landing, wall: Wall, plumb: Plumb) -> Reading? {
  found = try landing.readings.first_where(
    each => each.value.wall == wall and each.value.plumb == plumb.name
  )
  Reading { landing: landing.name, height: landing.height, offset: found.value.offset }
}

fn profile_from(landings: [Numbered<Landing>], wall: Wall, plumb: Plumb) -> Profile {
  proved require are_rising(landings) and repeats_no_reading(landings)
  claim result.wall == wall and result.plumb == plumb and invents_no_reading(landings, result)
  claim every landing in landings {
    every written in landing.value.readings {
      if written.value.wall == wall and written.value.plumb == plumb.name {
        holds(result, landing.value, written.value)
      }
    }
  }

  readings = landings.filter_map(landing => reading_at(landing.value, wall, plumb))
  Profile { wall, plumb, readings }
}

// A profile for each wall that was measured from the plumb line.
fn profiles_from(landings: [Numbered<Landing>], plumb: Plumb) -> List<Profile> {
  proved require are_rising(landings) and repeats_no_reading(landings)
  claim result.all_distinct(profile => profile.wall)
  claim every profile in result {
    profile.plumb == plumb and profile.readings.size > 0 and invents_no_reading(landings, profile)
  }

  claim loses_no_reading_from(landings, plumb.name, result)

  var profiles = List<Profile>()
  for at, wall in Wall.all {
    invariant every profile in profiles {
      Wall.all[..at].has(profile.wall)
        and profile.plumb == plumb
        and profile.readings.size > 0
        and invents_no_reading(landings, profile)
    }

    invariant every landing in landings {
      every written in landing.value.readings {
        if written.value.plumb == plumb.name and Wall.all[..at].has(written.value.wall) {
          any profile in profiles { holds(profile, landing.value, written.value) }
        }
      }
    }

    found = profile_from(landings, wall, plumb)
    if not found.readings.is_empty() { profiles.push(found) }
  }

  profiles
}

fn profiles_of(draft: Draft) -> List<Profile> {
  proved require is_well_formed(draft)
  claim has_same_readings(draft, result)

  landings = draft.landings.sorted_by(landing => landing.value.height)
  var profiles = List<Profile>()
  for at, plumb in draft.plumbs {
    // The profiles so far have just the readings from the plumb lines that are done.
    invariant every profile in profiles {
      draft.plumbs[..at].any(done => done.value == profile.plumb)
        and profile.readings.size > 0
        and invents_no_reading(landings, profile)
    }

    invariant every done in draft.plumbs[..at] {
      loses_no_reading_from(landings, done.value.name, profiles)
    }

    profiles.append(profiles_from(landings, plumb.value))
  }

  profiles
}

// A rail with no `use` may use any type.
fn allowed_types(draft: Draft, plan: RailPlan) -> List<BracketType> {
  claim every kind: BracketType {
    result.has(kind)
      == (draft.types.any(each => each.value == kind)
        and (plan.type_names.is_empty() or plan.type_names.any(name => name.value == kind.name)))
  }

  // They stay in their declared order, which settles a tie.
  claim result == draft.types.map(each => each.value).filter(kind => result.has(kind))

  names = plan.type_names
  draft.types
    .map(each => each.value)
    .filter(each => names.is_empty() or names.any(name => name.value == each.name))
}

spec fn is_as_written(draft: Draft, plan: RailPlan, rail: Rail) -> Bool {
  rail.name == plan.heading.name
    and rail.position == plan.heading.position
    and rail.wall == plan.heading.wall
    and rail.plumb.name == plan.heading.plumb
    and draft.plumbs.any(plumb => plumb.value == rail.plumb)
    and rail.types == allowed_types(draft, plan)
    and rail.is_pinned == (plan.pin_lines.size > 0)
    and is_permutation(rail.bracket_heights, plan.bracket_heights.map(height => height.value))
    and every i in 1..rail.bracket_heights.size {
      rail.bracket_heights[i - 1] <= rail.bracket_heights[i]
    }
}

fn rail_of(draft: Draft, plan: RailPlan) -> Rail {
  proved require draft.plumbs.any(plumb => plumb.value.name == plan.heading.plumb)
  claim is_as_written(draft, plan, result)
  claim if plan.type_names.all(name => draft.types.any(each => each.value.name == name.value)) {
    result.types.is_empty() == draft.types.is_empty()
  }

  // The first type that the rail names is one that it allows.
  prove every each in draft.types {
    if plan.type_names.is_empty() or plan.type_names[0].value == each.value.name {
      allowed_types(draft, plan).has(each.value)
    }
  }

  heading = plan.heading
  Rail {
    name: heading.name,
    position: heading.position,
    wall: heading.wall,
    plumb: declared_plumb(draft, heading.plumb) else panic("an unknown plumb line is refused"),
    bracket_heights: plan.bracket_heights.map(height => height.value).sorted(),
    types: allowed_types(draft, plan),
    is_pinned: not plan.pin_lines.is_empty(),
  }
}

spec fn has_same_limits(draft: Draft, limits: Limits) -> Bool {
  every limit in draft.limits {
    limit.value.amount == match limit.value.kind {
      :spacing => limits.spacing
      :shift => limits.shift
    }
  }
}

// Whether the sheet says all that the draft does, and nothing else.
spec fn is_faithful(draft: Draft, sheet: Sheet) -> Bool {
  draft.positives.all(
    wall => wall.value == sheet.survey.axes.x or wall.value == sheet.survey.axes.y
  )
    and has_same_limits(draft, sheet.survey.limits)
    and has_same_readings(draft, sheet.survey.profiles)
    and sheet.types == draft.types.map(each => each.value)
    and sheet.rails.size == draft.rails.size
    and every i, plan in draft.rails { is_as_written(draft, plan.value, sheet.rails[i]) }
}

fn validate(draft: Draft) -> Sheet {
  claim succeeds == is_acceptable(draft)
  claim if fails Refusal { problems } { problems == problems_of(draft) }
  claim if succeeds { is_faithful(draft, result) and has_consistent_types(result) }
  claim if succeeds { has_no_doubled_bracket(result.rails) }
  claim if succeeds {
    declared_axes(draft) == result.survey.axes and every landing in draft.landings {
      every reading in landing.value.readings {
        wall_ahead(result.survey.axes, reading.value.wall.axis, reading.value.offset)
          == reading.value.wall
      }
    }
  }

  problems = problems_of(draft)
  if not problems.is_empty() { fail Refusal { problems } }

  axes = declared_axes(draft) else panic("a missing direction is refused")
  limits = Limits {
    spacing: declared_limit(draft, :spacing) else panic("a missing limit is refused"),
    shift: declared_limit(draft, :shift) else panic("a missing limit is refused"),
  }

  sheet = Sheet {
    survey: Survey { axes, limits, profiles: profiles_of(draft) },
    rails: draft.rails.map(rail => rail_of(draft, rail.value)),
    types: draft.types.map(each => each.value),
  }

  proof no_repeat_means_no_doubled_bracket(draft, sheet)
  sheet
}

// Whether the types have different names, and each rail allows some of them unless there are none.
pub spec fn has_consistent_types(sheet: Sheet) -> Bool {
  sheet.types.all_distinct(kind => kind.name) and every rail in sheet.rails {
    rail.types.is_empty() == sheet.types.is_empty()
      and every kind in rail.types { sheet.types.has(kind) }
  }
}

// Whether no two brackets, of one rail or of two, would go in the same place on the same wall.
spec fn has_no_doubled_bracket(rails: [Rail]) -> Bool {
  every i, rail in rails {
    every j, other in rails {
      every a, height in rail.bracket_heights {
        every b, other_height in other.bracket_heights {
          if rail.position == other.position
              and rail.wall == other.wall
              and height == other_height {
            i == j and a == b
          }
        }
      }
    }
  }
}

proof fn sorting_adds_no_bracket(draft: Draft, plan: RailPlan, rail: Rail) {
  require is_as_written(draft, plan, rail) and plan.bracket_heights.all_distinct(each => each.value)

  claim rail.bracket_heights.all_distinct(height => height)
  claim every height in rail.bracket_heights {
    plan.bracket_heights.any(each => each.value == height)
  }
}

proof fn no_repeat_means_no_doubled_bracket(draft: Draft, sheet: Sheet) {
  require is_well_formed(draft) and is_faithful(draft, sheet)

  claim has_no_doubled_bracket(sheet.rails)

  prove every i, rail in sheet.rails {
    rail.bracket_heights.all_distinct(height => height) and every height in rail.bracket_heights {
      draft.rails[i].value.bracket_heights.any(each => each.value == height)
    }
  } by {
    sorting_adds_no_bracket(draft, draft.rails[i].value, rail)
  }
}

pub fn read_sheet(text: [u8]) -> Sheet {
  claim if succeeds { has_consistent_types(result) }
  claim if succeeds { has_no_doubled_bracket(result.rails) }
  claim succeeds
    == (syntax.parse(text) returns statements
      and gather(statements) returns draft
      and is_acceptable(draft))
  claim if succeeds {
    syntax.parse(text) returns statements
      and gather(statements) returns draft
      and is_faithful(draft, result)
  }

  // Whatever else is missing or repeated, the refusal names every wrongly signed reading.
  claim if syntax.parse(text) returns statements and gather(statements) returns draft {
    if fails Refusal { problems } { lists_each_wrong_sign(problems, draft) }
  }

  validate(gather(syntax.parse(text)))
}

// A rail's reaches come from all the readings of its wall from its plumb line, and from no others.
pub proof fn a_rail_gets_its_own_readings(draft: Draft, sheet: Sheet, rail: Rail) {
  require is_acceptable(draft) and is_faithful(draft, sheet) and sheet.rails.has(rail)

  spec own_wall = sheet.survey.profile_of(rail.wall, rail.plumb)
  claim invents_no_reading(draft.landings, own_wall)
  claim every landing in draft.landings {
    every written in landing.value.readings {
      if written.value.wall == rail.wall and written.value.plumb == rail.plumb.name {
        holds(own_wall, landing.value, written.value)
      }
    }
  }
}

// After a run that succeeds, nobody finds a wall in the way: from each rail, every wall that was
// measured is in its own direction, or touching. This uses only the numbers as they were written.
pub proof fn a_passed_rail_is_within_every_wall(
  draft: Draft,
  sheet: Sheet,
  index: Size,
  plumb: Numbered<Plumb>,
  landing: Numbered<Landing>,
  written: Numbered<WallReading>,
) {
  require is_acceptable(draft) and is_faithful(draft, sheet)
  require index < draft.rails.size and is_clear_and_settled(sheet.survey, sheet.rails[index])
  require draft.landings.has(landing) and landing.value.readings.has(written)
  require draft.plumbs.has(plumb) and plumb.value.name == written.value.plumb

  spec wall = written.value.wall
  spec wall_position = plumb.value.position.along(wall.axis) + written.value.offset
  spec rail_position = draft.rails[index].value.heading.position.along(wall.axis)
  claim if draft.positives.any(each => each.value == wall) {
    rail_position <= wall_position
  } else {
    wall_position <= rail_position
  }
}
