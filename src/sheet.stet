// Turns a sheet's text into a survey and its rails, or refuses it.
import ./checks { declared_axes, declared_limit, declared_plumb, is_acceptable, problems_of }
import ./draft { Draft, Landing, RailPlan, gather }
import ./profile { Limits, Plumb, Profile, Reading }
import ./shaft { Wall }
import ./survey { Rail, Survey }
import ./syntax { Refusal }

pub data Sheet { survey: Survey, rails: List<Rail> }

fn reading_at(landing: Landing, wall: Wall, plumb: Plumb) -> Reading? {
  found = try landing.readings.first_where(
    each => each.value.wall == wall and each.value.plumb == plumb.name
  )
  Reading { landing: landing.name, height: landing.height, offset: found.value.offset }
}

fn profiles_of(draft: Draft) -> List<Profile> {
  landings = draft.landings.sorted_by(landing => landing.value.height)
  var profiles = List<Profile>()
  for plumb in draft.plumbs {
    for wall in Wall.all {
      readings = landings.filter_map(landing => reading_at(landing.value, wall, plumb.value))
      if not readings.is_empty() {
        profiles.push(Profile { wall, plumb: plumb.value, readings })
      }
    }
  }

  profiles
}

fn rail_of(draft: Draft, plan: RailPlan) -> Rail {
  heading = plan.heading
  Rail {
    name: heading.name,
    position: heading.position,
    wall: heading.wall,
    plumb: declared_plumb(draft, heading.plumb) else panic("an unknown plumb line is refused"),
    bracket_heights: plan.bracket_heights.map(height => height.value).sorted(),
  }
}

fn validate(draft: Draft) -> Sheet {
  claim succeeds == is_acceptable(draft)
  claim if fails Refusal { problems } { problems == problems_of(draft) }
  claim if succeeds {
    declared_axes(draft) == result.survey.axes and every landing in draft.landings {
      every reading in landing.value.readings {
        result.survey.axes.is_signed_correctly(reading.value.wall, reading.value.offset)
      }
    }
  }

  problems = problems_of(draft)
  if not problems.is_empty() { fail Refusal { problems } }

  axes = declared_axes(draft) else panic("a missing direction is refused")
  limits = Limits {
    spacing: declared_limit(draft, :spacing) else panic("a missing limit is refused"),
    shift: declared_limit(draft, :shift) else panic("a missing limit is refused"),
  }

  Sheet {
    survey: Survey { axes, limits, profiles: profiles_of(draft) },
    rails: draft.rails.map(rail => rail_of(draft, rail.value)),
  }
}

pub fn read_sheet(text: [u8]) -> Sheet { validate(gather(syntax.parse(text))) }
