// Types of bracket, and which one to use for a reach.
import ./shaft { Length, Mm }

// A bracket of this type can be adjusted to any reach from `shortest` to `longest`.
pub data BracketType { name: Text, shortest: Length, longest: Length }
  where 0 <= shortest <= longest

// The reach is in tenths of a millimeter, here and in `margin`.
pub spec fn covers(kind: BracketType, reach: Int) -> Bool {
  kind.shortest.units <= reach <= kind.longest.units
}

pub spec fn has_type_for(types: [BracketType], reach: Int) -> Bool {
  any kind in types { covers(kind, reach) }
}

spec fn margin(kind: BracketType, reach: Int) -> Int {
  min((reach - kind.shortest.units).abs(), (reach - kind.longest.units).abs())
}

// Whether the type covers the reach with the most to spare, and is the first of any that tie.
pub spec fn is_best(chosen: BracketType, types: [BracketType], reach: Int) -> Bool {
  covers(chosen, reach) and any at, kind in types {
    kind == chosen and every i, rival in types {
      if covers(rival, reach) {
        lead = margin(chosen, reach) - margin(rival, reach)
        lead > 0 or (lead == 0 and at <= i)
      }
    }
  }
}

// How far the reach is from the nearer end of the range, or none if it's outside the range.
fn BracketType.to_spare(self, reach: Mm) -> Mm? {
  if @shortest <= reach <= @longest { min(reach - @shortest, @longest - reach) } else { none }
}

pub fn choose(types: [BracketType], reach: Mm) -> read BracketType? {
  claim (result is not none) == has_type_for(types, reach.units)
  claim if result is some(chosen) { types.has(chosen) and is_best(chosen, types, reach.units) }

  best = try types.max_by(kind => kind.to_spare(reach) else -1)
  if best.to_spare(reach) is none { return none }
  best
}
