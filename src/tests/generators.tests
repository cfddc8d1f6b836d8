// Turns generated values into the model's jobs. A generator that only one topic needs is with that
// topic's tests.
import ./model { Distance, Job, Kind, Level, LineNumber, Rail, Side, Site, Small, Spot, Taken }

// Keeps the first reading of each wall from each plumb line at each level. Every generated site has
// to go through this, since a sheet that repeats a reading is refused.
pub fn with_readings(rough: Site, readings: [Taken]) -> Site {
  var seen = Set<(Int, Int, Int)>(), kept = List<Taken>()
  for each in readings {
    key = (Int(each.level), Int(each.side), Int(each.plumb))
    if not seen.has(key) { kept.push(each) }
    seen.add(key)
  }

  Site { ..rough, readings: kept }
}

pub type BracketLevel = Int where -1 <= it <= 13

// What's generated for a rail. It brings readings of its own wall, since few of a site's are.
pub data Plan {
  spot: Spot,
  side: Side,
  plumb: LineNumber,
  own: [(Level, Distance); 3],
  levels: [BracketLevel; 4],
}

pub fn Plan.rail(self) -> Rail {
  var levels = List<Int>()
  for level in @levels { levels.push_unique(level) }
  Rail { x: @spot.x, y: @spot.y, side: @side, plumb: @plumb, levels }
}

pub fn own_readings(rail: Rail, drawn: [(Level, Distance)]) -> List<Taken> {
  drawn.map(((level, distance)) => Taken { level, side: rail.side, plumb: rail.plumb, distance })
}

// A job with one rail. In place of its plan's three readings it has up to four, or none at all.
pub data LonePlan { rough: Site, plan: Plan, own: List<(Level, Distance)> }

// The rail has a bracket at every level, and one beyond each end.
pub fn LonePlan.rail(self) -> Rail {
  Rail { ..@plan.rail(), levels: List.filled_by(15, i => i - 1) }
}

pub fn LonePlan.job(self) -> Job {
  rail = @rail()
  readings = own_readings(rail, @own.first_items(4)) + @rough.readings
  Job { site: with_readings(@rough, readings), rails: [rail] }
}

// Rails that are placed at random nearly always clash or lack a reading. So this adds the plans'
// own readings, and drops any reading that one of the sound rails is inside.
pub fn mended(rough: Site, sound: [Plan], risky: [Plan]) -> Site {
  own = (sound + risky).flat_map(plan => own_readings(plan.rail(), plan.own))
  readings = (own + rough.readings).filter(reading => {
    sound.all(plan => rough.gap_to(plan.rail(), reading) >= 0)
  })

  with_readings(rough, readings)
}

pub type KindCount = Int where 1 <= it <= 4
pub type RailCount = Int where 1 <= it <= 3

// A job with types. Each plan comes with whether its rail names each kind.
pub data JobPlan {
  rough: Site,
  plans: [(Plan, [Bool; 4]); 3],
  rail_count: RailCount,
  kinds: [Kind; 4],
  kind_count: KindCount,
  // The site is mended for rails that are this far from where they end up.
  right: Small,
  back: Small,
}

fn Plan.displaced(self, right: Int, back: Int) -> Plan {
  spot = Spot { x: (@spot.x + right).clamp(-6, 6), y: (@spot.y + back).clamp(-6, 6) }
  Plan { ..self, spot }
}

pub fn JobPlan.job(self) -> Job {
  plans = @plans.first_items(@rail_count)
  site = mended(@rough, plans.map(((plan, _)) => plan.displaced(@right, @back)), [])
  rails = plans.map(((plan, is_named)) => {
    named_kinds = [3, 1, 0, 2].filter(kind => kind < @kind_count and is_named[kind])
    Rail { ..plan.rail(), named_kinds }
  })

  Job { site, rails, kinds: copy @kinds[..@kind_count] }
}
