// A plain model of what the command should say, which uses none of the program's code.
//
// It works in whole tenths of a millimeter, with right and back positive. Its numbers are small, so
// that they often land exactly on a landing, a limit or a wall, and so that it can try every type
// on every bracket, and every move in turn.
pub type Level = Int where 0 <= it <= 12
pub type Small = Int where -6 <= it <= 6
pub type Distance = Int where 1 <= it <= 9
pub type LineNumber = Int where 0 <= it <= 2
pub type Shortest = Int where 0 <= it <= 20
pub type Adjustment = Int where 0 <= it <= 12

pub table Side | outward: Int | is_on_x: Bool {
  left         | -1           | true
  right        | 1            | true
  front        | -1           | false
  back         | 1            | false
}

pub data Spot { x: Small, y: Small }
pub data Taken { level: Level, side: Side, plumb: LineNumber, distance: Distance }

// The ways of writing a sheet that don't change what it means.
pub data Style {
  is_x_mirrored: Bool,
  is_y_mirrored: Bool,
  are_rails_first: Bool,
  has_line_per_bracket: Bool,
}

pub data Site {
  plumbs: [Spot; 3],
  spacing: Level,
  shift: Level,
  readings: List<Taken>,
  style: Style,
}

// A type of bracket.
pub data Kind { shortest: Shortest, adjustment: Adjustment }

pub data Rail {
  x: Int,
  y: Int,
  side: Side,
  plumb: LineNumber,
  levels: List<Int>,
  // What its `use` lines name, as places in the job's kinds.
  named_kinds: List<Int> = [],
  is_pinned: Bool = false,
}

// All that one sheet says.
pub data Job { site: Site, rails: List<Rail>, kinds: List<Kind> = [] }

pub fn tenths(n: Int) -> Text {
  "{if n < 0 { "-" } else { "" }}{n.abs() / 10}.{n.abs() % 10}"
}

// The names run backward, so that the sheet's order isn't also theirs.
pub fn rail_name(index: Int) -> Text { "R{9 - index}" }
pub fn kind_name(index: Int) -> Text { "T{9 - index}" }

// Nor are the plumb lines declared in the order of their names.
pub const declared_plumbs: [Int; 3] = [1, 2, 0]

pub fn Site.written(self, n: Int, is_on_x: Bool) -> Text {
  is_mirrored = if is_on_x { @style.is_x_mirrored } else { @style.is_y_mirrored }
  tenths(if is_mirrored { -n } else { n })
}

pub fn Rail.repeats(self, other: Rail) -> Bool {
  (@x, @y, @side) == (other.x, other.y, other.side)
    and @levels.any(level => other.levels.has(level))
}

pub fn Site.gap_to(self, rail: Rail, reading: Taken) -> Int {
  plumb = @plumbs[reading.plumb]
  to_plumb = if reading.side.is_on_x { plumb.x - rail.x } else { plumb.y - rail.y }
  to_plumb * reading.side.outward + reading.distance
}

// The nearest readings at or below the level, and at or above it.
fn Site.around(self, side: Side, plumb: Int, level: Int) -> (Taken?, Taken?) {
  readings = @readings.filter(each => each.side == side and each.plumb == plumb)
  lower = readings.filter(each => each.level <= level)
  higher = readings.filter(each => each.level >= level)
  (lower.max_by(each => each.level), higher.min_by(each => each.level))
}

// None if the wall isn't known there. A float is exact enough, since halves and zero are exact.
fn Site.gap_at(self, rail: Rail, side: Side, plumb: Int, level: Int) -> F64? {
  (some(below), some(above)) = @around(side, plumb, level) else return none
  if below == above { return F64(@gap_to(rail, below)) }
  if above.level - below.level > @spacing or (above.distance - below.distance).abs() > @shift {
    return none
  }

  change = (@gap_to(rail, above) - @gap_to(rail, below)) * (level - below.level)
  F64(@gap_to(rail, below)) + F64(change) / F64(above.level - below.level)
}

fn Site.own_gap(self, rail: Rail, level: Int) -> F64? {
  @gap_at(rail, rail.side, rail.plumb, level)
}

// The reading that's furthest off the rail's estimate at the level, if that's over the limit, and
// its difference rounded up. Differences are multiplied by the spacing, to keep ties exact.
fn Site.contradiction(self, rail: Rail, level: Int) -> (Taken, Int)? {
  (some(below), some(above)) = @around(rail.side, rail.plumb, level) else return none
  spacing = above.level - below.level
  start = @gap_to(rail, below)
  var worst: (Taken, Int)? = none, greatest = @shift * spacing
  for between in below.level + 1..above.level {
    line = start * spacing + (@gap_to(rail, above) - start) * (between - below.level)
    for plumb in declared_plumbs.filter(each => each != rail.plumb) {
      (some(reading), _) = @around(rail.side, plumb, between) else continue
      difference = (@gap_to(rail, reading) * spacing - line).abs()
      if reading.level == between and difference > greatest {
        greatest = difference
        worst = (reading, difference.ceil_div(spacing))
      }
    }
  }

  worst
}

pub fn Site.needs_reading(self, rail: Rail, level: Int) -> Bool {
  @own_gap(rail, level) is none or @contradiction(rail, level) is not none
}

fn Site.says_clash(self, rail: Rail, level: Int) -> Bool {
  @own_gap(rail, level) is not none and Side.all.any(side => {
    declared_plumbs.any(plumb => @gap_at(rail, side, plumb, level) is some(gap) and gap < 0)
  })
}

fn rounded(gap: F64) -> Int { gap.round().to_int() else panic("a gap is small") }

fn Site.reach(self, rail: Rail, level: Int) -> Int? {
  if @says_clash(rail, level) or @needs_reading(rail, level) { return none }
  @own_gap(rail, level).map(rounded)
}

fn Site.source_note(self, side: Side, plumb: Int, level: Int) -> Text {
  (some(below), some(above)) = @around(side, plumb, level) else panic("the wall is known")
  if below == above { return "measured at landing L{level}" }
  "estimated between landings L{below.level} and L{above.level}"
}

fn Site.doubt_note(self, rail: Rail, level: Int) -> Text {
  match @around(rail.side, rail.plumb, level) {
    (none, none) => "this wall has no readings from this plumb line"
    (none, some(lowest)) =>
      "the lowest reading is at {tenths(lowest.level)} (landing L{lowest.level})"
    (some(highest), none) =>
      "the highest reading is at {tenths(highest.level)} (landing L{highest.level})"
    (some(below), some(above)) => {
      spacing = above.level - below.level
      shift = (above.distance - below.distance).abs()
      var over = List<Text>()
      if spacing > @spacing {
        over.push("spacing {tenths(spacing)} is over {tenths(@spacing)}")
      }

      if shift > @shift { over.push("shift {tenths(shift)} is over {tenths(@shift)}") }
      if over.is_empty() and @contradiction(rail, level) is some((reading, difference)) {
        return "landing L{reading.level} (plumb line P{reading.plumb}) is {tenths(difference)} "
          + "off the estimate, which is over {tenths(@shift)}"
      }

      "{over.join(" and ")} between landings L{below.level} and L{above.level}"
    }
  }
}

fn Site.clash_note(self, rail: Rail, side: Side, plumb: Int, level: Int) -> Text? {
  gap = try @gap_at(rail, side, plumb, level)
  if gap >= 0 { return none }
  depth = (-gap).ceil().to_int() else panic("a gap is small")
  "{tenths(depth)} inside the {side.name} wall (plumb line P{plumb}), {@source_note(side, plumb, level)}"
}

// There's a choice only if the rail clears its own wall and is inside several others.
fn Site.clash_notes(self, rail: Rail, level: Int) -> List<Text> {
  if @clash_note(rail, rail.side, rail.plumb, level) is some(own) { return [own] }
  Side.all.flat_map(side => {
    declared_plumbs.filter_map(plumb => @clash_note(rail, side, plumb, level))
  })
}

fn Job.best_kind(self, rail: Rail, reach: Int) -> Int? {
  var best: Int? = none, most = -1
  for index, kind in @kinds {
    to_spare = min(reach - kind.shortest, kind.shortest + kind.adjustment - reach)
    if (rail.named_kinds.is_empty() or rail.named_kinds.has(index)) and to_spare > most {
      best = index
      most = to_spare
    }
  }

  best
}

// The kind of each of the job's brackets, if it has one.
fn Job.chosen_kinds(self) -> List<Int?> {
  @rails.flat_map(rail => rail.levels.map(level => @best_kind(rail, try @site.reach(rail, level))))
}

// No gap or type is as long as 4.0, so nothing changes after a move of twice that.
const longest_move = 80

// The moves that fit the pinned rails or the unpinned ones.
fn Job.fitting_moves(self, is_on_x: Bool, are_pinned: Bool) -> List<Int> {
  var moves = List.filled_by(2 * longest_move + 1, i => i - longest_move)
  for rail in @rails.filter(each => each.is_pinned == are_pinned) {
    for reading in @site.readings.filter(each => each.side.is_on_x == is_on_x) {
      moves.retain(move => @site.gap_to(rail, reading) - move * reading.side.outward >= 0)
    }

    for level in rail.levels {
      gap = @site.own_gap(rail, level) else continue
      if rail.side.is_on_x != is_on_x or @site.contradiction(rail, level) is not none { continue }
      moves.retain(move => {
        @best_kind(rail, rounded(gap - F64(move * rail.side.outward))) is not none
      })
    }
  }

  moves
}

// The advice's line, if it has one, and the moves that it allows.
pub fn Job.advice(self, is_on_x: Bool) -> (Text, List<Int>) {
  (negative, positive) = if is_on_x { ("left", "right") } else { ("front", "back") }
  var moves = @fitting_moves(is_on_x, are_pinned: false)

  // No move of the others can mend a pinned rail.
  if not @fitting_moves(is_on_x, are_pinned: true).has(0) { moves.clear() }
  if moves.has(0) { return ("", [0]) }
  shortest = moves.min_by(move => (move.abs(), -move))
    else return ("No move toward the {negative} or {positive} makes all the rails fit.\n", [])

  var allowed: List<Int> = [shortest], furthest = shortest
  while moves.has(furthest + shortest.sign()) {
    furthest += shortest.sign()
    allowed.push(furthest)
  }

  side = if shortest > 0 { positive } else { negative }
  ending = if furthest.abs() == longest_move { "or more" } else { "to {tenths(furthest.abs())}" }
  rails = if @rails.any(rail => rail.is_pinned) { "the unpinned rails" } else { "all the rails" }
  ("Move {rails} toward the {side} by {tenths(shortest.abs())} {ending}.\n", allowed)
}

pub fn Job.moved(self, right: Int, back: Int) -> Job {
  rails = @rails.map(rail => {
    if rail.is_pinned { rail } else { Rail { ..rail, x: rail.x + right, y: rail.y + back } }
  })

  Job { ..self, rails }
}

// The report's first line. The rest of this file follows the report from there down.
pub fn Site.opening(self) -> Text {
  "Lengths are in mm. Limits for an estimate: "
    + "landing spacing {tenths(@spacing)}, wall shift {tenths(@shift)}."
}

pub fn Site.heading(self, rail: Rail, name: Str) -> Text {
  pinned = if rail.is_pinned { ", pinned" } else { "" }
  "Rail {name} at x {@written(rail.x, true)}, y {@written(rail.y, false)}, "
    + "fixed to the {rail.side.name} wall (plumb line P{rail.plumb}){pinned}"
}

// What the bracket's row may say, with one space between its words.
pub fn Job.allowed_rows(self, rail: Rail, level: Int) -> List<Text> {
  height = tenths(level)
  request = "take a reading here: {@site.doubt_note(rail, level)}"
  if @site.says_clash(rail, level) {
    ending = if @site.needs_reading(rail, level) { "; {request}" } else { "" }
    return @site.clash_notes(rail, level).map(note => "{height} CLASH {note}{ending}")
  }

  reach = @site.reach(rail, level) else return ["{height} MEASURE {request}"]
  note = @site.source_note(rail.side, rail.plumb, level)
  if @kinds.is_empty() { return ["{height} {tenths(reach)} {note}"] }

  kind = @best_kind(rail, reach).map(kind_name) else "NO FIT"
  ["{height} {tenths(reach)} {kind} {note}"]
}

pub fn Site.clash_lines(self, rail: Rail) -> List<Text> {
  @readings.filter(each => @gap_to(rail, each) < 0).map(each => {
    "  CLASH: the rail is {tenths(-@gap_to(rail, each))} inside the {each.side.name} wall "
      + "(plumb line P{each.plumb}), measured at landing L{each.level}"
  })
}

fn Site.warning(self) -> Text {
  unread = Side.all.filter(side => not @readings.any(each => each.side == side))
  if unread.is_empty() { return "" }
  names = unread.map(side => side.name).join(", ")
  "Walls with no readings, and so no check for clashes: {names}.\n"
}

fn Job.summary(self) -> Text {
  brackets = @rails.sum(rail => rail.levels.size)
  with_reach = @rails.sum(rail => rail.levels.count(level => @site.reach(rail, level) is not none))
  to_measure = @rails.sum(rail => rail.levels.count(level => @site.needs_reading(rail, level)))
  clashing = @rails.count(rail => not @site.clash_lines(rail).is_empty())
  "Brackets with a reach: {with_reach} of {brackets}. "
    + "Brackets to measure: {to_measure}. Rails that clash: {clashing}.\n"
}

fn Job.order(self) -> Text {
  chosen = @chosen_kinds()
  var ordered = List<Text>()
  for index, _ in @kinds {
    count = chosen.count(kind => kind == index)
    if count > 0 { ordered.push("{count} of {kind_name(index)}") }
  }

  "To order: {if ordered.is_empty() { "nothing" } else { ordered.join(", ") }}. "
    + "Brackets left out: {chosen.count(kind => kind is none)}.\n"
}

// All that follows the last rail.
pub fn Job.ending(self) -> Text {
  totals = @site.warning() + @summary()
  if @kinds.is_empty() { totals } else { "{totals}{@order()}{@advice(true).0}{@advice(false).0}" }
}

pub fn Job.exit_code(self) -> Int {
  is_clear = @rails.all(rail => @site.clash_lines(rail).is_empty())
  has_reaches = @rails.all(rail => rail.levels.all(level => @site.reach(rail, level) is not none))
  has_kinds = @kinds.is_empty() or @chosen_kinds().all(kind => kind is not none)
  if is_clear and has_reaches and has_kinds { 0 } else { 1 }
}
