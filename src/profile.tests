const ground = Reading { landing: "G", height: -1000, offset: 400 }
const first = Reading { landing: "1", height: 2000, offset: 410 }
const second = Reading { landing: "2", height: 5000, offset: 400 }
const limits = Limits { spacing: 3000, shift: 10 }

fn right_wall(readings: [Reading]) -> Profile {
  plumb = Plumb { name: "A", position: Point { x: 0, y: 0 } }
  Profile { wall: :right, plumb, readings: copy readings }
}

test "a landing's own reading is used, whatever the limits" {
  reading = each(ground, first, second)
  found =
    right_wall([ground, first, second]).look_up(reading.height, Limits { spacing: 0, shift: 0 })
  expect found == :known(:measured(reading))
}

test "an estimate uses the nearest readings, which may be exactly at both limits" {
  wall = right_wall([ground, first, second])
  expect wall.look_up(1999.9, limits) == :known(:estimated(Span { below: ground, above: first }))
  expect wall.look_up(2000.1, limits) == :known(:estimated(Span { below: first, above: second }))
}

test "there's no estimate just past either limit, whichever way the wall shifts" {
  tighter = each(Limits { ..limits, spacing: 2999.9 }, Limits { ..limits, shift: 9.9 })
  wall = right_wall([ground, first, second])
  expect wall.look_up(0, tighter) == :unknown(:over_limit(Span { below: ground, above: first }))
  expect wall.look_up(3000, tighter) == :unknown(:over_limit(Span { below: first, above: second }))
}

test "there's no estimate beyond the surveyed heights" {
  wall = right_wall([ground, first, second])
  expect wall.look_up(-1000.1, limits) == :unknown(:below_lowest(ground))
  expect wall.look_up(5000.1, limits) == :unknown(:above_highest(second))
  expect right_wall([]).look_up(0, limits) == :unknown(:no_readings)
}
