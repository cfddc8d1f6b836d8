import ./profile { Plumb }
import ./shaft { Wall, max_length }

const axes = Axes { x: :right, y: :back }

fn reading(height: Length, offset: Length) -> Reading { Reading { landing: "L", height, offset } }

fn wall_from(wall: Wall, x: Length, y: Length) -> Profile {
  Profile { wall, plumb: Plumb { name: "A", position: Point { x, y } }, readings: [] }
}

// The gap from a rail at x 400 to a right wall that was measured at heights 0 and 3000.
fn gap_between(below: Length, above: Length, height: Length) -> RoundedGap {
  span = Span { below: reading(0, below), above: reading(3000, above) }
  rounded_gap_at(axes, wall_from(:right, 0, 0), Point { x: 400, y: 0 }, :estimated(span), height)
}

test "a gap counts the plumb line's position, the reading and the rail's position" {
  rail = Point { x: -50, y: 300 }
  expect gap_at_landing(axes, wall_from(:left, 10, 20), rail, reading(0, -400)) == 340
  expect gap_at_landing(axes, wall_from(:right, 10, 20), rail, reading(0, 400)) == 460
  expect gap_at_landing(axes, wall_from(:front, 10, 20), rail, reading(0, -400)) == 680
  expect gap_at_landing(axes, wall_from(:back, 10, 20), rail, reading(0, 200)) == -80
}

test "an estimate follows a straight line, to the nearest tenth" {
  expect gap_between(500, 530, 1000) == :clear_by(110)
  expect gap_between(500, 501, 1000) == :clear_by(100.3)
  expect gap_between(500, 501, 2000) == :clear_by(100.7)
  expect gap_between(500.1, 500, 1500) == :clear_by(100.1)
}

test "touching a wall isn't a clash, and rounding doesn't hide one" {
  expect gap_between(401, 399, 1500) == :clear_by(0)
  expect gap_between(401, 399, 1500.1) == :inside_by(0.1)
}

test "the largest lengths don't overflow" {
  span = Span { below: reading(-max_length, max_length), above: reading(max_length, max_length) }
  rail = Point { x: -max_length, y: 0 }
  gap = rounded_gap_at(axes, wall_from(:right, max_length, 0), rail, :estimated(span), 0.1)
  expect gap == :clear_by(30_000_000)
}
