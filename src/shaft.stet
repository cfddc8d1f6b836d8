// The shaft in plan: lengths, walls, and what a sign means on each axis.

pub type Mm = Decimal(1)

// Ten kilometers is more than any shaft needs, and keeps the interpolation exact in an Int.
pub const max_length: Mm = 10_000_000

// A number on the sheet.
pub type Length = Mm where -max_length <= it <= max_length

// A gap adds up three lengths: a plumb line's position, a reading and a rail's position.
pub const max_gap: Mm = 3 * max_length

// From a rail to a wall. It's negative if the rail is inside the wall.
pub type Gap = Mm where -max_gap <= it <= max_gap

pub type Axis = x | y

// The walls are named as seen from a landing, looking into the shaft.
pub table Wall | axis: Axis {
  left         | :x
  right        | :x
  front        | :y
  back         | :y
}

pub fn Wall.opposite(self) -> Wall {
  match self {
    :left => :right
    :right => :left
    :front => :back
    :back => :front
  }
}

pub fn Axis.walls(self) -> (Wall, Wall) {
  match self {
    :x => (:left, :right)
    :y => (:front, :back)
  }
}

pub data Point { x: Length, y: Length }

pub fn Point.along(self, axis: Axis) -> Length {
  match axis {
    :x => @x
    :y => @y
  }
}

// The wall that each axis's positive direction points at.
pub data Axes { x: Wall, y: Wall } where x.axis == :x and y.axis == :y

pub fn Axes.is_positive(self, wall: Wall) -> Bool { wall == @x or wall == @y }

// Converts a signed step along the wall's axis to a distance toward that wall, which is negative if
// the step leads away from it.
pub fn Axes.toward(self, wall: Wall, step: Mm) -> Mm {
  require -max_gap <= step <= max_gap

  if @is_positive(wall) { step } else { -step }
}

// The wall that you would walk into by following a signed step along an axis.
pub spec fn wall_ahead(axes: Axes, axis: Axis, step: Mm) -> Wall? {
  if step == 0 { return none }
  match axis {
    :x => if (step > 0) == (axes.x == :right) { Wall.right } else { Wall.left }
    :y => if (step > 0) == (axes.y == :back) { Wall.back } else { Wall.front }
  }
}

// Whether a reading from a plumb line puts the wall on its own side of that line. `positive` is the
// wall that the reading's axis points at.
pub fn is_signed_correctly(positive: Wall, wall: Wall, offset: Length) -> Bool {
  claim every axes: Axes {
    if positive.axis == wall.axis and axes.is_positive(positive) {
      result == (wall_ahead(axes, wall.axis, offset) == wall)
    }
  }

  if wall == positive { offset > 0 } else { offset < 0 }
}

// A reading and its negation are never both accepted, so a slip of the sign is always caught.
pub proof fn a_slipped_sign_is_caught(positive: Wall, wall: Wall, offset: Length) {
  claim not (is_signed_correctly(positive, wall, offset)
    and is_signed_correctly(positive, wall, -offset))
}
