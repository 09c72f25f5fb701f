// Solid shapes, and whether a line of sight passes through one. It's all whole numbers, so a lamp
// that sits flush on a panel is never hidden, or revealed, by rounding.

// This is far beyond the furthest viewer, and keeps every product below in range.
pub type Millimeters = Int where -100_000 <= it <= 100_000

// From the road under the vehicle's middle, x is forward, y is to the right and z is up.
pub data Point { x: Millimeters, y: Millimeters, z: Millimeters }

// A corner of an outline that's seen from the side.
pub data Corner { x: Millimeters, z: Millimeters }

// An outline that's swept across the vehicle. It has to be convex, and to run counterclockwise as
// seen from the right.
pub data Prism { outline: List<Corner>, left: Millimeters, right: Millimeters }

type Slope = Int where -200_000 <= it <= 200_000

// A flat face through the point `on`. The solid lies in the direction (x, y, z) from it.
type Wall { on: Point, x: Slope = 0, y: Slope = 0, z: Slope = 0 }

// This is positive on the solid's side of the wall, and changes evenly along any straight line.
fn Wall.depth(self, point: Point) -> Int {
  @x * (point.x - @on.x) + @y * (point.y - @on.y) + @z * (point.z - @on.z)
}

// Whatever is behind all of its walls. The surface itself is outside.
pub type Solid { walls: List<Wall> }

pub fn Prism.solid(self) -> Solid {
  var walls: List<Wall> = [
    Wall { on: Point { x: 0, y: @left, z: 0 }, y: 1 },
    Wall { on: Point { x: 0, y: @right, z: 0 }, y: -1 },
  ]
  for i, from in @outline {
    to = @outline[(i + 1) % @outline.size]
    on = Point { x: from.x, y: 0, z: from.z }
    walls.push(Wall { on, x: from.z - to.z, z: to.x - from.x })
  }

  Solid { walls }
}

pub fn Solid.contains(self, point: Point) -> Bool { @walls.all(wall => wall.depth(point) > 0) }

// Any fraction of the way along a line, however fine.
pub spec data Fraction { part: Int, whole: Int }

// Whether a depth that goes evenly from `start` to `end` is positive this far along.
spec fn is_deep(start: Int, end: Int, along: Fraction) -> Bool {
  start * (along.whole - along.part) + end * along.part > 0
}

// Whether the place this far between two points is inside the solid.
pub spec fn Solid.is_met(self, from: Point, to: Point, along: Fraction) -> Bool {
  0 < along.part < along.whole
    and every wall in @walls { is_deep(wall.depth(from), wall.depth(to), along) }
}

// Whether the straight line between two points goes through the solid. Each wall trims one end of
// the line, and whatever is left is inside.
pub fn Solid.blocks(self, from: Point, to: Point) -> Bool {
  claim result == any along: Fraction { @is_met(from, to, along) }

  var inside = Stretch { enter: Share { part: 0, whole: 1 }, leave: Share { part: 1, whole: 1 } }
  for done, wall in @walls {
    invariant every along: Fraction {
      inside.has(along)
        == (0 < along.part < along.whole
          and every each in @walls[..done] { is_deep(each.depth(from), each.depth(to), along) })
    }

    (start, end) = (wall.depth(from), wall.depth(to))
    if start <= 0 and end <= 0 { return false }
    inside = inside.trimmed(start, end)
  }

  not inside.is_empty()
}

// How far along a line a place is, as part / whole.
data Share { part: Int, whole: Int } where 0 <= part <= whole and whole > 0

fn Share.is_before(self, other: Share) -> Bool { @part * other.whole < other.part * @whole }

// The places on a line that are strictly between two others.
data Stretch { enter: Share, leave: Share }

spec fn Stretch.has(self, along: Fraction) -> Bool {
  0 < along.part < along.whole
    and @enter.part * along.whole < along.part * @enter.whole
    and along.part * @leave.whole < @leave.part * along.whole
}

// Keeps what's behind a wall, given the depths of the line's two ends.
fn Stretch.trimmed(self, start: Int, end: Int) -> Stretch {
  require start > 0 or end > 0
  claim every along: Fraction {
    result.has(along) == (@has(along) and is_deep(start, end, along))
  }

  if start <= 0 {
    enter = Share { part: -start, whole: end - start }
    if @enter.is_before(enter) { return Stretch { ..self, enter } }
  } else if end <= 0 {
    leave = Share { part: start, whole: start - end }
    if leave.is_before(@leave) { return Stretch { ..self, leave } }
  }

  self
}

fn Stretch.is_empty(self) -> Bool {
  claim result == not any along: Fraction { @has(along) }

  // Adding the tops and the bottoms of two fractions gives one that lies between them.
  spec middle = Fraction { part: @enter.part + @leave.part, whole: @enter.whole + @leave.whole }
  prove if @enter.is_before(@leave) { @has(middle) }

  not @enter.is_before(@leave)
}
