// Solid shapes, and whether a line of sight passes through one. It's all whole numbers, so a lamp
// that sits flush on a panel is never hidden, or revealed, by rounding.

// This is far beyond the furthest viewer, and keeps every product below in range.
pub type Millimeters = Int where -100_000 <= it <= 100_000

// From the road under the vehicle's middle, x is forward, y is to the right and z is up.
pub data Point { x: Millimeters, y: Millimeters, z: Millimeters }

pub fn Point.is_under_road(self) -> Bool { @z < 0 }

// A corner of an outline that's seen from the side.
pub data Corner { x: Millimeters, z: Millimeters }

// An outline that's swept across the vehicle. It has to be convex, and to run counterclockwise as
// seen from the right.
pub data Prism { outline: List<Corner>, left: Millimeters, right: Millimeters }

pub type Slope = Int where -200_000 <= it <= 200_000

// A flat face through the point `on`. The solid lies in the direction (x, y, z) from it.
pub data Wall { on: Point, x: Slope = 0, y: Slope = 0, z: Slope = 0 }

// This is positive on the solid's side of the wall, and changes evenly along any straight line.
pub fn Wall.depth(self, point: Point) -> Int {
  @x * (point.x - @on.x) + @y * (point.y - @on.y) + @z * (point.z - @on.z)
}

// Whatever is behind all of its walls. The surface itself is outside.
pub type Solid { pub readonly walls: List<Wall> }

pub fn Prism.solid(self) -> Solid {
  claim result.has_shape(self)

  var walls: List<Wall> = [
    Wall { on: Point { x: 0, y: @left, z: 0 }, y: 1 },
    Wall { on: Point { x: 0, y: @right, z: 0 }, y: -1 },
  ]
  spec (left, right) = (walls[0], walls[1])
  for i, corner in @outline {
    invariant walls.size == i + 2 and walls[0] == left and walls[1] == right
    invariant every k in 0..i { walls[k + 2] == wall_along(@outline[k], @corner_after(k)) }

    walls.push(wall_along(corner, @corner_after(i)))
  }

  prove every k in 2..walls.size {
    walls[k] == wall_along(@outline[k - 2], @corner_after(k - 2))
  }

  Solid { walls }
}

pub fn Prism.corner_after(self, index: Size) -> Corner { @outline[(index + 1) % @outline.size] }

fn wall_along(a: Corner, b: Corner) -> Wall {
  claim every from: Point {
    every to: Point {
      every along: Fraction {
        is_deep(result.depth(from), result.depth(to), along) == is_left_of(a, b, from, to, along)
      }
    }
  }

  Wall { on: Point { x: a.x, y: 0, z: a.z }, x: a.z - b.z, z: b.x - a.x }
}

pub fn Solid.contains(self, point: Point) -> Bool { @walls.all(wall => wall.depth(point) > 0) }

// Any fraction of the way along a line, however fine.
pub spec data Fraction { part: Int, whole: Int }

// A coordinate this far from `start` to `end`. It's multiplied by `along.whole`, to keep it exact.
pub spec fn between(start: Int, end: Int, along: Fraction) -> Int {
  start * (along.whole - along.part) + end * along.part
}

// Whether the place this far between two points is on the left of the edge from `a` to `b`.
spec fn is_left_of(a: Corner, b: Corner, from: Point, to: Point, along: Fraction) -> Bool {
  opaque

  (b.x - a.x) * (between(from.z, to.z, along) - a.z * along.whole)
    > (b.z - a.z) * (between(from.x, to.x, along) - a.x * along.whole)
}

// Whether the place this far between two points is between the prism's sides and inside its
// outline.
pub spec fn Prism.is_met(self, from: Point, to: Point, along: Fraction) -> Bool {
  0 < along.part < along.whole
    and @left * along.whole < between(from.y, to.y, along) < @right * along.whole
    and every i, corner in @outline {
      is_left_of(corner, @outline[(i + 1) % @outline.size], from, to, along)
    }
}

// Whether a depth that goes evenly from `start` to `end` is positive this far along.
spec fn is_deep(start: Int, end: Int, along: Fraction) -> Bool {
  start * (along.whole - along.part) + end * along.part > 0
}

// Whether the place this far between two points is inside the solid.
pub spec fn Solid.is_met(self, from: Point, to: Point, along: Fraction) -> Bool {
  0 < along.part < along.whole
    and every wall in @walls { is_deep(wall.depth(from), wall.depth(to), along) }
}

// The walls enclose just the shape that's drawn, at every place on every line.
pub spec fn Solid.has_shape(self, shape: Prism) -> Bool {
  every from: Point {
    every to: Point {
      every along: Fraction { @is_met(from, to, along) == shape.is_met(from, to, along) }
    }
  }
}

// Whether the straight line between two points goes through the solid. Each wall trims one end of
// the line, and whatever is left is inside.
pub fn Solid.blocks(self, from: Point, to: Point) -> Bool {
  claim result == any along: Fraction { @is_met(from, to, along) }

  var inside = Stretch { enter: Share { part: 0, whole: 1 }, leave: Share { part: 1, whole: 1 } }
  for done, wall in @walls {
    invariant every along: Fraction {
      inside.has(along)
        == (0 < along.part < along.whole
          and every each in @walls[..done] { is_deep(each.depth(from), each.depth(to), along) })
    }

    (start, end) = (wall.depth(from), wall.depth(to))
    if start <= 0 and end <= 0 { return false }
    inside = inside.trimmed(start, end)
  }

  not inside.is_empty()
}

// How far along a line a place is, as part / whole.
data Share { part: Int, whole: Int } where 0 <= part <= whole and whole > 0

fn Share.is_before(self, other: Share) -> Bool { @part * other.whole < other.part * @whole }

// The places on a line that are strictly between two others. Its ends are left out, so a line that
// only grazes a solid has none, and is clear. Span, in joins.stet, has to keep them instead.
data Stretch { enter: Share, leave: Share }

spec fn Stretch.has(self, along: Fraction) -> Bool {
  0 < along.part < along.whole
    and @enter.part * along.whole < along.part * @enter.whole
    and along.part * @leave.whole < @leave.part * along.whole
}

// Keeps what's behind a wall, given the depths of the line's two ends.
fn Stretch.trimmed(self, start: Int, end: Int) -> Stretch {
  require start > 0 or end > 0
  claim every along: Fraction {
    result.has(along) == (@has(along) and is_deep(start, end, along))
  }

  if start <= 0 {
    enter = Share { part: -start, whole: end - start }
    if @enter.is_before(enter) { return Stretch { ..self, enter } }
  } else if end <= 0 {
    leave = Share { part: start, whole: start - end }
    if leave.is_before(@leave) { return Stretch { ..self, leave } }
  }

  self
}

fn Stretch.is_empty(self) -> Bool {
  claim result == not any along: Fraction { @has(along) }

  // Adding the tops and the bottoms of two fractions gives one that lies between them.
  spec middle = Fraction { part: @enter.part + @leave.part, whole: @enter.whole + @leave.whole }
  prove if @enter.is_before(@leave) { @has(middle) }

  not @enter.is_before(@leave)
}
