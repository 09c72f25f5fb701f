// Whether a point is within some distance of a part, in a straight line. Squares are compared, so
// a lamp that's right at the limit is never put over it by rounding.
import ./solid { Corner, Fraction, Millimeters, Point, Prism, between }

part proofs/reach

// Whether some place on the prism, or in it, is no more than `reach` from the point.
pub spec fn is_reached(shape: Prism, point: Point, reach: Int) -> Bool {
  any y in shape.left..=shape.right {
    is_outline_close(shape, point, square(reach) - square(y - point.y))
  }
}

spec fn square(n: Int) -> Int { n * n }

// Whether the square of the distance to the outline, as seen from the side, is `room` or less.
spec fn is_outline_close(shape: Prism, point: Point, room: Int) -> Bool {
  opaque

  (room >= 0 and is_over_outline(shape, point)) or any i, corner in shape.outline {
    any along: Fraction { is_close(corner, shape.corner_after(i), along, point, room) }
  }
}

// The same, for the place that's this far along the edge from `a` to `b`.
spec fn is_close(a: Corner, b: Corner, along: Fraction, point: Point, room: Int) -> Bool {
  opaque

  x = between(a.x, b.x, along) - point.x * along.whole
  z = between(a.z, b.z, along) - point.z * along.whole
  0 <= along.part <= along.whole
    and along.whole > 0
    and square(x) + square(z) <= room * square(along.whole)
}

pub fn is_within(shape: Prism, point: Point, reach: Int) -> Bool {
  claim if shape.left <= shape.right { result == is_reached(shape, point, reach) }

  nearest_y = max(shape.left, min(point.y, shape.right))
  aside = nearest_y - point.y
  room = reach * reach - aside * aside
  prove room == square(reach) - square(nearest_y - point.y)
  prove every y in shape.left..=shape.right {
    if is_outline_close(shape, point, square(reach) - square(y - point.y)) {
      is_outline_close(shape, point, room)
    }
  }

  is_near_outline(shape, point, room)
}

fn is_near_outline(shape: Prism, point: Point, room: Int) -> Bool {
  claim result == is_outline_close(shape, point, room)

  (room >= 0 and is_over_outline(shape, point))
    or any i, corner in shape.outline { is_near_edge(corner, shape.corner_after(i), point, room) }
}

// Whether the point is inside the outline, as seen from the side.
fn is_over_outline(shape: Prism, point: Point) -> Bool {
  // It's the same inside that blocks the light.
  claim every y: Millimeters {
    between_sides = Point { ..point, y }
    if shape.left < y < shape.right {
      result == shape.is_met(between_sides, between_sides, Fraction { part: 1, whole: 2 })
    }
  }

  every i, a in shape.outline {
    b = shape.corner_after(i)
    (b.x - a.x) * (point.z - a.z) > (b.z - a.z) * (point.x - a.x)
  }
}

fn is_near_edge(a: Corner, b: Corner, point: Point, room: Int) -> Bool {
  claim result == any along: Fraction { is_close(a, b, along, point, room) }

  (run, rise, x, z) = (b.x - a.x, b.z - a.z, point.x - a.x, point.z - a.z)
  (part, whole) = (run * x + rise * z, run * run + rise * rise)
  proof nearest_place_decides(a, b, point, room)

  // The nearest place is one of the ends, or else part / whole of the way along.
  if part <= 0 { return x * x + z * z <= room }
  if part >= whole {
    return (x - run) * (x - run) + (z - rise) * (z - rise) <= room
  }

  across = run * z - rise * x
  across * across <= room * whole
}
