// A line that only grazes a part is clear, so one that ran just where two meet would slip between
// them. It's shut out if a piece, and whatever meets that piece on the line, are all round it.
import ./parts { Part }
import ./solid { Fraction, Point, Prism, between }

// What's round a line is found by moving it a nanometer, toward each corner of a cube.
const nanometers_a_millimeter = 1_000_000

type Step = Int where -1 <= it <= 1
data Nudge { x: Step = 0, y: Step = 0, z: Step = 0 }

const nudges: List<Nudge> =
  List.filled_by(8, i => Nudge { x: i % 2 * 2 - 1, y: i / 2 % 2 * 2 - 1, z: i / 4 * 2 - 1 })

// Any place at all. Each coordinate is divided by `whole` to give millimeters.
pub spec data Place { x: Int, y: Int, z: Int, whole: Int }

// Whether the place is in the prism or on its surface.
pub spec fn holds(shape: Prism, place: Place) -> Bool {
  opaque

  place.whole > 0
    and shape.left * place.whole <= place.y <= shape.right * place.whole
    and every i, a in shape.outline {
      b = shape.corner_after(i)
      (b.x - a.x) * (place.z - a.z * place.whole) >= (b.z - a.z) * (place.x - a.x * place.whole)
    }
}

spec fn is_touched(shape: Prism, from: Point, to: Point, nudge: Nudge, along: Fraction) -> Bool {
  0 < along.part < along.whole and holds(shape, Place {
    x: between(from.x, to.x, along) * nanometers_a_millimeter + nudge.x * along.whole,
    y: between(from.y, to.y, along) * nanometers_a_millimeter + nudge.y * along.whole,
    z: between(from.z, to.z, along) * nanometers_a_millimeter + nudge.z * along.whole,
    whole: along.whole * nanometers_a_millimeter,
  })
}

spec fn meet_on(a: Prism, b: Prism, from: Point, to: Point) -> Bool {
  any along: Fraction {
    is_touched(a, from, to, Nudge {}, along) and is_touched(b, from, to, Nudge {}, along)
  }
}

// A piece meets itself, wherever the line touches it.
spec fn is_surrounded(piece: Part, parts: [Part], from: Point, to: Point) -> Bool {
  every nudge in nudges {
    any part in parts {
      meet_on(piece.shape, part.shape, from, to)
        and any along: Fraction { is_touched(part.shape, from, to, nudge, along) }
    }
  }
}

pub spec fn is_shut(parts: [Part], from: Point, to: Point) -> Bool {
  any piece in parts { piece.is_piece() and is_surrounded(piece, parts, from, to) }
}

// The name of the first piece whose joins leave no way past.
pub fn shut_by(parts: [Part], from: Point, to: Point) -> Text? {
  claim (result is not none) == is_shut(parts, from, to)

  parts.first_where(piece => piece.is_piece() and surrounds(piece, parts, from, to))?.name
}

fn surrounds(piece: Part, parts: [Part], from: Point, to: Point) -> Bool {
  claim result == is_surrounded(piece, parts, from, to)

  own = depths(piece.shape, from, to, Nudge {})
  if not reaches_all(own) { return false }

  joined = parts.filter(part => reaches_all(depths(part.shape, from, to, Nudge {}) + copy own))
  nudges.all(nudge => joined.any(part => reaches_all(depths(part.shape, from, to, nudge))))
}

// How far behind one of a prism's faces a line's two ends are.
data Depth { start: Int, end: Int }

fn depths(shape: Prism, from: Point, to: Point, nudge: Nudge) -> List<Depth> {
  claim every along: Fraction {
    is_behind_all(result, along) == is_touched(shape, from, to, nudge, along)
  }

  behind_edges = List.filled_by(shape.outline.size, i => {
    (a, b) = (shape.outline[i], shape.corner_after(i))
    behind(Point { x: a.x, y: 0, z: a.z }, (a.z - b.z, 0, b.x - a.x), from, to, nudge)
  })

  behind_edges + [
    behind(Point { x: 0, y: shape.left, z: 0 }, (0, 1, 0), from, to, nudge),
    behind(Point { x: 0, y: shape.right, z: 0 }, (0, -1, 0), from, to, nudge),
  ]
}

// The face goes through `on`, and the prism lies in the direction `inward` from it.
fn behind(on: Point, inward: (Int, Int, Int), from: Point, to: Point, nudge: Nudge) -> Depth {
  (x, y, z) = inward
  moved = x * nudge.x + y * nudge.y + z * nudge.z
  start = x * (from.x - on.x) + y * (from.y - on.y) + z * (from.z - on.z)
  end = x * (to.x - on.x) + y * (to.y - on.y) + z * (to.z - on.z)
  Depth {
    start: start * nanometers_a_millimeter + moved,
    end: end * nanometers_a_millimeter + moved,
  }
}

spec fn is_behind_all(faces: [Depth], along: Fraction) -> Bool {
  0 < along.part < along.whole and every face in faces { between(face.start, face.end, along) >= 0 }
}

// Whether some place between the line's ends is on or behind every face. That's so unless the line
// stays in front of one, or comes out through one before it goes in through another.
fn reaches_all(faces: [Depth]) -> Bool {
  claim result == any along: Fraction { is_behind_all(faces, along) }

  var enter = Depth { start: 0, end: 1 }, leave = Depth { start: 1, end: 0 }
  for face in faces {
    if face.start < 0 {
      if face.end <= 0 { return false }
      if i128(face.start) * enter.end < i128(enter.start) * face.end { enter = face }
    } else if face.end < 0 {
      if face.start == 0 { return false }
      if i128(face.end) * leave.start < i128(leave.end) * face.start { leave = face }
    }
  }

  i128(enter.start) * leave.end <= i128(leave.start) * enter.end
}
