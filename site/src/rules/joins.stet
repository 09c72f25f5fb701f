// A line that only grazes a part is clear, so one that ran just where two meet would slip between
// them. It's shut out if a piece, and whatever meets that piece on the line, are all round it.
import ./parts { Part }
import ./solid { Corner, Fraction, Point, Prism, between }

part proofs/joins

// What's round a line is found by moving it a nanometer, toward each corner of a cube.
const nanometers_a_millimeter = 1_000_000

type Step = Int where -1 <= it <= 1
data Nudge { x: Step = 0, y: Step = 0, z: Step = 0 }

const nudges: List<Nudge> =
  List.filled_by(8, i => Nudge { x: i % 2 * 2 - 1, y: i / 2 % 2 * 2 - 1, z: 1 - i / 4 * 2 })

// Any place at all. Each coordinate is divided by `whole` to give millimeters.
pub spec data Place { x: Int, y: Int, z: Int, whole: Int }

// Whether the place is in the prism or on its surface.
pub spec fn holds(shape: Prism, place: Place) -> Bool {
  opaque

  place.whole > 0
    and shape.left * place.whole <= place.y <= shape.right * place.whole
    and every i, corner in shape.outline { is_on_or_left_of(corner, shape.corner_after(i), place) }
}

spec fn is_on_or_left_of(a: Corner, b: Corner, place: Place) -> Bool {
  opaque

  (b.x - a.x) * (place.z - a.z * place.whole) >= (b.z - a.z) * (place.x - a.x * place.whole)
}

spec fn place_on(from: Point, to: Point, nudge: Nudge, along: Fraction) -> Place {
  Place {
    x: between(from.x, to.x, along) * nanometers_a_millimeter + nudge.x * along.whole,
    y: between(from.y, to.y, along) * nanometers_a_millimeter + nudge.y * along.whole,
    z: between(from.z, to.z, along) * nanometers_a_millimeter + nudge.z * along.whole,
    whole: along.whole * nanometers_a_millimeter,
  }
}

spec fn is_touched(shape: Prism, from: Point, to: Point, nudge: Nudge, along: Fraction) -> Bool {
  opaque

  0 < along.part < along.whole and holds(shape, place_on(from, to, nudge, along))
}

spec fn is_crossed(shape: Prism, from: Point, to: Point, nudge: Nudge) -> Bool {
  opaque

  any along: Fraction { is_touched(shape, from, to, nudge, along) }
}

spec fn meet_on(a: Prism, b: Prism, from: Point, to: Point) -> Bool {
  opaque

  any along: Fraction {
    is_touched(a, from, to, Nudge {}, along) and is_touched(b, from, to, Nudge {}, along)
  }
}

// A piece meets itself, wherever the line touches it.
spec fn is_surrounded(piece: Part, parts: [Part], from: Point, to: Point) -> Bool {
  every nudge in nudges {
    any part in parts {
      meet_on(piece.shape, part.shape, from, to) and is_crossed(part.shape, from, to, nudge)
    }
  }
}

pub spec fn is_shut(parts: [Part], from: Point, to: Point) -> Bool {
  any piece in parts { piece.is_piece() and is_surrounded(piece, parts, from, to) }
}

// The name of the first piece whose joins leave no way past.
pub fn shut_by(parts: [Part], from: Point, to: Point) -> Text? {
  claim (result is not none) == is_shut(parts, from, to)

  // Few lines touch a piece at all, and most of those have a side with nothing on it.
  if not parts.any(part => part.is_piece() and crosses(part.shape, from, to, Nudge {})) {
    return none
  }

  touched = parts.filter(part => crosses(part.shape, from, to, Nudge {}))
  if not nudges.all(nudge => touched.any(part => crosses(part.shape, from, to, nudge))) {
    return none
  }

  parts.first_where(piece => piece.is_piece() and surrounds(piece, parts, from, to))?.name
}

fn surrounds(piece: Part, parts: [Part], from: Point, to: Point) -> Bool {
  claim result == is_surrounded(piece, parts, from, to)

  joined = parts.filter(part => meet(piece.shape, part.shape, from, to))
  nudges.all(nudge => joined.any(part => crosses(part.shape, from, to, nudge)))
}

fn crosses(shape: Prism, from: Point, to: Point, nudge: Nudge) -> Bool {
  claim result == is_crossed(shape, from, to, nudge)

  reaches_all(depths(shape, from, to, nudge))
}

fn meet(a: Prism, b: Prism, from: Point, to: Point) -> Bool {
  claim result == meet_on(a, b, from, to)

  reaches_all(depths(a, from, to, Nudge {}) + depths(b, from, to, Nudge {}))
}

// How far behind one of a prism's faces a line's two ends are.
data Depth { start: Int, end: Int }

spec fn Depth.is_behind(self, along: Fraction) -> Bool {
  opaque

  between(@start, @end, along) >= 0
}

spec fn is_behind_all(faces: [Depth], along: Fraction) -> Bool {
  0 < along.part < along.whole and every face in faces { face.is_behind(along) }
}

fn depths(shape: Prism, from: Point, to: Point, nudge: Nudge) -> List<Depth> {
  claim every along: Fraction {
    is_behind_all(result, along) == is_touched(shape, from, to, nudge, along)
  }

  edges = List.filled_by(
    shape.outline.size,
    i => behind_edge(shape.outline[i], shape.corner_after(i), from, to, nudge),
  )

  edges
    + [behind_side(shape.left, 1, from, to, nudge), behind_side(shape.right, -1, from, to, nudge)]
}

fn behind_edge(a: Corner, b: Corner, from: Point, to: Point, nudge: Nudge) -> Depth {
  claim every along: Fraction {
    result.is_behind(along) == is_on_or_left_of(a, b, place_on(from, to, nudge, along))
  }

  (run, rise): (Int, Int) = (b.x - a.x, b.z - a.z)
  Depth {
    start: run * past(a.z, from.z, nudge.z) - rise * past(a.x, from.x, nudge.x),
    end: run * past(a.z, to.z, nudge.z) - rise * past(a.x, to.x, nudge.x),
  }
}

fn behind_side(y: Int, inward: Step, from: Point, to: Point, nudge: Nudge) -> Depth {
  claim every along: Fraction {
    place = place_on(from, to, nudge, along)
    result.is_behind(along) == (inward * (place.y - y * place.whole) >= 0)
  }

  Depth { start: inward * past(y, from.y, nudge.y), end: inward * past(y, to.y, nudge.y) }
}

// How many nanometers a nudged coordinate is past a mark.
fn past(mark: Int, coordinate: Int, step: Step) -> Int {
  (coordinate - mark) * nanometers_a_millimeter + step
}

// Whether some place between the line's ends is on or behind every face. That's so unless the line
// stays in front of one, or comes out through one before it goes in through another.
fn reaches_all(faces: [Depth]) -> Bool {
  claim result == any along: Fraction { is_behind_all(faces, along) }

  var span = Span { enter: Depth { start: 0, end: 1 }, leave: Depth { start: 1, end: 0 } }
  for done, face in faces {
    invariant every along: Fraction { span.has(along) == is_behind_all(faces[..done], along) }

    if min(face.start, face.end) < 0 and max(face.start, face.end) <= 0 { return false }
    span = span.trimmed(face)
  }

  not span.is_empty()
}

// The places from where a line last goes in through a face to where it first comes out. Unlike
// solid.Stretch, it keeps those two ends, since things that touch at a single place are joined. Its
// depths are in nanometers too, so it compares them in an i128, where a Stretch needs only an Int.
data Span { enter: Depth, leave: Depth }
  where enter.start <= 0 < enter.end and leave.end <= 0 < leave.start

spec fn Span.has(self, along: Fraction) -> Bool {
  0 < along.part < along.whole and @enter.is_behind(along) and @leave.is_behind(along)
}

fn Span.trimmed(self, face: Depth) -> Span {
  require min(face.start, face.end) >= 0 or max(face.start, face.end) > 0
  claim every along: Fraction { result.has(along) == (@has(along) and face.is_behind(along)) }

  rest = if face.start < 0 and face.cross(@enter) < 0 {
    Span { ..self, enter: face }
  } else if face.end < 0 and face.cross(@leave) > 0 {
    Span { ..self, leave: face }
  } else {
    self
  }

  prove every along: Fraction { rest.has(along) == (@has(along) and face.is_behind(along)) } by {
    order_decides(face, @enter, along)
    order_decides(@enter, face, along)
    order_decides(face, @leave, along)
    order_decides(@leave, face, along)
  }

  rest
}

fn Span.is_empty(self) -> Bool {
  claim result == not any along: Fraction { @has(along) }

  // Adding the tops and the bottoms of two fractions gives one that lies between them.
  spec part = @leave.start - @enter.start
  spec middle = Fraction { part, whole: part + @enter.end - @leave.end }
  prove if @enter.cross(@leave) <= 0 { @has(middle) }
  prove every along: Fraction {
    if @has(along) { @enter.cross(@leave) <= 0 }
  } by {
    order_decides(@enter, @leave, along)
  }

  @enter.cross(@leave) > 0
}

// The sign of this tells which of two faces the line passes through first.
fn Depth.cross(self, other: Depth) -> i128 { i128(@start) * other.end - i128(other.start) * @end }
