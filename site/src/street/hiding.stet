// What can be seen of a piece. Pieces may run through each other and the truck, so no order of
// painting would do. Instead they're painted last, without whatever is behind something else.
import ../rules/parts { Part }
import ./camera { Vector }
import ./faces { Face }

// A flat, convex shape.
type Scrap = List<Vector>

pub data Showing { face: Face, scraps: List<Scrap> }

// For each piece, its faces that show.
pub fn pieces_from(parts: [Part], eye: Vector) -> List<List<Showing>> {
  if not parts.any(part => part.is_piece()) { return [] }

  fronts = parts.map(part => faces.of(part).filter(face => face.height_of(eye) > 0.0))
  shadows = fronts.flat_map(own => own.map(face => shadow_of(face, eye)))
  var found = List<List<Showing>>()
  for i, part in parts {
    if not part.is_piece() { continue }
    showing = fronts[i].map(face => Showing { face, scraps: outside_all(face.corners, shadows) })
    found.push(showing.filter(it => not it.scraps.is_empty()))
  }

  found
}

// All that's on one side of a plane.
data Side { on: Vector, inward: Vector }

fn Side.depth(self, place: Vector) -> F64 { (place - @on).dot(@inward) }

fn Side.opposite(self) -> Side { Side { on: @on, inward: @inward * -1.0 } }

// In meters. A face doesn't hide what's flush with it, and so doesn't hide itself.
const flush = 0.0001

// The space that a face hides from the eye is what's on all of these sides.
fn shadow_of(face: Face, eye: Vector) -> List<Side> {
  var sides: List<Side> = [
    Side { on: face.corners[0] - face.outward * flush, inward: face.outward * -1.0 },
  ]
  for i, from in face.corners {
    (to, beyond) =
      (face.corners[(i + 1) % face.corners.size], face.corners[(i + 2) % face.corners.size])
    side = Side { on: from, inward: (to - from).cross(from - eye) }
    sides.push(if side.depth(beyond) > 0.0 { side } else { side.opposite() })
  }

  sides
}

fn outside_all(whole: Scrap, shadows: [List<Side>]) -> List<Scrap> {
  var scraps: List<Scrap> = [whole]
  for shadow in shadows { scraps = scraps.flat_map(scrap => outside(scrap, shadow)) }

  scraps
}

// Each side of the shadow cuts off a scrap, and what's left at the end is hidden.
fn outside(whole: Scrap, shadow: [Side]) -> List<Scrap> {
  if shadow.any(side => whole.all(corner => side.depth(corner) <= 0.0)) { return [whole] }

  var rest = whole, cut_off = List<Scrap>()
  for side in shadow {
    cut_off.push(clipped(rest, side.opposite()))
    rest = clipped(rest, side)
  }

  if has_area(rest) { cut_off.filter(has_area) } else { [whole] }
}

fn clipped(scrap: Scrap, side: Side) -> Scrap {
  var kept = List<Vector>()
  for i, from in scrap {
    to = scrap[(i + 1) % scrap.size]
    (start, end) = (side.depth(from), side.depth(to))
    if start >= 0.0 { kept.push(from) }
    if (start >= 0.0) != (end >= 0.0) { kept.push(from.toward(to, start / (start - end))) }
  }

  kept
}

// Rounding leaves slivers, of less than a square millimeter, between two shadows that meet.
fn has_area(scrap: Scrap) -> Bool {
  var twice = Vector {}
  for i in 2..scrap.size {
    twice += (scrap[i - 1] - scrap[0]).cross(scrap[i] - scrap[0])
  }

  twice.dot(twice).sqrt() > 0.000002
}
