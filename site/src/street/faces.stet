// Turns a vehicle's parts into flat faces, in the order that they have to be painted.
import ../rules/mounting { longest_bracket }
import ../rules/parts { Finish, Part }
import ../rules/solid { Point }
import ./camera { Camera, Vector, in_meters }

pub data Face { finish: Finish, corners: List<Vector>, outward: Vector }

pub fn Face.height_of(self, place: Vector) -> F64 { (place - @corners[0]).dot(@outward) }

pub fn of(part: Part) -> List<Face> {
  (shape, finish) = (part.shape, part.finish)
  left = shape.outline.map(it => in_meters(Point { x: it.x, y: shape.left, z: it.z }))
  right = shape.outline.map(it => in_meters(Point { x: it.x, y: shape.right, z: it.z }))
  var faces: List<Face> = [
    Face { finish, corners: left, outward: Vector { y: -1.0 } },
    Face { finish, corners: right, outward: Vector { y: 1.0 } },
  ]
  for i in 0..left.size {
    next = (i + 1) % left.size
    edge = left[next] - left[i]
    outward = Vector { x: edge.z, z: -edge.x } / edge.x.hypot(edge.z)
    faces.push(Face { finish, corners: [left[i], right[i], right[next], left[next]], outward })
  }

  faces
}

// A part, with the box that it fills on the screen.
type Block { faces: List<Face>, corners: List<Vector>, across: (F64, F64), down: (F64, F64) }

fn Block.new(part: Part, camera: Camera) -> Block {
  faces = of(part)
  corners = faces[0].corners + faces[1].corners
  pixels = corners.map(corner => camera.project(corner))
  Block { faces, corners, across: span(pixels.map(it => it.x)), down: span(pixels.map(it => it.y)) }
}

// A camera that takes in every piece, and any lamp that's bolted to one.
pub fn camera_on(parts: [Part], eye: Point) -> Camera {
  sides = parts.filter(part => part.is_piece()).flat_map(of)
  Camera(eye, extras: sides.flat_map(it => it.corners), margin: F64(longest_bracket) / 100.0)
}

fn span(values: [F64]) -> (F64, F64) { (values.min() else 0.0, values.max() else 0.0) }

fn overlap(a: (F64, F64), b: (F64, F64)) -> Bool { a.0 < b.1 and b.0 < a.1 }

// Parts that touch count as being apart.
const touching = -0.002

fn Block.is_outside(self, face: Face) -> Bool { @corners.all(it => face.height_of(it) > touching) }

// A block can't cover another that's on the eye's side of a plane between them.
fn Block.may_cover(self, other: Block, eye: Vector) -> Bool {
  overlap(@across, other.across)
    and overlap(@down, other.down)
    and not @faces.any(face => face.height_of(eye) >= 0.0 and other.is_outside(face))
    and not other.faces.any(face => face.height_of(eye) <= 0.0 and @is_outside(face))
}

// The faces that are turned to the camera, from back to front. No two parts may overlap.
pub fn in_painting_order(parts: [Part], camera: Camera) -> List<Face> {
  blocks = parts.map(part => Block(part, camera))
  var waiting = List.filled_by(blocks.size, i => i), painted = List<Face>()
  covers =
    waiting.map(i => waiting.filter(j => i != j and blocks[i].may_cover(blocks[j], camera.eye)))
  while waiting.find_min_by(i => covers[i].count(j => waiting.has(j))) is some(furthest) {
    painted.append(
      blocks[waiting.remove(furthest)].faces.filter(face => face.height_of(camera.eye) > 0.0)
    )
  }

  painted
}
