// A level camera at the viewer's eye, which zooms to keep the vehicle in the frame.
import ../rules/solid { Point }

pub const width = 800.0
pub const height = 500.0

// A place or a direction in meters, on the vehicle's own axes.
pub data Vector { x: F64 = 0.0, y: F64 = 0.0, z: F64 = 0.0 }
pub Vector is vector

pub fn Vector.dot(self, other: Vector) -> F64 { @x * other.x + @y * other.y + @z * other.z }

pub fn Vector.cross(self, other: Vector) -> Vector {
  Vector {
    x: @y * other.z - @z * other.y,
    y: @z * other.x - @x * other.z,
    z: @x * other.y - @y * other.x,
  }
}

pub fn Vector.toward(self, other: Vector, share: F64) -> Vector { self + (other - self) * share }

pub fn in_meters(point: Point) -> Vector {
  Vector { x: F64(point.x), y: F64(point.y), z: F64(point.z) } / 1000.0
}

pub data Pixel { x: F64, y: F64 }

pub type Camera { pub readonly eye: Vector, pub readonly horizon: F64, forward: Vector, zoom: F64 }

// The nearest that any stock vehicle comes to the eye sits here, just above the bottom of the
// frame.
const foot = height - 40.0

fn zoomed(eye: Vector, zoom: F64) -> Camera {
  distance = eye.x.hypot(eye.y)
  horizon = foot - zoom * eye.z / (distance - 4.3)
  Camera { eye, horizon, zoom, forward: Vector { x: -eye.x, y: -eye.y } / distance }
}

// In pixels, beside a lamp and above it.
const room_for_number = 36.0

// It zooms out, if it has to, until `extras` are in the frame too, with `margin` meters round each.
pub fn Camera.new(at: Point, extras: [Vector] = [], margin: F64 = 0.0) -> Camera {
  eye = in_meters(at)
  usual = zoomed(eye, 92.0 * (eye.x.hypot(eye.y) - 3.8))

  // Zooming out shrinks the picture toward the middle of its foot.
  var excess = 1.0
  for place in extras {
    (pixel, around) = (usual.project(place), margin * usual.zoom / usual.depth(place))
    aside = ((pixel.x - width / 2.0).abs() + around) / (width / 2.0 - room_for_number)
    above = (foot - pixel.y + around) / (foot - room_for_number)
    below = (pixel.y - foot) / (height - foot)
    excess = max(max(excess, aside), max(above, below))
  }

  zoomed(eye, usual.zoom / excess)
}

fn Camera.depth(self, place: Vector) -> F64 { (place - @eye).dot(@forward) }

// The place has to be in front of the camera.
pub fn Camera.project(self, place: Vector) -> Pixel {
  rightward = Vector { x: -@forward.y, y: @forward.x }
  scale = @zoom / @depth(place)
  Pixel {
    x: width / 2.0 + (place - @eye).dot(rightward) * scale,
    y: @horizon - (place.z - @eye.z) * scale,
  }
}

const nearest_depth = 1.0

// The path of a flat shape, without whatever is behind the camera.
pub fn Camera.path(self, corners: [Vector]) -> Text {
  var kept = List<Vector>()
  for i, from in corners {
    to = corners[(i + 1) % corners.size]
    (start, end) = (@depth(from) - nearest_depth, @depth(to) - nearest_depth)
    if start >= 0.0 { kept.push(from) }
    if (start >= 0.0) != (end >= 0.0) { kept.push(from.toward(to, start / (start - end))) }
  }

  if kept.is_empty() { return "" }
  pixels = kept.map(corner => @project(corner))
  "M" + pixels.map(pixel => "{pixel.x.to_fixed(1)} {pixel.y.to_fixed(1)}").join("L") + "Z"
}
