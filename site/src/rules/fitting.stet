// Where a lamp is bolted on, and which way it shines.
import json { Json }
import ./solid { Corner, Point }
import ./vehicle { Pose, Scene }

// These are centimeters from the road under the vehicle's middle, and cover the largest vehicle.
pub const longest_reach = 430
pub const widest_reach = 200
pub const highest_reach = 420

pub type Ahead = Int where -longest_reach <= it <= longest_reach
pub type Across = Int where -widest_reach <= it <= widest_reach
pub type Height = Int where 0 <= it <= highest_reach

// Degrees clockwise from straight ahead, as seen from above.
pub const last_bearing = 359
pub type Bearing = Int where 0 <= it <= last_bearing

// The full width of a lamp's cone of light. At 360 it shines every way, as a beacon does.
pub const narrowest_beam = 10
pub const widest_beam = 360
pub type BeamAngle = Int where narrowest_beam <= it <= widest_beam

// The place and the aim are as measured with the body down.
pub data Fitting {
  x: Ahead,
  y: Across,
  z: Height,
  aim: Bearing = 0,
  beam: BeamAngle = 360,
  rides_body: Bool = false,
}

pub Fitting is Json

// The same fitting on the other side of the vehicle.
pub fn Fitting.mirrored(self) -> Fitting { Fitting { ..self, y: -@y, aim: (360 - @aim) % 360 } }

// A direction, whose length is 1.
pub data Axis { x: F64, y: F64, z: F64 }

// The pose that this lamp is in, which for one on the chassis never changes.
pub fn Fitting.tilt(self, pose: Pose) -> Pose {
  if @rides_body { pose } else { :lowered }
}

pub fn Fitting.place(self, scene: Scene) -> Point {
  // A lamp on the body goes where that point of this vehicle's body goes, and any other stays put.
  spec bolted = Corner { x: @x * 10, z: @z * 10 }
  spec carried = if @rides_body { scene.truck.vehicle.tipped(scene.pose, bolted) } else { bolted }
  claim result == Point { x: carried.x, y: @y * 10, z: carried.z }

  corner = scene.truck.vehicle.tipped(@tilt(scene.pose), Corner { x: @x * 10, z: @z * 10 })
  Point { x: corner.x, y: @y * 10, z: corner.z }
}

// The middle of the beam. It tips with the body, so a tailgate lamp ends up facing the road.
pub fn Fitting.axis(self, pose: Pose) -> Axis {
  (aim, tilt) = (F64(@aim).to_radians(), @tilt(pose))
  Axis {
    x: aim.cos() * F64(tilt.cosine_tenths) / 10.0,
    y: aim.sin(),
    z: aim.cos() * F64(tilt.sine_tenths) / 10.0,
  }
}

// An eye that's right on a beam's edge is inside it. Its place is rounded to whole millimeters,
// which may put it just outside, so the cone is this many millimeters wider all round.
const rounding_margin = 1.0

// Whether the eye is inside the cone of light.
pub fn Fitting.faces(self, scene: Scene, eye: Point) -> Bool {
  if @beam == 360 { return true }

  (place, axis) = (@place(scene), @axis(scene.pose))
  (x, y, z) = (F64(eye.x - place.x), F64(eye.y - place.y), F64(eye.z - place.z))
  along_beam = axis.x * x + axis.y * y + axis.z * z
  edge = (F64(@beam) / 2.0).to_radians()
  along_beam >= (x * x + y * y + z * z).sqrt() * edge.cos() - rounding_margin * edge.sin()
}
