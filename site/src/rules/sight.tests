import ./vehicle { Pose, Truck, Vehicle }

fn from(bearing: Bearing, fitting: Fitting, pose: Pose = :lowered, walk: Walk = Walk {}) -> Sight {
  of(fitting, Scene(Truck(:plow), pose), walk.eye(bearing))
}

const roof_beacon = Fitting { x: 110, y: 0, z: 285 }

expect Walk {}.eye(90) == Point { x: 0, y: 20_000, z: 1100 }

test "the raised body hides a roof beacon from behind, but not from ahead" {
  expect from(180, roof_beacon) == :clear
  expect from(180, roof_beacon, pose: :raised) == :hidden("dump body")
  expect from(0, roof_beacon, pose: :raised) == :clear
}

// At the tailgate, the line from 10 m is 216 cm up for a car's driver, and the body's rim is
// at 235.
test "from close behind, only a high eye sees over the body" {
  expect from(180, roof_beacon, walk: Walk { distance: 10 }) == :hidden("dump body")
  expect from(180, roof_beacon, walk: Walk { distance: 10, viewer: :truck_driver }) == :clear
}

test "a beam reaches half its angle each way, across straight ahead too" {
  scene = Scene(Truck(:plow), :lowered)
  fitting = Fitting { x: 0, y: 0, z: 110, aim: 0, beam: 90 }
  bearing = each(0..360)
  expect fitting.faces(scene, Walk {}.eye(bearing)) == (bearing <= 45 or bearing >= 315)
}

test "both edges of a beam are inside it, whatever its aim and width" {
  scene = Scene(Truck(:plow), :lowered)
  walk = Walk { distance: each(8, 20, 60) }
  for aim in 0..360 {
    for half in 5..=179 {
      fitting = Fitting { x: 0, y: 0, z: 110, aim, beam: half * 2 }
      for way in [-1, 1] {
        expect fitting.faces(scene, walk.eye((aim + way * half).floor_mod(360)))
        expect not fitting.faces(scene, walk.eye((aim + way * (half + 1)).floor_mod(360)))
      }
    }
  }
}

test "a lamp on the right faces right" {
  fitting = Fitting { x: -150, y: 122, z: 200, aim: 90, beam: 60 }
  expect from(90, fitting) == :clear and from(270, fitting) == :turned_away
}

// It tips 53° down, and the eye is about 2° below level.
test "a tailgate lamp tips to face the road, unless its beam is over 102° wide" {
  narrow = Fitting { x: -330, y: 0, z: 220, aim: 180, beam: 100, rides_body: true }
  expect from(180, narrow) == :clear
  expect from(180, narrow, pose: :raised) == :turned_away
  expect from(180, Fitting { ..narrow, beam: 104 }, pose: :raised) == :clear
}

test "a lamp that's flush with the tailgate stays on its surface when it tips" {
  fitting = Fitting { x: -330, y: 100, z: each(116..235), rides_body: true }
  expect from(180, fitting, pose: :raised) == :clear
}

test "a lamp inside a part can't be seen from anywhere" {
  expect from(each(0..360), Fitting { x: 100, y: 0, z: 150 }) is :hidden(_)
}

// The lamp is on the back of the cab, and the line to the eye passes through just that one part.
test "the sweeper's hopper and the leaf truck's box hide a lamp from behind" {
  (vehicle, x, body) = each((Vehicle.sweeper, 70, "hopper"), (Vehicle.leaf_truck, 15, "leaf box"))
  scene = Scene(Truck(vehicle), :lowered)
  expect of(Fitting { x, y: 0, z: 200 }, scene, Walk {}.eye(180)) == :hidden(body)
  expect of(Fitting { x, y: 0, z: 320 }, scene, Walk {}.eye(180)) == :clear
}

test "the eye is at the viewer's height, and within a millimeter of its bearing and distance" {
  (viewer, height) =
    each((Viewer.car_driver, 1100), (Viewer.pedestrian, 1650), (Viewer.truck_driver, 2400))
  for distance in 8..=60 {
    for bearing in 0..360 {
      eye = Walk { distance, viewer }.eye(bearing)
      radius = F64(eye.x).hypot(F64(eye.y))
      angle = F64(if bearing > 180 { bearing - 360 } else { bearing }).to_radians()
      expect eye.z == height and radius.is_near(F64(distance * 1000), 1.0)
      expect (F64(eye.y).atan2(F64(eye.x)) - angle).abs() * radius < 1.0
    }
  }
}

// A plain model, which leaves the lamp where it's bolted and swings the eye back about the hinge.
fn millimeters_outside_beam(fitting: Fitting, vehicle: Vehicle, pose: Pose, eye: Point) -> F64 {
  tip = if fitting.rides_body and pose == :raised { F64(4).atan2(3.0) } else { 0.0 }
  (ahead, above) = (F64(eye.x - vehicle.hinge.x), F64(eye.z - vehicle.hinge.z))
  (reach, slope) = (ahead.hypot(above), above.atan2(ahead) - tip)
  x = F64(vehicle.hinge.x) + reach * slope.cos() - F64(fitting.x * 10)
  y = F64(eye.y - fitting.y * 10)
  z = F64(vehicle.hinge.z) + reach * slope.sin() - F64(fitting.z * 10)
  (sideways, upward) = (y.atan2(x) - F64(fitting.aim).to_radians(), z.atan2(x.hypot(y)))
  off_aim = (sideways.cos() * upward.cos()).acos()
  (off_aim - (F64(fitting.beam) / 2.0).to_radians()) * x.hypot(y).hypot(z)
}

test "a lamp faces just the eyes that are within half its beam of its aim" (
  fitting: Fitting,
  vehicle: Vehicle,
  walk: Walk,
) {
  for pose in Pose.all {
    scene = Scene(Truck(vehicle), pose)
    for bearing in 0..360 {
      eye = walk.eye(bearing)
      outside = millimeters_outside_beam(fitting, vehicle, pose, eye)

      // A millimeter is allowed for rounding. Right at that line, either answer will do.
      if not outside.is_near(1.0, 0.03) { expect fitting.faces(scene, eye) == (outside < 1.0) }
    }
  }
}
