import ./vehicle { Pose, Vehicle }

fn from(bearing: Bearing, fitting: Fitting, pose: Pose = :lowered, walk: Walk = Walk {}) -> Sight {
  of(fitting, Scene(:plow, pose), walk.eye(bearing))
}

const roof_beacon = Fitting { x: 110, y: 0, z: 285 }

expect Walk {}.eye(90) == Point { x: 0, y: 20_000, z: 1100 }

test "the raised body hides a roof beacon from behind, but not from ahead" {
  expect from(180, roof_beacon) == :clear
  expect from(180, roof_beacon, pose: :raised) == :hidden("dump body")
  expect from(0, roof_beacon, pose: :raised) == :clear
}

// At the tailgate, the line from 10 m is 216 cm up for a car's driver, and the body's rim is
// at 235.
test "from close behind, only a high eye sees over the body" {
  expect from(180, roof_beacon, walk: Walk { distance: 10 }) == :hidden("dump body")
  expect from(180, roof_beacon, walk: Walk { distance: 10, viewer: :truck_driver }) == :clear
}

test "a beam reaches half its angle each way, across straight ahead too" {
  scene = Scene(:plow, :lowered)
  fitting = Fitting { x: 0, y: 0, z: 110, aim: 0, beam: 90 }
  bearing = each(0..360)
  expect fitting.faces(scene, Walk {}.eye(bearing)) == (bearing <= 45 or bearing >= 315)
}

test "a lamp on the right faces right" {
  fitting = Fitting { x: -150, y: 122, z: 200, aim: 90, beam: 60 }
  expect from(90, fitting) == :clear and from(270, fitting) == :turned_away
}

// It tips 53° down, and the eye is about 2° below level.
test "a tailgate lamp tips to face the road, unless its beam is over 102° wide" {
  narrow = Fitting { x: -330, y: 0, z: 220, aim: 180, beam: 100, rides_body: true }
  expect from(180, narrow) == :clear
  expect from(180, narrow, pose: :raised) == :turned_away
  expect from(180, Fitting { ..narrow, beam: 104 }, pose: :raised) == :clear
}

test "a lamp that's flush with the tailgate stays on its surface when it tips" {
  fitting = Fitting { x: -330, y: 100, z: each(116..235), rides_body: true }
  expect from(180, fitting, pose: :raised) == :clear
}

test "a lamp inside a part can't be seen from anywhere" {
  expect from(each(0..360), Fitting { x: 100, y: 0, z: 150 }) is :hidden(_)
}

// The lamp is on the back of the cab, and the line to the eye passes through just that one part.
test "the sweeper's hopper and the leaf truck's box hide a lamp from behind" {
  (vehicle, x, body) = each((Vehicle.sweeper, 70, "hopper"), (Vehicle.leaf_truck, 15, "leaf box"))
  scene = Scene(vehicle, :lowered)
  expect of(Fitting { x, y: 0, z: 200 }, scene, Walk {}.eye(180)) == :hidden(body)
  expect of(Fitting { x, y: 0, z: 320 }, scene, Walk {}.eye(180)) == :clear
}
