import ./samples { millimeters_to_own_parts }
import ./vehicle { Vehicle }

test "a lamp is unsupported just if it's over 60 cm from its parts" (
  fitting: Fitting,
  vehicle: Vehicle,
) {
  distance = millimeters_to_own_parts(fitting, vehicle)

  // The model can be a twentieth of a millimeter too long.
  if not (600.0 < distance < 600.05) {
    expect problems(fitting, Truck(vehicle)).has(:unsupported) == (distance > 600.0)
  }
}

// The top right corner of the dump body's front wall is (25, 122, 262), and 20² + 40² + 40² is 60².
test "the distance is a straight line, past a corner too" {
  at_limit = Fitting { x: 45, y: 162, z: 302, rides_body: true }
  expect problems(at_limit, Truck(:plow)) == []
  for further in [
    Fitting { ..at_limit, x: 46 },
    Fitting { ..at_limit, y: 163 },
    Fitting { ..at_limit, z: 303 },
  ] {
    expect problems(further, Truck(:plow)) == [:unsupported]
  }
}

// The hood's top runs from (190, 185) down to (330, 165), so at 320 ahead it's 166.4 high, and a
// lamp's distance is 0.99 of its height above that. The box around the hood is 185 high.
test "and is measured to a slope, and not to the box around it" {
  expect problems(Fitting { x: 320, y: 0, z: 227 }, Truck(:plow)) == []
  expect problems(Fitting { x: 320, y: 0, z: 228 }, Truck(:plow)) == [:unsupported]
}

test "a lamp that's deep in the body is supported by it, but not by the chassis" {
  deep = Fitting { x: -100, y: 0, z: 190, rides_body: true }
  expect problems(deep, Truck(:sweeper)) == [:inside("hopper", :lowered)]
  expect problems(Fitting { ..deep, rides_body: false }, Truck(:sweeper))
    == [:unsupported, :inside("hopper", :lowered)]
}
