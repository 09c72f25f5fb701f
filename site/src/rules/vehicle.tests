import ./burial { part_around }

test "every outline is convex and counterclockwise, as a solid needs" {
  for part in Truck(each(Vehicle.all)).parts(each(Pose.all)) {
    outline = part.shape.outline
    expect part.shape.left < part.shape.right
    for i, a in outline {
      b = outline[(i + 1) % outline.size]
      expect outline.all(c => (b.x - a.x) * (c.z - a.z) - (b.z - a.z) * (c.x - a.x) >= 0)
    }
  }
}

test "raising the body lifts its front about the hinge" {
  meter_ahead = Corner { x: -2200, z: 1150 }
  expect Vehicle.plow.tipped(:raised, meter_ahead) == Corner { x: -2600, z: 1950 }
  expect Vehicle.plow.tipped(:lowered, meter_ahead) == meter_ahead

  overhead = Point { x: -2000, y: 0, z: 3500 }
  expect part_around(Scene(Truck(:plow), :lowered), overhead) is none
  expect part_around(Scene(Truck(:plow), :raised), overhead) == "dump body"
}

// Each height is of the body's top front corner: the hinge's, plus 0.8 of how far the corner is
// ahead of the hinge, plus 0.6 of how far it's above.
test "just the body and what's on it tip, up to the height that's worked out by hand" {
  (vehicle, moving, height) = each(
    (Vehicle.plow, "dump body, dump body", 1150 + 2760 + 882),
    (Vehicle.sweeper, "hopper, hose", 1050 + 2640 + 990),
    (Vehicle.leaf_truck, "dump body, leaf box", 950 + 2360 + 930),
  )
  moved = Truck(vehicle).parts(:raised).filter(part => not Truck(vehicle).parts(:lowered).has(part))
  expect moved.map(part => part.name).join(", ") == moving
  expect moved.flat_map(part => part.shape.outline).map(corner => Int(corner.z)).max() == height
}
