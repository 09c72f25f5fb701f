import ./equipment { Piece }
import ./samples { piece }

test "every outline is convex and counterclockwise, as a solid needs" {
  for part in Truck(each(Vehicle.all)).parts(each(Pose.all)) {
    outline = part.shape.outline
    expect part.shape.left < part.shape.right
    for i, a in outline {
      b = outline[(i + 1) % outline.size]
      expect outline.all(c => (b.x - a.x) * (c.z - a.z) - (b.z - a.z) * (c.x - a.x) >= 0)
    }
  }
}

test "no part has a corner inside another" {
  (vehicle, pose) = (each(Vehicle.all), each(Pose.all))
  scene = Scene(Truck(vehicle), pose)
  for part in Truck(vehicle).parts(pose) {
    for corner in part.shape.outline {
      for y in [part.shape.left, part.shape.right] {
        expect scene.part_at(Point { x: corner.x, y, z: corner.z }) is none
      }
    }
  }
}

test "raising the body lifts its front about the hinge" {
  meter_ahead = Corner { x: -2200, z: 1150 }
  expect Vehicle.plow.tipped(:raised, meter_ahead) == Corner { x: -2600, z: 1950 }
  expect Vehicle.plow.tipped(:lowered, meter_ahead) == meter_ahead

  overhead = Point { x: -2000, y: 0, z: 3500 }
  expect Scene(Truck(:plow), :lowered).part_around(overhead) is none
  expect Scene(Truck(:plow), :raised).part_around(overhead) == "dump body"
}

test "a point on the seam between the cab's two halves is buried" {
  expect Scene(Truck(:plow), :lowered).part_around(Point { x: 1000, y: 0, z: 1850 }) == "cab"
}

// Each height is of the body's top front corner: the hinge's, plus 0.8 of how far the corner is
// ahead of the hinge, plus 0.6 of how far it's above.
test "just the body and what's on it tip, up to the height that's worked out by hand" {
  (vehicle, moving, height) = each(
    (Vehicle.plow, "dump body, dump body", 1150 + 2760 + 882),
    (Vehicle.sweeper, "hopper, hose", 1050 + 2640 + 990),
    (Vehicle.leaf_truck, "dump body, leaf box", 950 + 2360 + 930),
  )
  moved = Truck(vehicle).parts(:raised).filter(part => not Truck(vehicle).parts(:lowered).has(part))
  expect moved.map(part => part.name).join(", ") == moving
  expect moved.flat_map(part => part.shape.outline).map(corner => Int(corner.z)).max() == height
}

// A plain model, which looks for air on two small rings, one at each side of the point.
fn has_air_beside(all_parts: [Part], point: Point) -> Bool {
  for side in [-0.001, 0.001] {
    for step in 0..360 {
      angle = (F64(step) + 0.37).to_radians()
      (x, z) = (F64(point.x) + 0.001 * angle.cos(), F64(point.z) + 0.001 * angle.sin())
      if not all_parts.any(part => is_in(part.shape, x, F64(point.y) + side, z)) { return true }
    }
  }

  false
}

fn is_in(shape: Prism, x: F64, y: F64, z: F64) -> Bool {
  F64(shape.left) <= y <= F64(shape.right) and every i, a in shape.outline {
    b = shape.outline[(i + 1) % shape.outline.size]
    F64(b.x - a.x) * (z - F64(a.z)) >= F64(b.z - a.z) * (x - F64(a.x))
  }
}

// Each bit of `chosen` puts a piece in one quarter round a corner. By a slope or a wheel, they may
// leave only a thin wedge of air.
fn pieces_at(corner: Corner, part: Part, chosen: Int) -> List<Piece> {
  (x, y, z) = (corner.x / 10, part.shape.left / 10, corner.z / 10)
  if not (-410 <= x <= 410 and z >= 20) { return [] }
  quarters = List.filled_by(4, i => (x - i % 2 * 20, y - 10, z - i / 2 * 20))
  List
    .filled_by(4, i => i)
    .filter(i => (chosen >> i) % 2 == 1)
    .map(i => piece(quarters[i], (20, 20, 20), tips: part.tips))
}

fn expect_buried_just_without_air(scene: Scene, point: Point) {
  expect (point, scene.part_around(point) is none) == (point, has_air_beside(scene.parts, point))
}

test "at every corner and edge of a vehicle, a point is buried just if there's no air beside it" {
  set_time_limit(120s)
  scene = Scene(Truck(each(Vehicle.all)), each(Pose.all))
  sides = Set.of(scene.parts.flat_map(part => [Int(part.shape.left), 0, Int(part.shape.right)]))
  for part in scene.parts {
    for i, a in part.shape.outline {
      b = part.shape.corner_after(i)
      for y in sides {
        expect_buried_just_without_air(scene, Point { x: a.x, y, z: a.z })
        expect_buried_just_without_air(scene, Point { x: (a.x + b.x) / 2, y, z: (a.z + b.z) / 2 })
      }
    }
  }
}

test "and so is one where pieces meet a part's corner" {
  set_time_limit(120s)
  (vehicle, pose) = (each(Vehicle.all), each(Pose.all))
  for part in vehicle.stock_parts() {
    for corner in part.shape.outline {
      for chosen in 1..16 {
        equipment = Equipment { pieces: pieces_at(corner, part, chosen) }
        scene = Scene(Truck { vehicle, equipment }, pose)
        at = if part.tips { vehicle.tipped(pose, corner) } else { corner }
        for y in [part.shape.left, part.shape.left + 50] {
          expect_buried_just_without_air(scene, Point { x: at.x, y, z: at.z })
        }
      }
    }
  }
}
