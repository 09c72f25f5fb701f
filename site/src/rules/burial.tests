import ./equipment { Equipment, Piece }
import ./parts { Part }
import ./samples { piece }
import ./solid { Corner, Prism }
import ./vehicle { Pose, Truck, Vehicle }

test "no part has a corner inside another" {
  (vehicle, pose) = (each(Vehicle.all), each(Pose.all))
  scene = Scene(Truck(vehicle), pose)
  for part in Truck(vehicle).parts(pose) {
    for corner in part.shape.outline {
      for y in [part.shape.left, part.shape.right] {
        expect part_at(scene, Point { x: corner.x, y, z: corner.z }) is none
      }
    }
  }
}

test "a point on the seam between the cab's two halves is buried" {
  expect part_around(Scene(Truck(:plow), :lowered), Point { x: 1000, y: 0, z: 1850 }) == "cab"
}

// A plain model, which looks for air on two small rings, one at each side of the point.
fn has_air_beside(all_parts: [Part], point: Point) -> Bool {
  for side in [-0.001, 0.001] {
    for step in 0..360 {
      angle = (F64(step) + 0.37).to_radians()
      (x, z) = (F64(point.x) + 0.001 * angle.cos(), F64(point.z) + 0.001 * angle.sin())
      if not all_parts.any(part => is_in(part.shape, x, F64(point.y) + side, z)) { return true }
    }
  }

  false
}

fn is_in(shape: Prism, x: F64, y: F64, z: F64) -> Bool {
  F64(shape.left) <= y <= F64(shape.right) and every i, a in shape.outline {
    b = shape.outline[(i + 1) % shape.outline.size]
    F64(b.x - a.x) * (z - F64(a.z)) >= F64(b.z - a.z) * (x - F64(a.x))
  }
}

// Each bit of `chosen` puts a piece in one quarter round a corner. By a slope or a wheel, they may
// leave only a thin wedge of air.
fn pieces_at(corner: Corner, part: Part, chosen: Int) -> List<Piece> {
  (x, y, z) = (corner.x / 10, part.shape.left / 10, corner.z / 10)
  if not (-410 <= x <= 410 and z >= 20) { return [] }
  quarters = List.filled_by(4, i => (x - i % 2 * 20, y - 10, z - i / 2 * 20))
  List
    .filled_by(4, i => i)
    .filter(i => (chosen >> i) % 2 == 1)
    .map(i => piece(quarters[i], (20, 20, 20), tips: part.tips))
}

fn expect_buried_just_without_air(scene: Scene, point: Point) {
  expect (point, part_around(scene, point) is none) == (point, has_air_beside(scene.parts, point))
}

test "at every corner and edge of a vehicle, a point is buried just if there's no air beside it" {
  set_time_limit(120s)
  scene = Scene(Truck(each(Vehicle.all)), each(Pose.all))
  sides = Set.of(scene.parts.flat_map(part => [Int(part.shape.left), 0, Int(part.shape.right)]))
  for part in scene.parts {
    for i, a in part.shape.outline {
      b = part.shape.corner_after(i)
      for y in sides {
        expect_buried_just_without_air(scene, Point { x: a.x, y, z: a.z })
        expect_buried_just_without_air(scene, Point { x: (a.x + b.x) / 2, y, z: (a.z + b.z) / 2 })
      }
    }
  }
}

test "and so is one where pieces meet a part's corner" {
  set_time_limit(120s)
  (vehicle, pose) = (each(Vehicle.all), each(Pose.all))
  for part in vehicle.stock_parts() {
    for corner in part.shape.outline {
      for chosen in 1..16 {
        equipment = Equipment { pieces: pieces_at(corner, part, chosen) }
        scene = Scene(Truck { vehicle, equipment }, pose)
        at = if part.tips { vehicle.tipped(pose, corner) } else { corner }
        for y in [part.shape.left, part.shape.left + 50] {
          expect_buried_just_without_air(scene, Point { x: at.x, y, z: at.z })
        }
      }
    }
  }
}
