import ./sight { Viewer, Walk }
import ./vehicle { Pose, Scene, Truck, Vehicle }

// A wedge whose slope runs from the point x = 8 on the road up to z = 8.
fn wedge() -> Solid {
  outline: List<Corner> = [Corner { x: 0, z: 0 }, Corner { x: 8, z: 0 }, Corner { x: 0, z: 8 }]
  Prism { outline, left: -4, right: 4 }.solid()
}

fn at(x: Millimeters, y: Millimeters, z: Millimeters) -> Point { Point { x, y, z } }

test "a line through the solid is blocked" {
  expect wedge().blocks(at(-5, 0, 7), at(20, 0, 7))
  expect wedge().blocks(at(3, -9, 3), at(3, 9, 3))
}

test "a line over it, beside it or short of it is clear" {
  expect not wedge().blocks(at(5, -9, 5), at(5, 9, 5))
  expect not wedge().blocks(at(-5, 5, 1), at(20, 5, 1))
  expect not wedge().blocks(at(-5, 0, 1), at(-1, 0, 1))
}

test "a line that only grazes a face or an edge is clear" {
  expect not wedge().blocks(at(-5, 4, 1), at(20, 4, 1))
  expect not wedge().blocks(at(-5, 0, 8), at(20, 0, 8))
}

test "a point on a face sees outward and not inward, and one inside sees nothing" {
  expect not wedge().blocks(at(0, 0, 2), at(-9, 0, 2))
  expect wedge().blocks(at(0, 0, 2), at(9, 0, 2))
  expect wedge().blocks(at(1, 0, 2), at(-9, 0, 2))
  expect wedge().contains(at(1, 0, 2)) and not wedge().contains(at(0, 0, 2))
}

type Near = Int where -10 <= it <= 10

test "a prism's walls enclose just the shape that was drawn" (x: Near, y: Near, z: Near) {
  expect wedge().contains(at(x, y, z)) == (x > 0 and z > 0 and x + z < 8 and y.abs() < 4)
}

fn are_back_to_back(a: Wall, b: Wall) -> Bool {
  are_parallel = a.x * b.z == a.z * b.x and (a.y == 0) == (b.y == 0)
  are_parallel and a.x * b.x + a.y * b.y + a.z * b.z < 0 and a.depth(b.on) == 0
}

// Grazing a surface doesn't block a line, so one that ran exactly along a seam would slip through.
test "no viewer ever looks exactly along the seam between two parts" {
  walls = Scene(Truck(each(Vehicle.all)), each(Pose.all)).obstacles.flat_map(it => it.solid.walls)
  seams = walls.filter(wall => walls.any(other => are_back_to_back(wall, other)))
  for distance in 8..=60 {
    for viewer in Viewer.all {
      for bearing in 0..360 {
        eye = Walk { distance, viewer }.eye(bearing)
        expect seams.filter(seam => seam.depth(eye) == 0) == []
      }
    }
  }
}
