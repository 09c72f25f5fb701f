import ../rules/equipment { Equipment }
import ../rules/samples { piece }
import ../rules/sight { Viewer, Walk }
import ../rules/vehicle { Pose, Truck, Vehicle }

test "from the right, the nose is on the right and the eye is level with the horizon" {
  from_right = Camera(Walk {}.eye(90))
  nose = from_right.project(Vector { x: 4.0, z: 1.1 })

  // At 20 m, the zoom makes a meter 74.52 pixels long.
  expect nose.x.is_near(400.0 + 4.0 * 74.52, 0.01) and nose.y == from_right.horizon
}

test "the whole vehicle is in the frame from anywhere" {
  walk = Walk { distance: each(8, 20, 60), viewer: each(Viewer.all) }
  posed = Truck(each(Vehicle.all)).parts(each(Pose.all))
  for bearing in 0..360 by 15 {
    for part in posed {
      block = Block(part, Camera(walk.eye(bearing)))
      expect 0.0 <= block.across.0 and block.across.1 <= camera.width
      expect 0.0 <= block.down.0 and block.down.1 <= camera.height
    }
  }
}

test "so is the largest piece, even when it tips" {
  walk = Walk { distance: each(8, 20, 60), viewer: each(Viewer.all) }
  equipment = Equipment { pieces: [piece((-430, -200, 0), (860, 400, 420), tips: true)] }
  posed = Truck { vehicle: each(Vehicle.all), equipment }.parts(each(Pose.all))
  for bearing in 0..360 by 15 {
    for part in posed {
      block = Block(part, camera_on(posed, walk.eye(bearing)))
      expect 0.0 <= block.across.0 and block.across.1 <= camera.width
      expect 0.0 <= block.down.0 and block.down.1 <= camera.height + 0.01
    }
  }
}

test "but the camera doesn't zoom out for a small one" {
  equipment = Equipment { pieces: [piece((40, -110, 260), (20, 20, 20))] }
  eye = Walk {}.eye(each(0, 90, 200))
  expect camera_on(Truck { vehicle: :plow, equipment }.parts(:lowered), eye) == Camera(eye)
}

fn is_painted_over(top: Finish, under: Finish, bearing: Int) -> Bool {
  painted = in_painting_order(Truck(:plow).parts(:raised), Camera(Walk {}.eye(bearing)))
  finishes = painted.map(face => face.finish)
  (finishes.find_last(top) else -1) > (finishes.find_last(under) else panic("it isn't painted"))
}

test "the cab is painted over the body from ahead, and under it from behind" {
  expect is_painted_over(:glass, :ribbed, 10)
  expect is_painted_over(:ribbed, :glass, 170)
}
