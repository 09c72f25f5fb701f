import ./equipment { Equipment }
import ./samples { cab_shield, lamp, piece, plow_with, sign, with_pieces, written }
import ./stock
import ./vehicle { Vehicle }

const door = Fitting { x: 100, y: 110, z: 150 }

test "a lamp that's pushed a little way into the cab stays on the door, and further in climbs to the roof" {
  scene = Scene(Truck(:plow), :lowered)
  expect moved_from_above(door, scene, 10.0, -20.0) == Fitting { x: 110, y: 110, z: 150 }
  expect moved_from_above(door, scene, 0.0, -60.0) == Fitting { x: 100, y: 50, z: 260 }
}

test "a lamp on the raised body follows the pointer" {
  scene = Scene(Truck(:plow), :raised)
  rider = Fitting { x: -200, y: 122, z: 200, rides_body: true }
  before = rider.place(scene)
  expect moved_from_above(rider, scene, 30.0, 0.0).place(scene).x == before.x + 300
  after = moved_from_side(rider, scene, 10.0, 20.0).place(scene)
  expect (after.x, after.z) == (before.x + 100, before.z + 200)
}

test "no drag leaves a lamp inside the lowered vehicle" (
  fitting: Fitting,
  vehicle: Vehicle,
  ahead: i16,
  right: i16,
) {
  scene = Scene(Truck(vehicle), :lowered)
  moved = moved_from_above(fitting, scene, F64(ahead), F64(right))
  expect part_around(scene, moved.place(scene)) is none
  lifted = moved_from_side(fitting, scene, F64(ahead), F64(right))
  expect part_around(scene, lifted.place(scene)) is none
}

test "no stock lamp is buried" {
  scene = Scene(Truck(each(Vehicle.all)), each(Pose.all))
  expect stock.for_vehicle(scene.truck.vehicle).lamps
    .all(it => part_around(scene, it.fitting.place(scene)) is none)
}

test "a twin mirrors its lamp, alternates with it and shares the first free link" {
  right = lamp("#...", offset: 3, fitting: Fitting { ..door, aim: 80 })
  design = with_twin(plow_with([lamp("#...", link: :a), right]), 1)
  expect design.lamps[2].fitting == Fitting { x: 100, y: -110, z: 150, aim: 280 }
  expect written(design.lamps[2].track.played()) == ".#.."
  expect design.lamps[1].link == :b and design.lamps[2].link == :b
}

test "a new lamp stands on what's under it, or else faces out from the chassis" {
  on_body = with_new_lamp(plow_with([]), -200.0, 50.0).lamps[0].fitting
  expect on_body == Fitting { x: -200, y: 50, z: 255, rides_body: true }
  beside = with_new_lamp(plow_with([]), 100.0, -120.0).lamps[0].fitting
  expect beside == Fitting { x: 100, y: -120, z: 80, aim: 270, beam: 120 }
}

test "on the other vehicles, it stands on their own bodies" {
  (vehicle, z) = each((Vehicle.sweeper, 290), (Vehicle.leaf_truck, 270))
  added = with_new_lamp(Design { ..plow_with([]), vehicle }, -200.0, 0.0).lamps[0].fitting
  expect added == Fitting { x: -200, y: 0, z, rides_body: true }
}

test "each stock lamp tips just if the part that it's on does" {
  vehicle = each(Vehicle.all)
  for it in stock.for_vehicle(vehicle).lamps {
    expect nearest_part(it.fitting, Truck(vehicle)).tips == it.fitting.rides_body
  }
}

test "a lamp that's dragged from the top of the raised body to the roof goes where the pointer is" {
  scene = Scene(Truck(:plow), :raised)
  on_front_wall = Fitting { x: 10, y: 0, z: 262, rides_body: true }
  expect on_front_wall.place(scene) == Point { x: -2396, y: 0, z: 4672 }
  expect moved_from_side(on_front_wall, scene, 339.6, -197.2) == Fitting { x: 100, y: 0, z: 270 }
}

test "a new lamp stands on a piece, however thin, and moves as that does" {
  (added, z) = each(
    (cab_shield(), 310),
    (piece((0, -50, 330), (100, 100, 1), tips: true), 351),
    (piece((0, -50, 330), (100, 100, 90)), 420),
  )
  expect with_new_lamp(with_pieces(plow_with([]), [added]), 50.0, 0.0).lamps[0].fitting
    == Fitting { x: 50, y: 0, z, rides_body: added.tips }
}

test "and on the body, where the leaf box was" {
  bare = Design { ..plow_with([]), vehicle: :leaf_truck, equipment: Equipment { off: [:leaf_box] } }
  expect with_new_lamp(bare, -200.0, 0.0).lamps[0].fitting.z == 170
}

test "a lamp that's dragged into a piece comes out on its near side, or else on top" {
  scene = Scene(with_pieces(plow_with([]), [cab_shield(), sign()]).truck(), :lowered)
  on_roof = Fitting { x: 110, y: 0, z: 265 }
  expect moved_from_above(on_roof, scene, 43.0, 0.0) == Fitting { x: 150, y: 0, z: 265 }
  expect moved_from_side(on_roof, scene, -60.0, 20.0) == Fitting { x: 50, y: 0, z: 290 }
}
