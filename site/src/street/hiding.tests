import random
import ../rules/equipment { Equipment, max_pieces }
import ../rules/samples { piece }
import ../rules/sight { Viewer, Walk }
import ../rules/solid { Point }
import ../rules/vehicle { Pose, Truck, Vehicle }
import ./camera { in_meters }

fn crowded(vehicle: Vehicle, edit dice: random.Rng) -> Truck {
  pieces = List.filled_by(
    max_pieces,
    _ => piece(
      (dice.below(500) - 400, dice.below(200) - 200, dice.below(250)),
      (1 + dice.below(300), 1 + dice.below(200), 1 + dice.below(170)),
      tips: dice.below(2) == 0,
    ),
  )

  Truck { vehicle, equipment: Equipment { pieces } }
}

fn is_in(scrap: Scrap, place: Vector, outward: Vector) -> Bool {
  turns = List.filled_by(scrap.size, i => {
    (scrap[(i + 1) % scrap.size] - scrap[i]).cross(place - scrap[i]).dot(outward)
  })

  turns.all(turn => turn >= -1e-12) or turns.all(turn => turn <= 1e-12)
}

fn in_millimeters(place: Vector) -> Point {
  [x, y, z] = [place.x, place.y, place.z].map(it => (it * 1000.0).round().to_int_clamped())
    else panic("there are three")
  Point { x, y, z }
}

// The check is made from 2 mm off the face, so a few places at the edge of a shadow may differ.
test "a piece is drawn just where a lamp on it would be unobstructed" {
  (vehicle, pose) = (each(Vehicle.all), each(Pose.all))
  var dice = random.new(each(1, 2, 3))
  posed = crowded(vehicle, edit dice).parts(pose)
  solids = posed.map(part => part.shape.solid())
  walk = Walk { distance: 8 + dice.below(20), viewer: Viewer.all[dice.below(3)] }
  eye = each(walk.eye(dice.below(360)), Point { x: 0, y: 0, z: 100_000 })
  var drawn = 0, hidden = 0, wrong = 0
  shown = pieces_from(posed, in_meters(eye))
  for i, part in posed.filter(it => it.is_piece()) {
    for face in faces.of(part).filter(it => it.height_of(in_meters(eye)) > 0.5) {
      scraps = shown[i].filter(it => it.face == face).flat_map(it => it.scraps)
      for _ in 0..100 {
        [a, b, c, d] = face.corners else panic("a box's face has four corners")
        along = dice.float()
        place = a.toward(b, along).toward(d.toward(c, along), dice.float())
        lamp = in_millimeters(place + face.outward * 0.002)
        is_drawn = scraps.any(scrap => is_in(scrap, place, face.outward))
        if is_drawn { drawn += 1 } else { hidden += 1 }
        if is_drawn == solids.any(solid => solid.blocks(lamp, eye)) { wrong += 1 }
      }
    }
  }

  expect drawn > 0 and hidden > 0 and wrong * 100 <= drawn + hidden
}
