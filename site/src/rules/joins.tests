import random
import ./burial { part_around }
import ./equipment { Equipment, Piece }
import ./fitting { Fitting }
import ./samples { arcs, piece, steady_beacon, with_pieces }
import ./sight { Sight, Viewer, Walk }
import ./vehicle { Pose, Scene, Truck }

test "two halves of a sign blind the beacon just as the whole does" {
  halves = [-60, 0].map(y => piece((150, y, 260), (10, 60, 90)))
  expect arcs(with_pieces(steady_beacon(), halves[..])) == ["307-53 blind"]
}

test "but a gap of a centimeter lets light through, and so does the edge of one half" {
  left = piece((150, -60, 260), (10, 60, 90))
  expect arcs(with_pieces(steady_beacon(), [left, Piece { ..left, y: 1, width: 59 }]))
    == ["2-53 blind", "307-359 blind"]
  expect arcs(with_pieces(steady_beacon(), [left])) == ["307-359 blind"]
}

fn plow_scene(pieces: List<Piece>, pose: Pose = :lowered) -> Scene {
  Scene(Truck { vehicle: :plow, equipment: Equipment { pieces } }, pose)
}

fn from_ahead(pieces: List<Piece>) -> Sight {
  sight.of(Fitting { x: 110, y: 0, z: 290 }, plow_scene(pieces), Walk {}.eye(0))
}

test "halves that share only an edge are joined, and ones that don't touch aren't" {
  left = piece((150, -60, 260), (10, 60, 90))
  expect from_ahead([left, Piece { ..left, x: 160, y: 0 }]) == :hidden("piece 1")
  expect from_ahead([left, Piece { ..left, x: 161, y: 0 }]) == :clear
}

// The sweeper's roof is 240 high, and so is a truck driver's eye.
test "no light gets between a piece and the roof that it stands on, unless it's lifted" {
  (z, seen) = each((240, Sight.hidden("piece 1")), (241, Sight.clear))
  equipment = Equipment { pieces: [piece((250, -60, z), (10, 120, 50))] }
  scene = Scene(Truck { vehicle: :sweeper, equipment }, :lowered)
  eye = Walk { viewer: :truck_driver }.eye(each(350, 0, 7))
  expect sight.of(Fitting { x: 200, y: 0, z: 240 }, scene, eye) == seen
}

test "a lamp that's flush with a join shines outward, and one that's in it is buried" {
  halves = [-60, 0].map(y => piece((100, y, 270), (10, 60, 90)))
  expect from_ahead(halves[..]) == :clear
  expect part_around(plow_scene(halves[..]), Point { x: 1050, y: 0, z: 2900 }) == "piece 1"
}

// Each box is cut in the three planes that hold the most lines of sight: along the truck's middle,
// across it, and level with the eye. The lamps are in those planes too, and on the box's faces.
test "cutting a piece into eight changes nothing that anyone sees" {
  var dice = random.new(each(0..12))
  viewer = Viewer.all[dice.below(3)]
  (middle, tips) = ([0, 0, viewer.eye_height], dice.below(2) == 0)
  cuts = middle.map(at => [at - 1 - dice.below(100), at, at + 1 + dice.below(100)])
  (xs, ys, zs) = (cuts[0], cuts[1], cuts[2])
  whole = piece((xs[0], ys[0], zs[0]), (xs[2] - xs[0], ys[2] - ys[0], zs[2] - zs[0]), tips: tips)
  eighths = List.filled_by(8, n => {
    (i, j, k) = (n % 2, n / 2 % 2, n / 4)
    size = (xs[i + 1] - xs[i], ys[j + 1] - ys[j], zs[k + 1] - zs[k])
    piece((xs[i], ys[j], zs[k]), size, tips: tips)
  })

  pose = Pose.all[dice.below(2)]
  (one, eight) = (pieces_alone([whole], pose), pieces_alone(eighths, pose))
  for x in xs[..] + [-150, 150] {
    for y in ys[..] + [-150, 150] {
      for z in zs[..] + [400] {
        place = Fitting { x, y, z, rides_body: tips }.place(plow_scene([], pose: pose))
        for bearing in 0..360 by 15 {
          eye = Walk { viewer }.eye(bearing)
          expect (place, eye, stops(eight, place, eye))
            == (place, eye, one[0].shape.solid().blocks(place, eye))
        }
      }
    }
  }
}

fn pieces_alone(pieces: List<Piece>, pose: Pose) -> List<Part> {
  plow_scene(pieces, pose: pose).parts.filter(part => part.is_piece())
}

fn stops(parts: [Part], from: Point, to: Point) -> Bool {
  parts.any(part => part.shape.solid().blocks(from, to)) or shut_by(parts, from, to) is not none
}

test "a lamp on the roof at the foot of a piece isn't buried, on any side of it" {
  scene = plow_scene([piece((100, -10, 260), (20, 20, 20))])
  (x, y) = each((1000, 0), (1200, 0), (1100, -100), (1100, 100))
  expect part_around(scene, Point { x, y, z: 2600 }) is none
  expect part_around(scene, Point { x: 1100, y: 0, z: 2600 }) == "cab"
}
