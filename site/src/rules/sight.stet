// Whether a viewer would see a lamp, if it were lit.
import json { Json }
import ./equipment { Piece }
import ./fitting { Bearing, Fitting }
import ./joins { Place }
import ./solid { Corner, Fraction, Point, Prism, between }
import ./vehicle { Pose, Scene, Truck, Vehicle }

part proofs/sight

// Meters from the vehicle's middle. Any closer, and the viewer would walk into the plow.
pub const nearest_walk = 8
pub const furthest_walk = 60
pub type Distance = Int where nearest_walk <= it <= furthest_walk

pub table Viewer | label: Str     | eye_height: Int {
  car_driver     | "Car driver"   | 110
  pedestrian     | "Pedestrian"   | 165
  truck_driver   | "Truck driver" | 240
}

pub Viewer is Json

// The circle that a viewer walks around the vehicle.
pub data Walk { distance: Distance = 20, viewer: Viewer = :car_driver }
pub Walk is Json

pub fn Walk.eye(self, bearing: Bearing) -> Point {
  (radius, angle) = (F64(@distance * 1000), F64(bearing).to_radians())
  Point {
    x: (radius * angle.cos()).round().to_int_clamped(),
    y: (radius * angle.sin()).round().to_int_clamped(),
    z: @viewer.eye_height * 10,
  }
}

pub type Sight = clear | turned_away | under_road | hidden(behind: Text)

// No place between the lamp and the eye is under the road, inside any part of the truck, or in a
// piece's join. An eye is always above the road, so the line stays above it unless the lamp is
// below.
pub spec fn is_unobstructed(fitting: Fitting, scene: Scene, eye: Point) -> Bool {
  fitting.place(scene).z >= 0
    and not joins.is_shut(scene.truck.parts(scene.pose), fitting.place(scene), eye)
    and every part in scene.truck.parts(scene.pose) {
      not any along: Fraction { part.shape.is_met(fitting.place(scene), eye, along) }
    }
}

pub fn of(fitting: Fitting, scene: Scene, eye: Point) -> Sight {
  claim (result is :clear) == (fitting.faces(scene, eye) and is_unobstructed(fitting, scene, eye))

  place = fitting.place(scene)
  if place.is_under_road() { return :under_road }
  if not fitting.faces(scene, eye) { return :turned_away }
  for obstacle in scene.obstacles {
    if obstacle.solid.blocks(place, eye) { return :hidden(obstacle.name) }
  }

  if joins.shut_by(scene.parts, place, eye) is some(piece) { return :hidden(piece) }
  :clear
}

// More equipment never makes a truck look safer, from any place at all.
pub proof fn more_never_reveals(less: Scene, more: Scene, fitting: Fitting, eye: Point) {
  require more.truck.vehicle == less.truck.vehicle and more.pose == less.pose
  require more.truck.equipment.has_all_of(less.truck.equipment)
  claim if of(fitting, more, eye) is :clear { of(fitting, less, eye) is :clear }

  parts_are_covered(less.truck, more.truck, less.pose)
  prove fitting.place(more) == fitting.place(less)
  prove fitting.faces(more, eye) == fitting.faces(less, eye)
  joins.stays_shut(
    less.truck.parts(less.pose),
    more.truck.parts(more.pose),
    fitting.place(less),
    eye,
  )
}

// So a truck with no pieces is checked just by the insides of its parts.
pub proof fn only_pieces_have_joins(truck: Truck, pose: Pose, from: Point, to: Point) {
  require truck.equipment.pieces.is_empty()
  claim not joins.is_shut(truck.parts(pose), from, to)
}
