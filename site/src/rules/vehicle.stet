// The garage's vehicles, each with a body that tips.
import json { Json }
import ./equipment { Equipment }
import ./parts { Part }
import ./solid { Corner, Point, Prism, Solid }

// The rear axle's place is in centimeters, and gives the mechanic something to measure from.
pub table Vehicle | label: Str   | hinge: Corner                | rear_axle: Int {
  plow            | "Plow truck" | Corner { x: -3200, z: 1150 } | -190
  sweeper         | "Sweeper"    | Corner { x: -2700, z: 1050 } | -150
  leaf_truck      | "Leaf truck" | Corner { x: -2900, z: 950 }  | -160
}

pub Vehicle is Json

// A raised body stands at 53°, whose cosine and sine are just 6 and 8 tenths. So whole centimeters
// tip to whole millimeters, and a lamp that's flush with the body stays flush.
pub table Pose | label: Str    | cosine_tenths: Int | sine_tenths: Int {
  lowered      | "Body down"   | 10                 | 0
  raised       | "Body raised" | 6                  | 8
}

// Where a point of the body is in this pose.
pub fn Vehicle.tipped(self, pose: Pose, corner: Corner) -> Corner {
  claim if pose == :lowered or corner == @hinge { result == corner }

  (ahead, above) = (corner.x - @hinge.x, corner.z - @hinge.z)
  Corner {
    x: @hinge.x + (ahead * pose.cosine_tenths - above * pose.sine_tenths) / 10,
    z: @hinge.z + (ahead * pose.sine_tenths + above * pose.cosine_tenths) / 10,
  }
}

spec fn squared_distance(a: Corner, b: Corner) -> Int {
  (a.x - b.x) * (a.x - b.x) + (a.z - b.z) * (a.z - b.z)
}

// Lamps and parts are placed in whole centimeters, and well within 10 m of the middle.
pub spec fn is_on_grid(corner: Corner) -> Bool {
  corner.x % 10 == 0
    and corner.z % 10 == 0
    and corner.x.abs() <= 10_000
    and corner.z.abs() <= 10_000
}

// Rounding never stretches the body, or sinks a lamp into it.
pub proof fn tipping_keeps_distances(vehicle: Vehicle, pose: Pose, a: Corner, b: Corner) {
  require is_on_grid(a) and is_on_grid(b)
  claim squared_distance(vehicle.tipped(pose, a), vehicle.tipped(pose, b)) == squared_distance(a, b)
}

pub spec fn has_sound_shape(part: Part) -> Bool {
  opaque

  part.shape.left < part.shape.right and every corner in part.shape.outline { is_on_grid(corner) }
}

pub fn Vehicle.stock_parts(self) -> List<Part> {
  claim every part in result { has_sound_shape(part) and not part.is_piece() }

  match self {
    :plow => parts.plow
    :sweeper => parts.sweeper
    :leaf_truck => parts.leaf_truck
  }
}

// A vehicle as it's equipped. All that's checked or drawn goes by this.
pub data Truck { vehicle: Vehicle, equipment: Equipment }

// One that's as it came.
pub fn Truck.new(vehicle: Vehicle) -> Truck { Truck { vehicle, equipment: Equipment {} } }

// The vehicle's own parts that are still on it, with the body down.
pub fn Truck.own_parts(self) -> List<Part> {
  claim if @equipment.off.is_empty() { result == @vehicle.stock_parts() }
  claim every part in result { @vehicle.stock_parts().has(part) }
  claim every part in @vehicle.stock_parts() {
    result.has(part) == every off in @equipment.off { part.comes_off_as != off }
  }

  @vehicle.stock_parts().filter(part => not @equipment.off.any(off => part.comes_off_as == off))
}

// The pieces as parts, in their list's order, with the body down.
pub fn Truck.pieces(self) -> List<Part> {
  claim every part in result { has_sound_shape(part) }

  List.filled_by(
    @equipment.pieces.size,
    i => parts.for_piece(@equipment.pieces[i], @equipment.name_of(i)),
  )
}

pub fn Truck.parts_as_built(self) -> List<Part> {
  claim result.size == @own_parts().size + @pieces().size
  claim every i, part in @own_parts() { result[i] == part }
  claim every i, part in @pieces() { result[@own_parts().size + i] == part }
  claim every part in result { has_sound_shape(part) }

  claim if @equipment == Equipment {} { result == @vehicle.stock_parts() }

  @own_parts() + @pieces()
}

pub fn Truck.parts(self, pose: Pose) -> List<Part> {
  claim never panics

  // No part is lost, and just those that tip are moved.
  claim result.size == @parts_as_built().size
  claim every i, built in @parts_as_built() { result[i] == @vehicle.posed(built, pose) }
  claim every i, built in @parts_as_built() {
    Part { ..result[i], shape: Prism { ..result[i].shape, outline: built.shape.outline } } == built
      and result[i].shape.outline.size == built.shape.outline.size
      and every k, corner in built.shape.outline {
        result[i].shape.outline[k]
          == if built.tips { @vehicle.tipped(pose, corner) } else { corner }
      }
  }

  @parts_as_built().map(part => @vehicle.posed(part, pose))
}

pub fn Vehicle.posed(self, part: Part, pose: Pose) -> Part {
  proved require has_sound_shape(part)
  claim never panics

  if not part.tips { return part }

  outline = part.shape.outline.map(corner => {
    prove is_on_grid(corner)
    @tipped(pose, corner)
  })

  Part { ..part, shape: Prism { ..part.shape, outline } }
}

pub data Obstacle { name: Text, solid: Solid }

// A truck in one pose, ready to have many lines of sight tried against it.
pub type Scene {
  pub readonly truck: Truck,
  pub readonly pose: Pose,
  pub readonly parts: List<Part>,
  pub readonly obstacles: List<Obstacle>,
}
  // Every part is in the way of the light, and nothing else is.
  claim @parts == @truck.parts(@pose)
  claim @obstacles.size == @truck.parts(@pose).size
  claim every i, part in @truck.parts(@pose) {
    @obstacles[i].name == part.name and @obstacles[i].solid.has_shape(part.shape)
  }

pub fn Scene.new(truck: Truck, pose: Pose) -> Scene {
  claim result.truck == truck and result.pose == pose

  posed = truck.parts(pose)
  obstacles = posed.map(part => Obstacle { name: part.name, solid: part.shape.solid() })
  Scene { truck, pose, parts: posed, obstacles }
}
