// Whether a lamp can be fitted where it's been put. These are only warnings, and change no finding.
import ./burial { part_around }
import ./design { Design }
import ./fitting { Fitting }
import ./reach
import ./solid { Point }
import ./vehicle { Pose, Scene, Truck }

// In centimeters. A lamp that's further than this from its parts would need a mast.
pub const longest_bracket = 60

pub type Problem = unsupported | under_road(Pose) | inside(part: Text, pose: Pose)

// With the body down, the lamp is too far from every part that moves as it does.
pub spec fn has_nothing_to_bolt_to(fitting: Fitting, truck: Truck) -> Bool {
  place = Point { x: fitting.x * 10, y: fitting.y * 10, z: fitting.z * 10 }
  every part in truck.parts(:lowered) {
    part.tips != fitting.rides_body or not reach.is_reached(part.shape, place, 600)
  }
}

pub fn problems(fitting: Fitting, truck: Truck) -> List<Problem> {
  claim result.has(:unsupported) == has_nothing_to_bolt_to(fitting, truck)

  place = fitting.place(Scene(truck, :lowered))
  is_supported = truck.parts(:lowered).any(
    part => part.tips == fitting.rides_body
      and reach.is_within(part.shape, place, longest_bracket * 10)
  )

  var found = List<Problem>()
  if not is_supported { found.push(:unsupported) }
  if first_burial(fitting, truck) is some(problem) { found.push(problem) }
  found
}

// The first pose in which the lamp is under the road or inside a part.
fn first_burial(fitting: Fitting, truck: Truck) -> Problem? {
  claim result != some(:unsupported)

  for pose in Pose.all {
    scene = Scene(truck, pose)
    place = fitting.place(scene)
    if place.is_under_road() { return :under_road(pose) }
    if part_around(scene, place) is some(part) { return :inside(part, pose) }
  }

  none
}

pub data Warning { lamp: Size, problem: Problem }

// What Findings and the sheet list, in the lamps' order.
pub fn warnings(design: Design) -> List<Warning> {
  claim every warning in result { warning.lamp < design.lamps.size }
  claim every i, lamp in design.lamps {
    result.has(Warning { lamp: i, problem: :unsupported })
      == has_nothing_to_bolt_to(lamp.fitting, design.truck())
  }

  var found = List<Warning>()
  for i, lamp in design.lamps {
    found.append(problems(lamp.fitting, design.truck())
      .map(problem => Warning { lamp: i, problem }))
  }

  found
}
