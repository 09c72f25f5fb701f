// The proofs take the parts' sizes as given, so these tests hold the light to a second record of
// them. When a vehicle is measured again, change both.
import ./design { Design }
import ./findings
import ./fitting { Fitting }
import ./samples { lamp, plow_with }
import ./sight
import ./solid { Point }
import ./vehicle { Pose, Scene, Truck, Vehicle }

// A part's two sides, and its corners as (ahead, up), in centimeters with the body down.
data Measured { name: Str, sides: (Int, Int), corners: List<(Int, Int)> }

fn part(name: Str, sides: (Int, Int), corners: List<(Int, Int)>) -> Measured {
  Measured { name, sides, corners }
}

// A wheel stands on the road, and is measured at its bottom, front, top and back.
fn tire(sides: (Int, Int), back: Int, front: Int) -> Measured {
  (axle, height) = ((back + front) / 2, front - back)
  part("wheel", sides, [(axle, 0), (front, height / 2), (axle, height), (back, height / 2)])
}

fn measured(vehicle: Vehicle) -> List<Measured> {
  match vehicle {
    :plow => [
      part("frame", (-45, 45), [(-320, 60), (330, 60), (330, 105), (-320, 105)]),
      tire((-122, -60), -242, -138),
      tire((60, 122), -242, -138),
      tire((-120, -85), 198, 302),
      tire((85, 120), 198, 302),
      part("fuel tank", (-110, -45), [(60, 50), (170, 50), (170, 100), (60, 100)]),
      part("hood", (-85, 85), [(190, 105), (330, 105), (330, 165), (190, 185)]),
      part("cab", (-110, 110), [(40, 105), (190, 105), (190, 185), (40, 185)]),
      part("cab", (-110, 110), [(40, 185), (190, 185), (165, 260), (40, 260)]),
      part("plow frame", (-35, 35), [(330, 60), (385, 60), (385, 80), (330, 80)]),
      part("plow", (-160, 160), [(385, 0), (415, 0), (400, 115), (385, 115)]),
      part("wing plow", (140, 152), [(160, 35), (190, 90), (0, 215), (-35, 160)]),
      part("spreader", (-30, 30), [(-370, 45), (-345, 45), (-335, 105), (-380, 105)]),
      part("dump body", (-122, 122), [(-330, 115), (25, 115), (25, 235), (-330, 235)]),
      part("dump body", (-122, 122), [(0, 235), (25, 235), (25, 262), (0, 262)]),
    ]
    :sweeper => [
      part("frame", (-45, 45), [(-270, 50), (150, 50), (150, 95), (-270, 95)]),
      tire((-115, -60), -195, -105),
      tire((60, 115), -195, -105),
      tire((-112, -82), 170, 260),
      tire((82, 112), 170, 260),
      part("bumper", (-112, 112), [(270, 45), (325, 45), (325, 95), (270, 95)]),
      part("cab", (-108, 108), [(150, 95), (320, 95), (320, 160), (150, 160)]),
      part("cab", (-108, 108), [(150, 160), (320, 160), (300, 240), (150, 240)]),
      part("fan housing", (-100, 100), [(75, 95), (140, 95), (140, 235), (75, 235)]),
      part("exhaust stack", (40, 70), [(95, 235), (125, 235), (125, 305), (95, 305)]),
      part("gutter broom", (-175, -75), [(20, 0), (130, 0), (105, 35), (45, 35)]),
      part("gutter broom", (75, 175), [(20, 0), (130, 0), (105, 35), (45, 35)]),
      part("hopper", (-115, 115), [(-280, 105), (60, 105), (60, 270), (-255, 270)]),
      part("hose", (40, 65), [(-300, 138), (-275, 138), (-255, 270), (-280, 270)]),
    ]
    :leaf_truck => [
      part("frame", (-45, 45), [(-290, 45), (20, 45), (20, 85), (-290, 85)]),
      tire((-115, -60), -201, -119),
      tire((60, 115), -201, -119),
      tire((-102, -75), 174, 256),
      tire((75, 102), 174, 256),
      part("bumper", (-100, 100), [(270, 45), (315, 45), (315, 85), (270, 85)]),
      part("cab", (-100, 100), [(20, 45), (165, 45), (165, 140), (20, 140)]),
      part("hood", (-100, 100), [(165, 85), (305, 85), (305, 128), (165, 140)]),
      part("cab", (-95, 95), [(20, 140), (165, 140), (120, 205), (20, 205)]),
      part("dump body", (-115, 115), [(-300, 95), (5, 95), (5, 150), (-300, 150)]),
      part("leaf box", (-110, 110), [(-300, 150), (5, 150), (5, 250), (-300, 250)]),
    ]
  }
}

// In millimeters, the place that's 15 mm from a corner toward the part's middle.
fn Measured.inside(self, corner: (Int, Int)) -> (Int, Int) {
  x = F64(@corners.sum(it => it.0)) / 4.0 - F64(corner.0)
  z = F64(@corners.sum(it => it.1)) / 4.0 - F64(corner.1)
  (ahead, up) = (x * 15.0 / x.hypot(z), z * 15.0 / x.hypot(z))
  (corner.0 * 10 + ahead.round().to_int_clamped(), corner.1 * 10 + up.round().to_int_clamped())
}

test "every part has the corners that were measured" {
  vehicle = each(Vehicle.all)
  for i, built in Truck(vehicle).parts(:lowered) {
    outline = built.shape.outline.map(it => (Int(it.x), Int(it.z)))
    quarters = List.filled_by(4, k => outline[k * outline.size / 4])
    expect outline.size == if built.name == "wheel" { 12 } else { 4 }
    expect quarters.sorted()
      == measured(vehicle)[i].corners.map(((x, z)) => (x * 10, z * 10)).sorted()
  }
}

test "every part blocks light out to each of its corners, and just as far as each of its sides" {
  vehicle = each(Vehicle.all)
  obstacles = Scene(Truck(vehicle), :lowered).obstacles
  expect obstacles.map(it => it.name) == measured(vehicle).map(it => Text(it.name))
  for i, part in measured(vehicle) {
    (left, right) = (part.sides.0 * 10, part.sides.1 * 10)
    for corner in part.corners {
      (x, z) = part.inside(corner)

      // Each line runs across the vehicle, and stops a millimeter short of a side or past it.
      for (from, to, is_blocked) in [
        (-9000, left + 1, true),
        (-9000, left - 1, false),
        (9000, right - 1, true),
        (9000, right + 1, false),
      ] {
        blocks = obstacles[i].solid.blocks(Point { x, y: from, z }, Point { x, y: to, z })
        expect (part.name, corner, blocks) == (part.name, corner, is_blocked)
      }
    }
  }
}

test "the exhaust stack and the plow's blade each make a blind arc" {
  (vehicle, x, z, first, last, behind) = each(
    (Vehicle.sweeper, 110, 280, 67, 107, "exhaust stack"),
    (Vehicle.plow, 360, 90, 290, 70, "plow"),
  )
  (pose, fitting) = (each(Pose.all), Fitting { x, y: 0, z })
  design = Design { ..plow_with([lamp("##", fitting: fitting)]), vehicle }
  found = findings.for_design(design, pose)
  expect found.size == 2 and found.all(it => it.verdict == :blind)

  arc = found.first_where(it => it.first == first) else panic("no arc begins at {first}°")
  expect arc.last == last
  expect sight.of(fitting, Scene(Truck(vehicle), pose), design.setup.walk.eye(arc.worst))
    == :hidden(behind)
  expect found.any(it => it.first < 180 < it.last)
}
