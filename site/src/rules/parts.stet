// What each vehicle is made of. The same parts block the lamps and are drawn, so the pictures show
// just what's checked. Sizes are given here in centimeters, and none of a vehicle's own parts
// overlap.
import ./equipment { Piece, Removable }
import ./solid { Corner, Prism }

pub type Finish = paint | glass | ribbed | steel | tire | blade | brush | piece

pub data Part {
  name: Text,
  finish: Finish,
  shape: Prism,
  tips: Bool = false,
  comes_off_as: Removable? = none,
}

inline fn prism(name: Str, finish: Finish, outline: [(Int, Int)], y: (Int, Int)) -> Part {
  corners = outline.map(((x, z)) => Corner { x: x * 10, z: z * 10 })
  Part { name, finish, shape: Prism { outline: corners, left: y.0 * 10, right: y.1 * 10 } }
}

inline fn box(name: Str, finish: Finish, x: (Int, Int), y: (Int, Int), z: (Int, Int)) -> Part {
  prism(name, finish, [(x.0, z.0), (x.1, z.0), (x.1, z.1), (x.0, z.1)], y)
}

fn tipping(part: Part) -> Part { Part { ..part, tips: true } }

fn removable(which: Removable, part: Part) -> Part { Part { ..part, comes_off_as: which } }

pub fn for_piece(piece: Piece, name: Str) -> Part {
  Piece { x, y, z, length, width, height, tips, .. } = piece
  Part { ..box(name, :piece, (x, x + length), (y, y + width), (z, z + height)), tips }
}

pub fn Part.is_piece(self) -> Bool { @finish == :piece }

fn wheel(axle: Int, radius: Int, y: (Int, Int)) -> Part {
  rim = List.filled_by(12, i => {
    angle = F64(i * 30).to_radians()
    (across, up) = (F64(radius) * angle.cos(), F64(radius) * angle.sin())
    (axle + across.round().to_int_clamped(), radius + up.round().to_int_clamped())
  })

  prism("wheel", :tire, rim, y)
}

pub const plow: List<Part> = [
  box("frame", :steel, (-320, 330), (-45, 45), (60, 105)),
  wheel(-190, 52, (-122, -60)),
  wheel(-190, 52, (60, 122)),
  wheel(250, 52, (-120, -85)),
  wheel(250, 52, (85, 120)),
  box("fuel tank", :steel, (60, 170), (-110, -45), (50, 100)),
  prism("hood", :paint, [(190, 105), (330, 105), (330, 165), (190, 185)], (-85, 85)),
  box("cab", :paint, (40, 190), (-110, 110), (105, 185)),
  prism("cab", :glass, [(40, 185), (190, 185), (165, 260), (40, 260)], (-110, 110)),
  removable(:plow, box("plow frame", :steel, (330, 385), (-35, 35), (60, 80))),
  removable(
    :plow,
    prism("plow", :blade, [(385, 0), (415, 0), (400, 115), (385, 115)], (-160, 160)),
  ),
  removable(
    :wing_plow,
    prism("wing plow", :blade, [(160, 35), (190, 90), (0, 215), (-35, 160)], (140, 152)),
  ),
  removable(
    :spreader,
    prism("spreader", :steel, [(-370, 45), (-345, 45), (-335, 105), (-380, 105)], (-30, 30)),
  ),
  tipping(box("dump body", :ribbed, (-330, 25), (-122, 122), (115, 235))),
  tipping(box("dump body", :ribbed, (0, 25), (-122, 122), (235, 262))),
]

pub const sweeper: List<Part> = [
  box("frame", :steel, (-270, 150), (-45, 45), (50, 95)),
  wheel(-150, 45, (-115, -60)),
  wheel(-150, 45, (60, 115)),
  wheel(215, 45, (-112, -82)),
  wheel(215, 45, (82, 112)),
  box("bumper", :steel, (270, 325), (-112, 112), (45, 95)),
  box("cab", :paint, (150, 320), (-108, 108), (95, 160)),
  prism("cab", :glass, [(150, 160), (320, 160), (300, 240), (150, 240)], (-108, 108)),
  box("fan housing", :steel, (75, 140), (-100, 100), (95, 235)),
  removable(:exhaust_stack, box("exhaust stack", :steel, (95, 125), (40, 70), (235, 305))),
  prism("gutter broom", :brush, [(20, 0), (130, 0), (105, 35), (45, 35)], (-175, -75)),
  prism("gutter broom", :brush, [(20, 0), (130, 0), (105, 35), (45, 35)], (75, 175)),
  tipping(prism("hopper", :ribbed, [(-280, 105), (60, 105), (60, 270), (-255, 270)], (-115, 115))),
  removable(
    :hose,
    tipping(prism("hose", :steel, [(-300, 138), (-275, 138), (-255, 270), (-280, 270)], (40, 65))),
  ),
]

pub const leaf_truck: List<Part> = [
  box("frame", :steel, (-290, 20), (-45, 45), (45, 85)),
  wheel(-160, 41, (-115, -60)),
  wheel(-160, 41, (60, 115)),
  wheel(215, 41, (-102, -75)),
  wheel(215, 41, (75, 102)),
  box("bumper", :steel, (270, 315), (-100, 100), (45, 85)),
  box("cab", :paint, (20, 165), (-100, 100), (45, 140)),
  prism("hood", :paint, [(165, 85), (305, 85), (305, 128), (165, 140)], (-100, 100)),
  prism("cab", :glass, [(20, 140), (165, 140), (120, 205), (20, 205)], (-95, 95)),
  tipping(box("dump body", :ribbed, (-300, 5), (-115, 115), (95, 150))),
  removable(:leaf_box, tipping(box("leaf box", :paint, (-300, 5), (-110, 110), (150, 250)))),
]
