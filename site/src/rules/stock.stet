// The lamps that each vehicle starts with. They're wired as they come out of the box, so there's
// current to save and a blind spot to find.
import ./design { Centiamps, Design, Lamp, Link }
import ./equipment { Piece }
import ./fitting { Fitting }
import ./track { Preset, Tick }
import ./vehicle { Vehicle }

const length = 32

pub fn for_vehicle(vehicle: Vehicle) -> Design {
  lamps = match vehicle {
    :plow => beacon(110, 290)
      + pair(
        "Grille",
        Fitting { x: 330, y: 65, z: 150, aim: 15, beam: 100 },
        120,
        :a,
        right_offset: 16,
      )
      + pair("Door", Fitting { x: 90, y: 110, z: 140, aim: 90, beam: 120 }, 120, :b)
      + pair("Tailgate", on_tailgate(-330, 215), 200, :c, right_offset: 16)
    :sweeper => beacon(230, 265)
      + pair("Front", Fitting { x: 320, y: 85, z: 130, aim: 20, beam: 100 }, 120, :a)
      + pair("Broom", Fitting { x: 110, y: 100, z: 120, aim: 90, beam: 140 }, 150, :b)
      + pair("Hopper", on_tailgate(-260, 237), 200, :c, right_offset: 16)
    :leaf_truck => beacon(70, 230)
      + pair("Grille", Fitting { x: 305, y: 70, z: 110, aim: 30, beam: 120 }, 120, :a)
      + pair("Leaf box", on_tailgate(-300, 235), 200, :b)
  }

  Design { vehicle, length, lamps }
}

// A new piece is a small box on the rear left corner of the cab's roof, where it can be seen.
pub fn new_piece(vehicle: Vehicle) -> Piece {
  (x, y, z) = match vehicle {
    :plow => (40, -110, 260)
    :sweeper => (150, -108, 240)
    :leaf_truck => (20, -95, 205)
  }

  Piece { name: "", x, y, z, length: 20, width: 20, height: 20 }
}

fn beacon(x: Int, z: Int) -> List<Lamp> {
  [
    Lamp {
      name: "Roof beacon",
      fitting: Fitting { x, y: 0, z },
      draw: 320,
      track: Preset.quad.track(length),
    },
  ]
}

fn on_tailgate(x: Int, z: Int) -> Fitting {
  Fitting { x, y: 95, z, aim: 170, beam: 90, rides_body: true }
}

fn pair(
  name: Str,
  right: Fitting,
  draw: Centiamps,
  link: Link,
  right_offset: Tick = 0,
) -> List<Lamp> {
  track = Preset.double.track(length)
  [
    Lamp { name: "{name} left", fitting: right.mirrored(), draw, track, link },
    Lamp { name: "{name} right", fitting: right, draw, track: track.delayed(right_offset), link },
  ]
}
