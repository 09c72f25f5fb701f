import ./design { Centiamps, Design, Lamp, Link, Setup }
import ./fitting { Fitting }
import ./sight { Walk }
import ./track { Tick, Track }
import ./vehicle { Vehicle }

// Tests write a loop as text, with "#" for a lit tick and "." for a dark one.
pub fn marks(text: Str) -> List<Bool> { text.bytes.map(mark => mark == '#') }

pub fn written(ticks: [Bool]) -> Text {
  var text = ""
  for is_lit in ticks {
    text.push(if is_lit { '#' } else { '.' })
  }

  text
}

// By default it's a beacon on the plow truck's roof.
pub fn lamp(
  pattern: Str,
  draw: Centiamps = 100,
  offset: Tick = 0,
  link: Link? = none,
  fitting: Fitting = Fitting { x: 110, y: 0, z: 285 },
) -> Lamp {
  Lamp { name: "Lamp", fitting, draw, track: Track { pattern: marks(pattern), offset }, link }
}

pub fn plow_with(lamps: List<Lamp>) -> Design {
  Design { vehicle: :plow, length: lamps.first()?.track.length() else 8, lamps }
}

// A design with no setting left at its default. Its one lamp is behind the body and level with the
// eye, and both its gap of 4 ticks and its peak are just over their limits.
pub fn tail_mast(vehicle: Vehicle) -> Design {
  walk = Walk { distance: 10, viewer: :truck_driver }
  Design {
    vehicle,
    length: 8,
    lamps: [lamp("..##.#..", draw: 250, fitting: Fitting { x: -430, y: 0, z: 240 })],
    setup: Setup { unit: "No. 9", tick_ms: 50, gap_limit: 3, current_limit: 249, walk },
  }
}
