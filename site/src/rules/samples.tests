import ./design { Centiamps, Design, Lamp, Link }
import ./fitting { Fitting }
import ./track { Tick, Track }

// Tests write a loop as text, with "#" for a lit tick and "." for a dark one.
pub fn marks(text: Str) -> List<Bool> { text.bytes.map(mark => mark == '#') }

pub fn written(ticks: [Bool]) -> Text {
  var text = ""
  for is_lit in ticks {
    text.push(if is_lit { '#' } else { '.' })
  }

  text
}

// By default it's a beacon on the plow truck's roof.
pub fn lamp(
  pattern: Str,
  draw: Centiamps = 100,
  offset: Tick = 0,
  link: Link? = none,
  fitting: Fitting = Fitting { x: 110, y: 0, z: 285 },
) -> Lamp {
  Lamp { name: "Lamp", fitting, draw, track: Track { pattern: marks(pattern), offset }, link }
}

pub fn plow_with(lamps: List<Lamp>) -> Design {
  Design { vehicle: :plow, length: lamps.first()?.track.length() else 8, lamps }
}
