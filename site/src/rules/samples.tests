import ./design { Centiamps, Design, Lamp, Link, Setup }
import ./equipment { Equipment, Piece }
import ./findings
import ./fitting { Fitting }
import ./sight { Walk }
import ./solid { Point, Prism }
import ./track { Tick, Track }
import ./vehicle { Pose, Truck, Vehicle }

// Tests write a loop as text, with "#" for a lit tick and "." for a dark one.
pub fn marks(text: Str) -> List<Bool> { text.bytes.map(mark => mark == '#') }

pub fn written(ticks: [Bool]) -> Text {
  var text = ""
  for is_lit in ticks {
    text.push(if is_lit { '#' } else { '.' })
  }

  text
}

// By default it's a beacon on the plow truck's roof.
pub fn lamp(
  pattern: Str,
  draw: Centiamps = 100,
  offset: Tick = 0,
  link: Link? = none,
  fitting: Fitting = Fitting { x: 110, y: 0, z: 285 },
) -> Lamp {
  Lamp { name: "Lamp", fitting, draw, track: Track { pattern: marks(pattern), offset }, link }
}

pub fn plow_with(lamps: List<Lamp>) -> Design {
  Design { vehicle: :plow, length: lamps.first()?.track.length() else 8, lamps }
}

// The lamps are numbered from 1, as they are on the page.
pub fn pinned(design: Design, numbers: [Int]) -> Design {
  var lamps = copy design.lamps
  for number in numbers { lamps[number - 1].is_pinned = true }
  Design { ..design, lamps }
}

pub fn offsets(design: Design) -> List<Int> { design.lamps.map(it => Int(it.track.offset)) }

// A design with no setting left at its default. Its one lamp is behind the body and level with the
// eye, and both its gap of 4 ticks and its peak are just over their limits.
pub fn tail_mast(vehicle: Vehicle) -> Design {
  walk = Walk { distance: 10, viewer: :truck_driver }
  Design {
    vehicle,
    length: 8,
    lamps: [lamp("..##.#..", draw: 250, fitting: Fitting { x: -430, y: 0, z: 240 })],
    setup: Setup { unit: "No. 9", tick_ms: 50, gap_limit: 3, current_limit: 249, walk },
  }
}

// A plain model of how far a lamp is from the parts that move as it does.
pub fn millimeters_to_own_parts(fitting: Fitting, vehicle: Vehicle) -> F64 {
  own = Truck(vehicle).parts(:lowered).filter(part => part.tips == fitting.rides_body)
  own.map(part => millimeters_to(part.shape, fitting)).min()
    else panic("there are parts of each kind")
}

// This tries 500 places along each edge of the outline.
fn millimeters_to(shape: Prism, fitting: Fitting) -> F64 {
  (x, y, z) = (fitting.x * 10, fitting.y * 10, fitting.z * 10)
  sideways = F64(y - y.clamp(shape.left, shape.right))
  if shape.solid().contains(Point { x, y: shape.left + 1, z }) { return sideways.abs() }

  var least = 100_000.0
  for i, a in shape.outline {
    b = shape.outline[(i + 1) % shape.outline.size]
    for step in 0..500 {
      share = F64(step) / 500.0
      ahead = F64(a.x - x) + share * F64(b.x - a.x)
      least = min(least, ahead.hypot(F64(a.z - z) + share * F64(b.z - a.z)))
    }
  }

  least.hypot(sideways)
}

pub fn equipped(design: Design, equipment: Equipment) -> Design { Design { ..design, equipment } }

pub fn with_pieces(design: Design, pieces: List<Piece>) -> Design {
  equipped(design, Equipment { pieces })
}

pub fn piece(
  corner: (Int, Int, Int),
  size: (Int, Int, Int),
  name: Str = "",
  tips: Bool = false,
) -> Piece {
  ((x, y, z), (length, width, height)) = (corner, size)
  Piece { name, x, y, z, length, width, height, tips }
}

// These two stand on the plow truck's cab, behind and ahead of its beacon.
pub fn cab_shield() -> Piece {
  piece((0, -122, 262), (100, 244, 28), name: "Cab shield", tips: true)
}

pub fn sign() -> Piece { piece((150, -60, 260), (10, 120, 90), name: "Sign") }

// Just the plow truck's beacon, always lit.
pub fn steady_beacon() -> Design {
  plow_with([lamp("####", fitting: Fitting { x: 110, y: 0, z: 290 })])
}

// Each finding as its first and last bearings, and its longest gap unless it's blind.
pub fn arcs(design: Design, pose: Pose = :lowered) -> List<Text> {
  findings.for_design(design, pose).map(it => {
    "{it.first}-{it.last} " + if it.verdict == :blind { "blind" } else { "dark {it.gap}" }
  })
}
