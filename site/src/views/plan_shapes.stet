// The geometry of the view from above. It's drawn in centimeters, with the vehicle's nose up.
import ../rules/fitting { Bearing, Fitting }
import ../rules/solid { Point }
import ../rules/survey { Spot, Verdict }
import ../rules/track { runs }
import ../rules/vehicle { Pose }

pub const half_size = 680.0
pub const ring_radius = 490.0
pub const viewer_radius = 630.0
const thinnest_ring = 8.0
const ring_growth = 90.0

pub data Dot { x: F64, y: F64 }

pub fn Dot.distance_to(self, other: Dot) -> F64 { (@x - other.x).hypot(@y - other.y) }

pub fn Dot.bearing_to(self, other: Dot) -> Bearing {
  (other.x - @x).atan2(@y - other.y).to_degrees().round().to_int_clamped().floor_mod(360)
}

pub fn Dot.toward(self, degrees: F64, distance: F64) -> Dot {
  angle = degrees.to_radians()
  Dot { x: @x + distance * angle.sin(), y: @y - distance * angle.cos() }
}

pub fn Dot.pair(self) -> Text { "{@x.to_fixed(1)} {@y.to_fixed(1)}" }

pub const middle = Dot { x: 0.0, y: 0.0 }

pub fn from_above(point: Point) -> Dot { Dot { x: F64(point.y) / 10.0, y: F64(-point.x) / 10.0 } }

// The part of a ring between two bearings. Each curve has two halves, so that it can go all round.
fn sector(from: F64, to: F64, inner: F64, outer: F64) -> Text {
  angles = [from, (from + to) / 2.0, to]
  far = angles.map(angle => middle.toward(angle, outer).pair())
  near = angles.map(angle => middle.toward(angle, inner).pair())
  "M {far[0]} A {outer} {outer} 0 0 1 {far[1]} A {outer} {outer} 0 0 1 {far[2]} "
    + "L {near[2]} A {inner} {inner} 0 0 0 {near[1]} A {inner} {inner} 0 0 0 {near[0]} Z"
}

// How far out the ring reaches for a gap of this many ticks.
pub fn gap_radius(gap: Int, loop_length: Int) -> F64 {
  ring_radius + thinnest_ring + ring_growth * F64(min(gap, loop_length)) / F64(loop_length)
}

pub data Band { verdict: Verdict, path: Text }

// The ring has a band for each stretch of bearings whose longest gap is the same.
pub fn bands(spots: [Spot], gap_limit: Int) -> List<Band> {
  var found = List<Band>(), from = -0.5
  for alike in spots.chunks_by(spot => spot.gap) {
    to = from + F64(alike.size)
    path = sector(from, to, ring_radius, gap_radius(alike[0].gap, alike[0].seen.size))
    found.push(Band { verdict: alike[0].verdict(gap_limit), path })
    from = to
  }

  found
}

// Arcs just inside the ring, over the bearings from which a lamp is in sight.
pub fn reach(spots: [Spot], lamp: Size) -> Text {
  arcs = runs(spots.map(spot => spot.in_sight[lamp])).map(run => {
    from = F64(run.start) - 0.5
    sector(from, from + F64(run.length), ring_radius - 20.0, ring_radius - 12.0)
  })

  arcs.join(" ")
}

// The level slice through a lamp's cone of light. It narrows as the lamp tips, and may vanish.
pub fn beam(fitting: Fitting, pose: Pose, reach: F64) -> Text? {
  axis = fitting.axis(pose)
  edge_cosine = (F64(fitting.beam) / 2.0).to_radians().cos() / axis.x.hypot(axis.y)
  if edge_cosine >= 1.0 { return none }

  half = max(edge_cosine, -1.0).acos().to_degrees()
  heading = axis.y.atan2(axis.x).to_degrees()
  sector(heading - half, heading + half, 0.0, reach)
}
