// Flat drawings of a vehicle and its lamps, in centimeters.
import ../rules/parts { Part }
import ../rules/solid { Point }
import ../street/camera { Vector }
import ../street/hiding
import ./callouts { Callout }
import ./plan_shapes { Dot }

// In meters. From this far up, a picture has no perspective.
const overhead = Vector { z: 1_000_000.0 }

pub view FromAbove(parts: [Part]) {
  own = parts.filter(part => not part.is_piece())

  for i, part in own.sorted_by(it => it.shape.outline.map(corner => corner.z).max() else 0) key i {
    <Footprint class="part {part.finish.name}" part={part}/>
  }
  for i, faces in hiding.pieces_from(parts, overhead) key i {
    <path class="part piece" d={faces.flat_map(it => it.scraps).map(path_from_above).join(" ")}/>
  }
}

fn path_from_above(corners: List<Vector>) -> Text {
  "M " + corners.map(it => Dot { x: it.y * 100.0, y: -it.x * 100.0 }.pair()).join(" L ") + " Z"
}

pub view Footprint(part: Part, ...rect) {
  lengthwise = part.shape.outline.map(corner => corner.x)
  (back, front) = (lengthwise.min() else 0, lengthwise.max() else 0)
  <rect
    x={part.shape.left / 10}
    y={-front / 10}
    width={(part.shape.right - part.shape.left) / 10}
    height={(front - back) / 10}
    rx={if part.finish == :brush { 50 } else if part.is_piece() { 0 } else { 6 }}
    ...
  />
}

// `nose` is the way that the vehicle points across the picture.
pub table Side | nose: Int {
  left         | -1
  right        | 1
}

pub fn from_side(point: Point, side: Side = :right) -> Dot {
  Dot { x: F64(point.x * side.nose) / 10.0, y: F64(-point.z) / 10.0 }
}

pub view FromSide(parts: [Part], side: Side = :right) {
  <path class="part" d="M -1000 0 H 1000"/>

  // The nearest parts are drawn last.
  for i, part in parts.sorted_by(it => if side == :right { it.shape.right } else { -it.shape.left })
      key i {
    corners =
      part.shape.outline.map(it => from_side(Point { x: it.x, y: 0, z: it.z }, side: side).pair())
    <polygon class="part {part.finish.name}" points={corners.join(" ")}/>
  }
}

// These go under the markers, so that no line crosses a number.
pub view Leaders(callouts: [Callout], radius: F64) {
  for callout in callouts.filter(it => it.is_moved()) {
    <g class="leader" data-leader={callout.lamp + 1}>
      <path d="M {callout.place.pair()} L {callout.disc.pair()}" stroke-width={radius * 0.15}/>
      <circle cx={callout.place.x} cy={callout.place.y} r={radius * 0.3}/>
    </g>
  }
}

pub view LampMarker(
  number: Int,
  at: Dot,
  radius: F64,
  is_lit: Bool = false,
  is_selected: Bool = false,
) {
  <g
    class="marker"
    class.lit={is_lit}
    class.selected={is_selected}
    data-lamp={number}
    transform="translate({at.pair()})"
  >
    <circle r={radius}/>
    <text font-size={radius * 1.25}>"{number}"</text>
  </g>
}
