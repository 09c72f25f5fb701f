// Flat drawings of a vehicle and its lamps, in centimeters.
import ../rules/parts { Part }
import ./plan_shapes { Dot }

pub view FromAbove(parts: [Part]) {
  for i, part in parts.sorted_by(it => it.shape.outline.map(corner => corner.z).max() else 0)
      key i {
    lengthwise = part.shape.outline.map(corner => corner.x)
    (back, front) = (lengthwise.min() else 0, lengthwise.max() else 0)
    <rect
      class="part {part.finish.name}"
      x={part.shape.left / 10}
      y={-front / 10}
      width={(part.shape.right - part.shape.left) / 10}
      height={(front - back) / 10}
      rx={if part.finish == :brush { 50 } else { 6 }}
    />
  }
}

pub view LampMarker(
  number: Int,
  at: Dot,
  radius: F64 = 26.0,
  is_lit: Bool = false,
  is_selected: Bool = false,
) {
  <g
    class="marker"
    class.lit={is_lit}
    class.selected={is_selected}
    data-lamp={number}
    transform="translate({at.pair()})"
  >
    <circle r={radius}/>
    <text font-size={radius * 1.25}>"{number}"</text>
  </g>
}
