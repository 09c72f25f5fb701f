// The sheet's pictures of where the lamps go, with the body down.
import ../rules/design { Design }
import ../rules/solid { Point }
import ../rules/vehicle { Scene }
import ./callouts { Frame }
import ./outline { Side, from_side }
import ./plan_shapes { Dot, from_above }

pub const side_frame = Frame {
  left: -480.0,
  top: -470.0,
  width: 960.0,
  height: 510.0,
  radius: 30.0,
}

pub const top_frame = Frame { left: -300.0, top: -480.0, width: 600.0, height: 960.0, radius: 30.0 }

// Each lamp's index in the design, and its place.
fn places(design: Design) -> List<(Int, Point)> {
  scene = Scene(design.truck(), :lowered)
  List.filled_by(design.lamps.size, i => (i, design.lamps[i].fitting.place(scene)))
}

pub view TopPicture(design: Design) {
  <svg class="top" viewBox={top_frame.view_box()} role="img" aria-label="The lamps from above">
    <outline.FromAbove parts={design.truck().parts(:lowered)}/>
    <Numbers lamps={places(design).map(((i, place)) => (i, from_above(place)))} frame={top_frame}/>
  </svg>
}

// A lamp that's on the center line is shown from the right.
pub view SidePicture(design: Design, side: Side) {
  live own = places(design).filter(((_, place)) => (place.y < 0) == (side == :left))

  <figure>
    <svg
      class="side {side.name}"
      viewBox={side_frame.view_box()}
      role="img"
      aria-label="The lamps from the {side.name}"
    >
      <outline.FromSide parts={design.truck().parts(:lowered)} side={side}/>
      <Numbers
        lamps={@own.map(((i, place)) => (i, from_side(place, side: side)))}
        frame={side_frame}
      />
    </svg>
    <figcaption><small>"From the {side.name}"</small></figcaption>
  </figure>
}

view Numbers(lamps: [(Int, Dot)], frame: Frame) {
  live numbers = callouts.lay_out(lamps, frame)

  <outline.Leaders callouts={@numbers} radius={frame.radius}/>
  for callout in @numbers {
    <outline.LampMarker number={callout.lamp + 1} at={callout.disc} radius={frame.radius} is_lit/>
  }
}
