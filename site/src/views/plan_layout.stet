// Where the lamps, their numbers and their handles are on the view from above. The drawing and the
// pointer both go by this.
import ../rules/fitting { Fitting }
import ../state/editor
import ../state/viewer
import ./callouts { Frame }
import ./plan_shapes { Dot, from_above, half_size }

// In centimeters on the drawing.
const aim_reach = 130.0

pub const frame = Frame {
  left: -half_size,
  top: -half_size,
  width: half_size * 2.0,
  height: half_size * 2.0,
  radius: 26.0,
}

pub live numbers = callouts.lay_out(
  List.filled_by(editor.design.lamps.size, i => (i, dot_of(editor.design.lamps[i].fitting))),
  frame,
)

pub fn dot_of(fitting: Fitting) -> Dot { from_above(fitting.place(viewer.scene)) }

// A lamp that shines every way has no handle to aim it by.
pub fn aim_handle(fitting: Fitting) -> Dot? {
  if fitting.beam < 360 { dot_of(fitting).toward(F64(fitting.aim), aim_reach) } else { none }
}
