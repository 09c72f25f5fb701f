// The vehicle from its right, where the selected lamp is dragged to its height.
import ../rules/fitting { Fitting }
import ../rules/mounting { longest_bracket }
import ../rules/parts { Part }
import ../rules/placing
import ../state/viewer
import ./callouts { Frame }
import ./drags { Ruler }
import ./outline { from_side }

const usual = Frame { left: -580.0, top: -495.0, width: 1100.0, height: 520.0, radius: 32.0 }

// The frame grows to take in every piece, and any lamp that's bolted to one.
fn frame_for(parts: [Part]) -> Frame {
  var left = usual.left, right = usual.left + usual.width
  var top = usual.top, bottom = usual.top + usual.height
  margin = F64(longest_bracket) + usual.radius
  for corner in parts.filter(part => part.is_piece()).flat_map(part => part.shape.outline) {
    (x, y) = (F64(corner.x) / 10.0, F64(-corner.z) / 10.0)
    (left, right) = (min(left, x - margin), max(right, x + margin))
    (top, bottom) = (min(top, y - margin), max(bottom, y))
  }

  width = right - left
  Frame { left, top, width, height: bottom - top, radius: usual.radius * width / usual.width }
}

pub view SideView(index: Size, fitting: Fitting) {
  var ruler: Ruler? = none
  live frame = frame_for(viewer.scene.parts)

  fn move(event: PointerEvent) {
    (ahead, down) = @ruler?.travel(event) else return
    drags.change_lamp(index, it => {
      it.fitting = placing.moved_from_side(it.fitting, viewer.scene, ahead, -down)
    })
  }

  <svg
    id="side-view"
    viewBox={@frame.view_box()}
    role="img"
    aria-label="The vehicle from its right"
    on.pointerdown={if await drags.begin(event) { @ruler = Ruler(event, @frame) }}
    on.pointermove={move(event)}
  >
    <outline.FromSide parts={viewer.scene.parts}/>
    <outline.LampMarker
      number={index + 1}
      at={from_side(fitting.place(viewer.scene))}
      radius={@frame.radius}
      is_lit
      is_selected
    />
  </svg>
}
