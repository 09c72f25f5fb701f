// The vehicle from its right, where the selected lamp is dragged to its height.
import ../rules/fitting { Fitting }
import ../rules/placing
import ../state/editor
import ../state/viewer
import ./outline { from_side, side_view_box, side_view_width }
import ./pointing

pub view SideView(index: Size, fitting: Fitting) {
  var pressed_at: (F64, F64)? = none

  fn move(event: PointerEvent) {
    (x, y) = @pressed_at else return
    if not editor.is_dragged_by(event) { return }
    scale = side_view_width / event.width
    (ahead, up) = ((event.x - x) * scale, (y - event.y) * scale)
    pointing.refit(index, it => placing.moved_from_side(it, viewer.scene, ahead, up))
  }

  <svg
    id="side-view"
    viewBox={side_view_box}
    role="img"
    aria-label="The vehicle from its right"
    on.pointerdown={
      if event.button != 0 or editor.ignores(event) { return }
      @pressed_at = (event.x, event.y)
      await editor.begin_drag(event)
    }
    on.pointermove={move(event)}
  >
    <outline.FromSide parts={editor.truck.parts(viewer.pose)}/>
    <outline.LampMarker
      number={index + 1}
      at={from_side(fitting.place(viewer.scene))}
      radius={32.0}
      is_lit
      is_selected
    />
  </svg>
}
