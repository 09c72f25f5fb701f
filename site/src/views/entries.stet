// An entry that's still being typed is taken by the next press. Its field is blurred, which saves
// it, and when that happens depends on what's pressed.
// - A drag takes it first, so that its draft is made from the design with the entry in it.
// - A button or a switch takes it last. Taking an entry can move or cover the controls, as with a
//   warning or a notice. A browser takes it as a press begins, so the press would end on something
//   else, and make no click. Here it's taken as the press ends, which is after the click's target
//   is settled and before the click.
//
// presses.stet says how this shares a press with the other files.
import browser

// A mouse's press on a picture or a track takes the entry by itself, but a finger's or a pen's
// leaves it in its field.
pub fn take_before_drag(press: PointerEvent) {
  if press.touch or press.pen {
    document.active_element?.blur()
    await next_draw()
  }
}

type Waiting { field: Element, control: Element }

var waiting: Waiting? = none

// A finger's tap sends these events too.
pub fn listen() {
  document.on_mousedown(event => keep_focus(event))
  document.on_mouseup(_ => take_before_click())
}

fn keep_focus(event: MouseEvent) {
  field = document.active_element?.closest(".fields input") else return
  control = event.target_element?.closest("button, input, select, label") else return

  // These work as soon as they're pressed.
  if control.matches("input:not([type=checkbox]), select") { return }

  event.prevent_default()
  @waiting = Waiting { field, control }
}

fn take_before_click() {
  Waiting { field, control } = @waiting.take() else return
  field.blur()

  // A label's click gives its own control the focus.
  if not control.matches("label") { control.focus(prevent_scroll: true, focus_visible: false) }
}
