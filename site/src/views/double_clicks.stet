// When the first half of a double click closes a dialog or a menu, or takes its button away, the
// rest lands on whatever was behind. Stet drops the second click, but the tracks, the pictures and
// the sliders act as soon as the pointer goes down, so the whole press is dropped here.
//
// presses.stet says how this shares a press with the other files.
import browser
import ./drags

// A second press is this soon, and within this many pixels of the first.
const double_click_time = 500ms
const mouse_reach = 10.0
const finger_reach = 40.0

// A click outside a dialog is on the dialog itself.
type Click { event: MouseEvent, control: Element }

var last_click: Click? = none
var is_dropping = false

pub fn listen() {
  window.on_pointerdown(event => begin_press(event), capture: true)
  window.on_touchstart(event => if @is_dropping { drop(event) }, capture: true, passive: false)
  window.on_mousedown(event => count_press(event), capture: true)
  window.on_click(event => end_press(event), capture: true)
  window.on_dblclick(event => if @is_dropping { drop(event) }, capture: true)
}

fn begin_press(event: browser.PointerEvent) {
  @is_dropping = await_second_press.running and has_control_gone() and is_second_press(event)

  // Preventing this event's default would keep back the mousedown, whose own default does the harm.
  if @is_dropping { event.stop_propagation() }
}

fn is_second_press(event: browser.PointerEvent) -> Bool {
  first = @last_click?.event else return false
  is_mouse = event.pointer_type == "mouse"

  // A button does nothing until it's clicked, and the browser has counted a mouse's press by then.
  if is_mouse and event.target_element?.closest("button, label") is not none { return false }
  reach = if is_mouse { mouse_reach } else { finger_reach }
  (event.client_x - first.client_x).hypot(event.client_y - first.client_y) <= reach
}

// The device may allow a slower double click, but the browser only says so once a drag has begun.
fn count_press(event: MouseEvent) {
  if event.detail > 1 and has_control_gone() {
    @is_dropping = true
    drags.cancel()
  }

  if @is_dropping { drop(event) }
}

fn end_press(event: MouseEvent) {
  // A click that a key makes has no count.
  if event.detail == 0 { return }
  if @is_dropping {
    drop(event)
    return
  }

  @last_click =
    event.target_element?.closest("button, dialog").map(control => Click { event, control })
  await_second_press()
}

action await_second_press() {
  restart if running

  await sleep(double_click_time)
}

fn has_control_gone() -> Bool {
  @last_click is some(click) and not click.control.is_connected
}

fn drop(event: Event) {
  event.prevent_default()
  event.stop_propagation()
}
