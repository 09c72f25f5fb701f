// A drag that changes a lamp, whether it's on the outline, on the side view or along a track. Each
// of those calls `begin`, and then `change_lamp` as the pointer moves. That changes only a draft,
// which the page saves as one step by calling `end`.
//
// presses.stet says how this shares a press with the other files.
import ../rules/design { Lamp }
import ../rules/placing
import ../state/editor
import ../state/viewer
import ./callouts { Frame }
import ./entries

// Which pointer began a drag, and where it was in the window. Its picture is nothing to measure
// from, since a scroll bar that comes or goes can shift it.
type Start { pointer: Int, x: F64, y: F64 }

fn Start.new(event: PointerEvent) -> Start {
  Start { pointer: event.id, x: event.client_x, y: event.client_y }
}

var latest: Start? = none

// A drag lasts as long as its draft, which any other change to the design drops.
fn under_way() -> Start? {
  if editor.has_draft { @latest } else { none }
}

pub fn is_by(event: PointerEvent) -> Bool { under_way()?.pointer == event.id }

// One pointer drags at a time, and any other is ignored until it's done.
pub fn ignores(press: PointerEvent) -> Bool {
  press.button != 0 or (under_way() is not none and not is_by(press))
}

// Returns false if the press is ignored.
pub fn begin(event: PointerEvent) -> Bool {
  if ignores(event) { return false }
  await entries.take_before_drag(event)
  @latest = Start(event)
  editor.set_draft(editor.saved)
  true
}

// Each change starts from the lamp as it was when the drag began.
pub fn change_lamp(index: Size, make_change: fn(edit Lamp)) {
  var lamp = copy editor.saved.lamps[index]
  make_change(edit lamp)
  editor.set_draft(editor.saved.with_lamp(index, lamp))
}

pub fn end(event: PointerEvent) {
  if not is_by(event) { return }
  before = which_lamps_tip()
  editor.change(placing.let_go(editor.saved, editor.design))
  editor.drop_draft()

  // A lamp that starts or stops tipping is where it was put only while the body is down.
  if which_lamps_tip() != before { viewer.set_pose(:lowered) }
}

fn which_lamps_tip() -> List<Bool> { editor.saved.lamps.map(lamp => lamp.fitting.rides_body) }

pub fn cancel() { editor.drop_draft() }

// A press that moves less than this many centimeters on a picture is just a click.
const wobble = 10.0

// Measures one drag on a picture that has `scale` centimeters to a pixel.
pub type Ruler { start: Start, scale: F64 }

pub fn Ruler.new(press: PointerEvent, picture: Frame) -> Ruler {
  Ruler { start: Start(press), scale: picture.width / press.width }
}

// How many centimeters the pointer has dragged to the right and down. It's none for another
// pointer, for a press that's still just a click, and once this ruler's drag is over.
pub fn Ruler.travel(self, event: PointerEvent) -> (F64, F64)? {
  if not is_by(event) or under_way() != @start { return none }
  (right, down) = ((event.client_x - @start.x) * @scale, (event.client_y - @start.y) * @scale)
  is_click = editor.design == editor.saved and right.hypot(down) < wobble
  if is_click { none } else { (right, down) }
}
