// What the pointer does on the view from above.
import ../rules/fitting { Fitting }
import ../rules/placing
import ../state/editor
import ../state/viewer
import ./callouts { Frame }
import ./drags { Ruler }
import ./plan_shapes { Dot, from_above, half_size, middle, ring_radius }

// These are centimeters on the drawing.
const grab_radius = 45.0
const aim_reach = 130.0

pub const frame = Frame {
  left: -half_size,
  top: -half_size,
  width: half_size * 2.0,
  height: half_size * 2.0,
  radius: 26.0,
}

type Grip = eye(pointer: Int) | lamp(index: Size) | aim(index: Size, from: Dot)

var grip: Grip? = none
var ruler: Ruler? = none

pub live numbers = callouts.lay_out(
  List.filled_by(editor.design.lamps.size, i => (i, dot_of(editor.design.lamps[i].fitting))),
  frame,
)

pub fn dot_of(fitting: Fitting) -> Dot { from_above(fitting.place(viewer.scene)) }

// A lamp that shines every way has no handle to aim it by.
pub fn aim_handle(fitting: Fitting) -> Dot? {
  if fitting.beam < 360 { dot_of(fitting).toward(F64(fitting.aim), aim_reach) } else { none }
}

fn dot_under(event: PointerEvent) -> Dot {
  scale = half_size * 2.0 / event.width
  Dot { x: event.x * scale - half_size, y: event.y * scale - half_size }
}

// The nearest lamp, number or handle. Of lamps that are stacked, the selected one wins.
fn grip_at(dot: Dot) -> Grip? {
  var choices = List<(Grip, Dot)>()
  for index, lamp in editor.design.lamps {
    is_selected = editor.selected == index
    choices.insert(if is_selected { 0 } else { choices.size }, (:lamp(index), dot_of(lamp.fitting)))
    choices.push((:lamp(index), @numbers[index].disc))
    if is_selected and aim_handle(lamp.fitting) is some(handle) {
      choices.push((:aim(index, dot), handle))
    }
  }

  (nearest, place) = try choices.min_by(choice => choice.1.distance_to(dot).to_int_clamped())
  if place.distance_to(dot) <= grab_radius { nearest } else { none }
}

pub fn press(event: PointerEvent) {
  if drags.ignores(event) { return }
  dot = dot_under(event)
  @grip = grip_at(dot)
  if @grip is some(:lamp(index) | :aim(index, _)) {
    if not await drags.begin(event) { return }
    @ruler = Ruler(event, frame)
    editor.select(index)
  } else if middle.distance_to(dot) >= ring_radius {
    @grip = :eye(event.id)
    move(event)
  }
}

pub fn move(event: PointerEvent) {
  if @grip == :eye(event.id) { viewer.stand_at(middle.bearing_to(dot_under(event))) }
  (right, down) = @ruler?.travel(event) else return
  match @grip {
    some(:lamp(index)) => drags.change_lamp(index, it => {
      it.fitting = placing.moved_from_above(it.fitting, viewer.scene, -down, right)
    })
    some(:aim(index, from)) => {
      dot = Dot { x: from.x + right, y: from.y + down }
      drags.change_lamp(index, it => it.fitting.aim = dot_of(it.fitting).bearing_to(dot))
    }
    else => {}
  }
}

// Moving the eye changes no design, so it isn't one of the drags that the page ends.
pub fn drop_eye() {
  if @grip is some(:eye(_)) { @grip = none }
}

pub fn add_lamp_at(event: PointerEvent) {
  dot = dot_under(event)
  if grip_at(dot) is none and middle.distance_to(dot) < ring_radius { add_lamp(-dot.y, dot.x) }
}

// The tail of the chassis is where a lamp is most often missing.
pub fn add_lamp_at_tail() { add_lamp(F64(editor.vehicle.hinge.x / 10 - 60), 45.0) }

fn add_lamp(ahead: F64, right: F64) {
  if not placing.has_room(editor.saved) { return }
  editor.change(placing.with_new_lamp(editor.saved, ahead, right))
  added = editor.saved.lamps.size - 1
  editor.select(added)

  // Places are measured with the body down, so a raised body would carry the lamp somewhere else.
  if editor.saved.lamps[added].fitting.rides_body { viewer.set_pose(:lowered) }
}
