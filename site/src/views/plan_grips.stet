// What a press takes hold of on the view from above: a lamp, its handle, or the viewer's eye.
import ../rules/placing
import ../state/editor
import ../state/viewer
import ./drags { Ruler }
import ./plan_layout { aim_handle, dot_of, frame }
import ./plan_shapes { Dot, half_size, middle, ring_radius }

// In centimeters on the drawing.
const grab_radius = 45.0

type Grip = eye(pointer: Int) | lamp(index: Size) | aim(index: Size, from: Dot)

var grip: Grip? = none
var ruler: Ruler? = none

fn dot_under(event: PointerEvent) -> Dot {
  scale = half_size * 2.0 / event.width
  Dot { x: event.x * scale - half_size, y: event.y * scale - half_size }
}

// The nearest lamp, number or handle. Of lamps that are stacked, the selected one wins.
fn grip_at(dot: Dot) -> Grip? {
  var choices = List<(Grip, Dot)>()
  for index, lamp in editor.design.lamps {
    is_selected = editor.selected == index
    choices.insert(if is_selected { 0 } else { choices.size }, (:lamp(index), dot_of(lamp.fitting)))
    choices.push((:lamp(index), plan_layout.numbers[index].disc))
    if is_selected and aim_handle(lamp.fitting) is some(handle) {
      choices.push((:aim(index, dot), handle))
    }
  }

  (nearest, place) = try choices.min_by(choice => choice.1.distance_to(dot).to_int_clamped())
  if place.distance_to(dot) <= grab_radius { nearest } else { none }
}

pub fn press(event: PointerEvent) {
  if drags.ignores(event) { return }
  dot = dot_under(event)
  @grip = grip_at(dot)
  if @grip is some(:lamp(index) | :aim(index, _)) {
    if not await drags.begin(event) { return }
    @ruler = Ruler(event, frame)
    editor.select(index)
  } else if middle.distance_to(dot) >= ring_radius {
    @grip = :eye(event.id)
    move(event)
  }
}

pub fn move(event: PointerEvent) {
  if @grip == :eye(event.id) { viewer.stand_at(middle.bearing_to(dot_under(event))) }
  (right, down) = @ruler?.travel(event) else return
  match @grip {
    some(:lamp(index)) => drags.change_lamp(index, it => {
      it.fitting = placing.moved_from_above(it.fitting, viewer.scene, -down, right)
    })
    some(:aim(index, from)) => {
      dot = Dot { x: from.x + right, y: from.y + down }
      drags.change_lamp(index, it => it.fitting.aim = dot_of(it.fitting).bearing_to(dot))
    }
    else => {}
  }
}

// Moving the eye changes no design, so it isn't one of the drags that the page ends.
pub fn drop_eye() {
  if @grip is some(:eye(_)) { @grip = none }
}

// The place that's under the pointer, if it's inside the ring and has nothing to take hold of.
pub fn free_place(event: PointerEvent) -> Dot? {
  dot = dot_under(event)
  if grip_at(dot) is none and middle.distance_to(dot) < ring_radius { dot } else { none }
}
