// Where the viewer stands, and what can be seen from there and from everywhere else.
import ../rules/fitting { Bearing }
import ../rules/survey { Spot }
import ../rules/vehicle { Pose, Scene }
import ./editor
import ./playback

const degrees_a_second = 20.0

pub var pose = Pose.lowered
pub var bearing: Bearing = 320
pub var is_walking = false

pub live scene = Scene(editor.truck, @pose)
pub live eye = editor.design.setup.walk.eye(@bearing)

pub live lowered_spots = survey.all_around(editor.design, :lowered)
pub live raised_spots = survey.all_around(editor.design, :raised)
pub live spots = spots_in(@pose)
pub live spot = @spots[@bearing]

pub fn spots_in(chosen: Pose) -> List<Spot> {
  if chosen == :raised { @raised_spots } else { @lowered_spots }
}

pub fn set_pose(chosen: Pose) { @pose = chosen }

pub fn stand_at(chosen: Bearing) {
  @is_walking = false
  @bearing = chosen
}

pub fn toggle_walking() { @is_walking = not @is_walking }

task walk {
  run while @is_walking

  var last_frame = await Window.next_frame(), degrees = F64(@bearing)
  loop {
    now = await Window.next_frame()
    degrees += min(now - last_frame, playback.longest_frame) / 1000.0 * degrees_a_second
    last_frame = now
    @bearing = degrees.floor().to_int_clamped() % 360
  }
}
