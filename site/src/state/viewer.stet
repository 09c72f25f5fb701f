// Where the viewer stands, and what can be seen from there and from everywhere else.
import ../rules/fitting { Bearing }
import ../rules/survey
import ../rules/vehicle { Pose, Scene }
import ./editor

pub var pose = Pose.lowered
pub var bearing: Bearing = 55

pub live scene = Scene(editor.vehicle, @pose)
pub live eye = editor.design.setup.walk.eye(@bearing)

pub live lowered_spots = survey.all_around(editor.design, Scene(editor.vehicle, :lowered))
pub live raised_spots = survey.all_around(editor.design, Scene(editor.vehicle, :raised))
pub live spots = if @pose == :raised { @raised_spots } else { @lowered_spots }
pub live spot = @spots[@bearing]

pub fn set_pose(chosen: Pose) { @pose = chosen }

pub fn stand_at(chosen: Bearing) { @bearing = chosen }
