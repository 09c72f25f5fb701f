// Putting lamps on a vehicle, and moving them about on it.
import ./design { Design, Lamp, Link, max_lamps }
import ./fitting { Fitting, highest_reach, longest_reach, widest_reach }
import ./track { Preset }
import ./vehicle { Pose, Scene, Vehicle }

// A lamp that's put no more than this many centimeters into a part's side is meant for that side.
const snap_depth = 25

fn whole(centimeters: F64, least: Int, most: Int) -> Int {
  centimeters.round().to_int_clamped(least, most)
}

fn shifted(fitting: Fitting, x: F64 = 0.0, y: F64 = 0.0, z: F64 = 0.0) -> Fitting {
  Fitting {
    ..fitting,
    x: whole(F64(fitting.x) + x, -longest_reach, longest_reach),
    y: whole(F64(fitting.y) + y, -widest_reach, widest_reach),
    z: whole(F64(fitting.z) + z, 0, highest_reach),
  }
}

// Brings a lamp that's inside a part out to a side that's near, or else up to the top.
fn surfaced(fitting: Fitting, vehicle: Vehicle) -> Fitting {
  scene = Scene(vehicle, :lowered)
  for distance in 0..=highest_reach {
    step = F64(distance)
    var ways: List<Fitting> = [shifted(fitting, z: step)]
    if distance <= snap_depth {
      for out in [step, -step] {
        ways.extend([shifted(fitting, x: out), shifted(fitting, y: out)])
      }
    }

    if ways.first_where(way => scene.part_around(way.place(scene)) is none) is some(way) {
      return way
    }
  }

  fitting
}

fn cosine_and_sine(pose: Pose) -> (F64, F64) {
  (F64(pose.cosine_tenths) / 10.0, F64(pose.sine_tenths) / 10.0)
}

// Follows a drag that's seen from above, where a raised body looks shorter than it is.
pub fn moved_from_above(fitting: Fitting, scene: Scene, ahead: F64, right: F64) -> Fitting {
  (cosine, _) = cosine_and_sine(fitting.tilt(scene.pose))
  surfaced(shifted(fitting, x: ahead / cosine, y: right), scene.vehicle)
}

// Follows a drag that's seen from the side, turning it back by as much as the lamp has tipped.
pub fn moved_from_side(fitting: Fitting, scene: Scene, ahead: F64, up: F64) -> Fitting {
  (cosine, sine) = cosine_and_sine(fitting.tilt(scene.pose))
  moved = shifted(fitting, x: ahead * cosine + up * sine, z: up * cosine - ahead * sine)
  surfaced(moved, scene.vehicle)
}

pub fn has_room(design: Design) -> Bool { design.lamps.size < max_lamps }

// A new lamp goes on the chassis, at about the height of a bumper, and faces outward.
pub fn with_new_lamp(design: Design, ahead: F64, right: F64) -> Design {
  require has_room(design)

  aim = if right.abs() * 2.5 > ahead.abs() {
    if right > 0.0 { 90 } else { 270 }
  } else {
    if ahead > 0.0 { 0 } else { 180 }
  }

  wanted = shifted(Fitting { x: 0, y: 0, z: 90, aim, beam: 120 }, x: ahead, y: right)
  lamp = Lamp {
    name: "New lamp",
    fitting: surfaced(wanted, design.vehicle),
    draw: 120,
    track: Preset.double.track(design.length),
  }

  Design { ..design, lamps: design.lamps + [lamp] }
}

// Adds a lamp's twin on the other side, to alternate with it. They're linked if a link is free.
pub fn with_twin(design: Design, index: Size) -> Design {
  require has_room(design)

  lamp = design.lamps[index]
  free_link = Link.all.first_where(link => not design.lamps.any(other => other.link == link))
  link = if lamp.link is none { free_link } else { lamp.link }
  twin = Lamp {
    ..lamp.delayed(design.length / 2),
    name: twin_name(lamp.name),
    fitting: lamp.fitting.mirrored(),
    link,
  }

  Design { ..design, lamps: design.with_lamp(index, Lamp { ..lamp, link }).lamps + [twin] }
}

fn twin_name(name: Str) -> Text {
  if name.strip_suffix(" left") is some(stem) { return "{stem} right" }
  if name.strip_suffix(" right") is some(stem) { return "{stem} left" }
  "{name} twin"
}
