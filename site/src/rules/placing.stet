// Putting lamps on a vehicle, and moving them about on it.
import ./burial { part_around }
import ./design { Design, Lamp, Link, max_lamps, only_lamps_differ }
import ./fitting { Fitting, highest_reach, longest_reach, widest_reach }
import ./parts { Part }
import ./solid { Point }
import ./track { Preset }
import ./vehicle { Pose, Scene, Truck }

// A lamp that's put no more than this many centimeters into a part's side is meant for that side.
const snap_depth = 25
const bumper_height = 80
const post_height = 20

fn whole(centimeters: F64, least: Int, most: Int) -> Int {
  centimeters.round().to_int_clamped(least, most)
}

fn shifted(fitting: Fitting, x: F64 = 0.0, y: F64 = 0.0, z: F64 = 0.0) -> Fitting {
  Fitting {
    ..fitting,
    x: whole(F64(fitting.x) + x, -longest_reach, longest_reach),
    y: whole(F64(fitting.y) + y, -widest_reach, widest_reach),
    z: whole(F64(fitting.z) + z, 0, highest_reach),
  }
}

// Brings a lamp that's inside a part out to a side that's near, or else up to the top.
fn surfaced(fitting: Fitting, truck: Truck) -> Fitting {
  scene = Scene(truck, :lowered)
  for distance in 0..=highest_reach {
    step = F64(distance)
    var ways: List<Fitting> = [shifted(fitting, z: step)]
    if distance <= snap_depth {
      for out in [step, -step] {
        ways.extend([shifted(fitting, x: out), shifted(fitting, y: out)])
      }
    }

    if ways.first_where(way => part_around(scene, way.place(scene)) is none) is some(way) {
      return way
    }
  }

  fitting
}

fn cosine_and_sine(pose: Pose) -> (F64, F64) {
  (F64(pose.cosine_tenths) / 10.0, F64(pose.sine_tenths) / 10.0)
}

// Follows a drag that's seen from above, where a raised body looks shorter than it is.
pub fn moved_from_above(fitting: Fitting, scene: Scene, ahead: F64, right: F64) -> Fitting {
  (cosine, _) = cosine_and_sine(fitting.tilt(scene.pose))
  along_body = shifted(fitting, x: ahead / cosine, y: right)
  at_pointer = shifted(fitting, x: swing(fitting, scene).0 + ahead, y: right)
  landed(fitting, along_body, at_pointer, scene.truck)
}

// Follows a drag that's seen from the side, turning it back by as much as the lamp has tipped.
pub fn moved_from_side(fitting: Fitting, scene: Scene, ahead: F64, up: F64) -> Fitting {
  (cosine, sine) = cosine_and_sine(fitting.tilt(scene.pose))
  along_body = shifted(fitting, x: ahead * cosine + up * sine, z: up * cosine - ahead * sine)
  (swung_ahead, swung_up) = swing(fitting, scene)
  at_pointer = shifted(fitting, x: swung_ahead + ahead, z: swung_up + up)
  landed(fitting, along_body, at_pointer, scene.truck)
}

// How many centimeters ahead and up the body has carried a lamp.
fn swing(fitting: Fitting, scene: Scene) -> (F64, F64) {
  place = fitting.place(scene)
  (F64(place.x) / 10.0 - F64(fitting.x), F64(place.z) / 10.0 - F64(fitting.z))
}

// A lamp that's dragged off the raised body onto a part that stays put goes where the pointer is.
// Measured along the body, the cab's roof would be out past the hood, or down on the road.
fn landed(start: Fitting, along_body: Fitting, at_pointer: Fitting, truck: Truck) -> Fitting {
  carried = surfaced(along_body, truck)
  if not is_by_body(start, truck) or is_by_body(carried, truck) { return carried }

  taken_off = surfaced(Fitting { ..at_pointer, rides_body: false }, truck)
  if is_by_body(taken_off, truck) { carried } else { taken_off }
}

// Ends a drag. A lamp that has gone from nearest a part that tips to nearest one that doesn't, or
// the reverse, moves with its new part. Any other keeps its switch, as for a lamp on a cab shield.
pub fn let_go(before: Design, draft: Design) -> Design {
  require draft.lamps.size == before.lamps.size
  claim only_lamps_differ(draft, result) and result.lamps.size == draft.lamps.size
  claim every i, dragged in draft.lamps {
    (was, now) = (before.lamps[i].fitting, result.lamps[i].fitting)
    is_on_body = is_by_body(dragged.fitting, before.truck())
    has_crossed = is_on_body != is_by_body(was, before.truck())
    result.lamps[i]
        == Lamp { ..dragged, fitting: Fitting { ..dragged.fitting, rides_body: now.rides_body } }
      and now.rides_body == if has_crossed { is_on_body } else { was.rides_body }
  }

  // So no drag leaves a lamp at odds with the part that it's on, unless it was at odds already.
  claim every i, was in before.lamps {
    if was.fitting.rides_body == is_by_body(was.fitting, before.truck()) {
      result.lamps[i].fitting.rides_body == is_by_body(draft.lamps[i].fitting, before.truck())
    }
  }

  lamps = List.filled_by(draft.lamps.size, i => {
    var lamp = copy draft.lamps[i]
    was = before.lamps[i].fitting
    (did_tip, tips) = (is_by_body(was, before.truck()), is_by_body(lamp.fitting, before.truck()))
    lamp.fitting.rides_body = if tips == did_tip { was.rides_body } else { tips }
    lamp
  })

  Design { ..draft, lamps }
}

fn is_by_body(fitting: Fitting, truck: Truck) -> Bool { nearest_part(fitting, truck).tips }

pub fn has_room(design: Design) -> Bool { design.lamps.size < max_lamps }

// The part that a lamp is most likely bolted to, going by the box around each.
pub fn nearest_part(fitting: Fitting, truck: Truck) -> Part {
  truck.parts(:lowered).min_by(part => distance(fitting, part)) else panic("a vehicle has parts")
}

fn distance(fitting: Fitting, part: Part) -> Int {
  outside(fitting.x, part.shape.outline.map(corner => Int(corner.x)))
    + outside(fitting.y, [part.shape.left, part.shape.right])
    + outside(fitting.z, part.shape.outline.map(corner => Int(corner.z)))
}

// How many millimeters a place is beyond the furthest of some edges.
fn outside(centimeters: Int, edges: [Int]) -> Int {
  place = centimeters * 10
  (place - place.clamp(edges.min() else place, edges.max() else place)).abs()
}

pub fn with_new_lamp(design: Design, ahead: F64, right: F64) -> Design {
  require has_room(design)
  claim only_lamps_differ(design, result) and result.lamps.size == design.lamps.size + 1
  claim every i, kept in design.lamps { result.lamps[i] == kept }
  claim not result.lamps[design.lamps.size].is_pinned

  place = shifted(Fitting { x: 0, y: 0, z: bumper_height }, x: ahead, y: right)
  var fitting = beacon_on_top(place, design.truck()) else facing_out(place)
  fitting.rides_body = is_by_body(fitting, design.truck())
  lamp = Lamp { name: "New lamp", fitting, draw: 120, track: Preset.double.track(design.length) }
  Design { ..design, lamps: design.lamps + [lamp] }
}

// A place that's inside the outline gets a beacon, on a short post above whatever is there.
fn beacon_on_top(place: Fitting, truck: Truck) -> Fitting? {
  scene = Scene(truck, :lowered)
  column = List.filled_by(highest_reach, z => Fitting { ..place, z })

  // A piece that's 1 cm thick has no whole centimeter inside it, so the halves are tried too.
  topmost = try column.last_where(it => {
    at = it.place(scene)
    [at, Point { ..at, z: at.z + 5 }].any(point => part_around(scene, point) is not none)
  })

  shifted(topmost, z: F64(post_height + 1))
}

fn facing_out(place: Fitting) -> Fitting {
  // A vehicle is about three times as long as it's wide.
  is_beside = place.y.abs() * 3 > place.x.abs()
  aim = if is_beside {
    if place.y > 0 { 90 } else { 270 }
  } else if place.x > 0 {
    0
  } else {
    180
  }

  Fitting { ..place, aim, beam: 120 }
}

// Adds a lamp's twin on the other side, to alternate with it. They're linked if a link is free.
pub fn with_twin(design: Design, index: Size) -> Design {
  require has_room(design)
  claim only_lamps_differ(design, result) and result.lamps.size == design.lamps.size + 1
  claim not result.lamps[design.lamps.size].is_pinned

  // The only change to the lamps that were there is that this one may gain a link.
  claim every i, kept in design.lamps {
    if i == index and kept.link is none {
      Lamp { ..result.lamps[i], link: none } == kept
    } else {
      result.lamps[i] == kept
    }
  }

  lamp = design.lamps[index]
  free_link = Link.all.first_where(link => not design.lamps.any(other => other.link == link))
  link = if lamp.link is none { free_link } else { lamp.link }
  twin = Lamp {
    ..lamp.delayed(design.length / 2),
    name: twin_name(lamp.name),
    fitting: lamp.fitting.mirrored(),
    link,
    is_pinned: false,
  }

  Design { ..design, lamps: design.with_lamp(index, Lamp { ..lamp, link }).lamps + [twin] }
}

fn twin_name(name: Str) -> Text {
  if name.strip_suffix(" left") is some(stem) { return "{stem} right" }
  if name.strip_suffix(" right") is some(stem) { return "{stem} left" }
  "{name} twin"
}
