// What a viewer sees from each whole degree of a walk around the vehicle.
import ./design { Design, Lamp }
import ./fitting { Bearing, Fitting }
import ./gaps
import ./sight
import ./solid { Point }
import ./track { Tick }
import ./vehicle { Pose, Scene }

part proofs/survey

pub spec fn is_in_sight(fitting: Fitting, scene: Scene, eye: Point) -> Bool {
  opaque

  fitting.faces(scene, eye) and sight.is_unobstructed(fitting, scene, eye)
}

// A lamp counts only when it's lit, facing the viewer and unobstructed.
pub spec fn counts(lamp: Lamp, scene: Scene, eye: Point, tick: Tick) -> Bool {
  lamp.track.is_lit(tick) and is_in_sight(lamp.fitting, scene, eye)
}

pub spec fn sees_light(design: Design, scene: Scene, eye: Point, tick: Tick) -> Bool {
  opaque

  any lamp in design.lamps { counts(lamp, scene, eye, tick) }
}

// Whether the viewer sees nothing for `length` ticks in a row, which may cross the loop's end.
pub spec fn has_gap(design: Design, scene: Scene, eye: Point, length: Int) -> Bool {
  opaque

  any start in 0..design.length {
    every tick in start..start + length {
      not sees_light(design, scene, eye, tick.floor_mod(design.length))
    }
  }
}

// Whether `in_sight` marks just the lamps that this eye would see, if they were lit.
pub spec fn is_sighted_from(in_sight: [Bool], design: Design, scene: Scene, eye: Point) -> Bool {
  in_sight.size == design.lamps.size
    and every i, lamp in design.lamps { in_sight[i] == is_in_sight(lamp.fitting, scene, eye) }
}

// Whether `seen` is what this eye sees, tick by tick.
pub spec fn is_seen_from(seen: [Bool], design: Design, scene: Scene, eye: Point) -> Bool {
  seen.size == design.length
    and every tick in 0..design.length { seen[tick] == sees_light(design, scene, eye, tick) }
}

// `in_sight` has an entry for each lamp, and `seen` has one for each tick. `gap` is the longest.
pub type Spot {
  pub readonly in_sight: List<Bool>,
  pub readonly seen: List<Bool>,
  pub readonly gap: Size,
}
  claim @seen.size > 0 and @gap == gaps.longest(@seen)

// Whether any of the lamps in sight is lit, for each tick.
pub fn seen_ticks(design: Design, in_sight: [Bool]) -> List<Bool> {
  require in_sight.size == design.lamps.size
  claim result.size == design.length
  claim every tick in 0..design.length {
    result[tick] == any i, lamp in design.lamps { in_sight[i] and lamp.track.is_lit(tick) }
  }

  List.filled_by(design.length, tick => {
    any i, lamp in design.lamps { in_sight[i] and lamp.track.is_lit(tick) }
  })
}

fn spot(design: Design, scene: Scene, eye: Point) -> Spot {
  claim is_sighted_from(result.in_sight, design, scene, eye)
  claim is_seen_from(result.seen, design, scene, eye)

  in_sight = design.lamps.map(lamp => sight.of(lamp.fitting, scene, eye) is :clear)
  seen = seen_ticks(design, in_sight)
  Spot { gap: gaps.longest(seen), in_sight, seen }
}

// A spot for each bearing, in order, on the design's own vehicle and for its own viewer.
pub fn all_around(design: Design, pose: Pose) -> List<Spot> {
  claim result.size == 360
  claim every bearing, found in result {
    (posed, eye) = (Scene(design.truck(), pose), design.setup.walk.eye(bearing))
    is_sighted_from(found.in_sight, design, posed, eye)
      and is_seen_from(found.seen, design, posed, eye)
  }

  scene = Scene(design.truck(), pose)
  List.filled_by(360, bearing => spot(design, scene, design.setup.walk.eye(bearing)))
}

pub fn darkest(spots: [Spot]) -> Spot {
  require spots.size > 0
  claim spots.has(result) and every spot in spots { spot.gap <= result.gap }

  spots.max_by(spot => spot.gap) else panic("there are no spots")
}

pub type Verdict = fine | long | blind

// A spot that never sees light is dark for ever, so no limit is loose enough to pass it.
pub fn Spot.verdict(self, gap_limit: Int) -> Verdict {
  claim (result is :blind) == not @seen.has(true)
  claim (result is :fine) == (@seen.has(true) and @gap <= gap_limit)

  if @gap == @seen.size { :blind } else if @gap > gap_limit { :long } else { :fine }
}
