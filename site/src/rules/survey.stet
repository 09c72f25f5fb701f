// What a viewer sees from each whole degree of a walk around the vehicle.
import ./design { Design, Lamp }
import ./fitting { Bearing, Fitting }
import ./gaps
import ./sight
import ./solid { Point }
import ./track { Tick }
import ./vehicle { Pose, Scene }

pub spec fn is_in_sight(fitting: Fitting, scene: Scene, eye: Point) -> Bool {
  opaque

  fitting.faces(scene, eye) and sight.is_unobstructed(fitting, scene, eye)
}

// A lamp counts only when it's lit, facing the viewer and unobstructed.
pub spec fn counts(lamp: Lamp, scene: Scene, eye: Point, tick: Tick) -> Bool {
  lamp.track.is_lit(tick) and is_in_sight(lamp.fitting, scene, eye)
}

// Whether any lamp counts, on the design's own vehicle and for the design's own viewer.
pub spec fn sees_light(design: Design, pose: Pose, bearing: Bearing, tick: Tick) -> Bool {
  any lamp in design.lamps {
    counts(lamp, Scene(design.vehicle, pose), design.setup.walk.eye(bearing), tick)
  }
}

// `in_sight` has an entry for each lamp, and `seen` has one for each tick. `gap` is the longest.
pub type Spot {
  pub readonly in_sight: List<Bool>,
  pub readonly seen: List<Bool>,
  pub readonly gap: Size,
}
  claim @seen.size > 0 and @gap == gaps.longest(@seen)

// Whether any of the lamps in sight is lit, for each tick.
pub fn seen_ticks(design: Design, in_sight: [Bool]) -> List<Bool> {
  require in_sight.size == design.lamps.size
  claim result.size == design.length
  claim every tick in 0..design.length {
    result[tick] == any i, lamp in design.lamps { in_sight[i] and lamp.track.is_lit(tick) }
  }

  List.filled_by(design.length, tick => {
    any i, lamp in design.lamps { in_sight[i] and lamp.track.is_lit(tick) }
  })
}

fn spot(design: Design, scene: Scene, eye: Point) -> Spot {
  claim result.seen.size == design.length and result.in_sight.size == design.lamps.size
  claim every i, lamp in design.lamps {
    result.in_sight[i] == is_in_sight(lamp.fitting, scene, eye)
  }

  claim every tick in 0..design.length {
    result.seen[tick] == any lamp in design.lamps { counts(lamp, scene, eye, tick) }
  }

  in_sight = design.lamps.map(lamp => sight.of(lamp.fitting, scene, eye) is :clear)
  seen = seen_ticks(design, in_sight)
  Spot { gap: gaps.longest(seen), in_sight, seen }
}

// A spot for each bearing, in order.
pub fn all_around(design: Design, pose: Pose) -> List<Spot> {
  claim result.size == 360
  claim every bearing, found in result {
    found.in_sight.size == design.lamps.size and every i, lamp in design.lamps {
      found.in_sight[i]
        == is_in_sight(lamp.fitting, Scene(design.vehicle, pose), design.setup.walk.eye(bearing))
    }
  }

  claim every bearing, found in result {
    found.seen.size == design.length and every tick in 0..design.length {
      found.seen[tick] == sees_light(design, pose, bearing, tick)
    }
  }

  scene = Scene(design.vehicle, pose)
  List.filled_by(360, bearing => spot(design, scene, design.setup.walk.eye(bearing)))
}

pub fn darkest(spots: [Spot]) -> Spot {
  require spots.size > 0
  claim spots.has(result) and every spot in spots { spot.gap <= result.gap }

  spots.max_by(spot => spot.gap) else panic("there are no spots")
}

pub type Verdict = fine | long | blind

// A spot that never sees light is dark for ever, so no limit is loose enough to pass it.
pub fn Spot.verdict(self, gap_limit: Int) -> Verdict {
  claim (result is :blind) == not @seen.has(true)
  claim (result is :fine) == (@seen.has(true) and @gap <= gap_limit)

  if @gap == @seen.size { :blind } else if @gap > gap_limit { :long } else { :fine }
}
