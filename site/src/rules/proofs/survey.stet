part of survey

pub proof fn sighted_lamps_are_seen(in_sight: [Bool], design: Design, scene: Scene, eye: Point) {
  require is_sighted_from(in_sight, design, scene, eye)
  claim is_seen_from(seen_ticks(design, in_sight), design, scene, eye)
}

// There's a gap of every length up to the longest, and in a blind spot, of any length at all.
pub proof fn gaps_from(seen: [Bool], design: Design, scene: Scene, eye: Point, length: Size) {
  require is_seen_from(seen, design, scene, eye)
  claim has_gap(design, scene, eye, length) == (length <= gaps.longest(seen) or not seen.has(true))

  prove every start in 0..design.length {
    gaps.is_dark(seen, start, length) == every tick in start..start + length {
      not sees_light(design, scene, eye, tick.floor_mod(design.length))
    }
  }
}
