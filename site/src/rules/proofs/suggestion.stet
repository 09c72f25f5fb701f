part of suggestion

// Checking one set of lamps covers every eye that has just those lamps in sight.
proof fn no_darker_from(before: Design, after: Design, in_sight: [Bool], scene: Scene, eye: Point) {
  require only_offsets_differ(before, after)
    and survey.is_sighted_from(in_sight, before, scene, eye)
  require gap(after, in_sight) <= max(before.setup.gap_limit, gap(before, in_sight))
  claim is_no_darker(before, after, scene, eye)

  // No lamp has moved, so the same ones are in sight.
  survey.sighted_lamps_are_seen(in_sight, before, scene, eye)
  survey.sighted_lamps_are_seen(in_sight, after, scene, eye)
  nobody_is_blinded(before, after, in_sight)

  // On both sides, the longest gap settles which lengths of gap there are.
  prove every length: Size {
    if length > before.setup.gap_limit and has_gap(after, scene, eye, length) {
      has_gap(before, scene, eye, length)
    }
  } by {
    survey.gaps_from(survey.seen_ticks(before, in_sight), before, scene, eye, length)
    survey.gaps_from(survey.seen_ticks(after, in_sight), after, scene, eye, length)
  }
}

// A flash that was seen is still seen, at its new tick.
proof fn nobody_is_blinded(before: Design, after: Design, in_sight: [Bool]) {
  require only_offsets_differ(before, after) and in_sight.size == before.lamps.size
  claim if survey.seen_ticks(before, in_sight).has(true) {
    survey.seen_ticks(after, in_sight).has(true)
  }

  seen = survey.seen_ticks(after, in_sight)
  tick = survey.seen_ticks(before, in_sight).find(true) else return
  prove every i, lamp in before.lamps {
    if in_sight[i] and lamp.track.is_lit(tick) { seen.has(true) }
  } by {
    later = (tick - lamp.track.offset + after.lamps[i].track.offset).floor_mod(before.length)
    prove after.lamps[i].track.is_lit(later)
  }
}
