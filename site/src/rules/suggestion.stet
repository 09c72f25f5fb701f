// Timing offsets that lower the peak current. The search only proposes, and this file decides.
import ./current
import ./design { Design, keeps_links, only_offsets_differ }
import ./fitting { Bearing }
import ./gaps
import ./search
import ./solid { Point }
import ./survey { Spot, has_gap }
import ./vehicle { Pose, Scene }

part proofs/suggestion

// The design with better offsets, or none if no better ones were found.
pub fn for_design(before: Design) -> Design? {
  claim if result is some(after) {
    current.peak(after) < current.peak(before)
      and keeps_links(before, after)
      and only_offsets_differ(before, after)
  }

  // No lamp that's pinned, or that's linked to one that is, has to be programmed again.
  claim if result is some(after) {
    every i, lamp in before.lamps {
      if lamp.is_pinned
          or any other in before.lamps { other.is_pinned and other.is_linked_to(lamp) } {
        after.lamps[i] == lamp
      }
    }
  }

  // Wherever the viewer stands on the design's own walk, and however its body stands.
  claim if result is some(after) {
    every pose: Pose {
      every bearing: Bearing {
        is_no_darker(before, after, Scene(before.truck(), pose), before.setup.walk.eye(bearing))
      }
    }
  }

  sighted = sightings(before)
  after = try retimed(before, sighted)
  prove every pose: Pose {
    every bearing: Bearing {
      is_no_darker(before, after, Scene(before.truck(), pose), before.setup.walk.eye(bearing))
    }
  } by {
    in_sight = survey.all_around(before, pose)[bearing].in_sight
    (scene, eye) = (Scene(before.truck(), pose), before.setup.walk.eye(bearing))
    prove sighted.has(in_sight)
    no_darker_from(before, after, in_sight, scene, eye)
  }

  after
}

// A gap that's over the limit was at least as long before. So a spot that passed still does, and
// one that wasn't blind still isn't.
pub spec fn is_no_darker(before: Design, after: Design, scene: Scene, eye: Point) -> Bool {
  opaque

  every length: Size {
    if length > before.setup.gap_limit and has_gap(after, scene, eye, length) {
      has_gap(before, scene, eye, length)
    }
  }
}

// Each different set of lamps that's in sight from somewhere on the walk, in either pose.
fn sightings(design: Design) -> List<List<Bool>> {
  claim every in_sight in result { in_sight.size == design.lamps.size }
  claim every pose: Pose {
    every spot in survey.all_around(design, pose) { result.has(spot.in_sight) }
  }

  var found = List<List<Bool>>()
  for done, pose in Pose.all {
    invariant every in_sight in found { in_sight.size == design.lamps.size }
    invariant every earlier in Pose.all[..done] {
      every spot in survey.all_around(design, earlier) { found.has(spot.in_sight) }
    }

    add_sightings(edit found, survey.all_around(design, pose))
  }

  found
}

fn add_sightings(edit found: List<List<Bool>>, spots: [Spot]) {
  claim every in_sight in old found { found.has(in_sight) }
  claim every spot in spots { found.has(spot.in_sight) }
  claim every in_sight in found {
    (old found).has(in_sight) or any spot in spots { spot.in_sight == in_sight }
  }

  for spot in spots {
    if not found.has(spot.in_sight) { found.push(spot.in_sight) }
  }
}

fn retimed(before: Design, sightings: [List<Bool>]) -> Design? {
  require every in_sight in sightings { in_sight.size == before.lamps.size }

  // Saving current must not leave anyone in the dark for longer than is allowed.
  claim if result is some(after) {
    after.lamps.size == before.lamps.size and every in_sight in sightings {
      gap(after, in_sight) <= before.setup.gap_limit
        or gap(after, in_sight) <= gap(before, in_sight)
    }
  }

  after = before.delayed(search.best_delays(before, sightings))
  if current.peak(after) >= current.peak(before) { return none }
  for in_sight in sightings {
    if gap(after, in_sight) > max(before.setup.gap_limit, gap(before, in_sight)) { return none }
  }

  after
}

fn gap(design: Design, in_sight: [Bool]) -> Size {
  require in_sight.size == design.lamps.size

  gaps.longest(survey.seen_ticks(design, in_sight))
}
