// Timing offsets that lower the peak current. The search only proposes, and this file decides.
import ./current
import ./design { Design, keeps_links, only_offsets_differ }
import ./gaps
import ./search
import ./survey
import ./vehicle { Pose }

// The design with better offsets, or none if no better ones were found.
pub fn for_design(before: Design) -> Design? {
  claim if result is some(after) {
    current.peak(after) < current.peak(before)
      and keeps_links(before, after)
      and only_offsets_differ(before, after)
  }

  retimed(before, sightings(before))
}

// Each different set of lamps that's in sight from somewhere on the walk, in either pose.
fn sightings(design: Design) -> List<List<Bool>> {
  var found = List<List<Bool>>()
  for pose in Pose.all {
    for spot in survey.all_around(design, pose) {
      if not found.has(spot.in_sight) { found.push(spot.in_sight) }
    }
  }

  found
}

fn retimed(before: Design, sightings: [List<Bool>]) -> Design? {
  require every in_sight in sightings { in_sight.size == before.lamps.size }

  // Saving current must not leave anyone in the dark for longer than is allowed.
  claim if result is some(after) {
    after.lamps.size == before.lamps.size and every in_sight in sightings {
      gap(after, in_sight) <= before.setup.gap_limit
        or gap(after, in_sight) <= gap(before, in_sight)
    }
  }

  after = before.delayed(search.best_delays(before, sightings))
  if current.peak(after) >= current.peak(before) { return none }
  for in_sight in sightings {
    if gap(after, in_sight) > max(before.setup.gap_limit, gap(before, in_sight)) { return none }
  }

  after
}

fn gap(design: Design, in_sight: [Bool]) -> Size {
  require in_sight.size == design.lamps.size

  gaps.longest(survey.seen_ticks(design, in_sight))
}
