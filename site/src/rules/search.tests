// Sets the suggestions beside what trying every timing would give.
import ./current
import ./design { Lamp, Link, Setup }
import ./sight { Viewer, Walk }
import ./stock
import ./suggestion
import ./track { Track }
import ./vehicle { Pose, Vehicle }

fn suggested_peak(design: Design) -> Int { current.peak(suggestion.for_design(design) else design) }

// The lowest peak of any timing that keeps the links and lets no gap grow past the limit. The first
// group stays put, since delaying all of them alike changes nothing.
fn lowest_peak(design: Design) -> Int {
  spots = Pose.all.flat_map(pose => survey.all_around(design, pose))
  allowed = Map.of(spots, spot => (spot.in_sight, max(Int(spot.gap), design.setup.gap_limit)))
  leaders = List
    .filled_by(design.lamps.size, i => i)
    .filter(i => i > 0 and not design.lamps[..i].any(it => it.is_linked_to(design.lamps[i])))

  var lowest = current.peak(design)
  for number in 0..Int(design.length).pow(leaders.size) {
    var timed = copy design
    for digit, leader in leaders {
      timed = timed.slid(leader, number / Int(design.length).pow(digit))
    }

    if current.peak(timed) < lowest
        and allowed.all(
          (in_sight, most) => gaps.longest(survey.seen_ticks(timed, in_sight)) <= most
        ) {
      lowest = current.peak(timed)
    }
  }

  lowest
}

// A vehicle's stock lamps on a short loop, with other flashes, draws and links.
fn rewired(seed: Int, links: Int) -> Design {
  var dice = random.new(seed)
  (vehicle, length) = (Vehicle.all[dice.below(3)], 5 + dice.below(4))
  var lamps = stock.for_vehicle(vehicle).lamps
  for edit lamp in lamps {
    pattern = List.filled_by(length, _ => dice.below(3) == 0)
    lamp.track = Track { pattern, offset: dice.below(length) }
    lamp.draw = 50 + 10 * dice.below(30)
    lamp.link = Link.all[dice.below(links)]
  }

  walk = Walk { distance: 8 + dice.below(53), viewer: Viewer.all[dice.below(3)] }
  Design { vehicle, length, lamps, setup: Setup { gap_limit: dice.below(length), walk } }
}

test "each stock design is brought to its lowest possible peak" {
  design = stock.for_vehicle(each(Vehicle.all))
  expect lowest_peak(design) == 560 and suggested_peak(design) == 560
}

// Moving one group reaches every timing then, so the search can't get stuck.
test "so is any design with just two groups of lamps" (seed: u32) {
  design = rewired(seed, 2)
  expect suggested_peak(design) == lowest_peak(design)
}

// With more groups it can get stuck. These are its figures today, which README.md quotes. Without
// its shuffled starts it misses 60.
test "of 300 designs with up to five groups, at most 7 miss their lowest peak, and not by much" {
  set_time_limit(120s)
  var improved = 0, misses = 0
  for seed in 0..300 {
    design = rewired(seed, 5)
    (now, suggested, lowest) = (current.peak(design), suggested_peak(design), lowest_peak(design))
    expect lowest <= suggested <= lowest + 30
    expect (suggested < now) == (lowest < now)
    if suggested < now { improved += 1 }
    if suggested > lowest { misses += 1 }
  }

  expect improved == 257 and misses <= 7
}
