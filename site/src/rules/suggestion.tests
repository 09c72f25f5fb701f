import ./design { Centiamps, Lamp, Link, Setup }
import ./fitting { Fitting }
import ./samples { lamp, marks, offsets, pinned, plow_with }
import ./sight { Walk }
import ./stock
import ./track { Preset, Tick, Track }
import ./vehicle { Vehicle }

fn peak_after(design: Design) -> Int? { for_design(design).map(after => current.peak(after)) }

test "lamps that flash together are spread out" {
  expect peak_after(plow_with([lamp("##....", draw: 300), lamp("##...."), lamp("##....")])) == 300
}

// A delay of 1, 2 or 3 ticks halves the peak, but only 2 brings the gap within the limit.
test "of timings with the same peak, the one that's least over the gap limit is chosen" {
  design = Design { ..plow_with([lamp("#..."), lamp("#...")]), setup: Setup { gap_limit: 1 } }
  expect for_design(design).map(after => gap(after, [true, true])) == 1
}

test "linked lamps aren't pulled apart, even though that would save current" {
  expect peak_after(plow_with([lamp("#...", link: :a), lamp("#...", link: :a)])) is none
  expect peak_after(plow_with([lamp("#...", link: :a), lamp("#...", link: :b)])) == 100
}

test "there's nothing to suggest for no lamps, steady lamps or lamps that already take turns" {
  expect peak_after(plow_with([])) is none
  expect peak_after(plow_with([lamp("##"), lamp("##")])) is none
  expect peak_after(plow_with([lamp("#."), lamp(".#")])) is none
}

// A heavy lamp that's inside the cab, so it draws current and is never seen.
fn buried(pattern: Str) -> Lamp {
  lamp(pattern, draw: 500, fitting: Fitting { x: 100, y: 0, z: 150 })
}

// The beacons take turns. The peak is lowest when both keep clear of the heavy lamp, and so flash
// together.
test "current isn't saved by opening a gap that's over the limit" {
  design = plow_with([buried("#."), lamp("#."), lamp(".#")])
  expect peak_after(Design { ..design, setup: Setup { gap_limit: 1 } }) == 500
  expect peak_after(Design { ..design, setup: Setup { gap_limit: 0 } }) is none
}

// The steady roof beacon covers for the pair on the tail, until the raised body hides it.
test "nor by opening a gap that shows only with the body raised" {
  tail = Fitting { x: -400, y: 0, z: 80 }
  design =
    plow_with([buried("#."), lamp("##"), lamp("#.", fitting: tail), lamp(".#", fitting: tail)])
  expect peak_after(Design { ..design, setup: Setup { gap_limit: 1 } }) == 600
  expect peak_after(Design { ..design, setup: Setup { gap_limit: 0 } }) is none
}

// As above, the peak falls only if the pair stops taking turns. That's fine if nobody can see them.
fn with_pair(fitting: Fitting, vehicle: Vehicle = :plow, walk: Walk = Walk {}) -> Design {
  design = plow_with([buried("#."), lamp("#.", fitting: fitting), lamp(".#", fitting: fitting)])
  Design { ..design, vehicle, setup: Setup { gap_limit: 0, walk } }
}

test "the gaps that matter are those around the design's own vehicle" {
  in_dump_body = Fitting { x: -315, y: 0, z: 200, rides_body: true }
  expect peak_after(with_pair(in_dump_body)) == 500
  expect peak_after(with_pair(in_dump_body, vehicle: :sweeper)) is none
  expect peak_after(with_pair(in_dump_body, vehicle: :leaf_truck)) is none
}

// The beam reaches 5° down, and a car's driver at 20 m is 5.5° below it.
test "and those on its own walk" {
  narrow = Fitting { x: 430, y: 0, z: 260, beam: 10 }
  expect peak_after(with_pair(narrow)) == 500
  expect peak_after(with_pair(narrow, walk: Walk { distance: 30 })) is none
  expect peak_after(with_pair(narrow, walk: Walk { viewer: :pedestrian })) is none
}

// The heavy lamp rests only at ticks 0 and 4, so the beacons' gaps of 1 and 5 become 3 and 3.
test "where a spot fails already, a short gap may grow as long as the longest doesn't" {
  design = plow_with([buried(".###.###"), lamp("#......."), lamp("..#.....")])
  after =
    for_design(Design { ..design, setup: Setup { gap_limit: 2 } }) else panic("none was found")
  expect gaps.all(survey.all_around(after, :lowered)[0].seen).map(it => it.length) == [3, 3]
}

test "with lamps 1 to 5 pinned, only the tailgate's pair moves" {
  after = for_design(pinned(stock.for_vehicle(:plow), [1, 2, 3, 4, 5])) else panic("none was found")
  expect current.peak(after) == 680 and offsets(after)[..5] == [0, 0, 16, 0, 0]
  expect (offsets(after)[5], offsets(after)[6]) is (4, 20) | (12, 28) | (28, 12)
}

// The plow truck's Roof beacon, Grille left and Tailgate left, which all flash at the first tick.
fn three_lamps() -> Design {
  lamps = [(0, "##.."), (1, "#..."), (5, "#...")].map(((i, pattern)) => Lamp {
    ..stock.for_vehicle(:plow).lamps[i],
    track: Track { pattern: marks(pattern) },
    link: none,
  })

  Design { ..plow_with(lamps), setup: Setup { gap_limit: 3 } }
}

test "pinned lamps draw their current, and the one that's free goes where it adds least" {
  (pins, peak, free, places) =
    each(([1, 2], 440, 2, [2, 3]), ([1, 3], 520, 1, [2, 3]), ([2, 3], 320, 0, [1, 2]))
  after = for_design(pinned(three_lamps(), pins)) else panic("none was found")
  expect current.peak(three_lamps()) == 640 and current.peak(after) == peak
  expect places.has(offsets(after)[free]) and pins.all(number => offsets(after)[number - 1] == 0)
}

test "a pin keeps the rest of its link still, and there's nothing to suggest when none can move" {
  design = plow_with([lamp("#..."), lamp("#...", link: :a), lamp(".#..", link: :a)])
  expect for_design(pinned(design, [3])).map(after => offsets(after)[1..] == [0, 0]) == true
  expect peak_after(pinned(design, [1, 3])) is none
  expect peak_after(pinned(design, [1, 2, 3])) is none
}

// The peak falls only if the last beacon flashes with the pinned one, and leaves a tick dark.
test "a pinned lamp's light counts toward the gaps" {
  for (pattern, peak) in [(".#", none), ("##", some(600))] {
    design = pinned(plow_with([buried("#."), lamp(pattern), lamp("#.")]), [1, 2])
    expect peak_after(Design { ..design, setup: Setup { gap_limit: 0 } }) == peak
  }
}

type Choice { fitting: Fitting, preset: Preset, offset: Tick, draw: Centiamps, link: Link? }

test "no bearing that passed fails after a suggestion, and none gets worse" (choices: [Choice; 4]) {
  set_time_limit(120s)
  before = plow_with(
    choices.map(
      it => lamp(
        it.preset.shape,
        draw: it.draw,
        offset: it.offset % 16,
        link: it.link,
        fitting: it.fitting,
      )
    )
  )
  after = for_design(before) else return
  for pose in Pose.all {
    spots_before = survey.all_around(before, pose)
    for bearing, spot in survey.all_around(after, pose) {
      expect spot.verdict(12) == :fine or spot.gap <= spots_before[bearing].gap
    }
  }
}
