import ./design { Centiamps, Link, Setup }
import ./fitting { Fitting }
import ./samples { lamp, plow_with }
import ./sight { Walk }
import ./track { Preset, Tick }
import ./vehicle { Vehicle }

fn peak_after(design: Design) -> Int? { for_design(design).map(after => current.peak(after)) }

test "lamps that flash together are spread out" {
  expect peak_after(plow_with([lamp("##....", draw: 300), lamp("##...."), lamp("##....")])) == 300
}

// A delay of 1, 2 or 3 ticks halves the peak, but only 2 brings the gap within the limit.
test "of timings with the same peak, the one that's least over the gap limit is chosen" {
  design = Design { ..plow_with([lamp("#..."), lamp("#...")]), setup: Setup { gap_limit: 1 } }
  expect for_design(design).map(after => gap(after, [true, true])) == 1
}

test "linked lamps aren't pulled apart, even though that would save current" {
  expect peak_after(plow_with([lamp("#...", link: :a), lamp("#...", link: :a)])) is none
  expect peak_after(plow_with([lamp("#...", link: :a), lamp("#...", link: :b)])) == 100
}

test "there's nothing to suggest for no lamps, steady lamps or lamps that already take turns" {
  expect peak_after(plow_with([])) is none
  expect peak_after(plow_with([lamp("##"), lamp("##")])) is none
  expect peak_after(plow_with([lamp("#."), lamp(".#")])) is none
}

// The beacons take turns. The heavy lamp is buried in the cab, so the peak is lowest when both
// beacons keep clear of it, and so flash together.
test "current isn't saved by opening a gap that's over the limit" {
  buried = lamp("#.", draw: 500, fitting: Fitting { x: 100, y: 0, z: 150 })
  design = plow_with([buried, lamp("#."), lamp(".#")])
  expect peak_after(Design { ..design, setup: Setup { gap_limit: 1 } }) == 500
  expect peak_after(Design { ..design, setup: Setup { gap_limit: 0 } }) is none
}

// The steady roof beacon covers for the pair on the tail, until the raised body hides it.
test "nor by opening a gap that shows only with the body raised" {
  buried = lamp("#.", draw: 500, fitting: Fitting { x: 100, y: 0, z: 150 })
  tail = Fitting { x: -400, y: 0, z: 80 }
  design = plow_with([buried, lamp("##"), lamp("#.", fitting: tail), lamp(".#", fitting: tail)])
  expect peak_after(Design { ..design, setup: Setup { gap_limit: 1 } }) == 600
  expect peak_after(Design { ..design, setup: Setup { gap_limit: 0 } }) is none
}

// As above, the peak falls only if the pair stops taking turns. That's fine if nobody can see them.
fn with_pair(fitting: Fitting, vehicle: Vehicle = :plow, walk: Walk = Walk {}) -> Design {
  buried = lamp("#.", draw: 500, fitting: Fitting { x: 100, y: 0, z: 150 })
  design = plow_with([buried, lamp("#.", fitting: fitting), lamp(".#", fitting: fitting)])
  Design { ..design, vehicle, setup: Setup { gap_limit: 0, walk } }
}

test "the gaps that matter are those around the design's own vehicle" {
  in_dump_body = Fitting { x: -315, y: 0, z: 200, rides_body: true }
  expect peak_after(with_pair(in_dump_body)) == 500
  expect peak_after(with_pair(in_dump_body, vehicle: :sweeper)) is none
  expect peak_after(with_pair(in_dump_body, vehicle: :leaf_truck)) is none
}

// The beam reaches 5° down, and a car's driver at 20 m is 5.5° below it.
test "and those on its own walk" {
  narrow = Fitting { x: 430, y: 0, z: 260, beam: 10 }
  expect peak_after(with_pair(narrow)) == 500
  expect peak_after(with_pair(narrow, walk: Walk { distance: 30 })) is none
  expect peak_after(with_pair(narrow, walk: Walk { viewer: :pedestrian })) is none
}

// The heavy lamp rests only at ticks 0 and 4, so the beacons' gaps of 1 and 5 become 3 and 3.
test "where a spot fails already, a short gap may grow as long as the longest doesn't" {
  buried = lamp(".###.###", draw: 500, fitting: Fitting { x: 100, y: 0, z: 150 })
  design = plow_with([buried, lamp("#......."), lamp("..#.....")])
  after =
    for_design(Design { ..design, setup: Setup { gap_limit: 2 } }) else panic("none was found")
  expect gaps.all(survey.all_around(after, :lowered)[0].seen).map(it => it.length) == [3, 3]
}

type Choice { fitting: Fitting, preset: Preset, offset: Tick, draw: Centiamps, link: Link? }

test "no bearing that passed fails after a suggestion, and none gets worse" (choices: [Choice; 4]) {
  set_time_limit(120s)
  before = plow_with(
    choices.map(
      it => lamp(
        it.preset.shape,
        draw: it.draw,
        offset: it.offset % 16,
        link: it.link,
        fitting: it.fitting,
      )
    )
  )
  after = for_design(before) else return
  for pose in Pose.all {
    spots_before = survey.all_around(before, pose)
    for bearing, spot in survey.all_around(after, pose) {
      expect spot.verdict(12) == :fine or spot.gap <= spots_before[bearing].gap
    }
  }
}
