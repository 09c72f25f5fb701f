// Sets the suggestions beside what trying every timing would give.
import ./current
import ./design { Lamp, Link, Setup }
import ./samples { offsets, pinned }
import ./sight { Viewer, Walk }
import ./stock
import ./suggestion
import ./track { Track }
import ./vehicle { Pose, Vehicle }

fn suggested_peak(design: Design) -> Int { current.peak(suggestion.for_design(design) else design) }

// The lowest peak of any timing that keeps the links and the pinned offsets, and lets no gap grow
// past the limit. With no pins the first group stays put, since delaying all alike changes nothing.
fn lowest_peak(design: Design) -> Int {
  spots = Pose.all.flat_map(pose => survey.all_around(design, pose))
  allowed = Map.of(spots, spot => (spot.in_sight, max(Int(spot.gap), design.setup.gap_limit)))
  pins = design.lamps.filter(it => it.is_pinned)
  leaders = List
    .filled_by(design.lamps.size, i => i)
    .filter(i => (i > 0 or not pins.is_empty()) and not design.lamps[i].is_pinned)
    .filter(i => not (pins + design.lamps[..i]).any(it => it.is_linked_to(design.lamps[i])))

  var lowest = current.peak(design)
  for number in 0..Int(design.length).pow(leaders.size) {
    var timed = copy design
    for digit, leader in leaders {
      timed = timed.slid(leader, number / Int(design.length).pow(digit))
    }

    if current.peak(timed) < lowest
        and allowed.all(
          (in_sight, most) => gaps.longest(survey.seen_ticks(timed, in_sight)) <= most
        ) {
      lowest = current.peak(timed)
    }
  }

  lowest
}

// A vehicle's stock lamps on a short loop, with other flashes, draws and links.
fn rewired(seed: Int, links: Int) -> Design {
  var dice = random.new(seed)
  (vehicle, length) = (Vehicle.all[dice.below(3)], 5 + dice.below(4))
  var lamps = stock.for_vehicle(vehicle).lamps
  for edit lamp in lamps {
    pattern = List.filled_by(length, _ => dice.below(3) == 0)
    lamp.track = Track { pattern, offset: dice.below(length) }
    lamp.draw = 50 + 10 * dice.below(30)
    lamp.link = Link.all[dice.below(links)]
  }

  walk = Walk { distance: 8 + dice.below(53), viewer: Viewer.all[dice.below(3)] }
  Design { vehicle, length, lamps, setup: Setup { gap_limit: dice.below(length), walk } }
}

test "each stock design is brought to its lowest possible peak" {
  design = stock.for_vehicle(each(Vehicle.all))
  expect lowest_peak(design) == 560 and suggested_peak(design) == 560
}

// Moving one group reaches every timing then, so the search can't get stuck.
test "so is any design with just two groups of lamps" (seed: u32) {
  design = rewired(seed, 2)
  expect suggested_peak(design) == lowest_peak(design)
}

// With more groups it can get stuck. These are its figures today, which README.md quotes. Without
// its shuffled starts it misses 60.
test "of 300 designs with up to five groups, at most 7 miss their lowest peak, and not by much" {
  set_time_limit(120s)
  var improved = 0, misses = 0
  for seed in 0..300 {
    design = rewired(seed, 5)
    (now, suggested, lowest) = (current.peak(design), suggested_peak(design), lowest_peak(design))
    expect lowest <= suggested <= lowest + 30
    expect (suggested < now) == (lowest < now)
    if suggested < now { improved += 1 }
    if suggested > lowest { misses += 1 }
  }

  expect improved == 257 and misses <= 7
}

// Pins from one to three of the lamps.
fn with_some_pins(design: Design, seed: Int) -> Design {
  var dice = random.new(seed)
  count = design.lamps.size
  pinned(design, List.filled_by(1 + dice.below(3), _ => 1 + dice.below(count)))
}

test "a design with just one group that's free to move is brought to its lowest peak" (seed: u32) {
  design = rewired(seed, 5)
  free = design.lamps[0].link
  numbers = List.filled_by(design.lamps.size, i => i + 1)
  rest_pinned = pinned(design, numbers.filter(number => design.lamps[number - 1].link != free))
  expect suggested_peak(rest_pinned) == lowest_peak(rest_pinned)
}

// Any timing can be turned round the loop until one lamp is back where it was.
test "a single pin costs no current" (seed: u16, place: u8) {
  design = crowded(seed)
  expect suggested_peak(pinned(design, [1 + place % design.lamps.size])) == suggested_peak(design)
}

// README.md quotes these figures too.
test "of 300 designs with pins, at most 4 miss their lowest peak, and no pinned lamp moves" {
  set_time_limit(120s)
  var improved = 0, misses = 0
  for seed in 0..300 {
    design = with_some_pins(rewired(seed, 5), seed)
    after = suggestion.for_design(design) else design
    (now, suggested, lowest) = (current.peak(design), current.peak(after), lowest_peak(design))
    expect after.lamps.filter(it => it.is_pinned) == design.lamps.filter(it => it.is_pinned)
    expect lowest <= suggested <= lowest + 30
    expect (suggested < now) == (lowest < now)
    if suggested < now { improved += 1 }
    if suggested > lowest { misses += 1 }
  }

  expect improved == 232 and misses <= 4
}

// Rewired lamps, with any number of the lamps unlinked, and all of them twice for an odd seed.
fn crowded(seed: Int) -> Design {
  design = rewired(seed, 6)
  var lamps = if seed % 2 == 0 { copy design.lamps } else { design.lamps + design.lamps }
  for edit lamp in lamps[..seed % (lamps.size + 1)] { lamp.link = none }
  Design { ..design, lamps }
}

// One digit for each lamp, or a dash if nothing is suggested.
fn suggested_offsets(design: Design) -> Text {
  after = suggestion.for_design(design) else return "-"
  after.lamps.map(lamp => "{lamp.track.offset}").join("")
}

// These were recorded before there were pins.
test "with nothing pinned, the suggestions are what they always were" {
  set_time_limit(120s)
  recorded = """
    2015553 3613256132 1421512 0142524425 1277072 00412562334556 51064 2232101234 10461
    01301223011135 41454 02311032344333 3346121 55203346304014 64031 0020120011 - 46364101336410
    21625 4052511452 - 60442332643463 22434 52100301405430 60333 0100030000 0020142 42052163670434
    6365245 2404422302 0302020 2213614226 4501324 42050522105052 00040 33461556635555 65401
    63202240632645 1003042 22313055303052 3433334 3211414422 - 00535231744064 41225 42223314222331
    26340 01264003126400 51603 2324410111 5023443 21403060033746 2555210 0124313421 1002000
    53225354444411 5330112 60212402532371 0624553 -
    """
  expect List.filled_by(60, seed => suggested_offsets(crowded(seed))).join(" ")
    == recorded.replace("\n", " ")
}

test "and so are the stock designs'" {
  suggested = Vehicle.all.filter_map(vehicle => suggestion.for_design(stock.for_vehicle(vehicle)))
  expect suggested.map(design => offsets(design).map(offset => "{offset}").join(" "))
    == ["0 12 28 20 20 0 16", "4 0 0 20 20 28 12", "4 0 0 20 20"]
}
