// Dark gaps in a loop. Here `seen` says, for each tick, whether the viewer can see any light.
import ./track { Run }

part proofs/gaps

// Whether no light is seen for `length` ticks from `start`, going on past the loop's end.
pub spec fn is_dark(seen: [Bool], start: Int, length: Int) -> Bool {
  seen.size > 0 and every tick in start..start + length { not seen[tick.floor_mod(seen.size)] }
}

// How long it stays dark from this tick on, up to one whole loop.
fn dark_from(seen: [Bool], start: Size) -> Size {
  require start < seen.size
  claim result <= seen.size and is_dark(seen, start, result)
  claim result == seen.size or seen[(start + result).floor_mod(seen.size)]

  for length in 0..seen.size {
    if seen[(start + length).floor_mod(seen.size)] { return length }
  }

  seen.size
}

// The longest gap, in ticks. It's the whole loop only if no light is ever seen.
pub fn longest(seen: [Bool]) -> Size {
  require seen.size > 0
  claim any start in 0..seen.size { is_dark(seen, start, result) }
  claim every start in 0..seen.size { result == seen.size or not is_dark(seen, start, result + 1) }
  claim result <= seen.size
  claim (result == seen.size) == not seen.has(true)

  var most = 0
  for start in 0..seen.size { most = max(most, dark_from(seen, start)) }

  most
}

// A gap is dark, and has light on both sides unless it's the whole loop.
pub spec fn is_gap(seen: [Bool], run: Run) -> Bool {
  0 <= run.start < seen.size
    and 1 <= run.length <= seen.size
    and is_dark(seen, run.start, run.length)
    and (run.length == seen.size
      or (seen[(run.start - 1).floor_mod(seen.size)]
        and seen[(run.start + run.length).floor_mod(seen.size)]))
}

// Whether a run takes in this tick, before or after it crosses the end of a loop of `size` ticks.
pub spec fn covers(run: Run, tick: Int, size: Int) -> Bool {
  run.start <= tick < run.start + run.length or tick + size < run.start + run.length
}

fn starts_gap(seen: [Bool], tick: Size) -> Bool {
  seen[(tick - 1).floor_mod(seen.size)] and not seen[tick]
}

// Every gap, in the order that they start. One that crosses the loop's end is listed once.
pub fn all(seen: [Bool]) -> List<Run> {
  require seen.size > 0
  claim every gap in result { is_gap(seen, gap) }
  claim every tick, is_seen in seen {
    is_seen or any gap in result { covers(gap, tick, seen.size) }
  }

  claim every i in 1..result.size { result[i - 1].start < result[i].start }
  claim seen.has(true) or result.size == 1

  if not seen.has(true) { return [Run { start: 0, length: seen.size }] }

  var gaps = List<Run>()
  for start in 0..seen.size {
    invariant every gap in gaps { is_gap(seen, gap) and gap.start < start }
    invariant every tick in 0..start {
      if starts_gap(seen, tick) { gaps.has(Run { start: tick, length: dark_from(seen, tick) }) }
    }

    if starts_gap(seen, start) { gaps.push(Run { start, length: dark_from(seen, start) }) }
  }

  prove every tick, is_seen in seen {
    if not is_seen {
      any gap in gaps { covers(gap, tick, seen.size) }
    }
  } by {
    gap_has_a_start(seen, seen.find(true) else 0, tick)
  }

  gaps
}
