// Dark gaps in a loop. Here `seen` says, for each tick, whether the viewer can see any light.
import ./track { Run }

// Whether no light is seen for `length` ticks from `start`, going on past the loop's end.
pub spec fn is_dark(seen: [Bool], start: Int, length: Int) -> Bool {
  seen.size > 0 and every tick in start..start + length { not seen[tick.floor_mod(seen.size)] }
}

// How long it stays dark from this tick on, up to one whole loop.
fn dark_from(seen: [Bool], start: Size) -> Size {
  require start < seen.size
  claim result <= seen.size and is_dark(seen, start, result)
  claim result == seen.size or seen[(start + result).floor_mod(seen.size)]

  for length in 0..seen.size {
    if seen[(start + length).floor_mod(seen.size)] { return length }
  }

  seen.size
}

// The longest gap, in ticks. It's the whole loop only if no light is ever seen.
pub fn longest(seen: [Bool]) -> Size {
  require seen.size > 0
  claim any start in 0..seen.size { is_dark(seen, start, result) }
  claim every start in 0..seen.size { result == seen.size or not is_dark(seen, start, result + 1) }
  claim result <= seen.size
  claim (result == seen.size) == not seen.has(true)

  var most = 0
  for start in 0..seen.size { most = max(most, dark_from(seen, start)) }

  most
}

pub proof fn lengths_of_gaps(seen: [Bool], length: Size) {
  require seen.size > 0
  claim (any start in 0..seen.size { is_dark(seen, start, length) })
    == (length <= longest(seen) or not seen.has(true))
}

// Every gap, in the order that they start. One that crosses the loop's end is listed once.
pub fn all(seen: [Bool]) -> List<Run> {
  if not seen.has(true) { return [Run { start: 0, length: seen.size }] }

  var gaps = List<Run>()
  for start, is_seen in seen {
    follows_light = seen[(start - 1).floor_mod(seen.size)]
    if follows_light and not is_seen { gaps.push(Run { start, length: dark_from(seen, start) }) }
  }

  gaps
}
