part of gaps

// Stepping back from a dark tick reaches the start of its gap, at the latest just after `lit`.
proof fn gap_has_a_start(seen: [Bool], lit: Int, tick: Int) {
  require 0 <= lit < seen.size and 0 <= tick < seen.size and seen[lit] and not seen[tick]
  claim any start in 0..seen.size {
    starts_gap(seen, start)
      and covers(Run { start, length: dark_from(seen, start) }, tick, seen.size)
  }

  decreases if tick > lit { tick - lit } else { tick + seen.size - lit }

  previous = if tick == 0 { seen.size - 1 } else { tick - 1 }
  if not seen[previous] { gap_has_a_start(seen, lit, previous) }
}

pub proof fn covered_ticks_are_dark(seen: [Bool], gap: Run, tick: Int) {
  require is_gap(seen, gap) and 0 <= tick < seen.size and covers(gap, tick, seen.size)
  claim not seen[tick]

  unwrapped = if tick >= gap.start { tick } else { tick + seen.size }
  prove not seen[unwrapped.floor_mod(seen.size)]
}
