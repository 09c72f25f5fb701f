// The current that the lamps draw together, in hundredths of an amp.
import ./design { Design }
import ./track { Tick }

// A lit lamp draws its current whether or not anyone can see it.
pub fn at(design: Design, tick: Tick) -> Int {
  claim result == design.lamps.filter(lamp => lamp.track.is_lit(tick)).sum(lamp => Int(lamp.draw))

  design.lamps.sum(lamp => if lamp.track.is_lit(tick) { Int(lamp.draw) } else { 0 })
}

pub fn over_loop(design: Design) -> List<Int> {
  claim result.size == design.length and every tick, drawn in result { drawn == at(design, tick) }

  List.filled_by(design.length, tick => at(design, tick))
}

pub fn peak(design: Design) -> Int {
  claim every tick in 0..design.length { at(design, tick) <= result }
  claim any tick in 0..design.length { at(design, tick) == result }

  var most = at(design, 0)
  for tick in 1..design.length { most = max(most, at(design, tick)) }

  most
}

// This is rounded to the nearest hundredth.
pub fn average(design: Design) -> Int {
  (over_loop(design).sum() + design.length / 2) / design.length
}
