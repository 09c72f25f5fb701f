// Sums up a survey as the arcs of the walk that need attention.
import ./fitting { Bearing }
import ./gaps
import ./survey { Spot, Verdict }

// An arc that runs clockwise from `first` to `last`. Its longest gap is seen from `worst`.
pub data Finding { verdict: Verdict, first: Bearing, last: Bearing, worst: Bearing, gap: Size }

// The blind arcs come first. `spots` has one for each bearing.
pub fn of(spots: [Spot], gap_limit: Int) -> List<Finding> {
  var found = List<Finding>()
  for verdict in [Verdict.blind, Verdict.long] {
    // The walk is a loop too, so its arcs are found as the gaps in a track are.
    for arc in gaps.all(spots.map(spot => spot.verdict(gap_limit) != verdict)) {
      bearings = List.filled_by(arc.length, i => (arc.start + i) % 360)
      gap = bearings.map(bearing => spots[bearing].gap).max() else panic("an arc is never empty")
      darkest = bearings.filter(bearing => spots[bearing].gap == gap)
      (last, worst) = (bearings[arc.length - 1], darkest[darkest.size / 2])
      found.push(Finding { verdict, first: arc.start, last, worst, gap })
    }
  }

  found
}

pub table side_name(bearing: Bearing) -> Str {
  23..=67   => "front right"
  68..=112  => "right side"
  113..=157 => "rear right"
  158..=202 => "rear"
  203..=247 => "rear left"
  248..=292 => "left side"
  293..=337 => "front left"
  else      => "front"
}
