// Sums up a survey as the arcs of the walk that need attention.
import ./design { Design }
import ./fitting { Bearing }
import ./gaps
import ./survey { Spot, Verdict }
import ./track { Run }
import ./vehicle { Pose, Scene }

// An arc that runs clockwise from `first` to `last`. Its longest gap is seen from `worst`.
pub data Finding { verdict: Verdict, first: Bearing, last: Bearing, worst: Bearing, gap: Size }

pub spec fn Finding.covers(self, bearing: Int) -> Bool {
  if @first <= @last { @first <= bearing <= @last } else { bearing >= @first or bearing <= @last }
}

pub spec fn Finding.is_true_of(self, spots: [Spot], gap_limit: Int) -> Bool {
  @verdict != :fine
    and @covers(@worst)
    and spots[@worst].gap == @gap
    and every bearing, spot in spots {
      if @covers(bearing) { spot.verdict(gap_limit) == @verdict and spot.gap <= @gap }
    }
}

pub fn for_design(design: Design, pose: Pose) -> List<Finding> {
  // A bearing is listed just if it's dark for longer than the design's own limit.
  claim every bearing: Bearing {
    (scene, eye) = (Scene(design.truck(), pose), design.setup.walk.eye(bearing))
    (any finding in result { finding.covers(bearing) })
      == survey.has_gap(design, scene, eye, design.setup.gap_limit + 1)
  }

  // And what's said of each arc is true of the design's own survey.
  claim every finding in result {
    finding.is_true_of(survey.all_around(design, pose), design.setup.gap_limit)
  }

  spots = survey.all_around(design, pose)
  prove every bearing: Bearing {
    (scene, eye) = (Scene(design.truck(), pose), design.setup.walk.eye(bearing))
    (spots[bearing].verdict(design.setup.gap_limit) != :fine)
      == survey.has_gap(design, scene, eye, design.setup.gap_limit + 1)
  } by {
    survey.gaps_from(
      spots[bearing].seen,
      design,
      Scene(design.truck(), pose),
      design.setup.walk.eye(bearing),
      design.setup.gap_limit + 1,
    )
  }

  of(spots, design.setup.gap_limit)
}

// The blind arcs come first. `spots` has one for each bearing.
pub fn of(spots: [Spot], gap_limit: Int) -> List<Finding> {
  require spots.size == 360
  claim every finding in result { finding.is_true_of(spots, gap_limit) }
  claim every bearing, spot in spots {
    (spot.verdict(gap_limit) != :fine) == any finding in result { finding.covers(bearing) }
  }

  with_verdict(spots, gap_limit, :blind) + with_verdict(spots, gap_limit, :long)
}

fn with_verdict(spots: [Spot], gap_limit: Int, verdict: Verdict) -> List<Finding> {
  require spots.size == 360 and verdict != :fine
  claim every finding in result { finding.is_true_of(spots, gap_limit) }
  claim every bearing, spot in spots {
    if spot.verdict(gap_limit) == verdict {
      any finding in result { finding.covers(bearing) }
    }
  }

  // The walk is a loop too, so its arcs are found as the gaps in a track are.
  differs = spots.map(spot => spot.verdict(gap_limit) != verdict)
  arcs = gaps.all(differs)
  prove every arc in arcs {
    every bearing in 0..360 {
      if gaps.covers(arc, bearing, 360) { not differs[bearing] }
    }
  } by {
    gaps.covered_ticks_are_dark(differs, arc, bearing)
  }

  arcs.map(arc => for_arc(spots, arc, verdict))
}

fn for_arc(spots: [Spot], arc: Run, verdict: Verdict) -> Finding {
  require spots.size == 360 and 0 <= arc.start < 360 and 1 <= arc.length <= 360
  claim result.verdict == verdict
  claim every bearing in 0..360 { result.covers(bearing) == gaps.covers(arc, bearing, 360) }
  claim result.covers(result.worst) and spots[result.worst].gap == result.gap
  claim every bearing, spot in spots {
    if result.covers(bearing) { spot.gap <= result.gap }
  }

  bearings = List.filled_by(arc.length, i => (arc.start + i) % 360)
  gap = bearings.map(bearing => spots[bearing].gap).max() else panic("an arc is never empty")
  prove every bearing, spot in spots {
    if gaps.covers(arc, bearing, 360) { spot.gap <= gap }
  } by {
    prove bearings[(bearing - arc.start).floor_mod(360)] == bearing
  }

  darkest = bearings.filter(bearing => spots[bearing].gap == gap)
  (last, worst) = (bearings[arc.length - 1], darkest[darkest.size / 2])
  Finding { verdict, first: arc.start, last, worst, gap }
}

pub table side_name(bearing: Bearing) -> Str {
  23..=67   => "front right"
  68..=112  => "right side"
  113..=157 => "rear right"
  158..=202 => "rear"
  203..=247 => "rear left"
  248..=292 => "left side"
  293..=337 => "front left"
  else      => "front"
}
