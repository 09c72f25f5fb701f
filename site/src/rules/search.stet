// Looks for good delays, by moving one group of lamps at a time to its best place. It starts from
// the present timing, and then from several shuffled ones. All that any rule relies on is that it
// leaves the pinned lamps in place.
import random
import ./design { Design, group_count }
import ./gaps
import ./survey
import ./track { Tick }

const shuffles = 12

// What some lamps do at each tick: the current they draw, and how many show in each sighting.
type Load { current: List<Int>, showing: List<List<Int>> }

fn Load.new(length: Size, sightings: Size) -> Load {
  Load { current: List.filled(length, 0), showing: List.filled(sightings, List.filled(length, 0)) }
}

// With a `sign` of -1, this takes the other load off again.
fn Load.add(edit self, other: Load, delay: Tick, sign: Int = 1) {
  add_delayed(edit @current, other.current, delay, sign)
  for i, row in other.showing { add_delayed(edit @showing[i], row, delay, sign) }
}

fn add_delayed(edit totals: [Int], amounts: [Int], delay: Tick, times: Int) {
  for tick, amount in amounts {
    if amount != 0 { totals[(tick + delay) % totals.size] += amount * times }
  }
}

// Lower is better, and earlier fields matter more. `harm` is the ticks by which gaps have grown
// past what they may be, `darkness` is the ticks over the limit, and `roughness` favors an even
// draw.
type Score { harm: Int = 0, peak: Int, darkness: Int = 0, roughness: Int }
Score is Ordered

// For each group, its leader, whose delay it takes. A group leads itself, except that all those
// with a pinned lamp follow the first of them. They move like any other, and are put back at the
// end. Keeping them still would lose the move that takes all the other lamps past them together.
fn leaders_of_groups(design: Design) -> List<Size> {
  claim result.size == group_count
  claim if first_pinned(design) is some(first) {
    every i, lamp in design.lamps {
      if lamp.is_pinned { result[design.group_of(i)] == design.group_of(first) }
    }
  }

  var leaders = List<Size>.filled_by(group_count, group => group)
  first = first_pinned(design) else return leaders
  for i, lamp in design.lamps {
    if lamp.is_pinned { leaders[design.group_of(i)] = design.group_of(first) }
  }

  leaders
}

fn first_pinned(design: Design) -> Size? { design.lamps.find_where(lamp => lamp.is_pinned) }

// `groups` has a load for each leader, which takes in those that follow it.
type Search { length: Size, groups: Map<Size, Load>, gap_limit: Int, gaps_before: List<Size> }

fn Search.new(design: Design, leaders: [Size], sightings: [List<Bool>]) -> Search {
  var groups = Map<Size, Load>()
  for i, lamp in design.lamps {
    lit = lamp.track.played().map(is_lit => if is_lit { 1 } else { 0 })
    leader = leaders[design.group_of(i)]
    edit load = groups.get_or_insert(leader, Load(design.length, sightings.size))
    add_delayed(edit load.current, lit, 0, lamp.draw)
    for row, in_sight in sightings {
      if in_sight[i] { add_delayed(edit load.showing[row], lit, 0, 1) }
    }
  }

  gaps_before = sightings.map(in_sight => gaps.longest(survey.seen_ticks(design, in_sight)))
  Search { length: design.length, groups, gap_limit: design.setup.gap_limit, gaps_before }
}

fn Search.score(self, total: Load) -> Score {
  var score = Score { peak: total.current.max() else 0, roughness: total.current.sum(n => n * n) }
  for row, showing in total.showing {
    gap = gaps.longest(showing.map(count => count > 0))
    score.harm += max(0, gap - max(@gap_limit, @gaps_before[row]))
    score.darkness += max(0, gap - @gap_limit)
  }

  score
}

// Moves groups until no single move helps.
fn Search.settle(self, edit delays: [Tick]) -> Score {
  var total = Load(@length, @gaps_before.size)
  for group, load in @groups { total.add(load, delays[group]) }

  var best = @score(total)
  loop {
    before_round = best
    for group, load in @groups {
      total.add(load, delays[group], sign: -1)
      for delay in 0..@length {
        if best.harm == 0 and peak_with(total, load, delay) > best.peak { continue }
        total.add(load, delay)
        score = @score(total)
        total.add(load, delay, sign: -1)
        if score < best { (best, delays[group]) = (score, delay) }
      }

      total.add(load, delays[group])
    }

    if best == before_round { return best }
  }
}

// This rules out most moves, far more cheaply than scoring them would.
fn peak_with(total: Load, extra: Load, delay: Tick) -> Int {
  var current = copy total.current
  add_delayed(edit current, extra.current, delay, 1)
  current.max() else 0
}

fn Search.best_of_all_starts(self) -> List<Tick> {
  var best = List<Tick>.filled(group_count, 0), shuffler = random.new(1)
  var best_score = @settle(edit best)
  for _ in 0..shuffles {
    var delays = List<Tick>.filled(group_count, 0)
    for edit delay in delays { delay = shuffler.below(@length) }
    score = @settle(edit delays)
    if score < best_score { (best, best_score) = (delays, score) }
  }

  best
}

// A delay for each group. The same design always gets the same answer.
pub fn best_delays(design: Design, sightings: [List<Bool>]) -> List<Tick> {
  claim result.size == group_count
  claim every i, lamp in design.lamps {
    if lamp.is_pinned { result[design.group_of(i)] == 0 }
  }

  leaders = leaders_of_groups(design)
  best = Search(design, leaders, sightings).best_of_all_starts()
  delays = leaders.map(leader => best[leader])

  // Delaying every lamp alike changes nothing, so any one delay can be taken off them all.
  common = delay_to_cancel(design, delays)
  delays.map(delay => (delay - common).floor_mod(design.length))
}

// The pinned lamps have to end up where they were. With no pins, as many lamps as possible do.
fn delay_to_cancel(design: Design, delays: [Tick]) -> Tick {
  of_lamps = List.filled_by(design.lamps.size, i => delays[design.group_of(i)])
  if first_pinned(design) is some(first) { return of_lamps[first] }
  of_lamps.max_by(delay => of_lamps.count(other => other == delay)) else 0
}
