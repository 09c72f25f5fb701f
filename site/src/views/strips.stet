// Drawings that run the length of one loop.
import ../rules/current
import ../rules/design { Design }
import ../rules/gaps
import ../rules/track { Run, runs }
import ./words

pub fn percent(part: Int, whole: Int) -> F64 { F64(part) * 100.0 / F64(whole) }

// A block for each flash, on a grid of ticks.
pub view Flashes(lit: [Bool], is_dimmed: Bool = false) {
  <div
    class="strip grid"
    class.dimmed={is_dimmed}
    style.background-size="{percent(1, lit.size)}% 100%, {percent(8, lit.size)}% 100%"
  >
    for run in runs(lit) key run.start {
      <div
        class="flash"
        style.left="{percent(run.start, lit.size)}%"
        style.width="{percent(run.length, lit.size)}%"
      ></div>
    }
  </div>
}

// The light that a viewer sees, with the length of each dark gap between.
pub view Gaps(seen: [Bool], limit: Int) {
  <Flashes lit={seen}/>
  <div class="strip">
    for gap in gaps.all(seen) key gap.start {
      before_end = min(gap.length, seen.size - gap.start)
      after_end = gap.length - before_end
      is_blind = gap.length == seen.size
      label = if is_blind { "No lamp is ever seen from here" } else { "{gap.length}" }

      // A gap that crosses the loop's end is drawn in two pieces, and the longer one has its label.
      pieces = [Run { start: gap.start, length: before_end }, Run { start: 0, length: after_end }]
      labeled = if after_end > before_end { 1 } else { 0 }
      for i, piece in pieces key i {
        if piece.length == 0 { continue }
        <div
          class="gap"
          class.blind={is_blind}
          class.long={not is_blind and gap.length > limit}
          class.runs-off={after_end > 0 and i == 0}
          class.runs-on={i == 1}
          style.left="{percent(piece.start, seen.size)}%"
          style.width="{percent(piece.length, seen.size)}%"
        >
          if i == labeled { <span>{label}</span> }
        </div>
      }
    }
  </div>
}

// A bar for each tick. `top` is the current that would fill the height.
pub view CurrentBars(design: Design, top: Int) {
  live limit = design.setup.current_limit
  live scale = max(max(top, @limit), 1)

  <div
    class="strip bars"
    role="img"
    aria-label="Current over the loop, peaking at {words.amps(current.peak(design))}"
  >
    for tick, drawn in current.over_loop(design) key tick {
      <div class="bar" class.over={drawn > @limit} style.height="{percent(drawn, @scale)}%"></div>
    }
    <div class="limit" style.bottom="{percent(@limit, @scale)}%"></div>
  </div>
}
