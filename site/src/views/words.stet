// How figures are put into words, so that the page and the printout say them alike.
import ../rules/design { Design }
import ../rules/sight { Sight }

pub fn amps(centiamps: Int) -> Text { "{centiamps / 100}.{(centiamps % 100).zero_pad(2)} A" }

pub fn ticks(count: Int) -> Text { count.with_noun("tick", "ticks") }

pub fn ticks_and_time(count: Int, design: Design) -> Text {
  "{ticks(count)} ({(count * design.setup.tick_ms).with_commas()} ms)"
}

pub fn for_sight(sight: Sight) -> Text {
  match sight {
    :clear => "in sight"
    :turned_away => "faces away"
    :hidden(part) => "behind {part}"
  }
}
