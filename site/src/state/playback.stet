// The clock that plays the loop.
import ../rules/track { Tick }
import ./editor

// Flashing lights don't start by themselves for someone who has asked for less motion.
pub var is_playing = not Window.matches_media("(prefers-reduced-motion: reduce)")
pub var is_slow = false

// This may be past the end of a loop that has just been shortened.
var position = 0
pub live tick: Tick = @position % editor.design.length

pub fn toggle() { @is_playing = not @is_playing }

pub fn toggle_slow() { @is_slow = not @is_slow }

pub fn pause_at(tick: Int) {
  @is_playing = false
  @position = tick.floor_mod(editor.design.length)
}

// A hidden tab gets no frames, so a long wait for one counts as this many milliseconds.
pub const longest_frame = 250.0

task play {
  run while @is_playing

  var last_frame = await Window.next_frame(), ticks_due = 0.0
  loop {
    now = await Window.next_frame()
    speed = if @is_slow { 0.25 } else { 1.0 }
    ticks_due += min(now - last_frame, longest_frame) * speed / F64(editor.design.setup.tick_ms)
    last_frame = now
    @position = @tick + ticks_due.floor().to_int_clamped()
    ticks_due -= ticks_due.floor()
  }
}
