// One lamp's looping track: a pattern of flashes, and the offset that delays it.
import json { Json }

pub const min_ticks = 2

// The longest loop whose ticks are still wide enough to click on.
pub const max_ticks = 64

pub type LoopLength = Int where min_ticks <= it <= max_ticks
pub type Tick = Int where 0 <= it < max_ticks

// The pattern's first step plays at the tick `offset`, and its last steps wrap round to the start.
pub data Track { pattern: List<Bool>, offset: Tick = 0 }
  where min_ticks <= pattern.size <= max_ticks and offset < pattern.size

pub Track is Json

pub fn Track.length(self) -> LoopLength { @pattern.size }

fn Track.step_at(self, tick: Tick) -> Tick { (tick - @offset).floor_mod(@length()) }

pub fn Track.is_lit(self, tick: Tick) -> Bool {
  // So a flasher that's given the sheet's steps and offset plays what was checked.
  claim every step, is_on in @pattern {
    if (step + @offset) % @length() == tick { result == is_on }
  }

  @pattern[@step_at(tick)]
}

// Whether the lamp is lit at each tick of the loop.
pub fn Track.played(self) -> List<Bool> {
  claim result.size == @length() and every tick, is_on in result { is_on == @is_lit(tick) }

  List.filled_by(@length(), tick => @is_lit(tick))
}

pub fn Track.delayed(self, delay: Tick) -> Track {
  claim result.pattern == @pattern
  claim result.offset == (@offset + delay) % @length()
  claim every tick in 0..@length() { result.is_lit((tick + delay) % @length()) == @is_lit(tick) }

  Track { pattern: @pattern, offset: (@offset + delay) % @length() }
}

// Lights or darkens the ticks from `first` to `last`, as they're played.
pub fn Track.painted(self, first: Tick, last: Tick, is_lit: Bool) -> Track {
  claim result.length() == @length() and result.offset == @offset
  claim every tick in 0..@length() {
    result.is_lit(tick) == if first <= tick <= last { is_lit } else { @is_lit(tick) }
  }

  playing(@length(), @offset, tick => if first <= tick <= last { is_lit } else { @is_lit(tick) })
}

// The ticks that remain play as they did, and any new ones are dark.
pub fn Track.resized(self, length: LoopLength) -> Track {
  claim result.length() == length
  claim every tick in 0..length { result.is_lit(tick) == (tick < @length() and @is_lit(tick)) }

  playing(length, @offset % length, tick => tick < @length() and @is_lit(tick))
}

// Works back from what should be played to the pattern that plays it at this offset.
fn playing(length: LoopLength, offset: Tick, is_lit: fn(Tick) -> Bool) -> Track {
  Track { pattern: List.filled_by(length, step => is_lit((step + offset) % length)), offset }
}

// Each mark of a shape is a sixteenth of the loop.
pub table Preset | label: Str | shape: Str {
  single         | "Single"   | "####............"
  double         | "Double"   | "##.###.........."
  triple         | "Triple"   | "#.#.###........."
  quad           | "Quad"     | "#.#.#.##........"
  half           | "Half on"  | "########........"
  steady         | "Steady"   | "################"
  off            | "Off"      | "................"
}

pub fn Preset.track(self, length: LoopLength, offset: Tick = 0) -> Track {
  pattern = List.filled_by(length, step => @shape[step * @shape.size / length] == '#')
  Track { pattern, offset }
}

// In too short a loop, a preset's flashes would run together.
pub fn Preset.fits(self, length: LoopLength) -> Bool {
  runs(@track(length).pattern).size == runs(@track(max_ticks).pattern).size
}

pub fn Track.preset(self) -> Preset? {
  Preset.all.first_where(
    preset => preset.fits(@length()) and preset.track(@length()).pattern == @pattern
  )
}

// A stretch of ticks in a row.
pub data Run { start: Int, length: Int }

// The stretches that are true, read from left to right with no wrapping.
pub fn runs(marks: [Bool]) -> List<Run> {
  var found = List<Run>(), start = 0
  for stretch in marks.chunks_by(mark => mark) {
    if stretch[0] { found.push(Run { start, length: stretch.size }) }
    start += stretch.size
  }

  found
}
