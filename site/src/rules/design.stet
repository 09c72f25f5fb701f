// All that the mechanic decides for one vehicle.
import json { Json }
import ./equipment { Equipment }
import ./fitting { Fitting }
import ./sight { Walk }
import ./track { LoopLength, Tick, Track }
import ./vehicle { Truck, Vehicle }

// One for each output of a large flasher.
pub const max_lamps = 16

// Current is counted in hundredths of an amp, so that sums are exact.
pub const max_centiamps = 9999
pub type Centiamps = Int where 0 <= it <= max_centiamps

// How long one tick lasts.
pub const shortest_tick = 20
pub const longest_tick = 250
pub type Milliseconds = Int where shortest_tick <= it <= longest_tick

pub type GapLimit = Int where 0 <= it <= track.max_ticks

// Lamps that share a link keep their timing relative to each other.
pub table Link | label: Str {
  a            | "A"
  b            | "B"
  c            | "C"
  d            | "D"
  e            | "E"
  f            | "F"
}

pub Link is Json

// A pin keeps suggestions from changing the lamp's offset. It doesn't bind the mechanic.
pub data Lamp {
  name: Text,
  fitting: Fitting,
  draw: Centiamps,
  track: Track,
  link: Link? = none,
  is_pinned: Bool = false,
}

pub Lamp is Json

pub fn Lamp.is_linked_to(self, other: Lamp) -> Bool { @link is not none and @link == other.link }

pub data Setup {
  unit: Text = "",
  tick_ms: Milliseconds = 25,
  gap_limit: GapLimit = 12,
  current_limit: Centiamps = 800,
  walk: Walk = Walk {},
}

pub Setup is Json

// Every lamp's track is one loop long, and only the vehicle's own parts are off.
pub data Design {
  vehicle: Vehicle,
  length: LoopLength,
  lamps: List<Lamp>,
  setup: Setup = Setup {},
  equipment: Equipment = Equipment {},
}
  where lamps.size <= max_lamps
    and lamps.all(lamp => lamp.track.length() == length)
    and equipment.off.all(part => part.vehicle == vehicle)

pub Design is Json

pub fn Design.truck(self) -> Truck { Truck { vehicle: @vehicle, equipment: @equipment } }

pub fn Design.with_lamp(self, index: Size, lamp: Lamp) -> Design {
  claim only_lamps_differ(self, result) and result.lamps.size == @lamps.size
  claim every i, kept in @lamps {
    result.lamps[i] == if i == index { lamp } else { kept }
  }

  var lamps = copy @lamps
  lamps[index] = lamp
  Design { ..self, lamps }
}

pub fn Design.without_lamp(self, index: Size) -> Design {
  claim only_lamps_differ(self, result) and result.lamps == @lamps[..index] + @lamps[index + 1..]

  var lamps = copy @lamps
  _ = lamps.remove(index)
  Design { ..self, lamps }
}

pub fn Design.with_equipment(self, equipment: Equipment) -> Design {
  claim result.equipment == equipment and Design { ..result, equipment: @equipment } == self

  Design { ..self, equipment }
}

pub fn Design.resized(self, length: LoopLength) -> Design {
  claim (result.truck(), result.length, result.setup) == (@truck(), length, @setup)
  claim result.lamps.size == @lamps.size and every i, lamp in @lamps {
    Lamp { ..result.lamps[i], track: lamp.track } == lamp and every tick in 0..length {
      result.lamps[i].track.is_lit(tick) == (tick < @length and lamp.track.is_lit(tick))
    }
  }

  lamps = @lamps.map(lamp => Lamp { ..lamp, track: lamp.track.resized(length) })
  Design { ..self, length, lamps }
}

pub fn Lamp.delayed(self, delay: Tick) -> Lamp { Lamp { ..self, track: @track.delayed(delay) } }

// Lamps move in groups. There's one for each link, and one for each lamp that has none.
pub const group_count = max_lamps + Link.all.size

pub fn Design.group_of(self, index: Size) -> Size {
  require index < @lamps.size
  claim result < group_count

  if @lamps[index].link is some(link) { max_lamps + Int(link) } else { index }
}

// Delays each group by its own number of ticks.
pub fn Design.delayed(self, delays: [Tick]) -> Design {
  require delays.size == group_count
  claim only_offsets_differ(self, result)
  claim keeps_links(self, result)
  claim every i, lamp in @lamps {
    result.lamps[i].track.offset == (lamp.track.offset + delays[@group_of(i)]) % @length
  }

  lamps = List.filled_by(@lamps.size, i => @lamps[i].delayed(delays[@group_of(i)]))
  Design { ..self, lamps }
}

// Slides a lamp along the loop, either way, with any lamps that are linked to it.
pub fn Design.slid(self, index: Size, ticks: Int) -> Design {
  claim only_offsets_differ(self, result)
  claim every i, lamp in @lamps {
    moves = i == index or (lamp.link is some(link) and @lamps[index].link == link)
    result.lamps[i].track.offset
      == (lamp.track.offset + if moves { ticks } else { 0 }).floor_mod(@length)
  }

  var delays = List<Tick>.filled(group_count, 0)
  delays[@group_of(index)] = ticks.floor_mod(@length)
  @delayed(delays)
}

pub spec fn only_lamps_differ(before: Design, after: Design) -> Bool {
  (after.truck(), after.length, after.setup) == (before.truck(), before.length, before.setup)
}

pub spec fn only_offsets_differ(before: Design, after: Design) -> Bool {
  only_lamps_differ(before, after)
    and after.lamps.size == before.lamps.size
    and every i, lamp in before.lamps {
      Lamp { ..after.lamps[i], track: lamp.track } == lamp
        and after.lamps[i].track.pattern == lamp.track.pattern
    }
}

// How many ticks one lamp's pattern starts after another's.
spec fn lag(design: Design, lamp: Lamp, other: Lamp) -> Int {
  (lamp.track.offset - other.track.offset).floor_mod(design.length)
}

// So a linked pair that flashed together still does, and one that alternated still does.
pub spec fn keeps_links(before: Design, after: Design) -> Bool {
  after.lamps.size == before.lamps.size and every i, lamp in before.lamps {
    every j, other in before.lamps {
      if lamp.link is some(link) and other.link == link {
        lag(after, after.lamps[i], after.lamps[j]) == lag(before, lamp, other)
      }
    }
  }
}
