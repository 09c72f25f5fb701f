// How figures are put into words, so that the page and the printout say them alike.
import ../rules/design { Design, Lamp }
import ../rules/equipment { Equipment, Piece, is_numbered }
import ../rules/findings { Finding }
import ../rules/fitting { Fitting }
import ../rules/mounting { Problem, longest_bracket }
import ../rules/parts { Part }
import ../rules/sight { Sight, Walk }
import ../rules/survey { Spot }
import ../rules/track { runs }

pub fn amps(centiamps: Int) -> Text { "{centiamps / 100}.{(centiamps % 100).zero_pad(2)} A" }

pub fn ticks(count: Int) -> Text { count.with_noun("tick", "ticks") }

pub fn ticks_and_time(count: Int, design: Design) -> Text {
  "{ticks(count)} ({(count * design.setup.tick_ms).with_commas()} ms)"
}

pub fn for_gap(spot: Spot) -> Text {
  if spot.seen.has(true) { ticks(spot.gap) } else { "Blind" }
}

pub fn for_sight(sight: Sight) -> Text {
  match sight {
    :clear => "in sight"
    :turned_away => "faces away"
    :under_road => "under the road"
    :hidden(part) => "behind {part}"
  }
}

// An arc is named for its middle, or if it's over half the walk, for the middle of what's left out.
pub fn for_arc(finding: Finding) -> Text {
  count = (finding.last - finding.first).floor_mod(360) + 1
  ends = "{finding.first}° to {finding.last}°"
  match count {
    1 => "{findings.side_name(finding.first)}, at {finding.first}°"
    2..=180 => "{side_of_middle(finding.first, count)}, {ends}"
    360 => "every side"
    else => "all but the {side_of_middle(finding.last + 1, 360 - count)}, {ends}"
  }
}

fn side_of_middle(first: Int, count: Int) -> Text {
  findings.side_name((first + (count - 1) / 2) % 360)
}

pub fn for_darkness(finding: Finding, design: Design) -> Text {
  if finding.verdict == :blind { return "No lamp is ever seen" }
  "Dark for up to {ticks_and_time(finding.gap, design)}"
}

// What a pass covers.
pub fn for_walk(walk: Walk) -> Text {
  "Checked only for a {walk.viewer.label.lower_ascii()} at {walk.distance} m, at each whole degree, "
    + "with the body down or fully raised."
}

// Findings and the sheet have to say which lamp it is.
pub fn for_problem(problem: Problem, index: Size, lamp: Lamp) -> Text {
  subject = if lamp.name.is_blank() { "Lamp {index + 1}" } else { "Lamp {index + 1}, {lamp.name}," }
  match problem {
    :unsupported => "{subject} has nothing to be bolted to. "
      + "It's more than {longest_bracket} cm from every part that {for_motion(lamp.fitting.rides_body)}."
    :under_road(pose) => "{subject} is under the road with the {pose.label.lower_ascii()}."
    :inside(part, pose) => "{subject} is inside {the(part)} with the {pose.label.lower_ascii()}."
  }
}

// The Lamp tab shows only one lamp, so it can mostly say "this lamp".
pub fn for_problem_in_form(problem: Problem, index: Size, lamp: Lamp) -> Text {
  match problem {
    :unsupported => for_problem(problem, index, lamp)
    :under_road(pose) => "{pose.label}, this lamp is under the road."
    :inside(part, pose) => "{pose.label}, this lamp is inside {the(part)}."
  }
}

// This is asked of a lamp that doesn't move as its nearest part does.
pub fn for_nearest_part(part: Part) -> Text {
  "The nearest part is {the(part.name)}, which {for_motion(part.tips)}. Should this lamp?"
}

// Each has its number, since names may be blank or alike.
pub fn for_pins(design: Design) -> Text {
  var named = List<Text>()
  for i, lamp in design.lamps {
    if not lamp.is_pinned { continue }
    named.push(if lamp.name.is_blank() { "lamp {i + 1}" } else { "{lamp.name} (lamp {i + 1})" })
  }

  named.join(", ")
}

pub fn for_loose_piece(equipment: Equipment, index: Size) -> Text {
  "{equipment.name_of(index)} has nothing to be bolted to. "
    + "It touches no part or held piece that {for_motion(equipment.pieces[index].tips)}."
}

fn for_motion(tips: Bool) -> Text {
  if tips { "tips" } else { "stays put" }
}

// A part's name as it goes in a sentence, such as "the cab" or "piece 2".
fn the(part: Str) -> Text {
  if is_numbered(part) { part } else { "the {part}" }
}

expect ["cab", "piece 2", "piece of tin"].map(the) == ["the cab", "piece 2", "the piece of tin"]

pub fn title(design: Design) -> Text {
  if design.setup.unit.is_blank() {
    design.vehicle.label
  } else {
    "{design.setup.unit} ({design.vehicle.label})"
  }
}

pub fn along(x: Int) -> Text {
  if x < 0 { "{-x} back" } else { "{x} ahead" }
}

pub fn across(y: Int) -> Text {
  if y == 0 { "centered" } else if y < 0 { "{-y} left" } else { "{y} right" }
}

pub fn for_place(fitting: Fitting) -> Text { "{along(fitting.x)}, {across(fitting.y)}" }

pub fn for_size(piece: Piece) -> Text { "{piece.length} × {piece.width} × {piece.height}" }

pub fn for_pattern(pattern: [Bool]) -> Text {
  flashes = runs(pattern).map(run => {
    if run.length == 1 { "{run.start}" } else { "{run.start}–{run.start + run.length - 1}" }
  })

  if flashes.is_empty() { "never" } else { flashes.join(", ") }
}

expect for_pattern([true, false, true, true]) == "0, 2–3"
expect for_pattern([false, false]) == "never"
