import test_tabs { css }
import ../rules/design { Design, Setup }
import ../rules/fitting { Fitting }
import ../rules/samples { lamp, plow_with, tail_mast }
import ../rules/vehicle { Vehicle }
import ./page_steps { open_paused, open_with, styled, summary }

with test_tabs

test "the stock plow truck has long gaps, a blind spot and too high a peak" {
  tab = open_paused()
  expect summary(tab) == ["16 ticks", "Blind", "8.80 A"]
  expect tab.texts(css("#summary-peak.over small")) == ["Over 8.00 A"]
}

test "picking a finding puts the viewer there, with the body in that pose" {
  tab = open_paused()
  tab.click(css(".finding.blind"))
  expect tab.texts(css("#bearing")) == ["180°, rear"]
  expect tab.texts(css("#gap-here")) == ["Blind spot: no lamp is ever seen"]
}

// The lamp is on a mast over the middle, 3.1 m above the eye. From 20 m that's 8.8° down, so the
// cone reaches acos(cos 45° / cos 8.8°) = 44.3° to each side of its aim.
test "the findings give each arc and its gap, which crosses the loop's end" {
  mast = Fitting { x: 0, y: 0, z: 420, aim: 90, beam: 90 }
  design = plow_with([lamp("..##.#..", draw: 800, fitting: mast)])
  tab = open_with(Design { ..design, setup: Setup { gap_limit: 3, tick_ms: 50 } })
  expect tab.texts(css("#findings-lowered .finding")) == [
    "all but the right side, 135° to 45° No lamp is ever seen",
    "right side, 46° to 134° Dark for up to 4 ticks (200 ms)",
  ]
  expect tab.texts(css("#summary-peak.fine small")) == ["Within 8.00 A"]

  tab.click(css("#findings-lowered .long"))
  expect tab.texts(css("#seen .gap span")) == ["1", "4"]
  expect styled(tab, "#seen .long.runs-off", "left") == 75.0
  expect styled(tab, "#seen .long.runs-on", "width") == 25.0
}

test "a pose with nothing wrong says so" {
  tab = open_with(plow_with([lamp("#.")]))
  expect tab.texts(css("#findings-lowered p")) == ["Within the limit from every side."]
  expect tab.texts(css("#summary-lowered.fine dd")) == ["1 tick"]
}

test "a vehicle with no lamps is blind from every side" {
  tab = open_with(plow_with([]))
  expect tab.texts(css(".finding b")) == ["every side", "every side"]
  expect summary(tab) == ["Blind", "Blind", "0.00 A"]
  expect tab.is_visible("There are no lamps yet. Double-click the outline to place one.")
}

// Level with the lamp, the leaf box is 130 cm ahead and reaches 110 to each side, so its shadow
// spreads by atan(110 / 130) = 40.2°. That meets the walk at 40.2° + asin(0.43 sin 40.2°) = 56.4°.
// The hopper is 170 ahead and reaches 115. When they're raised, both are 55 ahead.
test "each vehicle's findings are of its own shadow, on its own walk, against its own limits" {
  (vehicle, lowered, raised) = each((Vehicle.sweeper, 47, 87), (Vehicle.leaf_truck, 56, 86))
  tab = open_with(tail_mast(vehicle))
  for (pose, edge) in [("lowered", lowered), ("raised", raised)] {
    expect tab.texts(css("#findings-{pose} .finding")) == [
      "front, {360 - edge}° to {edge}° No lamp is ever seen",
      "all but the front, {edge + 1}° to {359 - edge}° Dark for up to 4 ticks (200 ms)",
    ]
  }

  expect tab.texts(css("#summary-peak.over small")) == ["Over 2.49 A"]
  expect tab.has_text(css(".intro"), "for over 3 ticks (150 ms).")
}

test "the preview and the tracks agree with the findings on each side of the shadow's edge" {
  tab = open_with(tail_mast(:leaf_truck))
  for (pose, edge) in [("Body down", 56), ("Body raised", 86)] {
    tab.click(pose)
    tab.type("Viewer's bearing", "{edge}")
    expect tab.texts(css(".sight")) == ["behind leaf box"] and tab.count(css("#street .lamp")) == 0
    expect tab.count(css("#gap-here.blind")) == 1
    tab.type("Viewer's bearing", "{edge + 1}")
    expect tab.texts(css(".sight")) == ["in sight"] and tab.count(css("#street .lamp")) == 1
    expect tab.texts(css("#gap-here.long")) == ["Dark for up to 4 ticks (200 ms)"]
  }
}

// From the mast, a beam of 180° reaches just 90° to each side of its aim.
test "a single blind degree is a finding" {
  lamps = [89, 271].map(aim => lamp("##", fitting: Fitting { x: 0, y: 0, z: 420, aim, beam: 180 }))
  tab = open_with(plow_with(lamps))
  expect tab.texts(css("#findings-lowered .finding")) == ["rear, at 180° No lamp is ever seen"]
  expect tab.texts(css("#summary-lowered.blind dd")) == ["Blind"]
}

test "an arc that takes in both sides is named for what it leaves out" {
  tab = open_paused()
  tab.click("Lamp 1: Roof beacon")
  tab.click("Tips with the body")
  tab.click("Findings")
  expect tab.texts(css("#findings-raised .finding"))
    == ["all but the front, 58° to 331° Dark for up to 16 ticks (400 ms)"]
  tab.click("Print settings")
  expect tab.texts(css("dialog .findings li")).filter(it => it.starts_with("Body raised"))
    == ["Body raised, all but the front, 58° to 331°: Dark for up to 16 ticks (400 ms)"]
}
