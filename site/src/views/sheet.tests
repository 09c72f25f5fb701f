import test_tabs { css }
import ../rules/design { Lamp }
import ../rules/equipment { Equipment, Piece }
import ../rules/samples { equipped, lamp, piece, plow_with, sign, tail_mast }
import ../rules/vehicle { Vehicle }
import ./page_steps { drawn, enter, open_paused, open_with }

with test_tabs

test "the sheet has each lamp's settings" {
  tab = open_paused()
  tab.click("Print settings")
  rows = tab.texts(css("dialog tbody tr"))
  expect rows.size == 7
  expect rows[0]
    == "1 Roof beacon 3.20 A 110 ahead, centered 290 high, on the chassis 360° 0–1, 4–5, 8–9, 12–15 0"
  expect rows[1]
    == "2 Grille left 1.20 A 330 ahead, 65 left 150 high, on the chassis 100° aim 345° 0–3, 6–11 0 link A"
  expect rows[6]
    == "7 Tailgate right 2.00 A 330 back, 95 right 215 high, on the body 90° aim 170° 0–3, 6–11 16 link C"
  expect drawn(tab, "dialog tbody tr:nth-of-type(7)") == "................####..######...."
}

// The lamps add up to 12 A, and each is lit for 10 ticks of the 32.
test "the sheet names the unit, and owns up to what's still wrong" {
  tab = open_paused()
  on_screen = tab.count(css(".finding"))
  tab.click("Setup")
  enter(tab, "Unit, for the printout", "No. 14")
  tab.click("Print settings")
  expect tab.is_visible("Lamp settings: No. 14 (Plow truck)")
  expect tab.texts(css(".facts li")) == [
    "Tick: 25 ms",
    "Loop: 32 ticks (800 ms)",
    "Peak: 8.80 A, over the 8.00 A limit",
    "Average: 3.75 A",
  ]
  printed = tab.texts(css("dialog .findings li"))
  expect printed.size == on_screen
  expect printed.any(
    it => it.starts_with("Body raised, rear,") and it.ends_with("No lamp is ever seen")
  )
}

// The edges of the shadows are worked out in checks.tests.
test "the sheet's findings are of the design's own vehicle, on its own walk, against its own limits" {
  (vehicle, lowered, raised) = each((Vehicle.sweeper, 47, 87), (Vehicle.leaf_truck, 56, 86))
  tab = open_with(tail_mast(vehicle))
  tab.click("Print settings")
  expect tab.is_visible("Lamp settings: No. 9 ({vehicle.label})")
  expect tab.texts(css(".facts li")) == [
    "Tick: 50 ms",
    "Loop: 8 ticks (400 ms)",
    "Peak: 2.50 A, over the 2.49 A limit",
    "Average: 0.94 A",
  ]
  expect tab.is_visible("Truck driver at 10 m, with gaps of up to 3 ticks allowed")
  expect tab.texts(css("dialog .findings li")) == [
    "Body down, front, {360 - lowered}° to {lowered}°: No lamp is ever seen",
    "Body down, all but the front, {lowered + 1}° to {359 - lowered}°: Dark for up to 4 ticks (200 ms)",
    "Body raised, front, {360 - raised}° to {raised}°: No lamp is ever seen",
    "Body raised, all but the front, {raised + 1}° to {359 - raised}°: Dark for up to 4 ticks (200 ms)",
  ]
}

test "a gap or a peak that's right at its limit passes on the sheet too" {
  tab = open_with(tail_mast(:leaf_truck))
  tab.click("Setup")
  enter(tab, "Longest gap (ticks)", "4")
  enter(tab, "Peak current (A)", "2.5")
  tab.click("Print settings")
  expect tab.texts(css(".facts li"))[2] == "Peak: 2.50 A, within the 2.50 A limit"
  expect tab.texts(css("dialog .findings b")) == ["No lamp is ever seen", "No lamp is ever seen"]
}

test "the browser's own Print prints the sheet, which fits the paper's width" {
  tab = open_paused()
  tab.resize(720, 1000)
  tab.set_printing(true)
  expect tab.is_visible("Lamp settings: Plow truck") and not tab.is_visible(css(".bench"))
  expect tab.bounding_box(css("dialog table")).width <= 720.0

  // The three pictures share a row, or the sheet would run on to a second page.
  expect tab.bounding_box(css("dialog .overview")).height < 300.0
}

test "the largest design prints every lamp and piece, and fits too" {
  busy = Lamp { ..lamp("#.".repeat(32)), name: "W".repeat(80) }
  pieces = List.filled(8, piece((-430, -200, 100), (860, 400, 100), name: "W".repeat(80)))
  tab = open_with(equipped(plow_with(List.filled(16, busy)), Equipment { pieces }))
  tab.resize(720, 1000)
  tab.set_printing(true)
  expect tab.count(css("dialog .played")) == 16 and tab.count(css("dialog .pieces tbody tr")) == 8
  expect tab.bounding_box(css("dialog .pieces table")).width <= 720.0
  expect not tab.overflows_horizontally(css("html"))
}

test "the browser's own Print leaves out a suggestion that's open but not applied" {
  tab = open_paused()
  tab.click("Suggest offsets")
  expect tab.is_visible("Lower the peak by 3.20 A")
  tab.set_printing(true)
  expect tab.is_visible("Lamp settings: Plow truck")
    and not tab.is_visible("Lower the peak by 3.20 A")
}

test "Findings and the sheet say which walk a pass covers" {
  rest = "at each whole degree, with the body down or fully raised."
  tab = open_with(plow_with([lamp("#.")]))
  expect tab.texts(css(".pane .scope")) == ["Checked only for a car driver at 20 m, {rest}"]
  tab.click("Setup")
  tab.type("Viewer", "Pedestrian")
  enter(tab, "Distance (m)", "8")
  tab.click("Findings")
  expect tab.texts(css(".pane .scope")) == ["Checked only for a pedestrian at 8 m, {rest}"]
  tab.click("Print settings")
  expect tab.texts(css("dialog .scope")) == ["Checked only for a pedestrian at 8 m, {rest}"]
}

test "the sheet lists each piece, and the parts that are off" {
  pieces: List<Piece> = [sign(), piece((-300, 20, 235), (30, 10, 5), tips: true)]
  tab = open_with(equipped(plow_with([]), Equipment { pieces, off: [:spreader, :plow] }))
  tab.click("Print settings")
  expect tab.texts(css("dialog .pieces tbody tr")) == [
    "Sign 150 ahead, 60 left, 260 high 10 × 120 × 90 chassis",
    "piece 2 300 back, 20 right, 235 high 30 × 10 × 5 body",
  ]
  expect tab.texts(css("dialog .off")) == ["Taken off: Plow, with its frame; Spreader"]
}
