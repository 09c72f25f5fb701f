import test_tabs { BrowserTab, css, role }
import ../rules/design { Lamp }
import ../rules/samples { lamp, plow_with }
import ../rules/vehicle { Vehicle }
import ./page_steps {
  enter, flip_pins, offset_cells, on_sheet, open_paused, open_with, pins, set_loop, track_of,
}

with test_tabs

fn findings_shown(tab: BrowserTab) -> List<Text> {
  tab.click(role(:tab, "Findings"))
  tab.texts(css(".summary dd, .pane .alert, .finding"))
}

test "no stock design has a pin" {
  tab = open_paused()
  tab.click(each(Vehicle.all).label)
  expect pins(tab) == []
}

test "a pin shows on its track and its row of the sheet, changes no finding, and is one Undo" {
  tab = open_paused()
  in_stock = findings_shown(tab)
  flip_pins(tab, [1])
  expect tab.is_checked("Pin offset") and pins(tab) == [1]
  expect tab.attribute("Lamp 1: Roof beacon", "aria-description") == "Offset pinned"
  expect tab.attribute("Lamp 2: Grille left", "aria-description") is none
  expect findings_shown(tab) == in_stock and in_stock.size == 8
  expect on_sheet(tab, offset_cells)
    == ["0 pinned", "0 link A", "16 link A", "0 link B", "0 link B", "0 link C", "16 link C"]

  tab.click("Undo")
  expect pins(tab) == [] and tab.is_disabled("Undo")
  tab.click("Redo")
  expect pins(tab) == [1]

  tab.click("Add lamp")
  expect tab.is_visible("Lamp 8: New lamp") and not tab.is_checked("Pin offset")
  expect pins(tab) == [1]
}

test "one lamp of a link is pinned alone, and unpinning is one Undo too" {
  tab = open_paused()
  flip_pins(tab, [3])
  expect pins(tab) == [3] and on_sheet(tab, offset_cells)[1..3] == ["0 link A", "16 pinned link A"]
  flip_pins(tab, [3])
  expect pins(tab) == []
  tab.click("Undo")
  expect pins(tab) == [3] and tab.is_checked("Pin offset")
}

test "a pinned lamp's twin is unpinned, and a pin stays with its lamp when another is removed" {
  tab = open_paused()
  flip_pins(tab, [4])
  tab.click("Mirror")
  expect tab.is_visible("Lamp 8: Door right") and pins(tab) == [4]
  tab.click("Lamp 1: Roof beacon")
  tab.click("Remove")
  expect pins(tab) == [3]
}

test "a pinned lamp can still be typed, slid with its link, painted and put on a shorter loop" {
  tab = open_paused()
  flip_pins(tab, [3])
  enter(tab, "Offset (ticks)", "18")
  tab.click("Slide lamp 3 later")
  tab.click("Slide lamp 2 later")
  expect tab.value("Offset (ticks)") == "20"
  tab.type("Pattern", "Single")
  tab.press_in("Track 3", "enter")
  expect track_of(tab, 3) == "#...................########...."

  set_loop(tab, 16)
  expect pins(tab) == [3] and on_sheet(tab, offset_cells)[2] == "4 pinned link A"
}

test "changing the loop can change the steps and the offset that are printed for a pinned lamp" {
  timing = "tbody td:nth-child(5), {offset_cells}"
  tab = open_paused()
  flip_pins(tab, [1])
  enter(tab, "Offset (ticks)", "20")
  set_loop(tab, 40)
  expect on_sheet(tab, timing)[..2] == ["0–1, 4–5, 8–9, 20–23", "20 pinned"]

  tab.click("Undo")
  set_loop(tab, 16)
  printed = on_sheet(tab, timing)
  expect printed[..2] == ["12–15", "4 pinned"] and printed[4..6] == ["never", "0 link A"]
}

// Otherwise "12–15", in the beacon's steps, would be broken across two lines.
test "a pin takes no room from the sheet's other columns" {
  tab = open_paused()
  flip_pins(tab, [7])
  tab.resize(720, 1000)
  tab.set_printing(true)
  steps = css("dialog tbody tr:nth-of-type(1) td:nth-child(5) div")
  expect tab.texts(steps) == ["0–1, 4–5, 8–9, 12–15"] and tab.bounding_box(steps).height < 25.0
}

test "sixteen pinned lamps with long names fit a phone, and the paper" {
  busy = Lamp { ..lamp("#.".repeat(32), link: :a), name: "W".repeat(80), is_pinned: true }
  tab = open_with(plow_with(List.filled(16, busy)))
  tab.resize(360, 800)
  expect not tab.overflows_horizontally(css("html"))
  expect tab.bounding_box(css("[data-lamp='16'] .pin")).width > 10.0
  tab.click("Suggest offsets")
  expect tab.has_text(css("dialog .pins"), "(lamp 16). Unpinning one may help.")
  expect not tab.overflows_horizontally(css("dialog"))
  tab.resize(720, 1000)
  tab.set_printing(true)
  expect tab.count(css("dialog td small", text: "pinned")) == 16
  expect not tab.overflows_horizontally(css("html"))
}
