import test_tabs { BrowserTab, css, role }
import ../rules/vehicle { Vehicle }
import ./pages { open_equipment, warnings }

with test_tabs

test "each vehicle offers its own parts, which start on" {
  (vehicle, parts) = each(
    (Vehicle.plow, "Plow, with its frame; Wing plow; Spreader"),
    (Vehicle.sweeper, "Exhaust stack; Hose"),
    (Vehicle.leaf_truck, "Leaf box"),
  )
  tab = open_equipment()
  tab.click(vehicle.label)
  expect tab.texts(css(".pane label")).join("; ") == parts
  expect parts.split_text("; ").list().all(part => tab.is_checked(part))
}

// The parts that the pictures from above, from the side and on the sheet draw, and the street's.
fn shapes_drawn(tab: BrowserTab) -> (List<Int>, Int) {
  tab.click("Lamp 1: Roof beacon")
  tab.click("Print settings")
  pictures = ["#plan rect", "#side-view polygon", ".top rect", ".left polygon", ".right polygon"]
  counts = pictures.map(it => Int(tab.count(css("{it}.part"))))
  tab.click("Close")
  (counts, tab.count(css("#street > path")))
}

test "the leaf box comes off, and goes back on" {
  set_time_limit(120s)
  tab = open_equipment()
  tab.click("Leaf truck")
  (flat, in_street) = shapes_drawn(tab)
  tab.click("Findings")
  before = tab.texts(css(".finding"))
  expect flat == [11, 11, 11, 11, 11] and tab.count(css("#findings-lowered .blind")) == 2

  tab.click("Equipment")
  tab.click("Leaf box")
  loose = "has nothing to be bolted to. It's more than 60 cm from every part that tips."
  expect warnings(tab) == ["Lamp 4, Leaf box left, {loose}", "Lamp 5, Leaf box right, {loose}"]
  expect tab.attribute(css("#plan [data-lamp='5']"), "transform") == "translate(95.0 300.0)"
  tab.click("Findings")
  expect tab.texts(css("#findings-lowered .finding"))
    == ["every side Dark for up to 16 ticks (400 ms)"]
  expect tab.texts(css("#summary-lowered dd")) == ["16 ticks"]
  expect tab.count(css("#plan .band.blind")) == 0
  expect shapes_drawn(tab).0 == [10, 10, 10, 10, 10] and shapes_drawn(tab).1 < in_street
  tab.click("Print settings")
  expect tab.texts(css("dialog .off")) == ["Taken off: Leaf box"]
  tab.click("Close")

  tab.click("Equipment")
  tab.click("Leaf box")
  expect shapes_drawn(tab) == (flat, in_street) and warnings(tab) == []
  tab.click(role(:tab, "Findings"))
  expect tab.texts(css(".finding")) == before
  tab.click("Print settings")
  expect tab.count(css("dialog .off")) == 0
}

test "each part that's taken off is one Undo" {
  tab = open_equipment()
  tab.click("Spreader")
  tab.click("Wing plow")
  tab.click("Undo")
  expect tab.is_checked("Wing plow") and not tab.is_checked("Spreader")
  tab.click("Undo")
  expect tab.is_checked("Spreader") and tab.is_disabled("Undo")
}
