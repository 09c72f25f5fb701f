import json
import test_tabs { BrowserTab, css }
import ../rules/design { Design }
import ../rules/samples { tail_mast }
import ../rules/stock
import ../rules/vehicle { Vehicle }
import ./pages { open_as_file, open_paused, open_with, track_of }

with test_tabs

fn saved_file(tab: BrowserTab) -> Design? {
  tab.click("Save file")
  json.try_decode<Design>((try tab.downloads().last()).body.utf8_lossy())
}

test "a saved file opens on its own vehicle, and leaves the others alone" {
  tab = open_paused()
  tab.click("Leaf truck")
  tab.click("Slide lamp 2 later")
  tab.click("Save file")
  saved = tab.downloads()[0]
  expect saved.name == "Leaf truck lamps.json"

  tab.click("Start over")
  tab.click("With no lamps")
  tab.click("Plow truck")
  open_as_file(tab, saved.body)
  expect tab.count(css("#plan .marker")) == 5
  expect track_of(tab, 2) == ".####..######..................."

  tab.click("Undo")
  expect tab.count(css("#plan .marker")) == 0
  tab.click("Plow truck")
  expect tab.count(css("#plan .marker")) == 7
}

test "every setting survives being opened, reloaded and saved again" {
  vehicle = each(Vehicle.all)
  design = Design { ..stock.for_vehicle(vehicle), setup: tail_mast(vehicle).setup }
  tab = open_paused()
  open_as_file(tab, json.encode(design))
  tab.reload()
  expect saved_file(tab) == design
}

test "starting over stays on the vehicle, and removing its lamps keeps its setup" {
  design = tail_mast(:sweeper)
  tab = open_with(design)
  tab.click("Start over")
  tab.click("With no lamps")
  expect saved_file(tab) == Design { ..design, lamps: [] }
  tab.click("Start over")
  tab.click("With the stock design")
  expect saved_file(tab) == stock.for_vehicle(:sweeper)
}

test "a file that isn't a design changes nothing" {
  tab = open_paused()
  open_as_file(tab, each("", "hello", `{"vehicle":"plow","length":0,"lamps":[]}`))
  expect tab.is_visible("That isn't a design saved by this page, so nothing was changed.")
  expect tab.is_disabled("Undo")
}

test "a damaged save is reported, and the stock lamps stand in" {
  tab = open_paused()
  tab.store(:local, "plow", "[1, 2")
  expect tab.has_text(css(".alert"), "couldn't be read")
  expect tab.count(css("#plan .marker")) == 7
}

test "with no room to store anything, editing goes on" {
  tab = open_paused()
  tab.set_storage_full(true)
  tab.click("Leaf truck")
  tab.click("Add lamp")
  tab.click("Add lamp")
  expect tab.count(css("#plan .marker")) == 7 and tab.is_visible("Lamp 5: Leaf box right")
}

fn lamps_shown(tab: BrowserTab, vehicle: Vehicle) -> Int {
  tab.click(vehicle.label)
  tab.count(css("#plan .marker"))
}

test "each vehicle is saved on its own, and no tab can undo another's work on it" {
  set_time_limit(120s)
  changed = each(Vehicle.all)
  (first, second) = (open_paused(), open_paused())
  for vehicle in Vehicle.all {
    first.click(vehicle.label)
    first.click("Add lamp")
  }

  second.click(changed.label)
  second.click("Add lamp")
  second.reload()
  for (vehicle, in_stock) in [(Vehicle.plow, 7), (Vehicle.sweeper, 7), (Vehicle.leaf_truck, 5)] {
    expected = in_stock + if vehicle == changed { 2 } else { 1 }
    expect lamps_shown(first, vehicle) == expected and lamps_shown(second, vehicle) == expected
    expect first.is_disabled("Undo") == (vehicle == changed)
  }
}
