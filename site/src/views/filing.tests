import json
import test_tabs { BrowserTab, css }
import ../rules/design { Design }
import ../rules/samples { cab_shield, piece, tail_mast, with_pieces }
import ../rules/stock
import ../rules/vehicle { Vehicle }
import ./page_steps {
  add_piece, flip_pins, on_sheet, open_as_file, open_paused, open_with, pins, track_of,
}

with test_tabs

fn saved_file(tab: BrowserTab) -> Design? {
  tab.click("Save file")
  json.try_decode<Design>((try tab.downloads().last()).body.utf8_lossy())
}

test "a saved file opens on its own vehicle, and leaves the others alone" {
  tab = open_paused()
  tab.click("Leaf truck")
  tab.click("Slide lamp 2 later")
  tab.click("Save file")
  saved = tab.downloads()[0]
  expect saved.name == "Leaf truck lamps.json"

  tab.click("Start over")
  tab.click("With no lamps")
  tab.click("Plow truck")
  open_as_file(tab, saved.body)
  expect tab.count(css("#plan .marker")) == 5
  expect track_of(tab, 2) == ".####..######..................."

  tab.click("Undo")
  expect tab.count(css("#plan .marker")) == 0
  tab.click("Plow truck")
  expect tab.count(css("#plan .marker")) == 7
}

test "every setting survives being opened, reloaded and saved again" {
  vehicle = each(Vehicle.all)
  design = Design { ..stock.for_vehicle(vehicle), setup: tail_mast(vehicle).setup }
  tab = open_paused()
  open_as_file(tab, json.encode(design))
  tab.reload()
  expect saved_file(tab) == design
}

test "starting over stays on the vehicle, and removing its lamps keeps its setup" {
  design = tail_mast(:sweeper)
  tab = open_with(design)
  tab.click("Start over")
  tab.click("With no lamps")
  expect saved_file(tab) == Design { ..design, lamps: [] }
  tab.click("Start over")
  tab.click("With the stock design")
  expect saved_file(tab) == stock.for_vehicle(:sweeper)
}

test "a file that isn't a design changes nothing" {
  tab = open_paused()
  open_as_file(tab, each("", "hello", `{"vehicle":"plow","length":0,"lamps":[]}`))
  expect tab.is_visible("That isn't a design saved by this page, so nothing was changed.")
  expect tab.is_disabled("Undo")
}

test "a damaged save is reported, and the stock lamps stand in" {
  tab = open_paused()
  tab.store(:local, "plow", "[1, 2")
  expect tab.has_text(css(".alert"), "couldn't be read")
  expect tab.count(css("#plan .marker")) == 7
}

test "with no room to store anything, editing goes on" {
  tab = open_paused()
  tab.set_storage_full(true)
  tab.click("Leaf truck")
  tab.click("Add lamp")
  tab.click("Add lamp")
  expect tab.count(css("#plan .marker")) == 7 and tab.is_visible("Lamp 5: Leaf box right")
}

fn lamps_shown(tab: BrowserTab, vehicle: Vehicle) -> Int {
  tab.click(vehicle.label)
  tab.count(css("#plan .marker"))
}

test "each vehicle is saved on its own, and no tab can undo another's work on it" {
  set_time_limit(120s)
  changed = each(Vehicle.all)
  (first, second) = (open_paused(), open_paused())
  for vehicle in Vehicle.all {
    first.click(vehicle.label)
    first.click("Add lamp")
  }

  second.click(changed.label)
  second.click("Add lamp")
  second.reload()
  for (vehicle, in_stock) in [(Vehicle.plow, 7), (Vehicle.sweeper, 7), (Vehicle.leaf_truck, 5)] {
    expected = in_stock + if vehicle == changed { 2 } else { 1 }
    expect lamps_shown(first, vehicle) == expected and lamps_shown(second, vehicle) == expected
    expect first.is_disabled("Undo") == (vehicle == changed)
  }
}

test "equipment is saved with its design, and only the stock design resets it" {
  set_time_limit(120s)
  equipment = ".pieces tbody tr, .off"
  both: List<Text> = [
    "Cab shield 0 ahead, 122 left, 262 high 100 × 244 × 28 body",
    "Taken off: Wing plow",
  ]
  tab = open_paused()
  add_piece(tab, cab_shield())
  tab.click("Wing plow")
  tab.click("Save file")
  tab.click("Start over")
  tab.click("With no lamps")
  expect on_sheet(tab, equipment) == both
  tab.click("Start over")
  tab.click("With the stock design")
  expect on_sheet(tab, equipment) == []
  open_as_file(tab, tab.downloads()[0].body)
  tab.reload()
  expect on_sheet(tab, equipment) == both
}

test "a file with nine pieces, or one that reaches 421 high, changes nothing" {
  tall = piece((0, 0, 400), (5, 5, 20))
  text = json.encode(with_pieces(stock.for_vehicle(:plow), List.filled(8, tall)))
  (good, bad) = each((`"pieces":[`, `"pieces":[` + json.encode(tall) + ","), (`"z":400`, `"z":401`))
  tab = open_paused()
  open_as_file(tab, text.replace(good, bad))
  expect tab.is_visible("That isn't a design saved by this page, so nothing was changed.")
  expect tab.is_disabled("Undo") and saved_file(tab) == stock.for_vehicle(:plow)
  open_as_file(tab, text)
  expect tab.count(css("#plan .piece")) == 8
}

test "a piece that's picked isn't mistaken for another once a second tab removes it" {
  first =
    open_with(with_pieces(stock.for_vehicle(:plow), [piece((0, 0, 262), (5, 5, 5)), cab_shield()]))
  second = open_paused()
  for tab in [first, second] {
    tab.click("Equipment")
    tab.click("Piece 1: piece 1")
  }

  second.click("Remove")
  expect first.texts(css(".pieces b")) == ["Cab shield"] and not first.is_visible("Remove")
}

test "pins are saved with their design, and the stock design has none" {
  tab = open_paused()
  flip_pins(tab, [1])
  tab.click("Save file")
  tab.click("Start over")
  tab.click("With the stock design")
  expect pins(tab) == []
  open_as_file(tab, tab.downloads()[0].body)
  tab.reload()
  expect pins(tab) == [1]
}

test "a design that was saved before there were pins opens with none, from a file or the browser" {
  old_text = `{"vehicle":"plow","length":2,"lamps":[{"name":"Old beacon","fitting":{"x":110,"y":0,`
    + `"z":290,"aim":0,"beam":360,"rides_body":false},"draw":320,"track":{"pattern":[true,false],`
    + `"offset":1}}],"setup":{"unit":"","tick_ms":25,"gap_limit":12,"current_limit":800,"walk":`
    + `{"distance":20,"viewer":"car_driver"}},"equipment":{"pieces":[],"off":[]}}`

  tab = open_paused()
  flip_pins(tab, [1])
  if each(true, false) { open_as_file(tab, old_text) } else { tab.store(:local, "plow", old_text) }
  expect tab.is_visible("Lamp 1: Old beacon") and pins(tab) == []
}
