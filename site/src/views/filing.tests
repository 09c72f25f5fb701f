import test_tabs { BrowserTab, css, wait }
import ./pages { open_paused, track_of }

with test_tabs

fn open_as_file(tab: BrowserTab, contents: [u8]) {
  tab.add_file("lamps.json", "application/json", contents)
  tab.type(css("input[type=file]"), "lamps.json")
  wait(100ms)
}

test "a saved file opens on its own vehicle, and leaves the others alone" {
  tab = open_paused()
  tab.click("Leaf truck")
  tab.click("Slide lamp 2 later")
  tab.click("Save file")
  saved = tab.downloads()[0]
  expect saved.name == "Leaf truck lamps.json"

  tab.click("Start over")
  tab.click("With no lamps")
  tab.click("Plow truck")
  open_as_file(tab, saved.body)
  expect tab.count(css("#plan .marker")) == 5
  expect track_of(tab, 2) == ".####..######..................."

  tab.click("Undo")
  expect tab.count(css("#plan .marker")) == 0
  tab.click("Plow truck")
  expect tab.count(css("#plan .marker")) == 7
}

test "a file that isn't a design changes nothing" {
  tab = open_paused()
  open_as_file(tab, each("", "hello", `{"vehicle":"plow","length":0,"lamps":[]}`))
  expect tab.is_visible("That isn't a design saved by this page, so nothing was changed.")
  expect tab.is_disabled("Undo")
}

test "a damaged save is reported, and the stock lamps stand in" {
  tab = open_paused()
  tab.store(:local, "plow", "[1, 2")
  expect tab.has_text(css(".alert"), "couldn't be read")
  expect tab.count(css("#plan .marker")) == 7
}

test "with no room to store anything, editing goes on" {
  tab = open_paused()
  tab.set_storage_full(true)
  tab.click("Leaf truck")
  tab.click("Add lamp")
  tab.click("Add lamp")
  expect tab.count(css("#plan .marker")) == 7 and tab.is_visible("Lamp 5: Leaf box right")
}
