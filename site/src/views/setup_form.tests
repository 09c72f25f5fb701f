import test_tabs { BrowserTab, css }
import ./page_steps { enter, open_paused, styled, track_of }

with test_tabs

fn open_setup() -> BrowserTab {
  tab = open_paused()
  tab.click("Setup")
  tab
}

test "a shorter loop keeps the start of each track, even with the playhead past its end" {
  tab = open_setup()
  tab.type("Tick", "30")
  enter(tab, "Loop (ticks)", "18")
  expect track_of(tab, 3, length: 18) == "................##"
  expect tab.texts(css("#tick")) == ["Tick 12"]
  for mistake in ["1", "65", ""] { enter(tab, "Loop (ticks)", mistake) }
  enter(tab, "One tick (ms)", "100")
  expect tab.is_visible("Loop of 18 ticks (1,800 ms)")
}

test "a gap or a peak that's right at its limit passes" {
  tab = open_setup()
  enter(tab, "Longest gap (ticks)", "15")
  enter(tab, "Peak current (A)", "8.79")
  expect tab.texts(css(".summary .fine dd")) == []
  expect tab.count(css("#seen .long")) == 1 and tab.count(css("#current .over")) == 4
  expect tab.count(css("#plan .band.long")) == 2
  enter(tab, "Longest gap (ticks)", "16")
  enter(tab, "Peak current (A)", "8.8")
  expect tab.texts(css(".summary .fine dd")) == ["16 ticks", "8.80 A"]
  expect tab.count(css("#seen .long")) == 0 and tab.count(css("#current .over")) == 0
  expect tab.count(css("#plan .band.long")) == 0
  expect styled(tab, "#current .limit", "bottom") == 100.0
}

test "close behind, a truck's driver sees the beacon that a car's driver can't" {
  tab = open_setup()
  tab.type("Viewer's bearing", "180")
  enter(tab, "Distance (m)", "10")
  expect tab.texts(css("#street .lamp")) == ["6", "7"]
  tab.type("Viewer", "Truck driver")
  expect tab.texts(css("#street .lamp")) == ["1", "6", "7"]
  expect tab.is_visible("Truck driver at 10 m")
}
