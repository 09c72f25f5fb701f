import test_tabs { BrowserTab, css, wait }
import ./page_steps { drawn, open_paused }

with test_tabs

fn flaring(tab: BrowserTab) -> List<Text> { tab.texts(css("#street .lamp.lit")) }

test "a lamp flares only when it's lit, facing the viewer and unobstructed" {
  tab = open_paused()
  tab.type("Viewer's bearing", "270")
  expect flaring(tab) == ["1", "4"]

  // The right door's lamp is lit and faces this way too.
  tab.type("Viewer's bearing", "90")
  expect flaring(tab) == ["1"]
  expect tab.texts(css("[data-lamp='5'] .sight")) == ["behind wing plow"]

  tab.type("Tick", "2")
  expect flaring(tab) == []
  expect tab.texts(css("#gap-here")) == ["Dark for up to 16 ticks (400 ms)"]
  expect tab.texts(css("#seen .gap.long")) == ["16"]
}

test "raising the body leaves a driver behind with nothing to see" {
  tab = open_paused()
  tab.type("Viewer's bearing", "180")
  expect flaring(tab) == ["1", "6"] and tab.count(css("#plan .band.blind")) == 0
  tab.click("Body raised")
  expect flaring(tab) == [] and tab.count(css("#plan .band.blind")) == 1
  expect tab.texts(css("#gap-here")) == ["Blind spot: no lamp is ever seen"]
  expect drawn(tab, "#seen") == ".".repeat(32)
}

test "the viewer walks on past straight ahead, until they're put somewhere" {
  tab = open_paused()
  tab.type("Viewer's bearing", "350")
  tab.click("Walk around")
  wait(1040ms)
  expect tab.texts(css("#bearing")) == ["10°, front"]
  tab.type("Viewer's bearing", "200")
  wait(300ms)
  expect tab.texts(css("#bearing")) == ["200°, rear"]
}

// The beacon is 1.1 m ahead of the middle, which from 20 m is 81.97 of the picture's 800 pixels.
test "the picture is taken from where the viewer stands" {
  tab = open_paused()
  for (bearing, start) in [("90", "translate(481.97"), ("270", "translate(318.02")] {
    tab.type("Viewer's bearing", bearing)
    expect (tab.attribute(css("#street .lamp", text: "1"), "transform") else "").starts_with(start)
  }
}
