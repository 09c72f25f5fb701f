import test_tabs { BrowserTab, css, open_tab }
import ./pages { open_paused }

with test_tabs

test "each vehicle is drawn nose up, with its own lamps" {
  tab = open_tab("/")
  expect tab.count(css("#plan .marker")) == 7
  expect tab.attribute(css("#plan [data-lamp='3']"), "transform") == "translate(65.0 -330.0)"
  tab.click("Leaf truck")
  expect tab.count(css("#plan .marker")) == 5
  expect tab.attribute(css("#plan [data-lamp='4']"), "transform") == "translate(-95.0 300.0)"
}

fn drag(tab: BrowserTab, from: (F64, F64), to: (F64, F64)) {
  tab.point_at(css("#plan"), from.0, from.1)
  tab.pointer_down()
  tab.point_at(css("#plan"), to.0, to.1)
  tab.pointer_up()
}

fn place_of(tab: BrowserTab, number: Int) -> Text? {
  tab.attribute(css("#plan [data-lamp='{number}']"), "transform")
}

test "dragging on the ring moves the viewer" {
  tab = open_paused()
  drag(tab, (600.0, 0.0), (-400.0, 400.0))
  tab.point_at(css("#plan"), 600.0, 0.0)
  expect tab.texts(css("#bearing")) == ["225°, rear left"]
  expect tab.attribute(css("#plan .eye"), "transform") == "translate(-445.5 445.5)"
}

test "a click selects a lamp without moving it, and a drag moves it" {
  tab = open_paused()
  drag(tab, (0.0, -110.0), (4.0, -110.0))
  expect tab.texts(css("#plan .marker.selected")) == ["1"] and tab.is_disabled("Undo")
  drag(tab, (0.0, -110.0), (400.0, -600.0))
  expect place_of(tab, 1) == "translate(200.0 -430.0)"
  tab.click("Undo")
  expect place_of(tab, 1) == "translate(0.0 -110.0)"
}

test "turning a lamp's handle aims it" {
  tab = open_paused()
  tab.click("Lamp 4: Door left")
  expect tab.texts(css("[data-lamp='4'] .sight")) == ["in sight"]
  drag(tab, (-240.0, -90.0), (-210.0, 10.0))
  expect tab.texts(css("[data-lamp='4'] .sight")) == ["faces away"]
  expect place_of(tab, 4) == "translate(-110.0 -90.0)"
}

test "a double click adds a lamp, unless it's on one or there are sixteen already" {
  tab = open_paused()
  tab.point_at(css("#plan"), 0.0, -110.0)
  tab.double_click(css("#plan"))
  expect tab.count(css("#plan .marker")) == 7
  tab.point_at(css("#plan"), -300.0, 100.0)
  tab.double_click(css("#plan"))
  expect tab.texts(css("#plan .marker.selected")) == ["8"]

  for _ in 0..8 { tab.click("Add lamp") }
  tab.point_at(css("#plan"), 300.0, 100.0)
  tab.double_click(css("#plan"))
  expect tab.count(css("#plan .marker")) == 16 and tab.is_disabled("Add lamp")
}
