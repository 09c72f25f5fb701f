import test_tabs { BrowserTab, css, open_tab }
import ../rules/design { Design, Setup }
import ../rules/fitting { Fitting }
import ../rules/samples { lamp, plow_with }
import ../rules/vehicle { Pose, Vehicle }
import ./page_steps { drag, open_paused, open_with }

with test_tabs

test "each vehicle is drawn nose up, with its own lamps" {
  tab = open_tab("/")
  expect tab.count(css("#plan .marker")) == 7
  expect tab.attribute(css("#plan [data-lamp='3']"), "transform") == "translate(65.0 -330.0)"
  tab.click("Leaf truck")
  expect tab.count(css("#plan .marker")) == 5
  expect tab.attribute(css("#plan [data-lamp='4']"), "transform") == "translate(-95.0 300.0)"
}

fn place_of(tab: BrowserTab, number: Int) -> Text? {
  tab.attribute(css("#plan [data-lamp='{number}']"), "transform")
}

test "dragging on the ring moves the viewer" {
  tab = open_paused()
  drag(tab, (600.0, 0.0), (-400.0, 400.0))
  tab.point_at(css("#plan"), 600.0, 0.0)
  expect tab.texts(css("#bearing")) == ["225°, rear left"]
  expect tab.attribute(css("#plan .eye"), "transform") == "translate(-445.5 445.5)"
}

test "the mouse lets go of the viewer even while a finger is painting" {
  tab = open_paused()
  tab.point_at(css("#plan"), 600.0, 0.0)
  tab.pointer_down()
  tab.finger_down("Track 1", 10.0, 10.0)
  tab.pointer_up()
  tab.finger_up()
  tab.point_at(css("#plan"), -600.0, 0.0)
  expect tab.texts(css("#bearing")) == ["90°, right side"]
}

test "a click selects a lamp without moving it, and a drag moves it" {
  tab = open_paused()
  drag(tab, (0.0, -110.0), (4.0, -110.0))
  expect tab.texts(css("#plan .marker.selected")) == ["1"] and tab.is_disabled("Undo")
  drag(tab, (0.0, -110.0), (400.0, -600.0))
  expect place_of(tab, 1) == "translate(200.0 -430.0)"
  tab.click("Undo")
  expect place_of(tab, 1) == "translate(0.0 -110.0)"
}

test "turning a lamp's handle aims it" {
  tab = open_paused()
  tab.click("Lamp 4: Door left")
  expect tab.texts(css("[data-lamp='4'] .sight")) == ["in sight"]
  drag(tab, (-240.0, -90.0), (-210.0, 10.0))
  expect tab.texts(css("[data-lamp='4'] .sight")) == ["faces away"]
  expect place_of(tab, 4) == "translate(-110.0 -90.0)"
}

test "a double click adds a lamp, unless it's on one or there are sixteen already" {
  tab = open_paused()
  tab.point_at(css("#plan"), 0.0, -110.0)
  tab.double_click(css("#plan"))
  expect tab.count(css("#plan .marker")) == 7
  tab.point_at(css("#plan"), -300.0, 100.0)
  tab.double_click(css("#plan"))
  expect tab.texts(css("#plan .marker.selected")) == ["8"]

  for _ in 0..8 { tab.click("Add lamp") }
  tab.point_at(css("#plan"), 300.0, 100.0)
  tab.double_click(css("#plan"))
  expect tab.count(css("#plan .marker")) == 16 and tab.is_disabled("Add lamp")
}

// On the screen, a pixel is about 4 cm.
fn is_drawn_at(tab: BrowserTab, marker: Str, x: F64, y: F64) -> Bool {
  (box, plan) = (tab.bounding_box(css("#plan {marker} circle")), tab.bounding_box(css("#plan")))
  scale = 1360.0 / plan.width
  ((box.x + box.width / 2.0 - plan.x) * scale - 680.0).is_near(x, 5.0)
    and ((box.y + box.height / 2.0 - plan.y) * scale - 680.0).is_near(y, 5.0)
}

test "a double click on the raised body adds a lamp under the pointer" {
  tab = open_paused()
  tab.click("Body raised")
  tab.point_at(css("#plan"), 0.0, 200.0)
  tab.double_click(css("#plan"))
  expect is_drawn_at(tab, "[data-lamp='8']", 0.0, 200.0)
}

// The places run from ahead of the cab to behind the tail, along the middle and beside the wheels.
test "so does one anywhere else, on any vehicle and in either pose" {
  set_time_limit(120s)
  (vehicle, pose) = (each(Vehicle.all), each(Pose.all))
  tab = open_with(Design { ..plow_with([]), vehicle })
  for (x, y) in [(0.0, -400.0), (130.0, -100.0), (0.0, 50.0), (-130.0, 150.0), (90.0, 340.0)] {
    tab.click(pose.label)
    tab.point_at(css("#plan"), x, y)
    tab.double_click(css("#plan"))
    expect is_drawn_at(tab, ".marker.selected", x, y)
  }

  expect tab.count(css("#plan .marker")) == 5
}

test "a new lamp on the chassis leaves the body raised" {
  tab = open_paused()
  tab.click("Body raised")
  tab.click("Add lamp")
  expect tab.attribute("Body raised", "aria-pressed") == "true"
}

fn path_of(tab: BrowserTab, selector: Str) -> Text {
  tab.attribute(css(selector), "d") else panic("{selector} isn't a path")
}

// The lamp is seen from 46° to 134°, so its arcs begin at 45.5°. Its gap is half the loop, which
// puts the ring's edge 543 from the middle. The beam is 230 long, and runs from 45° to 135°.
test "the ring, the limit, the beam and its reach are drawn where the figures say" {
  mast = Fitting { x: 0, y: 0, z: 420, aim: 90, beam: 90 }
  design = plow_with([lamp("####....", fitting: mast)])
  tab = open_with(Design { ..design, setup: Setup { gap_limit: 2 } })
  tab.click("Lamp 1: Lamp")
  expect path_of(tab, ".band.long").starts_with("M 387.3 -380.6 ")
  expect path_of(tab, ".band.long").contains(" 387.3 380.6 L")
  expect path_of(tab, ".reach").starts_with("M 340.9 -335.0 ")
  expect path_of(tab, ".beam").starts_with("M 162.6 -162.6 ")
  expect path_of(tab, ".beam").contains(" 162.6 162.6 L")
  expect tab.attribute(css("#plan .limit"), "r") == "520.5"
}

test "the reach that's drawn is the selected lamp's" {
  mast = Fitting { x: 0, y: 0, z: 420, aim: 90, beam: 90 }
  tab = open_with(plow_with([lamp("#."), lamp("#.", fitting: mast)]))
  tab.click("Lamp 2: Lamp")
  expect path_of(tab, ".reach").starts_with("M 340.9 -335.0 ")
}

// The hopper is the nearest part, so the lamp tips with it, and ends up 28 cm under the road.
test "a lamp that the raised body swings under the road doesn't cure the blind spot behind" {
  tab = open_paused()
  tab.click("Sweeper")
  tab.point_at(css("#plan"), 100.0, 420.0)
  tab.double_click(css("#plan"))
  tab.type("Viewer's bearing", "180")
  expect tab.texts(css("[data-lamp='8'] .sight")) == ["in sight"]

  tab.click("Body raised")
  expect tab.texts(css("#gap-here")) == ["Blind spot: no lamp is ever seen"]
  expect tab.texts(css("[data-lamp='8'] .sight")) == ["under the road"]
  expect tab.is_visible("Body raised, this lamp is under the road.")
}
