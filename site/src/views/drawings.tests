// Each picture has to show the vehicle and the pose that are being checked.
import test_tabs { BrowserTab, css }
import ../rules/design { Design }
import ../rules/fitting { Fitting }
import ../rules/samples { lamp, tail_mast }
import ../rules/stock
import ./pages { open_with }

with test_tabs

// The leaf box runs from 300 cm back to 5 ahead, and from 150 up to 250. It tips about (-290, 95).
const lowered_box = "-300.0 -150.0 5.0 -150.0 5.0 -250.0 -300.0 -250.0"
const raised_box = "-340.0 -120.0 -157.0 -364.0 -237.0 -424.0 -420.0 -180.0"

fn draws(tab: BrowserTab, selector: Str) -> Bool { tab.count(css(selector)) == 1 }

test "the outlines from above and from the side tip with the body" {
  tab = open_with(tail_mast(:leaf_truck))
  tab.click("Lamp 1: Lamp")
  expect draws(tab, "#plan rect[x='-110'][y='-5'][width='220'][height='305']")
  expect draws(tab, "#side-view polygon[points='{lowered_box}']")
  tab.click("Body raised")
  expect draws(tab, "#plan rect[x='-110'][y='157'][width='220'][height='263']")
  expect draws(tab, "#side-view polygon[points='{raised_box}']")
}

// From 10 m to the right, the box's near side is 8.9 m away, where a meter is 64.09 pixels and the
// horizon is 219.8 down. Its first corner is 3 m back and 0.9 below the eye, and then 3.4 and 1.2.
test "so does the vehicle in the street" {
  tab = open_with(tail_mast(:leaf_truck))
  tab.type("Viewer's bearing", "90")
  expect draws(tab, "#street path[d^='M207.7 277.5L']")
  tab.click("Body raised")
  expect draws(tab, "#street path[d^='M182.1 296.7L']")
}

test "a beam that tips to face the road is no longer drawn as reaching out" {
  on_box = Fitting { x: -300, y: 0, z: 200, aim: 180, beam: 90, rides_body: true }
  tab = open_with(Design { ..tail_mast(:leaf_truck), lamps: [lamp("####....", fitting: on_box)] })
  expect tab.count(css("#plan .beam")) == 1
  tab.click("Body raised")
  expect tab.count(css("#plan .beam")) == 0
}

test "the road glows only under a lamp that counts" {
  tab = open_with(tail_mast(:leaf_truck))
  for (bearing, tick, pools) in [("180", "2", 1), ("180", "4", 0), ("0", "2", 0)] {
    tab.type("Viewer's bearing", bearing)
    tab.type("Tick", tick)
    expect tab.count(css("#street > ellipse")) == pools
  }
}

test "the sheet draws its own vehicle with the body down, even while it's raised on screen" {
  tab = open_with(stock.for_vehicle(:leaf_truck))
  tab.click("Body raised")
  tab.click("Print settings")
  expect draws(tab, "dialog .side.right polygon[points='{lowered_box}']")
  expect draws(tab, "dialog .top rect[x='-110'][y='-5'][width='220'][height='305']")
  expect tab.texts(css("dialog .side.right .marker")) == ["1", "3", "5"]
  expect tab.attribute(css("dialog .side.right [data-lamp='5']"), "transform")
    == "translate(-300.0 -235.0)"
  expect tab.attribute(css("dialog .top [data-lamp='5']"), "transform") == "translate(95.0 300.0)"
  expect tab.has_text(css("dialog"), "center line, 160 cm ahead of the rear axle")
}

// The wing plow hangs on the right, so from the left it's behind everything else.
test "the sheet's picture from the left has the nose to the left, and the nearest parts in front" {
  tab = open_with(stock.for_vehicle(:plow))
  tab.click("Print settings")
  expect tab.attribute(css("dialog .side.left [data-lamp='2']"), "transform")
    == "translate(-330.0 -150.0)"
  expect tab.attribute(css("dialog .side.left polygon:first-of-type"), "points")
    == "-160.0 -35.0 -190.0 -90.0 0.0 -215.0 35.0 -160.0"
  expect tab.texts(css("dialog figcaption")) == ["From the left", "From the right"]
}
