// Each picture has to show the vehicle and the pose that are being checked.
import test_tabs { BrowserTab, css }
import ../rules/design { Design }
import ../rules/fitting { Fitting }
import ../rules/samples { lamp, piece, tail_mast, with_pieces }
import ../rules/stock
import ./page_steps { open_with }

with test_tabs

// The leaf box runs from 300 cm back to 5 ahead, and from 150 up to 250. It tips about (-290, 95).
const lowered_box = "-300.0 -150.0 5.0 -150.0 5.0 -250.0 -300.0 -250.0"
const raised_box = "-340.0 -120.0 -157.0 -364.0 -237.0 -424.0 -420.0 -180.0"

fn draws(tab: BrowserTab, selector: Str) -> Bool { tab.count(css(selector)) == 1 }

test "the outlines from above and from the side tip with the body" {
  tab = open_with(tail_mast(:leaf_truck))
  tab.click("Lamp 1: Lamp")
  expect draws(tab, "#plan rect[x='-110'][y='-5'][width='220'][height='305']")
  expect draws(tab, "#side-view polygon[points='{lowered_box}']")
  tab.click("Body raised")
  expect draws(tab, "#plan rect[x='-110'][y='157'][width='220'][height='263']")
  expect draws(tab, "#side-view polygon[points='{raised_box}']")
}

// From 10 m to the right, the box's near side is 8.9 m away, where a meter is 64.09 pixels and the
// horizon is 219.8 down. Its first corner is 3 m back and 0.9 below the eye, and then 3.4 and 1.2.
test "so does the vehicle in the street" {
  tab = open_with(tail_mast(:leaf_truck))
  tab.type("Viewer's bearing", "90")
  expect draws(tab, "#street path[d^='M207.7 277.5L']")
  tab.click("Body raised")
  expect draws(tab, "#street path[d^='M182.1 296.7L']")
}

test "a beam that tips to face the road is no longer drawn as reaching out" {
  on_box = Fitting { x: -300, y: 0, z: 200, aim: 180, beam: 90, rides_body: true }
  tab = open_with(Design { ..tail_mast(:leaf_truck), lamps: [lamp("####....", fitting: on_box)] })
  expect tab.count(css("#plan .beam")) == 1
  tab.click("Body raised")
  expect tab.count(css("#plan .beam")) == 0
}

test "the road glows only under a lamp that counts" {
  tab = open_with(tail_mast(:leaf_truck))
  for (bearing, tick, pools) in [("180", "2", 1), ("180", "4", 0), ("0", "2", 0)] {
    tab.type("Viewer's bearing", bearing)
    tab.type("Tick", tick)
    expect tab.count(css("#street > ellipse")) == pools
  }
}

test "the sheet draws its own vehicle with the body down, even while it's raised on screen" {
  tab = open_with(stock.for_vehicle(:leaf_truck))
  tab.click("Body raised")
  tab.click("Print settings")
  expect draws(tab, "dialog .side.right polygon[points='{lowered_box}']")
  expect draws(tab, "dialog .top rect[x='-110'][y='-5'][width='220'][height='305']")
  expect tab.texts(css("dialog .side.right .marker")) == ["1", "3", "5"]
  expect tab.attribute(css("dialog .side.right [data-lamp='5']"), "transform")
    == "translate(-300.0 -235.0)"
  expect tab.attribute(css("dialog .top [data-lamp='5']"), "transform") == "translate(95.0 300.0)"
  expect tab.has_text(css("dialog"), "center line, 160 cm ahead of the rear axle")
}

// The wing plow hangs on the right, so from the left it's behind everything else.
test "the sheet's picture from the left has the nose to the left, and the nearest parts in front" {
  tab = open_with(stock.for_vehicle(:plow))
  tab.click("Print settings")
  expect tab.attribute(css("dialog .side.left [data-lamp='2']"), "transform")
    == "translate(-330.0 -150.0)"
  expect tab.attribute(css("dialog .side.left polygon:first-of-type"), "points")
    == "-160.0 -35.0 -190.0 -90.0 0.0 -215.0 35.0 -160.0"
  expect tab.texts(css("dialog figcaption")) == ["From the left", "From the right"]
}

// How far a path reaches each way, as (left, top, right, bottom).
fn extent(path: Str) -> (Int, Int, Int, Int) {
  numbers =
    path.words().list().filter_map(word => word.to_float()).map(it => it.round().to_int_clamped())
  (xs, ys) = (numbers.chunks(2).map(it => it[0]), numbers.chunks(2).map(it => it[1]))
  (xs.min() else 0, ys.min() else 0, xs.max() else 0, ys.max() else 0)
}

// The hood falls from 185 to 165 high, and passes 175 at 260 ahead.
test "from above, a piece that's sunk in the hood shows just where it's the higher" {
  tab = open_with(with_pieces(stock.for_vehicle(:plow), [piece((200, -30, 150), (120, 60, 25))]))
  tab.click("Print settings")
  for picture in ["#plan", "dialog .top"] {
    expect extent(tab.attribute(css("{picture} .piece"), "d") else "") == (-30, -320, 30, -260)
  }
}

// The raised body's highest corner is 479 high, but at 400 back it's under 200.
test "and one that's over the raised body's tail shows, though the body reaches higher" {
  tab = open_with(with_pieces(stock.for_vehicle(:plow), [piece((-420, -30, 250), (20, 60, 10))]))
  tab.click("Body raised")
  expect extent(tab.attribute(css("#plan .piece"), "d") else "") == (-30, 400, 30, 420)
}

test "from each side, a piece on the right door is in front of the cab or behind it" {
  tab = open_with(with_pieces(stock.for_vehicle(:leaf_truck), [piece((50, 90, 100), (40, 40, 30))]))
  tab.click("Lamp 1: Roof beacon")
  for (bearing, faces) in [("88", 1), ("60", 2), ("270", 0)] {
    tab.type("Viewer's bearing", bearing)
    expect tab.count(css("#street > path[fill^='hsl(150 ']")) == faces
  }

  tab.click("Print settings")
  expect draws(tab, "#side-view .piece:last-of-type") and draws(tab, ".right .piece:last-of-type")
  expect draws(tab, ".left .piece ~ .glass")
}
