// Each picture has to show its lamps' numbers, where they can be read.
import random
import test_tabs { BrowserTab, css }
import ../rules/design { max_lamps }
import ../rules/fitting { Fitting }
import ../rules/samples { cab_shield, lamp, plow_with, with_pieces }
import ./page_steps { Pixel, drag, enter, open_paused, open_with, place }

with test_tabs

// The numbers that are inside a picture, and whose discs no other disc touches.
fn readable(tab: BrowserTab, picture: Str) -> List<Text> {
  numbers = tab.texts(css("{picture} .marker"))
  discs = numbers.map(it => tab.bounding_box(css("{picture} [data-lamp='{it}'] circle")))
  frame = tab.bounding_box(css(picture))
  middles = discs.map(Pixel.in_middle)
  var found = List<Text>()
  for i, disc in discs {
    Pixel { x, y } = middles[i]
    touching = middles.count(it => (it.x - x).hypot(it.y - y) < disc.width * 0.9)
    is_inside = frame.x < x < frame.x + frame.width and frame.y < y < frame.y + frame.height
    if touching == 1 and is_inside { found.push(numbers[i]) }
  }

  found
}

fn stack_on_beacon() -> BrowserTab {
  tab = open_paused()
  tab.click("Add lamp")
  enter(tab, "Ahead (cm)", "110")
  enter(tab, "Right (cm)", "0")
  enter(tab, "Height (cm)", "310")
  tab
}

test "a lamp that's just above the beacon doesn't hide its number" {
  every_lamp = "1 2 3 4 5 6 7 8"
  tab = stack_on_beacon()
  expect readable(tab, "#plan").join(" ") == every_lamp
  tab.click("Print settings")
  expect readable(tab, "dialog .top").join(" ") == every_lamp
  expect readable(tab, "[aria-label='The lamps from the right']").join(" ") == "1 3 5 7 8"
}

test "the sheet shows the lamps on the left from the left" {
  tab = open_paused()
  tab.click("Print settings")
  expect tab.texts(css("[aria-label='The lamps from the left'] .marker")) == ["2", "4", "6"]
}

// The crowds run from one stack to the whole truck, and some are in a corner of the pictures.
test "however the lamps are crowded, each can be read from above and from its own side" {
  set_time_limit(120s)
  (x, y, z, spread) = each(
    (110, 0, 290, 0),
    (430, -200, 0, 0),
    (-400, 170, 390, 30),
    (0, 0, 200, 60),
    (0, 0, 200, 200),
  )
  var dice = random.new(1)
  fittings = List.filled_by(max_lamps, _ => Fitting {
    x: x + dice.below(spread * 2 + 1) - spread,
    y: y + dice.below(spread * 2 + 1) - spread,
    z: z + dice.below(spread * 2 + 1) - spread,
    rides_body: dice.below(2) == 0,
  })

  numbers = List.filled_by(max_lamps, i => i + 1)
  every_lamp = numbers.map(it => "{it}")
  tab = open_with(plow_with(fittings.map(it => lamp("#.", fitting: it))))
  for pose in ["Body down", "Body raised"] {
    tab.click(pose)
    expect readable(tab, "#plan") == every_lamp
  }

  tab.click("Print settings")
  expect readable(tab, "dialog .top") == every_lamp
  for (side, is_left) in [("left", true), ("right", false)] {
    expect readable(tab, "[aria-label='The lamps from the {side}']")
      == numbers.filter(it => (fittings[it - 1].y < 0) == is_left).map(it => "{it}")
  }
}

test "a number that's moved aside has a line to its lamp's true place" {
  tab = stack_on_beacon()
  tab.click("Print settings")
  for (picture, number, place) in [
    ("#plan", 1, "0.0 -110.0"),
    ("dialog .top", 8, "0.0 -110.0"),
    ("dialog .right", 1, "110.0 -290.0"),
    ("dialog .right", 8, "110.0 -310.0"),
  ] {
    moved = tab.attribute(css("{picture} [data-lamp='{number}']"), "transform") else ""
    disc = moved.replace("translate(", "").replace(")", "")
    expect tab.attribute(css("{picture} [data-leader='{number}'] path"), "d")
      == "M {place} L {disc}"
  }

  expect tab.count(css("dialog .right .leader circle[cx='110'][cy='-310']")) == 1
  expect tab.count(css("#plan .leader")) == 2
}

// The beacon's number goes straight ahead of the stack, by 1.2 times the 57 cm between two discs.
test "pressing that number picks its lamp, and dragging it moves the lamp as far" {
  tab = stack_on_beacon()
  expect tab.attribute(css("#plan [data-lamp='1']"), "transform") == "translate(0.0 -178.6)"
  tab.point_at(css("#plan"), 0.0, -179.0)
  tab.double_click(css("#plan"))
  expect tab.texts(css("#plan .marker.selected")) == ["1"] and tab.count(css("#plan .marker")) == 8
  drag(tab, (0.0, -179.0), (30.0, -179.0))
  expect place(tab) == ["110", "30", "290"]
}

// Raised, the shield reaches 556 high, which is above all of the stock truck.
test "a lamp on the raised cab shield is in the pictures, and follows a drag there" {
  on_shield = lamp("#.", fitting: Fitting { x: 90, y: 0, z: 310, rides_body: true })
  tab = open_with(with_pieces(plow_with([on_shield]), [cab_shield()]))
  tab.click("Lamp 1: Lamp")
  tab.click("Body raised")
  tab.type("Viewer's bearing", "180")
  expect readable(tab, "#side-view") == ["1"] and readable(tab, "#plan") == ["1"]
  expect tab.bounding_box(css("#street .lamp text")).y > tab.bounding_box(css("#street")).y

  drag(tab, (-230.0, -560.0), (-260.0, -520.0), picture: "#side-view")
  expect place(tab) == ["40", "0", "310"]
}
