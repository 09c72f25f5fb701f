// Each picture has to show its lamps' numbers, where they can be read.
import test_tabs { BoundingBox, BrowserTab, css }
import ./pages { enter, open_paused }

with test_tabs

fn middle_of(box: BoundingBox) -> (F64, F64) { (box.x + box.width / 2.0, box.y + box.height / 2.0) }

// The numbers that are inside a picture, and whose discs no other disc touches.
fn readable(tab: BrowserTab, picture: Str) -> List<Text> {
  numbers = tab.texts(css("{picture} .marker"))
  discs = numbers.map(it => tab.bounding_box(css("{picture} [data-lamp='{it}'] circle")))
  frame = tab.bounding_box(css(picture))
  var found = List<Text>()
  for i, disc in discs {
    (x, y) = middle_of(disc)
    touching =
      discs.count(it => (middle_of(it).0 - x).hypot(middle_of(it).1 - y) < disc.width * 0.9)
    is_inside = frame.x < x < frame.x + frame.width and frame.y < y < frame.y + frame.height
    if touching == 1 and is_inside { found.push(numbers[i]) }
  }

  found
}

fn stack_on_beacon() -> BrowserTab {
  tab = open_paused()
  tab.click("Add lamp")
  enter(tab, "Ahead (cm)", "110")
  enter(tab, "Right (cm)", "0")
  enter(tab, "Height (cm)", "310")
  tab
}

test "a lamp that's just above the beacon doesn't hide its number" {
  every_lamp = "1 2 3 4 5 6 7 8"
  tab = stack_on_beacon()
  expect readable(tab, "#plan").join(" ") == every_lamp
  tab.click("Print settings")
  expect readable(tab, "dialog .top").join(" ") == every_lamp
  expect readable(tab, "[aria-label='The lamps from the right']").join(" ") == "1 3 5 7 8"
}

test "the sheet shows the lamps on the left from the left" {
  tab = open_paused()
  tab.click("Print settings")
  expect tab.texts(css("[aria-label='The lamps from the left'] .marker")) == ["2", "4", "6"]
}
