import test_tabs { BrowserTab }
import ./page_steps { open_paused, track_of }

with test_tabs

const early = "####..######...................."
const late = "................####..######...."

fn x_of(tab: BrowserTab, tick: Int) -> F64 {
  tab.bounding_box("Track 1").width * (F64(tick) + 0.5) / 32.0
}

// This leaves the pointer down.
fn stroke(tab: BrowserTab, track: Str, from: Int, to: Int) {
  tab.point_at(track, x_of(tab, from), 10.0)
  tab.pointer_down()
  tab.point_at(track, x_of(tab, to), 10.0)
}

test "a stroke paints or erases what's under it, and is one step to undo" {
  tab = open_paused()
  stroke(tab, "Track 3", 5, -3)
  tab.pointer_up()
  expect track_of(tab, 3) == "######..........####..######...."
  stroke(tab, "Track 3", 18, 23)
  tab.pointer_up()
  expect track_of(tab, 3) == "######..........##......####...."
  expect track_of(tab, 2) == early

  tab.click("Undo")
  tab.press("ctrl+z")
  expect track_of(tab, 3) == late and tab.is_disabled("Undo")
  tab.click("Redo")
  expect track_of(tab, 3) == "######..........####..######...."
}

test "Escape abandons a stroke, even if the pointer moves on" {
  tab = open_paused()
  stroke(tab, "Track 3", 2, 5)
  tab.press("escape")
  tab.point_at("Track 3", x_of(tab, 9), 10.0)
  tab.pointer_up()
  expect track_of(tab, 3) == late and tab.is_disabled("Undo")
}

test "a touch that's interrupted paints nothing" {
  tab = open_paused()
  tab.finger_down("Track 3", x_of(tab, 2), 10.0)
  expect track_of(tab, 3) != late
  tab.cancel_touch()
  expect track_of(tab, 3) == late
}

test "a second finger that brushes another track doesn't take a stroke away" {
  tab = open_paused()
  tab.finger_down("Track 3", x_of(tab, 0), 10.0)
  tab.finger_move("Track 3", x_of(tab, 5), 10.0)
  tab.finger_down("Track 7", x_of(tab, 0), 10.0, finger: 2)
  tab.finger_up(finger: 2)
  tab.finger_up()
  expect track_of(tab, 3) == "######..........####..######...."
  expect track_of(tab, 7) == late
}

test "Undo in the middle of a stroke isn't overwritten when the stroke ends" {
  tab = open_paused()
  tab.click("Slide lamp 2 later")
  stroke(tab, "Track 7", 2, 5)
  tab.press("ctrl+z")
  tab.pointer_up()
  expect track_of(tab, 2) == early and track_of(tab, 7) == late
}

test "the arrows and Enter edit a track without a pointer" {
  tab = open_paused()
  tab.press_in("Track 2", "left")
  tab.press("enter")
  expect track_of(tab, 2) == "####..######...................#"
}

test "sliding a lamp slides its link, round the loop's end" {
  tab = open_paused()
  tab.click("Slide lamp 3 earlier")
  expect track_of(tab, 2) == "###..######....................#"
  expect track_of(tab, 3) == "...............####..######....."
  expect track_of(tab, 4) == early
}

test "each vehicle keeps its own design and its own Undo" {
  tab = open_paused()
  tab.click("Slide lamp 2 later")
  tab.click("Sweeper")
  expect track_of(tab, 2) == early and tab.is_disabled("Undo")
  tab.click("Plow truck")
  expect tab.is_enabled("Undo")
  tab.reload()
  expect track_of(tab, 2) == ".####..######..................."
}

test "two tabs build on each other's changes, and neither can undo the other's" {
  (first, second) = (open_paused(), open_paused())
  first.click("Slide lamp 2 later")
  second.click("Slide lamp 2 later")
  expect track_of(first, 2) == "..####..######.................."
  expect first.is_disabled("Undo") and second.is_enabled("Undo")
}

test "another tab's change in the middle of a stroke isn't overwritten when the stroke ends" {
  (tab, other) = (open_paused(), open_paused())
  stroke(tab, "Track 7", 2, 5)
  other.click("Slide lamp 2 later")
  tab.pointer_up()
  expect track_of(tab, 2) == ".####..######..................." and track_of(tab, 7) == late
}
