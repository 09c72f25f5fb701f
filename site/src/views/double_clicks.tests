// A double click on a button that goes away does just what one click does.
import test_tabs { BrowserTab, css, wait }
import ../rules/design { Design }
import ../rules/samples { offsets }
import ../rules/stock
import ./page_steps {
  Hand, Pixel, flip_pins, middle_of, open_in_window, saved, store, summary, track_of,
}

with test_tabs

test "a double click on Apply offsets changes only the offsets, and is one Undo" {
  tab = open_in_window(1920, 1080)
  tab.click("Suggest offsets")
  each(Hand.all).press_twice(tab, middle_of(tab, "Apply offsets"))
  expect offsets(saved(tab)) == [0, 12, 28, 20, 20, 0, 16]
  expect summary(tab) == ["16 ticks", "Blind", "5.60 A"]
  expect track_of(tab, 1) == "##..##..##..####................"
  tab.click("Undo")
  expect saved(tab) == stock.for_vehicle(:plow) and tab.is_disabled("Undo")
}

test "one on Keep mine changes nothing" {
  tab = open_in_window(1920, 1080)
  tab.click("Suggest offsets")
  tab.double_click("Keep mine")
  expect saved(tab) == stock.for_vehicle(:plow) and tab.is_disabled("Undo")
  expect summary(tab)[2] == "8.80 A"
}

test "and one on the pinned sweeper's suggestion gives the peak that was offered" {
  tab = open_in_window(1920, 1080)
  tab.click("Sweeper")
  flip_pins(tab, [1])
  tab.click("Suggest offsets")
  tab.double_click("Apply offsets")
  expect summary(tab)[2] == "5.60 A"
  expect saved(tab, vehicle: :sweeper).lamps[2].track.pattern
    == stock.for_vehicle(:sweeper).lamps[2].track.pattern
}

test "one outside Help closes it, and doesn't paint the track behind" {
  tab = open_in_window(1920, 1080)
  track = tab.bounding_box("Track 3")
  tab.click("Help")
  left_end = Pixel { ..Pixel.in_middle(track), x: track.x + 5.0 }
  expect left_end.x < tab.bounding_box(css("dialog")).x
  each(Hand.all).press_twice(tab, left_end)
  expect tab.count(css("dialog")) == 0
  expect saved(tab) == stock.for_vehicle(:plow) and tab.is_disabled("Undo")
}

// Each button goes away when it's pressed, and is there after a click on `opener`.
table Closer | opener: Str         | button: Str {
  apply      | "Suggest offsets"   | "Apply offsets"
  keep       | "Suggest offsets"   | "Keep mine"
  help       | "Help"              | "Close"
  sheet      | "Print settings"    | "Close"
  stock      | "Start over"        | "With the stock design"
  no_lamps   | "Start over"        | "With no lamps"
  remove     | "Lamp 4: Door left" | "Remove"
}

// All that's shown and saved after some presses on the button, starting from the stock design.
fn Closer.outcome(self, tab: BrowserTab, press: fn(Pixel)) -> (Text, Design) {
  store(tab, stock.for_vehicle(:plow))
  tab.click("Lamp 2: Grille left")
  tab.type("Viewer's bearing", "320")
  tab.type("Tick", "0")
  tab.click(@opener)
  tab.hover(@button)
  press(middle_of(tab, @button))

  // Any notice has gone by now.
  wait(10s)
  (tab.screen(), saved(tab))
}

// What's behind each button depends on the window.
test "whatever is behind a button that goes away, a second press does nothing" {
  set_time_limit(120s)
  (width, height) = each((1920, 1080), (1366, 768), (820, 1180), (390, 800))
  (tab, hand) = (open_in_window(width, height), each(Hand.all))
  for closer in Closer.all {
    once = closer.outcome(tab, at => hand.press(tab, at))
    twice = closer.outcome(tab, at => {
      if hand == :mouse { tab.double_click(closer.button) } else { hand.press_twice(tab, at) }
    })

    expect (closer, twice) == (closer, once)
  }
}

test "a press on a track paints if it's later, or somewhere else" {
  (delay, right) = each((600ms, 0.0), (200ms, 100.0))
  (tab, hand) = (open_in_window(1920, 1080), each(Hand.all))
  tab.click("Suggest offsets")
  at = middle_of(tab, "Keep mine")
  hand.press(tab, at)
  wait(delay)
  hand.press(tab, Pixel { ..at, x: at.x + right })
  expect track_of(tab, 1).bytes.count(it => it == '#') == 11
}

test "both presses count on a control that stays" {
  tab = open_in_window(1920, 1080)
  tab.click("Suggest offsets")
  tab.click("Keep mine")
  each(Hand.all).press_twice(tab, middle_of(tab, "Slide lamp 1 later"))
  tab.double_click("Slide lamp 1 later")
  expect offsets(saved(tab))[0] == 4
  tab.double_click(css("#plan"))
  expect saved(tab).lamps.size == 8
}
