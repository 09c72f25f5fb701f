// A press takes the entry that's being typed, and then works, as if Enter had been pressed first.
import test_tabs { BrowserTab, css }
import ./pages { Hand, enter, middle_of, open_in_window, pins, saved }

with test_tabs

fn open_on_beacon() -> BrowserTab {
  tab = open_in_window(1920, 1080)
  tab.click("Sweeper")
  tab.click("Lamp 1: Roof beacon")
  tab
}

fn heights(tab: BrowserTab) -> List<Int> {
  saved(tab, vehicle: :sweeper).lamps.map(lamp => Int(lamp.fitting.z))
}

test "a lamp is pinned after an entry that brings a warning, and a suggestion leaves it alone" {
  tab = open_on_beacon()
  tab.type("Height (cm)", "310")
  each(Hand.all).press(tab, middle_of(tab, "Pin offset"))
  expect heights(tab)[0] == 310 and tab.count(css(".pane .alert")) == 1 and pins(tab) == [1]
  tab.click("Suggest offsets")
  tab.click("Apply offsets")
  expect tab.value("Offset (ticks)") == "0" and tab.texts(css("#summary-peak dd")) == ["5.60 A"]
}

test "it's mirrored or removed after one too" {
  (button, left) =
    each(("Mirror", "310 130 130 120 120 237 237 310"), ("Remove", "130 130 120 120 237 237"))
  tab = open_on_beacon()
  tab.type("Height (cm)", "310")
  Hand.mouse.press(tab, middle_of(tab, button))
  expect heights(tab).map(it => "{it}").join(" ") == left
}

test "and it's pinned after an entry that clears a warning" {
  tab = open_on_beacon()
  enter(tab, "Height (cm)", "310")
  tab.type("Height (cm)", "270")
  Hand.mouse.press(tab, middle_of(tab, "Pin offset"))
  expect heights(tab)[0] == 270 and tab.count(css(".pane .alert")) == 0 and pins(tab) == [1]
}
