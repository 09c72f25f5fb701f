// A double click on a button that goes away does just what one click does.
import test_tabs { BrowserTab, css }
import ../rules/samples { offsets }
import ../rules/stock
import ./pages { Hand, flip_pins, middle_of, open_in_window, saved, track_of }

with test_tabs

fn summary(tab: BrowserTab) -> List<Text> { tab.texts(css(".summary dd")) }

test "a double click on Apply offsets changes only the offsets, and is one Undo" {
  tab = open_in_window(1920, 1080)
  tab.click("Suggest offsets")
  each(Hand.all).press_twice(tab, middle_of(tab, "Apply offsets"))
  expect offsets(saved(tab)) == [0, 12, 28, 20, 20, 0, 16]
  expect summary(tab) == ["16 ticks", "Blind", "5.60 A"]
  expect track_of(tab, 1) == "##..##..##..####................"
  tab.click("Undo")
  expect saved(tab) == stock.for_vehicle(:plow) and tab.is_disabled("Undo")
}

test "one on Keep mine changes nothing" {
  tab = open_in_window(1920, 1080)
  tab.click("Suggest offsets")
  tab.double_click("Keep mine")
  expect saved(tab) == stock.for_vehicle(:plow) and tab.is_disabled("Undo")
  expect summary(tab)[2] == "8.80 A"
}

test "and one on the pinned sweeper's suggestion gives the peak that was offered" {
  tab = open_in_window(1920, 1080)
  tab.click("Sweeper")
  flip_pins(tab, [1])
  tab.click("Suggest offsets")
  tab.double_click("Apply offsets")
  expect summary(tab)[2] == "5.60 A"
  expect saved(tab, vehicle: :sweeper).lamps[2].track.pattern
    == stock.for_vehicle(:sweeper).lamps[2].track.pattern
}
