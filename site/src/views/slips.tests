// A click that slips moves nothing, and a drag doesn't depend on how far the page is scrolled.
import test_tabs { BrowserTab, css, role, wait }
import ../rules/stock
import ./pages { Hand, Pixel, enter, middle_of, open_in_window, place, saved }

with test_tabs

fn scroll_to_bottom(tab: BrowserTab) {
  tab.scroll_by(css("#street"), 0.0, 2000.0)
  wait(1s)
  expect tab.bounding_box(css("html")).y < 0.0
}

fn lamp_on_outline(tab: BrowserTab, number: Int) -> Pixel {
  middle_of(tab, css("#plan [data-lamp='{number}'] circle"))
}

// From 8 m, the list of findings is longer than the Lamp tab that takes its place.
fn open_long_findings(tab: BrowserTab) {
  tab.click(role(:tab, "Setup"))
  enter(tab, "Distance (m)", "8")
  tab.click(role(:tab, "Findings"))
}

test "a click that slips a pixel picks a lamp on a scrolled page, and leaves it where it is" {
  (hand, width, height) = each((Hand.mouse, 1366, 768), (Hand.finger, 1180, 740))
  tab = open_in_window(width, height)
  open_long_findings(tab)
  scroll_to_bottom(tab)
  hand.press(tab, lamp_on_outline(tab, 6), right: 1.0)
  expect tab.texts(css("#plan .marker.selected")) == ["6"]
  expect place(tab) == ["-330", "-95", "215"] and tab.is_checked("Tips with the body")
  tab.click(role(:tab, "Findings"))
  expect tab.texts(css("#findings-raised .blind b")).has("Rear, 172° to 188°")
}

test "so does one on the side view" {
  tab = open_in_window(1366, 768)
  tab.click("Lamp 6: Tailgate left")
  each(Hand.all).press(tab, middle_of(tab, css("#side-view .marker circle")), down: 1.0)
  expect place(tab) == ["-330", "-95", "215"] and tab.is_disabled("Undo")
}

test "a drag that clears a warning on a scrolled page ends where the pointer does" {
  tab = open_in_window(1366, 768)
  tab.click("Lamp 6: Tailgate left")
  enter(tab, "Ahead (cm)", "-430")
  scroll_to_bottom(tab)
  at = lamp_on_outline(tab, 6)
  Hand.mouse.drag(tab, at, List.filled_by(5, i => Pixel { ..at, y: at.y - 5.0 * F64(i + 1) }))
  expect place(tab) == ["-330", "-95", "215"]
}
