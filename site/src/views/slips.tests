// A click that slips moves nothing, and a drag doesn't depend on how far the page is scrolled.
import test_tabs { BrowserTab, css, role, wait }
import ../rules/design { Design }
import ../rules/stock
import ./page_steps { Hand, Pixel, enter, middle_of, open_in_window, place, saved, store }

with test_tabs

fn scroll(tab: BrowserTab, down: F64) {
  tab.scroll_by(css(".sidebar"), 0.0, down)
  wait(1s)
}

fn scroll_to_bottom(tab: BrowserTab) {
  scroll(tab, 2000.0)
  expect tab.bounding_box(css("html")).y < 0.0
}

fn lamp_on_outline(tab: BrowserTab, number: Int) -> Pixel {
  middle_of(tab, css("#plan [data-lamp='{number}'] circle"))
}

// From 8 m, the list of findings is longer than the Lamp tab that takes its place.
fn open_long_findings(tab: BrowserTab) {
  tab.click(role(:tab, "Setup"))
  enter(tab, "Distance (m)", "8")
  tab.click(role(:tab, "Findings"))
}

test "a click that slips a pixel picks a lamp on a scrolled page, and leaves it where it is" {
  (hand, width, height) = each((Hand.mouse, 1366, 768), (Hand.finger, 1180, 740))
  tab = open_in_window(width, height)
  open_long_findings(tab)
  scroll_to_bottom(tab)
  hand.press(tab, lamp_on_outline(tab, 6), right: 1.0)
  expect tab.texts(css("#plan .marker.selected")) == ["6"]
  expect place(tab) == ["-330", "-95", "215"] and tab.is_checked("Tips with the body")
  tab.click(role(:tab, "Findings"))
  expect tab.texts(css("#findings-raised .blind b")).has("Rear, 172° to 188°")
}

test "so does one on the side view" {
  tab = open_in_window(1366, 768)
  tab.click("Lamp 6: Tailgate left")
  each(Hand.all).press(tab, middle_of(tab, css("#side-view .marker circle")), down: 1.0)
  expect place(tab) == ["-330", "-95", "215"] and tab.is_disabled("Undo")
}

test "a drag that clears a warning on a scrolled page ends where the pointer does" {
  tab = open_in_window(1366, 768)
  tab.click("Lamp 6: Tailgate left")
  enter(tab, "Ahead (cm)", "-430")
  scroll_to_bottom(tab)
  at = lamp_on_outline(tab, 6)
  Hand.mouse.drag(tab, at, List.filled_by(5, i => Pixel { ..at, y: at.y - 5.0 * F64(i + 1) }))
  expect place(tab) == ["-330", "-95", "215"]
}

// Each leaves the page at a length that a press on a picture, or a drag, may then shorten.
type Start = long_findings | warned | entry_clears_warning

table Grip   | selector: Str {
  this_lamp  | "#plan [data-lamp='6'] circle"
  other_lamp | "#plan [data-lamp='7'] circle"
  handle     | "#plan circle.aim"
  side_view  | "#side-view"
}

// The design after some steps at one grip, with lamp 6 picked.
fn Start.outcome(self, tab: BrowserTab, grip: Grip, is_scrolled: Bool, steps: fn(Pixel)) -> Design {
  store(tab, stock.for_vehicle(:plow))
  tab.click("Lamp 6: Tailgate left")
  match self {
    :long_findings => open_long_findings(tab)
    :warned => enter(tab, "Ahead (cm)", "-400")
    :entry_clears_warning => {
      enter(tab, "Height (cm)", "400")
      tab.type("Height (cm)", "215")
    }
  }

  if is_scrolled { scroll_to_bottom(tab) } else { scroll(tab, -2000.0) }
  steps(middle_of(tab, css(grip.selector)))
  tab.focus("Help")
  saved(tab)
}

fn Start.grips(self) -> List<Grip> {
  Grip.all.filter(it => it != :side_view or self != :long_findings)
}

test "whatever is clicked in either picture, a slip changes nothing" {
  set_time_limit(120s)
  (start, hand) = (each(Start.all), each(Hand.all))
  tab = open_in_window(1366, 768)
  untouched = start.outcome(tab, :this_lamp, false, _ => {})
  for grip in start.grips() {
    clicked = start.outcome(tab, grip, true, at => {
      for (right, down) in [(1.0, 0.0), (-1.0, 1.0), (0.0, -2.0)] {
        hand.press(tab, Pixel { ..at, x: at.x + 3.0 }, right: right, down: down)
      }
    })

    expect (grip, clicked) == (grip, untouched)
  }
}

test "whatever is dragged, it ends where it does with the page at the top" {
  set_time_limit(120s)
  (start, hand) = (each(Start.all), each(Hand.all))
  tab = open_in_window(1366, 768)
  untouched = start.outcome(tab, :this_lamp, false, _ => {})
  for grip in start.grips() {
    ends = [false, true].map(is_scrolled => start.outcome(tab, grip, is_scrolled, at => {
      hand.drag(tab, at, [8.0, 16.0].map(far => Pixel { x: at.x + far, y: at.y - far }))
    }))

    expect (grip, ends[1]) == (grip, ends[0]) and ends[0] != untouched
  }
}

test "a double click on a lamp of a scrolled page adds none" {
  tab = open_in_window(1366, 768)
  open_long_findings(tab)
  scroll_to_bottom(tab)
  tab.double_click(css("#plan [data-lamp='6']"))
  expect saved(tab).lamps == stock.for_vehicle(:plow).lamps
}

test "the room that keeps the page still goes once it's scrolled away" {
  tab = open_in_window(1366, 768)
  tab.click("Lamp 6: Tailgate left")
  usual = tab.bounding_box(css("main")).height
  open_long_findings(tab)
  scroll_to_bottom(tab)
  at = lamp_on_outline(tab, 6)
  Hand.mouse.press(tab, at)
  expect lamp_on_outline(tab, 6) == at and tab.bounding_box(css("main")).height > usual
  scroll(tab, -2000.0)
  expect tab.bounding_box(css("main")).height == usual
}

test "removing a lamp doesn't leave a phone's window empty" {
  tab = open_in_window(640, 360)
  tab.click("Lamp 6: Tailgate left")
  tab.click("Remove")
  expect 0.0 < tab.bounding_box(css(".pane .empty")).y < 360.0
}
