// A press takes the entry that's being typed, and then works, as if Enter had been pressed first.
import test_tabs { BrowserTab, css, role, wait }
import ../rules/design { Design }
import ../rules/samples { sign, with_pieces }
import ../rules/stock
import ./page_steps { Hand, Pixel, enter, middle_of, open_in_window, pins, saved, store }

with test_tabs

fn open_on_beacon() -> BrowserTab {
  tab = open_in_window(1920, 1080)
  tab.click("Sweeper")
  tab.click("Lamp 1: Roof beacon")
  tab
}

fn heights(tab: BrowserTab) -> List<Int> {
  saved(tab, vehicle: :sweeper).lamps.map(lamp => Int(lamp.fitting.z))
}

test "a lamp is pinned after an entry that brings a warning, and a suggestion leaves it alone" {
  tab = open_on_beacon()
  tab.type("Height (cm)", "310")
  each(Hand.all).press(tab, middle_of(tab, "Pin offset"))
  expect heights(tab)[0] == 310 and tab.count(css(".pane .alert")) == 1 and pins(tab) == [1]
  tab.click("Suggest offsets")
  tab.click("Apply offsets")
  expect tab.value("Offset (ticks)") == "0" and tab.texts(css("#summary-peak dd")) == ["5.60 A"]
}

test "a press on the switch's words pins it as one on the switch does" {
  tab = open_on_beacon()
  tab.type("Height (cm)", "310")
  switch = middle_of(tab, "Pin offset")
  each(Hand.all)
    .press(tab, Pixel { ..switch, x: switch.x + tab.bounding_box("Pin offset").width * 1.5 })
  expect heights(tab)[0] == 310 and pins(tab) == [1]
}

test "it's mirrored or removed after one too" {
  (button, left) =
    each(("Mirror", "310 130 130 120 120 237 237 310"), ("Remove", "130 130 120 120 237 237"))
  tab = open_on_beacon()
  tab.type("Height (cm)", "310")
  Hand.mouse.press(tab, middle_of(tab, button))
  expect heights(tab).map(it => "{it}").join(" ") == left
}

test "and it's pinned after an entry that clears a warning" {
  tab = open_on_beacon()
  enter(tab, "Height (cm)", "310")
  tab.type("Height (cm)", "270")
  Hand.mouse.press(tab, middle_of(tab, "Pin offset"))
  expect heights(tab)[0] == 270 and tab.count(css(".pane .alert")) == 0 and pins(tab) == [1]
}

// Each entry moves or covers some of the controls in its tab, or shortens the page.
table Entry      | pane: Str   | field: Str        | before: Str | typed: Str {
  brings_warning | "Lamp"      | "Height (cm)"     | "290"       | "400"
  clears_warning | "Lamp"      | "Height (cm)"     | "400"       | "290"
  refused        | "Lamp"      | "Height (cm)"     | "290"       | "999"
  long_name      | "Equipment" | "Name of piece 1" | "Sign"      | "Arrow board and its two posts, behind the cab"
}

fn Entry.controls(self) -> List<Text> {
  in_tab: List<Text> = if @pane == "Lamp" {
    ["Pin offset", css("[role=switch][data-tip]"), "Mirror", "Remove", "Beam (°)"]
  } else {
    ["Tips with the body", "Remove"]
  }

  in_tab + ["Slide lamp 2 later", role(:button, "Undo")]
}

// The design after the entry and a press on a control, and whether that control has the focus.
fn Entry.outcome(self, tab: BrowserTab, control: Str, press: fn()) -> (Design, Bool) {
  store(tab, with_pieces(stock.for_vehicle(:plow), [sign()]))
  tab.click("Slide lamp 4 later")
  tab.click("Lamp 1: Roof beacon")
  tab.click(role(:tab, @pane))
  if @pane == "Equipment" { tab.click("Piece 1: Sign") }
  enter(tab, @field, @before)
  tab.type(@field, @typed)
  press()

  // Any notice has gone by now.
  tab.hover("Help")
  wait(10s)
  (saved(tab), tab.is_visible(control) and tab.is_focused(control))
}

test "whatever an entry moves, a press does what it does after Enter" {
  set_time_limit(120s)
  (entry, hand) = (each(Entry.all), each(Hand.all))
  tab = open_in_window(1366, 768)
  tab.set_frame_rate(4)
  for control in entry.controls() {
    after_enter = entry.outcome(tab, control, () => {
      tab.press("enter")
      wait(10s)
      tab.click(control)
    })

    at_once = entry.outcome(tab, control, () => {
      tab.hover(control)
      hand.press(tab, middle_of(tab, control))
    })

    expect (control, at_once) == (control, after_enter)
  }
}

test "a press that's dragged off its button takes the entry, and does no more" {
  tab = open_on_beacon()
  tab.type("Height (cm)", "310")
  Hand.mouse.press(tab, middle_of(tab, "Remove"), down: 200.0)
  expect heights(tab) == [310, 130, 130, 120, 120, 237, 237]
}
