import test_tabs { BrowserTab, css, role }
import ../rules/design { Design }
import ../rules/stock
import ./page_steps { drag, enter, open_paused, saved, store }

with test_tabs

// A drag across each thing that can be dragged, while lamp 1 is selected.
table Gesture | target: Str              | from: (F64, F64) | to: (F64, F64) {
  this_lamp   | "#plan"                  | (0.0, -110.0)    | (40.0, -150.0)
  other_lamp  | "#plan"                  | (65.0, -330.0)   | (20.0, -380.0)
  height      | "#side-view"             | (110.0, -290.0)  | (150.0, -350.0)
  stroke      | "[aria-label='Track 1']" | (300.0, 10.0)    | (400.0, 10.0)
}

fn Gesture.begin(self, tab: BrowserTab, finger: Int = 1) {
  tab.finger_down(css(@target), @from.0, @from.1, finger: finger)
}

fn Gesture.finish(self, tab: BrowserTab, finger: Int = 1) {
  tab.finger_move(css(@target), @to.0, @to.1, finger: finger)
  tab.finger_up(finger: finger)
}

// The design after some steps, starting from the stock one with lamp 1 picked.
fn outcome(tab: BrowserTab, steps: fn()) -> Design {
  store(tab, stock.for_vehicle(:plow))
  tab.click("Lamp 1: Roof beacon")
  steps()
  tab.focus("Help")
  saved(tab)
}

test "an entry counts as if Enter had been pressed, whatever a finger drags next" {
  set_time_limit(120s)
  gesture = each(Gesture.all)
  tab = open_paused()
  for (pane, field, text) in [
    ("Lamp", "Name of lamp 1", "Strobe"),
    ("Lamp", "Ahead (cm)", "112"),
    ("Lamp", "Offset (ticks)", "3"),
    ("Setup", "Loop (ticks)", "12"),
  ] {
    if pane == "Setup" and gesture == :height { continue }
    designs = [true, false].map(presses_enter => outcome(tab, () => {
      tab.click(role(:tab, pane))
      if presses_enter { enter(tab, field, text) } else { tab.type(field, text) }
      gesture.begin(tab)
      gesture.finish(tab)
    }))

    expect designs[0] == designs[1]
  }
}

test "a drag saves the same, whatever a second finger does in the middle of it" {
  set_time_limit(120s)
  first = each(Gesture.all)
  tab = open_paused()
  alone = outcome(tab, () => {
    first.begin(tab)
    first.finish(tab)
  })

  expect alone != stock.for_vehicle(:plow)
  for second in Gesture.all {
    expect alone == outcome(tab, () => {
      first.begin(tab)
      second.begin(tab, finger: 2)
      second.finish(tab, finger: 2)
      first.finish(tab)
    })
  }
}

test "a drag ends when its finger lifts, even if the picture that it began on has gone" {
  tab = open_paused()
  kept = outcome(tab, () => {
    Gesture.height.begin(tab)
    tab.finger_move(css("#side-view"), 110.0, -350.0)
    tab.press_in(role(:tab, "Lamp"), "right")
    expect not tab.is_visible(css("#side-view"))
    tab.finger_up()
  })

  expect kept.lamps[0].fitting.z == 350
}

test "a drag whose picture has gone doesn't pass to the lamp that was last dragged on the outline" {
  tab = open_paused()
  drag(tab, (0.0, -110.0), (40.0, -150.0))
  before = saved(tab)
  tab.point_at(css("#side-view"), 150.0, -290.0)
  tab.pointer_down()
  tab.press_in(role(:tab, "Lamp"), "right")
  tab.point_at(css("#plan"), -100.0, 100.0)
  tab.pointer_up()
  expect saved(tab) == before and before != stock.for_vehicle(:plow)
}
