import test_tabs { BrowserTab, css, role }
import ./pages { enter, open_paused }

with test_tabs

fn open_on_lamp() -> BrowserTab {
  tab = open_paused()
  tab.click("Lamp 3: Grille right")
  tab
}

fn refusal(tab: BrowserTab, field: Str, text: Str) -> Text {
  enter(tab, field, text)
  said = tab.texts(css(".toast, #notices")).join(" ")
  if tab.is_visible("Dismiss") { tab.click("Dismiss") }
  said
}

test "a refused entry is told its range and unit, and leaves nothing to undo" {
  tab = open_on_lamp()
  expect refusal(tab, "Height (cm)", "500").contains("0 to 420 cm")
  expect refusal(tab, "Draw (A)", "100").contains("0 to 99.99 A")
  tab.click(role(:tab, "Setup"))
  expect refusal(tab, "Loop (ticks)", "1").contains("2 to 64 ticks")
  expect refusal(tab, "Distance (m)", "7").contains("8 to 60 m")
  expect tab.is_disabled("Undo")
}
