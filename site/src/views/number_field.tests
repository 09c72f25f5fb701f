import test_tabs { BrowserTab, css, open_blank_tab, role }
import ./page_steps { Hand, enter, middle_of, open_in_window, open_paused, refusal, saved }

with test_tabs

fn open_on_lamp() -> BrowserTab {
  tab = open_paused()
  tab.click("Lamp 3: Grille right")
  tab
}

test "a refused entry is told its range and unit, and leaves nothing to undo" {
  tab = open_on_lamp()
  expect refusal(tab, "Height (cm)", "500").contains("0 to 420 cm")
  expect refusal(tab, "Draw (A)", "100").contains("0 to 99.99 A")
  tab.click(role(:tab, "Setup"))
  expect refusal(tab, "Loop (ticks)", "1").contains("2 to 64 ticks")
  expect refusal(tab, "Distance (m)", "7").contains("8 to 60 m")
  expect tab.is_disabled("Undo")
}

table Field | pane: Str | label: Str            | least: Str | most: Str | unit: Str | outside: (Str, Str) {
  draw      | "Lamp"    | "Draw (A)"            | "0"        | "99.99"   | " A"      | ("-0.01", "100")
  ahead     | "Lamp"    | "Ahead (cm)"          | "-430"     | "430"     | " cm"     | ("-431", "431")
  right     | "Lamp"    | "Right (cm)"          | "-200"     | "200"     | " cm"     | ("-201", "201")
  height    | "Lamp"    | "Height (cm)"         | "0"        | "420"     | " cm"     | ("-1", "421")
  beam      | "Lamp"    | "Beam (°)"            | "10"       | "360"     | "°"       | ("9", "361")
  aim       | "Lamp"    | "Aim (°)"             | "0"        | "359"     | "°"       | ("-0.5", "359.5")
  offset    | "Lamp"    | "Offset (ticks)"      | "0"        | "31"      | " ticks"  | ("-0.5", "31.5")
  length    | "Setup"   | "Loop (ticks)"        | "2"        | "64"      | " ticks"  | ("1", "65")
  tick      | "Setup"   | "One tick (ms)"       | "20"       | "250"     | " ms"     | ("19", "251")
  gap       | "Setup"   | "Longest gap (ticks)" | "0"        | "64"      | " ticks"  | ("-1", "65")
  peak      | "Setup"   | "Peak current (A)"    | "0"        | "99.99"   | " A"      | ("-0.01", "100")
  distance  | "Setup"   | "Distance (m)"        | "8"        | "60"      | " m"      | ("7", "61")
}

test "that table has every number field in the Lamp tab and Setup" {
  pane = each("Lamp", "Setup")
  tab = open_on_lamp()
  tab.click(role(:tab, pane))
  expect tab.count(css(".pane input:is([type=number], [inputmode])"))
    == Field.all.count(it => it.pane == pane)
}

test "each one gives its range for whatever it refuses, and takes both ends of that range" {
  set_time_limit(120s)
  field = each(Field.all)
  tab = open_on_lamp()
  tab.click(role(:tab, field.pane))
  before = tab.value(field.label)
  for mistake in [field.outside.0, field.outside.1, "", "lots", "25.125", "99999999999999999999"] {
    said = refusal(tab, field.label, mistake)
    expect said.starts_with("{field.label}: ")
      and said.contains(" from {field.least} to {field.most}{field.unit}")
    expect tab.value(field.label) == before and tab.is_disabled("Undo")
  }

  for limit in [field.least, field.most] {
    expect refusal(tab, field.label, limit) == ""
    expect tab.value(field.label).to_float() == limit.to_float()
  }
}

test "so does one that's left with keys that make no number" {
  tab = open_in_chromium()
  tab.press_in("Height (cm)", "e")
  tab.press("enter")
  tab.press("tab")
  expect tab.texts(css(".toast, #notices"))
    == ["Height (cm): Enter a whole number from 0 to 420 cm. ×"]
  expect tab.value("Height (cm)") == "150" and tab.is_disabled("Undo")
}

test "a draw may be typed as the mechanic's language writes it" {
  (language, typed) = each(("fr", "3,5"), ("fr", "3.5"), ("ar-EG", "٣٫٥"), ("en", " 3.5 "))
  tab = open_blank_tab()
  tab.set_language(language)
  tab.visit("/")
  tab.click("Lamp 1: Roof beacon")
  enter(tab, "Draw (A)", typed)
  expect tab.texts(css("#summary-peak dd")) == ["9.10 A"]
}

test "but a thousand isn't taken for one" {
  expect refusal(open_on_lamp(), "Draw (A)", "1,000").contains("0 to 99.99 A")
}

// Only Chromium's own fields would drop a key, and asking about the layout moves the test there.
fn open_in_chromium() -> BrowserTab {
  tab = open_paused()
  tab.click("Lamp 2: Grille left")
  expect tab.bounding_box("Height (cm)").width > 0.0
  tab
}

test "a decimal comma or a unit is refused, and isn't dropped from the entry" {
  tab = open_in_chromium()
  expect refusal(tab, "Aim (°)", "22,5") == "Aim (°): Enter a whole number from 0 to 359°. ×"
  expect refusal(tab, "Height (cm)", "5 ft").contains("0 to 420 cm")
  expect tab.value("Aim (°)") == "345" and tab.value("Height (cm)") == "150"
  tab.click(role(:tab, "Setup"))
  expect refusal(tab, "One tick (ms)", "12,5").contains("20 to 250 ms")
  expect tab.value("One tick (ms)") == "25" and tab.is_disabled("Undo")
}

test "the arrow keys, wrapping, a minus sign and a comma in amps all work" {
  tab = open_in_chromium()
  tab.press_in("Height (cm)", "up")
  expect tab.value("Height (cm)") == "151" and saved(tab).lamps[1].fitting.z == 151
  enter(tab, "Aim (°)", "370")
  enter(tab, "Right (cm)", "-70")
  enter(tab, "Draw (A)", "1,5")
  expect ["Aim (°)", "Right (cm)", "Draw (A)"].map(it => tab.value(it)) == ["10", "-70", "1.50"]
}

// With its stray characters dropped, or all that follows them, each would be a number that fits.
const strays: List<Text> = ["2,4", "2 4", "24 ft", "2_4", "24,", "~24", "2²"]

test "no whole-number field takes a part of an entry, whether it's typed, pasted or stepped" {
  set_time_limit(120s)
  pane = each("Lamp", "Setup", "Equipment")
  tab = open_in_chromium()
  tab.click(role(:tab, pane))
  if pane == "Equipment" { tab.click("Add piece") }
  before = saved(tab)
  labels = tab.texts(css(".fields label:has(input)"))
    .filter(label => label.ends_with(")") and not label.ends_with("(A)"))
  expect labels.size == if pane == "Setup" { 4 } else { 6 }
  for label in labels {
    for i, mistake in strays {
      tab.type(label, if i % 3 == 1 { "" } else { mistake })
      if i % 3 == 1 { tab.paste(label, mistake) }
      tab.press(if i % 3 == 2 { "up" } else { "enter" })
      expect (mistake, saved(tab)) == (mistake, before)
      expect tab.has_text(css(".toast"), "{label}: Enter a whole number from ")
      tab.click("Dismiss")
    }
  }
}

test "an arrow key steps from what's typed, and saves it" {
  (field, typed, key, shown) = each(
    ("Height (cm)", "200", "down", "199"),
    ("Height (cm)", "149", "up", "150"),
    ("Height (cm)", "", "up", "1"),
    ("Height (cm)", "420", "up", "150"),
    ("Aim (°)", "0", "down", "359"),
  )
  tab = open_in_chromium()
  tab.type(field, typed)
  tab.press(key)
  expect tab.value(field) == shown
  tab.press("tab")
  tab.reload()
  tab.click("Lamp 2: Grille left")
  expect tab.value(field) == shown
}

test "so do the arrows in the field, for a mouse" {
  tab = open_in_chromium()
  tab.type("Height (cm)", "200")
  tab.click(css(":focus + .steppers > :first-child"))
  expect saved(tab).lamps[1].fitting.z == 201
  tab.double_click(css(":focus + .steppers > :last-child"))
  expect saved(tab).lamps[1].fitting.z == 199 and tab.value("Height (cm)") == "199"
}

// A field's own arrows show only while the mouse is over it, or it has the focus.
fn click_arrow(tab: BrowserTab, field: Str, arrow: Str) {
  tab.hover(field)
  Hand.mouse.press(tab, middle_of(tab, css(".stepped:hover .steppers > {arrow}")))
}

test "another field's arrow takes the entry and then steps, and each is one Undo" {
  tab = open_in_window(1920, 1080)
  tab.click("Lamp 1: Roof beacon")
  tab.type("Height (cm)", "400")
  click_arrow(tab, "Offset (ticks)", ":last-child")
  expect tab.value("Height (cm)") == "400" and tab.value("Offset (ticks)") == "31"
  expect tab.has_text(css(".pane .alert"), "has nothing to be bolted to")

  click_arrow(tab, "Beam (°)", ":first-child")
  expect tab.texts(css(".toast")) == ["Beam (°): Enter a whole number from 10 to 360°. ×"]
  expect tab.value("Beam (°)") == "360"
  tab.click("Dismiss")

  tab.click("Undo")
  expect tab.value("Height (cm)") == "400" and tab.value("Offset (ticks)") == "0"
  tab.click("Undo")
  expect tab.value("Height (cm)") == "290" and tab.is_disabled("Undo")
}

test "a step from what's typed is one Undo, and the field follows it" {
  tab = open_in_chromium()
  tab.type("Height (cm)", "200")
  tab.press("up")
  tab.click("Undo")
  expect tab.value("Height (cm)") == "150" and tab.is_disabled("Undo")
}

test "the number that a field began with can be typed again after a step" {
  tab = open_in_chromium()
  tab.type("Height (cm)", "200")
  tab.press("up")
  tab.type("Height (cm)", "150")
  tab.press(each("enter", "tab"))
  expect saved(tab).lamps[1].fitting.z == 150
}
