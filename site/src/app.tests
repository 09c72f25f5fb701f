import test_tabs { css, role }
import ./rules/samples { piece, with_pieces }
import ./rules/stock
import ./views/page_steps { offset_cells, on_sheet, open_paused, open_with, summary }

with test_tabs

// This is the example in README.md.
test "a mechanic takes the stock plow truck to a clean sheet" {
  tab = open_paused()

  // One more flash breaks up the beacon's long rest.
  tab.click("Lamp 1: Roof beacon")
  tab.type("Tick", "24")
  tab.press_in("Track 1", "enter")

  // An alternating pair on the tail shows while the body is raised.
  tab.click("Add lamp")
  tab.click("Mirror")
  expect summary(tab) == ["8 ticks", "8 ticks", "10.00 A"]

  tab.click("Suggest offsets")
  expect tab.is_visible("Lower the peak by 3.60 A")
  tab.click("Apply offsets")
  expect tab.count(css(".summary .fine")) == 3

  expect on_sheet(tab, "{offset_cells} b").join(" ") == "0 28 12 20 20 0 16 25 9"
  expect on_sheet(tab, ".facts li")[2..]
    == ["Peak: 6.40 A, within the 8.00 A limit", "Average: 4.60 A"]
  expect on_sheet(tab, ".findings li") == [
    "Body down: Within the limit from every side",
    "Body raised: Within the limit from every side",
  ]
}

test "the shortcuts do what the help says, except while a name is being typed" {
  tab = open_paused()
  tab.click("Help")
  expect tab.is_visible("Raise or lower the body")
  expect tab.has_text(css("dialog"), "In the Equipment tab")
  expect tab.has_text(css("dialog"), "Switch on Pin offset in the Lamp tab")
  tab.click("Close")
  for key in [".", ".", ",", "b"] { tab.press(key) }
  expect tab.texts(css("#tick")) == ["Tick 1"]
  expect tab.attribute("Body raised", "aria-pressed") == "true"

  tab.click("Lamp 1: Roof beacon")
  tab.type("Name of lamp 1", "top")
  expect tab.is_visible("Play")
  tab.press_in("Help", "p")
  tab.press("w")
  expect tab.is_visible("Pause") and tab.attribute("Walk around", "aria-pressed") == "true"
}

test "every tip is on a control, where the keyboard's focus shows it" {
  tab = open_paused()
  tab.click("Lamp 3: Grille right")
  for pane in ["Findings", "Lamp", "Equipment", "Setup"] {
    tab.click(role(:tab, pane))
    expect tab.count(css("[data-tip]")) > 0
    expect tab.texts(css("[data-tip]:not(button, input, select)")) == []
  }
}

test "the page fits a phone and a tablet" {
  tab = open_paused()
  tab.click("Lamp 7: Tailgate right")
  for width in [360, 800] {
    tab.resize(width, 800)
    expect not tab.overflows_horizontally(css("html"))
  }
}

test "so does the Equipment tab, with a long name that a track shows too" {
  wall = piece((200, -200, 200), (10, 400, 220), name: "W".repeat(80))
  tab = open_with(with_pieces(stock.for_vehicle(:plow), [wall]))
  tab.click("Equipment")
  tab.click(css(".pieces button"))
  for width in [360, 800, 1280] {
    tab.resize(width, 800)
    expect not tab.overflows_horizontally(css("html"))
    expect not tab.overflows_horizontally(css(".sidebar [role=tablist]"))
  }
}

test "random use never breaks the page" {
  set_time_limit(120s)
  open_paused().run_random_steps(60)
}
