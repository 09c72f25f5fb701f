import test_tabs { BrowserTab, css, role, wait }
import ../rules/samples { tail_mast }
import ../rules/stock
import ./page_steps {
  enter, offset_cells, on_sheet, open_paused, open_with, place, saved, set_loop, summary, track_of,
}

with test_tabs

test "a lamp on the tail of the chassis cures the raised body's blind spot" {
  tab = open_paused()
  tab.click("Add lamp")
  expect place(tab) == ["-380", "45", "80"] and tab.value("Aim (°)") == "180"
  expect summary(tab) == ["16 ticks", "20 ticks", "10.00 A"]
  enter(tab, "Beam (°)", "20")
  expect tab.texts(css("#summary-raised dd")) == ["Blind"]
}

test "a draw is added to the peak, and one that makes no sense is turned down" {
  tab = open_paused()
  tab.click("Lamp 1: Roof beacon")
  enter(tab, "Draw (A)", "0.45")
  for mistake in ["-1", "100", "lots", ""] { enter(tab, "Draw (A)", mistake) }
  expect tab.texts(css("#summary-peak dd")) == ["6.05 A"]
}

test "a pattern keeps its offset, and an offset moves one lamp of a link and wraps round" {
  tab = open_paused()
  tab.click("Lamp 3: Grille right")
  tab.type("Pattern", "Single")
  expect track_of(tab, 3) == "................########........"
  enter(tab, "Offset (ticks)", "-2")
  expect track_of(tab, 3) == "######........................##"
  expect track_of(tab, 2) == "####..######...................."
  expect tab.value("Offset (ticks)") == "30"
}

test "the keyboard is told, as the mouse is, that an offset moves one lamp of a link" {
  tab = open_paused()
  tab.click("Lamp 3: Grille right")
  tab.press_in("Pattern", "tab")
  wait(1s)
  expect tab.texts(role(:tooltip)) == ["Delays this lamp alone, even if it's linked"]
}

test "a lamp that's taken out of its link no longer slides with it" {
  tab = open_paused()
  tab.click("Lamp 3: Grille right")
  tab.type("Link", "None")
  tab.click("Slide lamp 2 later")
  expect tab.value("Offset (ticks)") == "16"
}

test "an entry that's left half done goes to its own lamp when another is picked" {
  tab = open_paused()
  tab.click("Lamp 1: Roof beacon")
  tab.type("Name of lamp 1", "Big bubble")
  tab.point_at(css("#plan"), 65.0, -330.0)
  tab.pointer_down()
  tab.pointer_up()
  expect tab.value("Name of lamp 3") == "Grille right"
  expect tab.is_visible("Lamp 1: Big bubble")
}

test "so does one that's left when a finger picks another" {
  tab = open_paused()
  tab.click("Lamp 1: Roof beacon")
  tab.type("Draw (A)", "5")
  tab.finger_down(css("#plan"), 65.0, -330.0)
  tab.finger_up()
  expect tab.value("Name of lamp 3") == "Grille right"
  expect tab.texts(css("#summary-peak dd")) == ["10.60 A"]
}

test "the side view drags a lamp along and up" {
  tab = open_paused()
  tab.click("Lamp 1: Roof beacon")
  tab.point_at(css("#side-view"), 110.0, -290.0)
  tab.pointer_down()
  tab.point_at(css("#side-view"), 150.0, -350.0)
  tab.pointer_up()
  expect place(tab) == ["150", "0", "350"]
}

test "a lamp that's typed into the cab gets a warning" {
  tab = open_paused()
  tab.click("Lamp 1: Roof beacon")
  enter(tab, "Height (cm)", "200")
  expect tab.is_visible("Body down, this lamp is inside the cab.")
}

test "so does one that the vehicle's own body would swing onto" {
  tab = open_with(tail_mast(:leaf_truck))
  tab.click("Lamp 1: Lamp")
  expect not tab.has_text(css(".sidebar"), "is inside")
  enter(tab, "Ahead (cm)", "-340")
  expect tab.is_visible("Body raised, this lamp is inside the leaf box.")
}

test "a lamp stays behind when it no longer tips with the body" {
  tab = open_paused()
  tab.click("Body raised")
  tab.click("Lamp 7: Tailgate right")
  expect tab.attribute(css("#side-view .marker"), "transform") == "translate(-406.0 -167.0)"
  tab.click("Tips with the body")
  expect tab.attribute(css("#side-view .marker"), "transform") == "translate(-330.0 -215.0)"
  expect tab.is_visible("The nearest part is the dump body, which tips. Should this lamp?")
}

test "Remove takes away one lamp, and Mirror makes its twin again" {
  tab = open_paused()
  tab.click("Lamp 3: Grille right")
  tab.click("Remove")
  expect tab.count(css("#plan .marker")) == 6 and not tab.is_visible("Remove")
  tab.click("Lamp 2: Grille left")
  tab.click("Mirror")
  expect tab.value("Name of lamp 7") == "Grille right" and place(tab) == ["330", "65", "150"]
  expect tab.value("Offset (ticks)") == "16" and tab.value("Aim (°)") == "15"
}

test "a lamp on the center line gets a twin in the same place, and one Undo takes back their link" {
  tab = open_paused()
  tab.click("Lamp 1: Roof beacon")
  tab.click("Mirror")
  expect tab.value("Name of lamp 8") == "Roof beacon twin" and place(tab) == ["110", "0", "290"]
  offsets = on_sheet(tab, offset_cells)
  expect (offsets[0], offsets[7]) == ("0 link D", "16 link D") and summary(tab)[2] == "8.80 A"
  expect on_sheet(tab, ".findings li") == [
    "Body down: Within the limit from every side",
    "Body raised, rear, 159° to 201°: No lamp is ever seen",
  ]

  tab.click("Undo")
  expect saved(tab) == stock.for_vehicle(:plow)
}

test "with all six links in use, a twin is added with none" {
  tab = open_paused()
  for (number, link) in [(3, "D"), (5, "E"), (7, "F")] {
    tab.click(css("[data-lamp='{number}'] .lane-name"))
    tab.type("Link", link)
  }

  tab.click("Lamp 1: Roof beacon")
  tab.click("Mirror")
  expect tab.is_visible("Lamp 8: Roof beacon twin")
  expect saved(tab).lamps.map(lamp => lamp.link?.label else "-").join("") == "-ADBECF-"
}

test "a short loop offers just the patterns that fit it" {
  tab = open_paused()
  set_loop(tab, 8)
  tab.click("Lamp 1: Roof beacon")
  expect tab.value("Pattern") == ""
  expect tab.texts(css("select:not([data-tip]) option")).join(", ")
    == "Custom, Single, Double, Half on, Steady, Off"

  tab.type("Pattern", "Off")
  expect summary(tab)[2] == "5.60 A"
  tab.click("Findings")
  expect tab.texts(css("#findings-lowered .blind b"))
    == ["front right, 29° to 31°", "right side, 51° to 152°"]

  tab.click("Lamp 1: Roof beacon")
  tab.type("Pattern", "Steady")
  tab.type("Viewer's bearing", "320")
  expect summary(tab)[2] == "8.80 A" and tab.texts(css("#gap-here")) == ["Never dark from here"]
}

test "what's typed for a lamp is what the sheet prints" {
  tab = open_with(tail_mast(:sweeper))
  tab.click("Lamp 1: Lamp")
  enter(tab, "Name of lamp 1", "Strobe")
  enter(tab, "Draw (A)", "1.05")
  enter(tab, "Ahead (cm)", "-12")
  enter(tab, "Right (cm)", "34")
  enter(tab, "Height (cm)", "356")
  enter(tab, "Beam (°)", "78")
  enter(tab, "Aim (°)", "-20")
  enter(tab, "Offset (ticks)", "3")
  tab.type("Link", "D")
  tab.click("Tips with the body")
  tab.click("Print settings")
  expect tab.texts(css("dialog tbody tr"))
    == ["1 Strobe 1.05 A 12 back, 34 right 356 high, on the body 78° aim 340° 2–3, 5 3 link D"]
}

test "the form closes when its lamp's number passes to another, by Undo or in another tab" {
  (tab, other) = (open_paused(), open_paused())
  tab.click("Lamp 1: Roof beacon")
  tab.click("Remove")
  tab.click("Lamp 1: Grille left")
  tab.click("Undo")
  expect not tab.is_visible("Remove")

  tab.click("Lamp 2: Grille left")
  expect tab.is_visible("Remove")
  other.click("Lamp 1: Roof beacon")
  other.click("Remove")
  expect not tab.is_visible("Remove")
}
