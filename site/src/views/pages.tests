// Steps that the page tests share.
import json
import test_tabs { BrowserTab, css, open_tab, role, wait }
import ../rules/design { Design }
import ../rules/equipment { Piece }

// The plow truck's stock lamps, stopped at the start of the loop.
pub fn open_paused() -> BrowserTab {
  tab = open_tab("/")
  tab.type("Tick", "1")
  tab.type("Tick", "0")
  tab
}

pub fn open_equipment() -> BrowserTab {
  tab = open_paused()
  tab.click("Equipment")
  tab
}

pub fn open_with(design: Design) -> BrowserTab {
  tab = open_paused()
  tab.store(:local, design.vehicle.name.replace("_", "-"), json.encode(design))
  tab.click(design.vehicle.label)
  tab
}

pub fn open_as_file(tab: BrowserTab, contents: [u8]) {
  tab.add_file("lamps.json", "application/json", contents)
  tab.type(css("input[type=file]"), "lamps.json")
  wait(100ms)
}

pub fn enter(tab: BrowserTab, field: Str, text: Str) {
  tab.type(field, text)
  tab.press("enter")
}

// Flips "Pin offset" for each of these lamps.
pub fn flip_pins(tab: BrowserTab, numbers: [Int]) {
  for number in numbers {
    tab.click(css("[data-lamp='{number}'] .lane-name"))
    tab.click("Pin offset")
  }
}

// The numbers of the lamps whose tracks have a pin.
pub fn pins(tab: BrowserTab) -> List<Int> {
  List
    .filled_by(tab.count(css(".lane[data-lamp]")), i => i + 1)
    .filter(number => tab.count(css("[data-lamp='{number}'] .pin")) > 0)
}

// Types a piece into the Equipment tab.
pub fn add_piece(tab: BrowserTab, piece: Piece) {
  tab.click(role(:tab, "Equipment"))
  tab.click("Add piece")
  enter(tab, "Name of piece {tab.count(css(".pieces button"))}", piece.name)
  numbers: List<Int> = [piece.x, piece.y, piece.z, piece.length, piece.width, piece.height]
  for i, field in piece_fields { enter(tab, field, "{numbers[i]}") }
  if piece.tips { tab.click("Tips with the body") }
}

pub const piece_fields: List<Text> = [
  "Ahead (cm)", "Right (cm)", "Bottom (cm)", "Length (cm)", "Width (cm)", "Height (cm)",
]

// What the page says to an entry, which is nothing if it's taken.
pub fn refusal(tab: BrowserTab, field: Str, text: Str) -> Text {
  enter(tab, field, text)
  said = tab.texts(css(".toast, #notices")).join(" ")
  if tab.is_visible("Dismiss") { tab.click("Dismiss") }
  said
}

// The places are in the picture's own centimeters.
pub fn drag(tab: BrowserTab, from: (F64, F64), to: (F64, F64), picture: Str = "#plan") {
  tab.point_at(css(picture), from.0, from.1)
  tab.pointer_down()
  tab.point_at(css(picture), to.0, to.1)
  tab.pointer_up()
}

// Where the Lamp tab says that its lamp is.
pub fn place(tab: BrowserTab) -> List<Text> {
  ["Ahead (cm)", "Right (cm)", "Height (cm)"].map(field => tab.value(field))
}

// Reads a percentage back from an element's style.
pub fn styled(tab: BrowserTab, selector: Str, property: Str) -> F64 {
  style = tab.attribute(css(selector), "style") else panic("{selector} has no style")
  (_, some(rest)) = style.cut_text("{property}:") else panic("{selector} has no {property}")
  rest.cut('%').0.trim().to_float() else panic("{property} isn't a percentage")
}

// The flashes that are drawn in a lane, written with "#" for a lit tick.
pub fn drawn(tab: BrowserTab, lane: Str, length: Int = 32) -> Text {
  var text = ""
  for n in 1..=tab.count(css("{lane} .flash")) {
    [start, width] = ["left", "width"].map(property => {
      share = styled(tab, "{lane} .flash:nth-child({n})", property) / 100.0
      (share * F64(length)).round().to_int_clamped()
    }) else panic("two were asked for")

    text.add(".".repeat(start - text.size) + "#".repeat(width))
  }

  text + ".".repeat(length - text.size)
}

pub fn track_of(tab: BrowserTab, number: Int, length: Int = 32) -> Text {
  drawn(tab, ".lane[data-lamp='{number}']", length: length)
}

// Findings and the sheet have to say the same.
pub fn warnings(tab: BrowserTab) -> List<Text> {
  tab.click(role(:tab, "Findings"))
  on_screen = tab.texts(css(".pane .alert"))
  tab.click("Print settings")
  expect tab.texts(css("dialog .alert")) == on_screen
  tab.click("Close")
  tab.click(role(:tab, "Lamp"))
  on_screen
}
