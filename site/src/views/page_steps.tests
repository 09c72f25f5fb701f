// Steps and readings that the page tests share. This file has no tests of its own.
import json
import test_tabs { BoundingBox, BrowserTab, css, open_tab, role, wait }
import ../rules/design { Design }
import ../rules/equipment { Piece }
import ../rules/stock
import ../rules/vehicle { Vehicle }

// The plow truck's stock lamps, stopped at the start of the loop.
pub fn open_paused() -> BrowserTab {
  tab = open_tab("/")
  tab.type("Tick", "1")
  tab.type("Tick", "0")
  tab
}

pub fn open_in_window(width: Int, height: Int) -> BrowserTab {
  tab = open_paused()
  tab.resize(width, height)
  tab
}

pub fn open_equipment() -> BrowserTab {
  tab = open_paused()
  tab.click("Equipment")
  tab
}

pub fn open_with(design: Design) -> BrowserTab {
  tab = open_paused()
  store(tab, design)
  tab.click(design.vehicle.label)
  tab
}

fn key_of(vehicle: Vehicle) -> Text { vehicle.name.replace("_", "-") }

pub fn store(tab: BrowserTab, design: Design) {
  tab.store(:local, key_of(design.vehicle), json.encode(design))
}

pub fn saved(tab: BrowserTab, vehicle: Vehicle = :plow) -> Design {
  json.decode<Design>(tab.stored(:local, key_of(vehicle)) else return stock.for_vehicle(vehicle))
}

pub fn open_as_file(tab: BrowserTab, contents: [u8]) {
  tab.add_file("lamps.json", "application/json", contents)
  tab.type(css("input[type=file]"), "lamps.json")
  wait(100ms)
}

pub fn enter(tab: BrowserTab, field: Str, text: Str) {
  tab.type(field, text)
  tab.press("enter")
}

pub fn set_loop(tab: BrowserTab, ticks: Int) {
  tab.click(role(:tab, "Setup"))
  enter(tab, "Loop (ticks)", "{ticks}")
}

// Flips "Pin offset" for each of these lamps.
pub fn flip_pins(tab: BrowserTab, numbers: [Int]) {
  for number in numbers {
    tab.click(css("[data-lamp='{number}'] .lane-name"))
    tab.click("Pin offset")
  }
}

// The numbers of the lamps whose tracks have a pin.
pub fn pins(tab: BrowserTab) -> List<Int> {
  List
    .filled_by(tab.count(css(".lane[data-lamp]")), i => i + 1)
    .filter(number => tab.count(css("[data-lamp='{number}'] .pin")) > 0)
}

// Types a piece into the Equipment tab.
pub fn add_piece(tab: BrowserTab, piece: Piece) {
  tab.click(role(:tab, "Equipment"))
  tab.click("Add piece")
  enter(tab, "Name of piece {tab.count(css(".pieces button"))}", piece.name)
  numbers: List<Int> = [piece.x, piece.y, piece.z, piece.length, piece.width, piece.height]
  for i, field in piece_fields { enter(tab, field, "{numbers[i]}") }
  if piece.tips { tab.click("Tips with the body") }
}

pub const piece_fields: List<Text> = [
  "Ahead (cm)", "Right (cm)", "Bottom (cm)", "Length (cm)", "Width (cm)", "Height (cm)",
]

// What the page says to an entry, which is nothing if it's taken.
pub fn refusal(tab: BrowserTab, field: Str, text: Str) -> Text {
  enter(tab, field, text)
  said = tab.texts(css(".toast, #notices")).join(" ")
  if tab.is_visible("Dismiss") { tab.click("Dismiss") }
  said
}

// The places are in the picture's own centimeters.
pub fn drag(tab: BrowserTab, from: (F64, F64), to: (F64, F64), picture: Str = "#plan") {
  tab.point_at(css(picture), from.0, from.1)
  tab.pointer_down()
  tab.point_at(css(picture), to.0, to.1)
  tab.pointer_up()
}

// A hand works in the window's own pixels, so it stays where it is if the page moves under it.
pub type Hand = mouse | finger
pub data Pixel { x: F64, y: F64 }

pub fn Pixel.in_middle(box: BoundingBox) -> Pixel {
  Pixel { x: box.x + box.width / 2.0, y: box.y + box.height / 2.0 }
}

// The whole pixel that a hand would aim at.
pub fn middle_of(tab: BrowserTab, target: Str) -> Pixel {
  Pixel { x, y } = Pixel.in_middle(tab.bounding_box(target))
  Pixel { x: x.round(), y: y.round() }
}

// It may move this many pixels right and down before it lets go.
pub fn Hand.press(self, tab: BrowserTab, at: Pixel, right: F64 = 0.0, down: F64 = 0.0) {
  to = Pixel { x: at.x + right, y: at.y + down }
  @drag(tab, at, [to].filter(it => it != at))
}

pub fn Hand.drag(self, tab: BrowserTab, from: Pixel, through: [Pixel]) {
  (front, x, y) = in_front(tab, from)
  if self == :mouse {
    tab.point_at(front, x, y)
    tab.pointer_down()
  } else {
    tab.finger_down(front, x, y)
  }

  for pixel in through { @move(tab, pixel) }
  if self == :mouse { tab.pointer_up() } else { tab.finger_up() }
}

fn Hand.move(self, tab: BrowserTab, to: Pixel) {
  (front, x, y) = in_front(tab, to)
  if self == :mouse { tab.point_at(front, x, y) } else { tab.finger_move(front, x, y) }
}

pub fn Hand.press_twice(self, tab: BrowserTab, at: Pixel) {
  @press(tab, at)
  wait(200ms)
  @press(tab, at)
}

// The open dialog or else the page, and where a pixel is in that.
fn in_front(tab: BrowserTab, at: Pixel) -> (Text, F64, F64) {
  front = css(if tab.count(css("dialog")) > 0 { "dialog" } else { "html" })
  box = tab.bounding_box(front)
  (front, at.x - box.x, at.y - box.y)
}

// Where the Lamp tab says that its lamp is.
pub fn place(tab: BrowserTab) -> List<Text> {
  ["Ahead (cm)", "Right (cm)", "Height (cm)"].map(field => tab.value(field))
}

// Reads a percentage back from an element's style.
pub fn styled(tab: BrowserTab, selector: Str, property: Str) -> F64 {
  style = tab.attribute(css(selector), "style") else panic("{selector} has no style")
  (_, some(rest)) = style.cut_text("{property}:") else panic("{selector} has no {property}")
  rest.cut('%').0.trim().to_float() else panic("{property} isn't a percentage")
}

// The flashes that are drawn in a lane, written with "#" for a lit tick.
pub fn drawn(tab: BrowserTab, lane: Str, length: Int = 32) -> Text {
  var text = ""
  for n in 1..=tab.count(css("{lane} .flash")) {
    [start, width] = ["left", "width"].map(property => {
      share = styled(tab, "{lane} .flash:nth-child({n})", property) / 100.0
      (share * F64(length)).round().to_int_clamped()
    }) else panic("two were asked for")

    text.add(".".repeat(start - text.size) + "#".repeat(width))
  }

  text + ".".repeat(length - text.size)
}

pub fn track_of(tab: BrowserTab, number: Int, length: Int = 32) -> Text {
  drawn(tab, ".lane[data-lamp='{number}']", length: length)
}

// The longest gap with the body down, the longest with it raised, and the peak.
pub fn summary(tab: BrowserTab) -> List<Text> { tab.texts(css(".summary dd")) }

// Opens the sheet, reads all that a selector finds on it, and closes it again.
pub fn on_sheet(tab: BrowserTab, selector: Str) -> List<Text> {
  tab.click("Print settings")
  found = tab.texts(css("dialog :is({selector})"))
  tab.click("Close")
  found
}

// Selects each lamp's offset on the sheet, with any pin or link.
pub const offset_cells = "tbody td:nth-child(6)"

// Findings and the sheet have to say the same.
pub fn warnings(tab: BrowserTab) -> List<Text> {
  tab.click(role(:tab, "Findings"))
  on_screen = tab.texts(css(".pane .alert"))
  expect on_sheet(tab, ".alert") == on_screen
  tab.click(role(:tab, "Lamp"))
  on_screen
}
