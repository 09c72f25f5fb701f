import test_tabs { BrowserTab, css, role }
import ../rules/samples { cab_shield, piece, sign, with_pieces }
import ../rules/stock
import ../rules/vehicle { Vehicle }
import ./page_steps {
  add_piece, enter, on_sheet, open_equipment, open_with, piece_fields, refusal, warnings,
}

with test_tabs

test "each vehicle offers its own parts, which start on" {
  (vehicle, parts) = each(
    (Vehicle.plow, "Plow, with its frame; Wing plow; Spreader"),
    (Vehicle.sweeper, "Exhaust stack; Hose"),
    (Vehicle.leaf_truck, "Leaf box"),
  )
  tab = open_equipment()
  tab.click(vehicle.label)
  expect tab.texts(css(".pane label")).join("; ") == parts
  expect parts.split_text("; ").list().all(part => tab.is_checked(part))
}

// The parts that the pictures from above, from the side and on the sheet draw, and the street's.
fn shapes_drawn(tab: BrowserTab) -> (List<Int>, Int) {
  tab.click("Lamp 1: Roof beacon")
  tab.click("Print settings")
  pictures = ["#plan rect", "#side-view polygon", ".top rect", ".left polygon", ".right polygon"]
  counts = pictures.map(it => Int(tab.count(css("{it}.part"))))
  tab.click("Close")
  (counts, tab.count(css("#street > path")))
}

test "the leaf box comes off, and goes back on" {
  set_time_limit(120s)
  tab = open_equipment()
  tab.click("Leaf truck")
  (flat, in_street) = shapes_drawn(tab)
  tab.click("Findings")
  before = tab.texts(css(".finding"))
  expect flat == [11, 11, 11, 11, 11] and tab.count(css("#findings-lowered .blind")) == 2

  tab.click("Equipment")
  tab.click("Leaf box")
  loose = "has nothing to be bolted to. It's more than 60 cm from every part that tips."
  expect warnings(tab) == ["Lamp 4, Leaf box left, {loose}", "Lamp 5, Leaf box right, {loose}"]
  expect tab.attribute(css("#plan [data-lamp='5']"), "transform") == "translate(95.0 300.0)"
  tab.click("Findings")
  expect tab.texts(css("#findings-lowered .finding"))
    == ["every side Dark for up to 16 ticks (400 ms)"]
  expect tab.texts(css("#summary-lowered dd")) == ["16 ticks"]
  expect tab.count(css("#plan .band.blind")) == 0
  expect shapes_drawn(tab).0 == [10, 10, 10, 10, 10] and shapes_drawn(tab).1 < in_street
  expect on_sheet(tab, ".off") == ["Taken off: Leaf box"]

  tab.click("Equipment")
  tab.click("Leaf box")
  expect shapes_drawn(tab) == (flat, in_street) and warnings(tab) == []
  tab.click(role(:tab, "Findings"))
  expect tab.texts(css(".finding")) == before
  tab.click("Print settings")
  expect tab.count(css("dialog .off")) == 0
}

test "each part that's taken off is one Undo" {
  tab = open_equipment()
  tab.click("Spreader")
  tab.click("Wing plow")
  tab.click("Undo")
  expect tab.is_checked("Wing plow") and not tab.is_checked("Spreader")
  tab.click("Undo")
  expect tab.is_checked("Spreader") and tab.is_disabled("Undo")
}

test "a cab shield that's typed in changes the findings, and the beacon's track names it" {
  tab = open_equipment()
  add_piece(tab, cab_shield())
  expect tab.texts(css(".pieces button")) == ["Cab shield 100 × 244 × 28 cm"]
  expect tab.texts(css(".alert")) == [] and tab.texts(css("#summary-lowered dd")) == ["Blind"]
  tab.type("Viewer's bearing", "120")
  expect tab.texts(css("[data-lamp='1'] .sight")) == ["behind Cab shield"]
  expect warnings(tab) == []
  tab.click("Findings")
  expect tab.texts(css("#findings-lowered .blind b")) == ["right side, 92° to 131°"]

  tab.click("Equipment")
  tab.click("Tips with the body")
  expect warnings(tab)
    == ["Cab shield has nothing to be bolted to. It touches no part or held piece that stays put."]
  tab.click("Findings")
  expect tab.texts(css("#findings-raised .blind b")) == ["rear right, 92° to 214°"]
  tab.click("Undo")
  tab.click("Equipment")
  expect tab.is_checked("Tips with the body")
}

test "only the Lamp tab asks whether a lamp beside a tipping piece should tip" {
  tab = open_on_pieces([cab_shield()])
  tab.click("Lamp 1: Roof beacon")
  expect tab.texts(css(".pane .alert"))
    == ["The nearest part is the Cab shield, which tips. Should this lamp?"]
  expect warnings(tab) == []
}

fn open_on_pieces(pieces: List<Piece>) -> BrowserTab {
  tab = open_with(with_pieces(stock.for_vehicle(:plow), pieces))
  tab.click("Equipment")
  tab.click(css(".pieces button:first-child"))
  tab
}

test "each field takes just the range that would fit, and says so when it refuses an entry" {
  (field, least, most, in_words) = each(
    ("Ahead (cm)", -430, 330, " (430 back to 330 ahead)"),
    ("Right (cm)", -200, -44, " (200 left to 44 left)"),
    ("Bottom (cm)", 0, 392, ""),
    ("Length (cm)", 1, 430, ""),
    ("Width (cm)", 1, 322, ""),
    ("Height (cm)", 1, 158, ""),
  )
  tab = open_on_pieces([cab_shield()])
  before = tab.value(field)
  for mistake in ["{least - 1}", "{most + 1}", "", "2.5"] {
    expect refusal(tab, field, mistake)
      == "{field}: Enter a whole number from {least} to {most} cm{in_words}. ×"
    expect tab.value(field) == before and tab.is_disabled("Undo")
  }

  for limit in ["{least}", "{most}"] {
    expect refusal(tab, field, limit) == "" and tab.value(field) == limit
  }
}

test "a ninth piece can't be added, and those with no name are numbered as they stand" {
  tab = open_on_pieces(List.filled(7, piece((0, 0, 262), (5, 5, 5))))
  tab.click("Add piece")
  enter(tab, "Name of piece 8", " Vise ")
  expect tab.is_disabled("Add piece")
  tab.click("Piece 2: piece 2")
  tab.click("Remove")
  expect tab.texts(css(".pieces b")).join(", ")
    == "piece 1, piece 2, piece 3, piece 4, piece 5, piece 6, Vise"
  expect not tab.is_disabled("Add piece")
}

fn marked(tab: BrowserTab) -> List<Text> {
  ["x", "y", "width", "height"].filter_map(it => tab.attribute(css("#plan .picked"), it))
}

test "picking a piece shows its numbers, and marks it on the outline in either pose" {
  tab = open_on_pieces([sign(), cab_shield()])
  expect marked(tab) == ["-60", "-160", "120", "10"]
  tab.click("Piece 2: Cab shield")
  expect piece_fields.map(it => tab.value(it)) == ["0", "-122", "262", "100", "244", "28"]
  expect marked(tab) == ["-122", "-100", "244", "100"]
  tab.click("Body raised")
  expect marked(tab) == ["-122", "185", "244", "82"]
}

test "the mark never passes to another piece, after an Undo or on another vehicle" {
  tab = open_on_pieces([sign(), cab_shield()])
  tab.click("Remove")
  expect tab.count(css("#plan .picked")) == 0
  tab.click("Piece 1: Cab shield")
  if each(true, false) { tab.click("Undo") } else { tab.click("Sweeper") }
  expect tab.count(css("#plan .picked")) == 0 and not tab.is_visible("Remove")
}

// The Equipment tab has to say the same as Findings and the sheet.
fn warned_of(tab: BrowserTab) -> List<Text> {
  in_tab = tab.texts(css(".pane .alert"))
  expect warnings(tab) == in_tab
  tab.click("Equipment")
  in_tab.map(it => Text(it.cut_text(" has nothing to be bolted to.").0))
}

test "a mast holds the beacon at once, and is warned of until it's held itself" {
  set_time_limit(120s)
  tab = open_equipment()
  tab.click("Lamp 1: Roof beacon")
  enter(tab, "Height (cm)", "400")
  expect warnings(tab).map(it => it.starts_with("Lamp 1, Roof beacon, has nothing")) == [true]

  add_piece(tab, piece((108, -2, 300), (4, 4, 40), name: "Upper mast"))
  expect warned_of(tab) == ["Upper mast"]
  add_piece(tab, piece((108, -2, 260), (4, 4, 40), name: "Lower mast"))
  expect warned_of(tab) == []
  enter(tab, "Height (cm)", "39")
  expect warned_of(tab) == ["Upper mast"]
  enter(tab, "Bottom (cm)", "261")
  expect warned_of(tab) == ["Upper mast", "Lower mast"]
}
