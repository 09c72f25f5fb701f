import test_tabs { BrowserTab, css }
import ../rules/design { Design, Lamp, Setup }
import ../rules/samples { lamp, marks, pinned, plow_with, sign, with_pieces }
import ../rules/stock
import ../rules/track { Track }
import ./page_steps {
  enter, flip_pins, offset_cells, on_sheet, open_paused, open_with, pins, summary, track_of,
}

with test_tabs

test "a suggestion shows what it will change, and changes just that" {
  tab = open_with(plow_with([
    lamp("##..", draw: 300),
    lamp("##..", link: :a),
    lamp(".#..", link: :a),
  ]))
  tab.click("Suggest offsets")
  expect tab.is_visible("Lower the peak by 2.00 A")
  expect tab.texts(css(".outcome b"))
    == ["5.00 A", "2 ticks", "Blind", "3.00 A", "0 ticks", "Blind"]
  expect tab.texts(css("dialog tbody tr")) == ["1 Lamp – 0 2"]

  tab.click("Apply offsets")
  expect [1, 2, 3].map(number => track_of(tab, number, length: 4)) == ["..##", "##..", ".#.."]
  expect tab.texts(css("#summary-peak dd")) == ["3.00 A"]

  tab.click("Suggest offsets")
  expect tab.is_visible("No lower peak was found")
  tab.click("Close")
  tab.click("Undo")
  expect tab.texts(css("#summary-peak dd")) == ["5.00 A"]
}

test "a linked pair that moves is listed with its link and its offsets, and still alternates" {
  tab = open_with(plow_with([
    lamp("#.#."),
    lamp("#.#.", link: :a),
    lamp("#.#.", link: :a),
    lamp("#...", draw: 300, link: :b),
    lamp("#...", draw: 300, offset: 2, link: :b),
  ]))
  tab.click("Suggest offsets")
  expect tab.texts(css("dialog tbody tr")) == ["4 Lamp B 0 3", "5 Lamp B 2 1"]
}

test "a suggestion's figures are the summary's, before and after, on each vehicle" {
  tab = open_paused()
  tab.click(each("Plow truck", "Sweeper", "Leaf truck"))
  before = summary(tab)
  tab.click("Suggest offsets")
  promised = tab.texts(css(".outcome b"))
  tab.click("Apply offsets")

  // The suggestion gives each peak first, where the summary gives it last.
  expect promised == [before, summary(tab)].flat_map(figures => figures[2..] + figures[..2])
  expect promised[3] == "5.60 A"
}

test "a suggestion that's turned down changes nothing" {
  tab = open_paused()
  tab.click("Suggest offsets")
  tab.click("Keep mine")
  expect tab.texts(css("#summary-peak dd")) == ["8.80 A"] and tab.is_disabled("Undo")
}

test "an open suggestion doesn't bring back a lamp that another tab has removed" {
  (tab, other) = (open_paused(), open_paused())
  tab.click("Suggest offsets")
  other.click("Lamp 7: Tailgate right")
  other.click("Remove")
  tab.click("Apply offsets")
  expect tab.count(css("#plan .marker")) == 6
}

// The beacon covers for the grille's pair from the front, until the sign hides it.
test "a suggestion goes by the truck as it's equipped" {
  stock_lamps = stock.for_vehicle(:plow).lamps
  lamps = [(0, "####"), (1, "#..."), (2, "..#."), (5, "##..")].map(((i, pattern)) => Lamp {
    ..stock_lamps[i],
    track: Track { pattern: marks(pattern) },
    link: none,
  })

  design = Design { ..plow_with(lamps), setup: Setup { gap_limit: 1 } }
  tab = open_with(design)
  tab.click("Suggest offsets")
  expect tab.texts(css(".outcome h3 b")) == ["6.40 A", "5.20 A"]
  tab.close()

  signed = open_with(with_pieces(design, [sign()]))
  signed.click("Suggest offsets")
  expect signed.is_visible("No lower peak was found")
}

// The peaks now and as suggested, and then what's said of the pins. This leaves the dialog open.
fn offer(tab: BrowserTab) -> List<Text> {
  tab.click("Suggest offsets")
  tab.texts(css(".outcome h3 b")) + tab.texts(css("dialog .pins"))
}

test "the sweeper's pinned beacon is named, and keeps its offset and its pin" {
  tab = open_paused()
  tab.click("Sweeper")
  flip_pins(tab, [1])
  expect offer(tab) == ["10.60 A", "5.60 A", "Pinned: Roof beacon (lamp 1)."]
  tab.click("Apply offsets")
  expect tab.texts(css("#summary-peak dd")) == ["5.60 A"]
  expect tab.value("Offset (ticks)") == "0" and pins(tab) == [1]
}

test "with lamps 1 to 5 pinned, just the tailgate's pair is listed as moving" {
  tab = open_paused()
  flip_pins(tab, [1, 2, 3, 4, 5])
  expect offer(tab)[..2] == ["8.80 A", "6.80 A"]
  expect [(4, 20), (12, 28), (28, 12)].any(((left, right)) => {
    tab.texts(css("dialog tbody tr"))
      == ["6 Tailgate left C 0 {left}", "7 Tailgate right C 16 {right}"]
  })
}

test "when pins leave no lower peak, they're named, and unpinning them brings the offer back" {
  six = "Grille left (lamp 2), Grille right (lamp 3), Door left (lamp 4), Door right (lamp 5), "
    + "Tailgate left (lamp 6), Tailgate right (lamp 7)"

  tab = open_paused()
  flip_pins(tab, [2, 3, 4, 5, 6, 7])
  expect offer(tab) == ["Pinned: {six}. Unpinning one may help."]
  expect tab.is_visible("No lower peak was found")
  tab.click("Close")

  flip_pins(tab, [1])
  expect offer(tab) == ["Pinned: Roof beacon (lamp 1), {six}. Unpinning one may help."]
  expect tab.is_visible("No lower peak was found")
  tab.click("Close")

  flip_pins(tab, [1, 2, 3, 4, 5, 6, 7])
  expect offer(tab) == ["8.80 A", "5.60 A"]
  tab.click("Apply offsets")
  expect on_sheet(tab, "{offset_cells} b").join(" ") == "0 12 28 20 20 0 16"
}

test "with no pins, finding no lower peak says nothing of them" {
  tab = open_with(plow_with([lamp("##")]))
  expect offer(tab) == [] and tab.is_visible("No lower peak was found")
}

test "a pinned lamp stays at the offset that it was last given" {
  tab = open_paused()
  flip_pins(tab, [1])
  enter(tab, "Offset (ticks)", "5")
  tab.click("Slide lamp 1 later")
  expect tab.value("Offset (ticks)") == "6" and pins(tab) == [1]
  expect offer(tab) == ["8.80 A", "6.40 A", "Pinned: Roof beacon (lamp 1)."]
  tab.click("Apply offsets")
  expect tab.value("Offset (ticks)") == "6" and pins(tab) == [1]
}

test "a pinned lamp with no name is called by its number, and its link is said to stay too" {
  nameless = Lamp { ..lamp("#.", link: :a), name: "" }
  tab = open_with(pinned(plow_with([lamp("#.", link: :a), nameless, lamp("#.")]), [2]))
  expect offer(tab) == [
    "3.00 A",
    "2.00 A",
    "Pinned: lamp 2. A lamp that's linked to a pinned one stays as it is too.",
  ]
  expect tab.texts(css("dialog tbody tr")) == ["3 Lamp – 0 1"]
}

test "an open suggestion heeds a pin that another tab has just set" {
  (tab, other) = (open_paused(), open_paused())
  tab.click("Suggest offsets")
  flip_pins(other, [4])
  tab.click("Apply offsets")
  tab.click("Lamp 4: Door left")
  expect tab.value("Offset (ticks)") == "0" and pins(tab) == [4]
  expect tab.texts(css("#summary-peak dd")) == ["5.60 A"]
}
