import test_tabs { BrowserTab, css }
import ../rules/design { Design, Lamp, Setup }
import ../rules/samples { lamp, marks, plow_with, sign, with_pieces }
import ../rules/stock
import ../rules/track { Track }
import ./pages { open_paused, open_with, track_of }

with test_tabs

test "a suggestion shows what it will change, and changes just that" {
  tab = open_with(plow_with([
    lamp("##..", draw: 300),
    lamp("##..", link: :a),
    lamp(".#..", link: :a),
  ]))
  tab.click("Suggest offsets")
  expect tab.is_visible("Lower the peak by 2.00 A")
  expect tab.texts(css(".outcome b"))
    == ["5.00 A", "2 ticks", "Blind", "3.00 A", "0 ticks", "Blind"]
  expect tab.texts(css("dialog tbody tr")) == ["1 Lamp – 0 2"]

  tab.click("Apply offsets")
  expect [1, 2, 3].map(number => track_of(tab, number, length: 4)) == ["..##", "##..", ".#.."]
  expect tab.texts(css("#summary-peak dd")) == ["3.00 A"]

  tab.click("Suggest offsets")
  expect tab.is_visible("No lower peak was found")
  tab.click("Close")
  tab.click("Undo")
  expect tab.texts(css("#summary-peak dd")) == ["5.00 A"]
}

test "a linked pair that moves is listed with its link and its offsets, and still alternates" {
  tab = open_with(plow_with([
    lamp("#.#."),
    lamp("#.#.", link: :a),
    lamp("#.#.", link: :a),
    lamp("#...", draw: 300, link: :b),
    lamp("#...", draw: 300, offset: 2, link: :b),
  ]))
  tab.click("Suggest offsets")
  expect tab.texts(css("dialog tbody tr")) == ["4 Lamp B 0 3", "5 Lamp B 2 1"]
}

test "a suggestion's figures are the summary's, before and after, on each vehicle" {
  tab = open_paused()
  tab.click(each("Plow truck", "Sweeper", "Leaf truck"))
  before = summary(tab)
  tab.click("Suggest offsets")
  promised = tab.texts(css(".outcome b"))
  tab.click("Apply offsets")
  expect promised == before + summary(tab) and promised[3] == "5.60 A"
}

fn summary(tab: BrowserTab) -> List<Text> {
  ["peak", "lowered", "raised"].flat_map(figure => tab.texts(css("#summary-{figure} dd")))
}

test "a suggestion that's turned down changes nothing" {
  tab = open_paused()
  tab.click("Suggest offsets")
  tab.click("Keep mine")
  expect tab.texts(css("#summary-peak dd")) == ["8.80 A"] and tab.is_disabled("Undo")
}

test "an open suggestion doesn't bring back a lamp that another tab has removed" {
  (tab, other) = (open_paused(), open_paused())
  tab.click("Suggest offsets")
  other.click("Lamp 7: Tailgate right")
  other.click("Remove")
  tab.click("Apply offsets")
  expect tab.count(css("#plan .marker")) == 6
}

// The beacon covers for the grille's pair from the front, until the sign hides it.
test "a suggestion goes by the truck as it's equipped" {
  stock_lamps = stock.for_vehicle(:plow).lamps
  lamps = [(0, "####"), (1, "#..."), (2, "..#."), (5, "##..")].map(((i, pattern)) => Lamp {
    ..stock_lamps[i],
    track: Track { pattern: marks(pattern) },
    link: none,
  })

  design = Design { ..plow_with(lamps), setup: Setup { gap_limit: 1 } }
  tab = open_with(design)
  tab.click("Suggest offsets")
  expect tab.texts(css(".outcome h3 b")) == ["6.40 A", "5.20 A"]
  tab.close()

  signed = open_with(with_pieces(design, [sign()]))
  signed.click("Suggest offsets")
  expect signed.is_visible("No lower peak was found")
}
