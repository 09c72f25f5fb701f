// The warnings about where a lamp is, in the Lamp tab, in Findings and on the sheet.
import random
import test_tabs { css }
import ../rules/design { Design, max_lamps }
import ../rules/fitting { Fitting }
import ../rules/samples { lamp, millimeters_to_own_parts, plow_with }
import ../rules/stock
import ../rules/vehicle { Vehicle }
import ./page_steps {
  drag, enter, open_as_file, open_equipment, open_paused, open_with, place, warnings,
}

with test_tabs

const loose_beacon = "Lamp 1, Roof beacon, has nothing to be bolted to."

test "a roof beacon that's set to tip is warned of, wherever the design goes" {
  set_time_limit(120s)
  warning = "{loose_beacon} It's more than 60 cm from every part that tips."
  tab = open_paused()
  tab.click("Lamp 1: Roof beacon")
  tab.click("Tips with the body")
  expect tab.is_visible(warning) and warnings(tab) == [warning]

  drag(tab, (0.0, -110.0), (0.0, -130.0))
  expect place(tab) == ["130", "0", "290"] and tab.is_checked("Tips with the body")

  tab.click("Save file")
  tab.click("Start over")
  tab.click("With the stock design")
  expect warnings(tab) == []
  open_as_file(tab, tab.downloads()[0].body)
  expect warnings(tab) == [warning]
}

test "a lamp may be 60 cm above the roof, but not 61" {
  tab = open_paused()
  tab.click("Lamp 1: Roof beacon")
  enter(tab, "Height (cm)", "320")
  expect tab.texts(css(".alert")) == [] and warnings(tab) == []
  enter(tab, "Height (cm)", "321")
  warning = "{loose_beacon} It's more than 60 cm from every part that stays put."
  expect tab.texts(css(".alert")) == [warning] and warnings(tab) == [warning]
}

test "no stock lamp has a warning, and nor has the one that Add lamp puts on the chassis" {
  tab = open_paused()
  tab.click(each(Vehicle.all).label)
  expect warnings(tab) == []
  tab.click("Add lamp")
  expect not tab.is_checked("Tips with the body")
  expect tab.texts(css(".alert")) == [] and warnings(tab) == []
}

test "Findings and the sheet say that a lamp is inside the cab" {
  tab = open_paused()
  tab.click("Lamp 1: Roof beacon")
  enter(tab, "Height (cm)", "200")
  expect warnings(tab) == ["Lamp 1, Roof beacon, is inside the cab with the body down."]
}

test "and that the raised body swings one under the road" {
  tab = open_paused()
  tab.click("Lamp 7: Tailgate right")
  enter(tab, "Ahead (cm)", "-430")
  enter(tab, "Height (cm)", "60")
  expect warnings(tab) == [
    "Lamp 7, Tailgate right, has nothing to be bolted to. It's more than 60 cm from every part that tips.",
    "Lamp 7, Tailgate right, is under the road with the body raised.",
  ]
}

test "a lamp or a piece with no name is called by its number" {
  tab = open_equipment()
  tab.click("Add piece")
  tab.click("Lamp 1: Roof beacon")
  enter(tab, "Name of lamp 1", "")
  enter(tab, "Ahead (cm)", "50")
  enter(tab, "Right (cm)", "-100")
  enter(tab, "Height (cm)", "270")
  expect tab.texts(css(".pane .alert")) == ["Body down, this lamp is inside piece 1."]
  expect warnings(tab) == ["Lamp 1 is inside piece 1 with the body down."]

  tab.click("Equipment")
  enter(tab, "Name of piece 1", "Toolbox")
  expect warnings(tab) == ["Lamp 1 is inside the Toolbox with the body down."]
}

test "whatever the design, the sheet warns of just the lamps that are over 60 cm from their parts" {
  vehicle = each(Vehicle.all)
  var dice = random.new(each(1, 2, 3, 4))
  fittings = List.filled_by(max_lamps, _ => Fitting {
    x: dice.below(861) - 430,
    y: dice.below(401) - 200,
    z: dice.below(421),
    rides_body: dice.below(2) == 0,
  })

  tab = open_with(Design { ..plow_with(fittings.map(it => lamp("#.", fitting: it))), vehicle })
  tab.click("Print settings")
  printed = tab.texts(css("dialog .lamp-warning"))
  for i, fitting in fittings {
    warning = "Lamp {i + 1}, Lamp, has nothing to be bolted to."
    expect printed.any(it => it.starts_with(warning))
      == (millimeters_to_own_parts(fitting, vehicle) > 600.0)
  }
}

test "a lamp on an open edge or corner isn't inside anything, but one that's shut in a seam is" {
  (vehicle, fitting, said) = each(
    (Vehicle.leaf_truck, Fitting { x: 20, y: 45, z: 85 }, ""),
    (Vehicle.leaf_truck, Fitting { x: 20, y: 45, z: 60 }, ""),
    (Vehicle.sweeper, Fitting { x: 150, y: 45, z: 95 }, ""),
    (Vehicle.sweeper, Fitting { x: -275, y: 65, z: 138, rides_body: true }, ""),
    (
      Vehicle.leaf_truck,
      Fitting { x: 20, y: 0, z: 60 },
      "Lamp 1, Roof beacon, is inside the frame with the body down.",
    ),
  )
  var design = stock.for_vehicle(vehicle)
  design.lamps[0].fitting = fitting
  tab = open_with(design)
  tab.click("Lamp 1: Roof beacon")
  expect tab.has_text(css(".pane"), "is inside") == not said.is_empty()
  expect warnings(tab).join(" ") == said
}
