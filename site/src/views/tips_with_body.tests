// What a drag does to "Tips with the body".
import test_tabs { BrowserTab, css }
import ../rules/design { Design }
import ../rules/fitting { Fitting }
import ../rules/placing { nearest_part }
import ../rules/samples { cab_shield, lamp, tail_mast, with_pieces }
import ../rules/solid { Point }
import ../rules/stock
import ../rules/vehicle { Pose, Scene, Truck }
import ./page_steps { drag, enter, open_paused, open_with, place, saved }

with test_tabs

fn tips(tab: BrowserTab) -> Bool { tab.is_checked("Tips with the body") }

test "a tailgate lamp that's dragged onto the cab's roof stays put, and leaves the rear blind" {
  tab = open_paused()
  drag(tab, (95.0, 330.0), (60.0, -130.0))
  expect place(tab) == ["130", "60", "260"] and not tips(tab)
  expect tab.texts(css(".alert")) == []
  tab.click("Findings")
  expect tab.texts(css("#findings-raised .blind b")) == ["Rear, 159° to 201°"]
  expect tab.texts(css("#findings-lowered b")) == ["All but the front, 58° to 331°"]
  expect tab.texts(css("#findings-lowered small")) == ["Dark for up to 16 ticks (400 ms)"]

  tab.click("Undo")
  tab.click("Lamp")
  expect place(tab) == ["-330", "95", "215"] and tips(tab) and tab.is_disabled("Undo")
}

test "a roof beacon that's dragged over the body tips with it" {
  tab = open_paused()
  drag(tab, (0.0, -110.0), (0.0, 150.0))
  expect place(tab) == ["-150", "0", "290"] and tips(tab)
  expect tab.texts(css(".alert")) == []
}

fn drawn_in(picture: Str, point: Point) -> (F64, F64) {
  (ahead, right, up) = (F64(point.x) / 10.0, F64(point.y) / 10.0, F64(point.z) / 10.0)
  if picture == "#plan" { (right, -ahead) } else { (ahead, -up) }
}

fn is_raised(tab: BrowserTab) -> Bool { tab.attribute("Body raised", "aria-pressed") == "true" }

fn leaf_truck_with(fitting: Fitting) -> Design {
  Design { ..tail_mast(:leaf_truck), lamps: [lamp("####....", fitting: fitting)] }
}

// Each lamp starts on the leaf box or on the cab, with its switch on or off, and goes to either.
test "the switch follows a drag to the other kind of part, and no other drag, in each view and pose" {
  set_time_limit(120s)
  (picture, pose) = (each("#plan", "#side-view"), each(Pose.all))
  scene = Scene(Truck(:leaf_truck), pose)
  for (x, z) in [(-150, 260), (70, 215)] {
    for rides_body in [true, false] {
      before = Fitting { x, y: 0, z, rides_body }
      tab = open_with(leaf_truck_with(before))
      tab.click("Lamp 1: Lamp")
      for target in [Point { x: -2800, y: 0, z: 2800 }, Point { x: 1000, y: 0, z: 2200 }] {
        tab.click(pose.label)
        drag(
          tab,
          drawn_in(picture, before.place(scene)),
          drawn_in(picture, target),
          picture: picture,
        )
        after = saved(tab, vehicle: :leaf_truck).lamps[0].fitting
        (was, now) =
          (nearest_part(before, Truck(:leaf_truck)), nearest_part(after, Truck(:leaf_truck)))
        expect after != before
        expect after.rides_body == if was.tips == now.tips { rides_body } else { now.tips }
        expect is_raised(tab) == (pose == :raised and after.rides_body == rides_body)

        tab.click("Undo")
        expect saved(tab, vehicle: :leaf_truck).lamps[0].fitting == before
          and tab.is_disabled("Undo")
      }

      tab.close()
    }
  }
}

test "a typed place leaves the switch alone" {
  tab = open_paused()
  tab.click("Lamp 1: Roof beacon")
  enter(tab, "Ahead (cm)", "-150")
  expect place(tab) == ["-150", "0", "290"] and not tips(tab)
}

test "with the body raised, a lamp that's dragged to the cab's roof lands on the roof" {
  (picture, from, to, landed) = each(
    ("#plan", (95.0, 406.0), (60.0, -130.0), "130 60 260"),
    ("#side-view", (-406.0, -167.0), (130.0, -270.0), "130 95 270"),
  )
  tab = open_paused()
  tab.click("Body raised")
  tab.click("Lamp 7: Tailgate right")
  drag(tab, from, to, picture: picture)
  expect place(tab).join(" ") == landed and not tips(tab) and not is_raised(tab)
}

test "a drag that comes back, or is canceled, leaves the switch alone and the body raised" {
  tab = open_paused()
  tab.click("Body raised")
  tab.point_at(css("#plan"), 95.0, 406.0)
  tab.pointer_down()
  tab.point_at(css("#plan"), 60.0, -130.0)
  if each(true, false) { tab.press("escape") } else { tab.point_at(css("#plan"), 60.0, 406.0) }
  tab.pointer_up()
  expect tips(tab) and is_raised(tab) and tab.value("Ahead (cm)") == "-330"
}

test "a lamp that's dragged from the door onto a cab shield tips with it" {
  tab = open_with(with_pieces(stock.for_vehicle(:plow), [cab_shield()]))
  tab.click("Lamp 5: Door right")
  drag(tab, (90.0, -140.0), (60.0, -300.0), picture: "#side-view")
  expect place(tab) == ["60", "110", "300"] and tips(tab)
}

test "one that's placed on the shield tips too, and stays as it is when the shield goes" {
  tab = open_with(with_pieces(stock.for_vehicle(:plow), [cab_shield()]))
  tab.point_at(css("#plan"), 0.0, -50.0)
  tab.double_click(css("#plan"))

  // A double click comes in whole pixels, so placing.tests has the exact place.
  placed = place(tab)
  expect placed[2] == "310" and tips(tab) and tab.texts(css(".alert")) == []

  tab.click("Equipment")
  tab.click("Piece 1: Cab shield")
  tab.click("Remove")
  tab.click("Lamp 8: New lamp")
  expect place(tab) == placed and tips(tab)
  tab.click("Undo")
  expect tab.count(css("#plan .piece")) == 1 and place(tab) == placed
}
