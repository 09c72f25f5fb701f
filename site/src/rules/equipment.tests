import ./design { Design }
import ./findings { Finding }
import ./mounting { Warning }
import ./samples { equipped }
import ./stock
import ./vehicle { Pose, Truck }

test "taking a part off removes just that part, and the plow takes its frame with it" {
  (off, names) = each(
    (Removable.plow, "plow frame, plow"),
    (Removable.wing_plow, "wing plow"),
    (Removable.spreader, "spreader"),
    (Removable.exhaust_stack, "exhaust stack"),
    (Removable.hose, "hose"),
    (Removable.leaf_box, "leaf box"),
  )
  pose = each(Pose.all)
  left = Truck { vehicle: off.vehicle, equipment: Equipment { off: [off] } }.parts(pose)
  gone = Truck(off.vehicle).parts(pose).filter(part => not left.has(part))
  expect gone.map(part => part.name).join(", ") == names
}

test "a part that's off blocks nothing and holds nothing" {
  bare = equipped(stock.for_vehicle(:leaf_truck), Equipment { off: [:leaf_box] })
  expect findings.for_design(bare, :lowered).map(it => (it.verdict, it.first, it.last, it.gap))
    == [(:long, 0, 359, 16)]
  expect mounting.warnings(bare)
    == [Warning { lamp: 3, problem: :unsupported }, Warning { lamp: 4, problem: :unsupported }]
}

test "a file may take off only its own vehicle's parts" {
  text = json.encode(equipped(stock.for_vehicle(:plow), Equipment { off: [:spreader] }))
  expect json.decode<Design>(text).equipment.off == [:spreader]
  expect json.try_decode<Design>(text.replace(`"spreader"`, each(`"hose"`, `"cab"`))) is none
}

test "a design that was saved before there was equipment has none" {
  saved = json.decode<Design>(`{"vehicle":"sweeper","length":8,"lamps":[]}`)
  expect saved.truck() == Truck(:sweeper)
}
