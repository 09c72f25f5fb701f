import ./design { Design }
import ./fitting { Fitting }
import ./mounting { Warning }
import ./samples { arcs, cab_shield, equipped, piece, sign, steady_beacon, with_pieces }
import ./sight { Walk }
import ./stock
import ./vehicle { Pose, Scene, Truck }

test "taking a part off removes just that part, and the plow takes its frame with it" {
  (off, names) = each(
    (Removable.plow, "plow frame, plow"),
    (Removable.wing_plow, "wing plow"),
    (Removable.spreader, "spreader"),
    (Removable.exhaust_stack, "exhaust stack"),
    (Removable.hose, "hose"),
    (Removable.leaf_box, "leaf box"),
  )
  pose = each(Pose.all)
  left = Truck { vehicle: off.vehicle, equipment: Equipment { off: [off] } }.parts(pose)
  gone = Truck(off.vehicle).parts(pose).filter(part => not left.has(part))
  expect gone.map(part => part.name).join(", ") == names
}

test "a part that's off blocks nothing and holds nothing" {
  bare = equipped(stock.for_vehicle(:leaf_truck), Equipment { off: [:leaf_box] })
  expect arcs(bare) == ["0-359 dark 16"]
  expect mounting.warnings(bare)
    == [Warning { lamp: 3, problem: :unsupported }, Warning { lamp: 4, problem: :unsupported }]
}

test "a cab shield blinds the stock plow truck, until it tips out of the way" {
  plow = stock.for_vehicle(:plow)
  shielded = with_pieces(plow, [cab_shield()])
  expect arcs(shielded) == ["92-131 blind", "58-91 dark 16", "132-152 dark 20", "208-331 dark 20"]
  expect arcs(shielded, pose: :raised) == arcs(plow, pose: :raised)
  expect mounting.warnings(shielded) == []

  fixed = with_pieces(plow, [Piece { ..cab_shield(), tips: false }])
  expect arcs(fixed, pose: :raised).has("92-214 blind")
}

test "a sign blinds the beacon from ahead" {
  expect arcs(with_pieces(steady_beacon(), [sign()])) == ["307-53 blind"]
}

test "a piece is called by its name, or else by its place in the list" {
  (name, called) = each(("Sign", "Sign"), ("", "piece 2"), ("  ", "piece 2"))
  truck = with_pieces(steady_beacon(), [cab_shield(), Piece { ..sign(), name }]).truck()
  expect sight.of(Fitting { x: 110, y: 0, z: 290 }, Scene(truck, :lowered), Walk {}.eye(0))
    == :hidden(called)
}

test "a lamp can be bolted to a piece that moves as it does, or be inside any" {
  truck = with_pieces(steady_beacon(), [piece((108, -2, 300), (4, 4, 40), name: "Mast")]).truck()
  above = Fitting { x: 110, y: 0, z: 400 }
  expect mounting.problems(above, truck) == []
  expect mounting.problems(Fitting { ..above, z: 401 }, truck) == [:unsupported]
  expect mounting.problems(Fitting { ..above, rides_body: true }, truck) == [:unsupported]
  expect mounting.problems(Fitting { ..above, z: 339 }, truck) == [:inside("Mast", :lowered)]
}

test "a file is refused if a piece has no size, or leaves a lamp's room" {
  whole_room = piece((-430, -200, 0), (860, 400, 420))
  text = json.encode(with_pieces(steady_beacon(), [whole_room]))
  expect json.decode<Design>(text).equipment.pieces == [whole_room]
  (good, bad) = each(
    (`"x":-430`, `"x":-431`),
    (`"x":-430`, `"x":-429`),
    (`"y":-200`, `"y":-201`),
    (`"y":-200`, `"y":-199`),
    (`"z":0`, `"z":-1`),
    (`"z":0`, `"z":1`),
    (`"length":860`, `"length":0`),
    (`"length":860`, `"length":9223372036854775807`),
    (`"width":400`, `"width":0`),
    (`"width":400`, `"width":2.5`),
    (`"height":420`, `"height":-1`),
    (`"height":420`, `"height":421`),
  )
  expect json.try_decode<Design>(text.replace(good, bad)) is none
}

test "or if it has a ninth piece" {
  count = each(7, 8)
  text = json.encode(with_pieces(steady_beacon(), List.filled(count, sign())))
  with_one_more = text.replace(`"pieces":[`, `"pieces":[` + json.encode(sign()) + ",")
  expect (json.try_decode<Design>(with_one_more) is none) == (count == 8)
}

test "a file may take off only its own vehicle's parts" {
  text = json.encode(equipped(stock.for_vehicle(:plow), Equipment { off: [:spreader] }))
  expect json.decode<Design>(text).equipment.off == [:spreader]
  expect json.try_decode<Design>(text.replace(`"spreader"`, each(`"hose"`, `"cab"`))) is none
}

test "a design that was saved before there was equipment has none" {
  saved = json.decode<Design>(`{"vehicle":"sweeper","length":8,"lamps":[]}`)
  expect saved.truck() == Truck(:sweeper)
}

test "the name that's made up for a piece is known as one" {
  added = Equipment { pieces: [sign(), Piece { ..sign(), name: " " }] }
  expect not is_numbered(added.name_of(0)) and is_numbered(added.name_of(1))
}
