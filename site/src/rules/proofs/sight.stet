part of sight

// Each part of the truck that has less is within some part of the truck that has more.
proof fn parts_are_covered(less: Truck, more: Truck, pose: Pose) {
  require more.vehicle == less.vehicle and more.equipment.has_all_of(less.equipment)
  claim joins.covers_all(more.parts(pose), less.parts(pose))

  prove every i, part in less.parts(pose) {
    any cover in more.parts(pose) { joins.covers(cover, part) }
  } by {
    if i < less.own_parts().size {
      own_part_is_covered(less, more, pose, i)
    } else {
      piece_is_covered(less, more, pose, i - less.own_parts().size)
    }
  }
}

proof fn own_part_is_covered(less: Truck, more: Truck, pose: Pose, index: Size) {
  require more.vehicle == less.vehicle and more.equipment.has_all_of(less.equipment)
  require index < less.own_parts().size
  claim any cover in more.parts(pose) { joins.covers(cover, less.parts(pose)[index]) }

  part = less.own_parts()[index]
  prove less.own_parts().has(part) and less.vehicle.stock_parts().has(part)
  prove every off in less.equipment.off { part.comes_off_as != off }

  // It isn't off the truck that has more, either.
  prove more.own_parts().has(part)
  at = more.own_parts().find(part) else return
  prove more.parts(pose)[at] == less.parts(pose)[index]
}

proof fn piece_is_covered(less: Truck, more: Truck, pose: Pose, index: Size) {
  require more.vehicle == less.vehicle and more.equipment.has_all_of(less.equipment)
  require index < less.equipment.pieces.size
  claim any cover in more.parts(pose) {
    joins.covers(cover, less.parts(pose)[less.own_parts().size + index])
  }

  small = less.equipment.pieces[index]
  at = more.equipment.pieces.find_where(big => big.encloses(small)) else return
  big = more.equipment.pieces[at]
  inner = less.parts(pose)[less.own_parts().size + index]
  outer = more.parts(pose)[more.own_parts().size + at]
  tilt = if small.tips { pose } else { Pose.lowered }
  piece_is_box(less, pose, index)
  piece_is_box(more, pose, at)
  box_is_covered(outer.shape, big, inner.shape, small, less.vehicle, tilt)
}

// Where a point of the body, given in centimeters, is when the body has this tilt.
spec fn is_at(corner: Corner, x: Int, z: Int, vehicle: Vehicle, tilt: Pose) -> Bool {
  (ahead, above) = (x - vehicle.hinge.x / 10, z - vehicle.hinge.z / 10)
  corner.x == vehicle.hinge.x + ahead * tilt.cosine_tenths - above * tilt.sine_tenths
    and corner.z == vehicle.hinge.z + ahead * tilt.sine_tenths + above * tilt.cosine_tenths
}

spec fn is_box(shape: Prism, piece: Piece, vehicle: Vehicle, tilt: Pose) -> Bool {
  opaque

  (front, top) = (piece.x + piece.length, piece.z + piece.height)
  shape.left == piece.y * 10
    and shape.right == (piece.y + piece.width) * 10
    and shape.outline.size == 4
    and is_at(shape.outline[0], piece.x, piece.z, vehicle, tilt)
    and is_at(shape.outline[1], front, piece.z, vehicle, tilt)
    and is_at(shape.outline[2], front, top, vehicle, tilt)
    and is_at(shape.outline[3], piece.x, top, vehicle, tilt)
}

proof fn piece_is_box(truck: Truck, pose: Pose, index: Size) {
  require index < truck.equipment.pieces.size

  spec piece = truck.equipment.pieces[index]
  spec part = truck.parts(pose)[truck.own_parts().size + index]
  claim part.is_piece()
  claim is_box(part.shape, piece, truck.vehicle, if piece.tips { pose } else { :lowered })
}

// A place on the body's own axes, in tenths of a millimeter.
spec fn untipped(vehicle: Vehicle, tilt: Pose, place: Place) -> Place {
  opaque

  (x, z) = (place.x - vehicle.hinge.x * place.whole, place.z - vehicle.hinge.z * place.whole)
  Place {
    x: x * tilt.cosine_tenths + z * tilt.sine_tenths + vehicle.hinge.x * 10 * place.whole,
    y: place.y * 10,
    z: z * tilt.cosine_tenths - x * tilt.sine_tenths + vehicle.hinge.z * 10 * place.whole,
    whole: place.whole,
  }
}

// How far a place is behind the nearest of a piece's six faces.
spec fn least_depth(piece: Piece, vehicle: Vehicle, tilt: Pose, place: Place) -> Int {
  at = untipped(vehicle, tilt, place)
  along = depth_in(at.x, piece.x, piece.length, place.whole)
  across = depth_in(place.y * 10, piece.y, piece.width, place.whole)
  min(min(along, across), depth_in(at.z, piece.z, piece.height, place.whole))
}

spec fn depth_in(tenths: Int, start: Int, size: Int, whole: Int) -> Int {
  min(tenths - start * 100 * whole, (start + size) * 100 * whole - tenths)
}

// This is positive on the left of the edge from `a` to `b`.
spec fn turn(a: Corner, b: Corner, place: Place) -> Int {
  (b.x - a.x) * (place.z - a.z * place.whole) - (b.z - a.z) * (place.x - a.x * place.whole)
}

spec fn has_sign_of(a: Int, b: Int) -> Bool { (a > 0) == (b > 0) and (a < 0) == (b < 0) }

// Each edge's turn is its length times the place's depth behind it.
proof fn edges_are_faces(shape: Prism, piece: Piece, vehicle: Vehicle, tilt: Pose, place: Place) {
  require is_box(shape, piece, vehicle, tilt)

  spec (at, unit) = (untipped(vehicle, tilt, place), 100 * place.whole)
  spec (bottom, top) = (at.z - piece.z * unit, (piece.z + piece.height) * unit - at.z)
  spec (rear, front) = (at.x - piece.x * unit, (piece.x + piece.length) * unit - at.x)
  claim has_sign_of(turn(shape.outline[0], shape.outline[1], place), bottom)
  claim has_sign_of(turn(shape.outline[1], shape.outline[2], place), front)
  claim has_sign_of(turn(shape.outline[2], shape.outline[3], place), top)
  claim has_sign_of(turn(shape.outline[3], shape.outline[0], place), rear)

  prove turn(shape.outline[0], shape.outline[1], place) == piece.length * bottom by { cases tilt }
  prove turn(shape.outline[1], shape.outline[2], place) == piece.height * front
  prove turn(shape.outline[2], shape.outline[3], place) == piece.length * top
  prove turn(shape.outline[3], shape.outline[0], place) == piece.height * rear
}

proof fn box_holds(shape: Prism, piece: Piece, vehicle: Vehicle, tilt: Pose, place: Place) {
  require is_box(shape, piece, vehicle, tilt)
  claim joins.holds(shape, place)
    == (place.whole > 0 and least_depth(piece, vehicle, tilt, place) >= 0)

  edges_are_faces(shape, piece, vehicle, tilt, place)
}

spec fn place_at(from: Point, to: Point, along: Fraction) -> Place {
  Place {
    x: between(from.x, to.x, along),
    y: between(from.y, to.y, along),
    z: between(from.z, to.z, along),
    whole: along.whole,
  }
}

proof fn box_is_met(
  shape: Prism,
  piece: Piece,
  vehicle: Vehicle,
  tilt: Pose,
  from: Point,
  to: Point,
  along: Fraction,
) {
  require is_box(shape, piece, vehicle, tilt)
  claim shape.is_met(from, to, along)
    == (0 < along.part < along.whole
      and least_depth(piece, vehicle, tilt, place_at(from, to, along)) > 0)

  edges_are_faces(shape, piece, vehicle, tilt, place_at(from, to, along))
}

proof fn larger_is_deeper(big: Piece, small: Piece, vehicle: Vehicle, tilt: Pose, place: Place) {
  require big.encloses(small)
  claim if place.whole > 0 {
    least_depth(big, vehicle, tilt, place) >= least_depth(small, vehicle, tilt, place)
  }
}

proof fn box_is_covered(
  outer: Prism,
  big: Piece,
  inner: Prism,
  small: Piece,
  vehicle: Vehicle,
  tilt: Pose,
) {
  require is_box(outer, big, vehicle, tilt)
    and is_box(inner, small, vehicle, tilt)
    and big.encloses(small)
  claim joins.encloses(outer, inner)

  prove every place: Place {
    if joins.holds(inner, place) { joins.holds(outer, place) }
  } by {
    box_holds(inner, small, vehicle, tilt, place)
    larger_is_deeper(big, small, vehicle, tilt, place)

    // And a place that's deep enough in the larger box is held by it.
    box_holds(outer, big, vehicle, tilt, place)
  }

  prove every from: Point {
    every to: Point {
      every along: Fraction {
        if inner.is_met(from, to, along) { outer.is_met(from, to, along) }
      }
    }
  } by {
    box_is_met(inner, small, vehicle, tilt, from, to, along)
    box_is_met(outer, big, vehicle, tilt, from, to, along)
    larger_is_deeper(big, small, vehicle, tilt, place_at(from, to, along))
  }
}
