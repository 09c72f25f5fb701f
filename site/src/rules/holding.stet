// Whether each piece has something to be bolted to. This is only a warning, and changes no finding.
import ./parts { Part }
import ./solid { Prism }
import ./vehicle { Truck }

part proofs/holding

// With the body down, a piece is held by one of the truck's own parts, or by a piece that's held.
// `links` limits how many pieces there may be on the way, counting this one.
spec fn is_held_within(truck: Truck, index: Size, links: Size) -> Bool {
  links > 0
    and index < truck.pieces().size
    and ((any part in truck.own_parts() { can_hold(part, truck.pieces()[index]) })
      or any other, part in truck.pieces() {
        can_hold(part, truck.pieces()[index]) and is_held_within(truck, other, links - 1)
      })
}

// The places in the list of the pieces that aren't held.
pub fn loose_pieces(truck: Truck) -> List<Size> {
  claim every index in result { index < truck.equipment.pieces.size }
  claim every index in 0..truck.equipment.pieces.size {
    result.has(index) == not any links: Size { is_held_within(truck, index, links) }
  }

  (own, pieces) = (truck.own_parts(), truck.pieces())
  var is_held = List.filled(pieces.size, false), links: Size = 0
  loop {
    invariant is_held.size == pieces.size
    invariant every index in 0..pieces.size {
      is_held[index] == is_held_within(truck, index, links)
    }

    next = pieces.map(piece => {
      own.any(part => can_hold(part, piece))
        or any other, part in pieces { is_held[other] and can_hold(part, piece) }
    })

    if next == is_held { break }
    (is_held, links) = (next, links + 1)
  }

  prove every more: Size {
    every index in 0..pieces.size {
      if is_held_within(truck, index, more) { is_held[index] }
    }
  } by {
    no_more_are_held(truck, is_held, more)
  }

  List<Size>.filled_by(pieces.size, index => index).filter(index => not is_held[index])
}

fn can_hold(part: Part, piece: Part) -> Bool {
  part.tips == piece.tips and touch(part.shape, piece.shape)
}

// Two convex outlines are apart only if one lies wholly beyond an edge of the other.
fn touch(a: Prism, b: Prism) -> Bool {
  a.left <= b.right and b.left <= a.right and not is_beyond(a, b) and not is_beyond(b, a)
}

fn is_beyond(shape: Prism, other: Prism) -> Bool {
  any i, a in other.outline {
    b = other.corner_after(i)
    shape.outline.all(it => (b.x - a.x) * (it.z - a.z) < (b.z - a.z) * (it.x - a.x))
  }
}
