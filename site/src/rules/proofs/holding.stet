part of holding

// Once a round finds nothing new, no longer chain can hold another piece.
proof fn no_more_are_held(truck: Truck, is_held: [Bool], links: Size) {
  require is_held.size == truck.pieces().size
  require every index, piece in truck.pieces() {
    if (any part in truck.own_parts() { can_hold(part, piece) })
        or any other, part in truck.pieces() { is_held[other] and can_hold(part, piece) } {
      is_held[index]
    }
  }

  claim every index in 0..is_held.size {
    if is_held_within(truck, index, links) { is_held[index] }
  }

  if links > 0 { no_more_are_held(truck, is_held, links - 1) }
}
