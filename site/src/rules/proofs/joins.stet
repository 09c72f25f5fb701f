part of joins

// Going in, the face that's passed later decides. Coming out, it's the one that's passed sooner.
proof fn order_decides(a: Depth, b: Depth, along: Fraction) {
  spec is_past_a = 0 < along.part < along.whole and a.is_behind(along)
  claim if is_past_a and a.end > 0 and b.end > 0 and a.cross(b) <= 0 { b.is_behind(along) }
  claim if is_past_a and a.start > 0 and b.start > 0 and a.cross(b) >= 0 { b.is_behind(along) }
  claim if is_past_a and a.start <= 0 < b.start and b.is_behind(along) { a.cross(b) <= 0 }

  (of_a, of_b) = (between(a.start, a.end, along), between(b.start, b.end, along))
  prove a.end * of_b - b.end * of_a == -(along.whole - along.part) * a.cross(b)
  prove a.start * of_b - b.start * of_a == along.part * a.cross(b)
}
