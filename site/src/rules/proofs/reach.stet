part of reach

// The square of the distance along a line is a parabola, whose lowest point is at dot / length.
spec fn parabola(length: Int, dot: Int, start: Int, along: Fraction) -> Int {
  length * square(along.part) - 2 * dot * along.part * along.whole + start * square(along.whole)
}

spec fn dips_to(length: Int, dot: Int, start: Int, along: Fraction, room: Int) -> Bool {
  opaque

  0 <= along.part <= along.whole
    and along.whole > 0
    and parabola(length, dot, start, along) <= room * square(along.whole)
}

spec fn lowest_is_within(length: Int, dot: Int, start: Int, room: Int) -> Bool {
  if dot <= 0 {
    start <= room
  } else if dot >= length {
    length - 2 * dot + start <= room
  } else {
    start * length - square(dot) <= room * length
  }
}

proof fn none_is_lower(length: Int, dot: Int, start: Int, along: Fraction, room: Int) {
  require length >= 0
  claim if dips_to(length, dot, start, along, room) { lowest_is_within(length, dot, start, room) }

  (p, w) = (along.part, along.whole)
  if not dips_to(length, dot, start, along, room) { return }
  height = parabola(length, dot, start, along)
  prove w * w > 0 and height <= room * (w * w)
  if dot <= 0 { return }
  if dot >= length {
    // The parabola is higher here than at the far end, by a product of two factors that aren't
    // negative.
    prove height - (length - 2 * dot + start) * (w * w)
      == (w - p) * (2 * dot * w - length * (w + p))
    prove 2 * dot * w - length * (w + p) >= 0
  } else {
    // Completing the square shows how far it is above its lowest point.
    prove height * length == square(length * p - dot * w) + (start * length - dot * dot) * (w * w)
    prove (start * length - dot * dot) * (w * w) <= (room * length) * (w * w)
  }
}

proof fn lowest_decides(length: Int, dot: Int, start: Int, room: Int) {
  require length >= 0
  claim lowest_is_within(length, dot, start, room)
    == any along: Fraction { dips_to(length, dot, start, along, room) }

  prove every along: Fraction {
    if dips_to(length, dot, start, along, room) { lowest_is_within(length, dot, start, room) }
  } by {
    none_is_lower(length, dot, start, along, room)
  }

  if not lowest_is_within(length, dot, start, room) { return }
  if dot <= 0 {
    prove dips_to(length, dot, start, Fraction { part: 0, whole: 1 }, room)
  } else if dot >= length {
    prove dips_to(length, dot, start, Fraction { part: 1, whole: 1 }, room)
  } else {
    prove dips_to(length, dot, start, Fraction { part: dot, whole: length }, room)
  }
}

proof fn nearest_place_decides(a: Corner, b: Corner, point: Point, room: Int) {
  spec (run, rise, x, z) = (b.x - a.x, b.z - a.z, point.x - a.x, point.z - a.z)
  spec (length, dot, start) = (run * run + rise * rise, run * x + rise * z, x * x + z * z)
  claim lowest_is_within(length, dot, start, room)
    == any along: Fraction { is_close(a, b, along, point, room) }

  prove every along: Fraction {
    is_close(a, b, along, point, room) == dips_to(length, dot, start, along, room)
  }

  lowest_decides(length, dot, start, room)
}
