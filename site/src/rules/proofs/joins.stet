part of joins

// Going in, the face that's passed later decides. Coming out, it's the one that's passed sooner.
proof fn order_decides(a: Depth, b: Depth, along: Fraction) {
  spec is_past_a = 0 < along.part < along.whole and a.is_behind(along)
  claim if is_past_a and a.end > 0 and b.end > 0 and a.cross(b) <= 0 { b.is_behind(along) }
  claim if is_past_a and a.start > 0 and b.start > 0 and a.cross(b) >= 0 { b.is_behind(along) }
  claim if is_past_a and a.start <= 0 < b.start and b.is_behind(along) { a.cross(b) <= 0 }

  (of_a, of_b) = (between(a.start, a.end, along), between(b.start, b.end, along))
  prove a.end * of_b - b.end * of_a == -(along.whole - along.part) * a.cross(b)

  // The same, from the line's other end.
  prove a.start * of_b - b.start * of_a == along.part * a.cross(b)
}

// One shape has all of the other, both its inside and its surface.
pub spec fn encloses(outer: Prism, inner: Prism) -> Bool {
  opaque

  (every place: Place {
    if holds(inner, place) { holds(outer, place) }
  })
    and every from: Point {
      every to: Point {
        every along: Fraction {
          if inner.is_met(from, to, along) { outer.is_met(from, to, along) }
        }
      }
    }
}

pub spec fn covers(cover: Part, part: Part) -> Bool {
  cover.is_piece() == part.is_piece() and encloses(cover.shape, part.shape)
}

pub spec fn covers_all(more: [Part], less: [Part]) -> Bool {
  every part in less {
    any cover in more { covers(cover, part) }
  }
}

pub proof fn stays_shut(less: [Part], more: [Part], from: Point, to: Point) {
  require covers_all(more, less)
  claim if is_shut(less, from, to) { is_shut(more, from, to) }

  prove every piece in less {
    every cover in more {
      if covers(cover, piece) and is_surrounded(piece, less, from, to) {
        is_surrounded(cover, more, from, to)
      }
    }
  } by {
    stays_surrounded(piece, cover, less, more, from, to)
  }
}

proof fn stays_surrounded(
  piece: Part,
  cover: Part,
  less: [Part],
  more: [Part],
  from: Point,
  to: Point,
) {
  require covers_all(more, less)
  claim if covers(cover, piece) and is_surrounded(piece, less, from, to) {
    is_surrounded(cover, more, from, to)
  }

  if not covers(cover, piece) { return }
  prove every part in less {
    every other in more {
      if covers(other, part) and meet_on(piece.shape, part.shape, from, to) {
        meet_on(cover.shape, other.shape, from, to)
      }
    }
  }
}
