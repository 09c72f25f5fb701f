import random
import ./equipment { Equipment, Piece, Removable }
import ./parts
import ./samples { cab_shield, piece }
import ./stock
import ./vehicle { Vehicle }

fn loose(pieces: List<Piece>, off: List<Removable> = []) -> List<Size> {
  loose_pieces(Truck { vehicle: :plow, equipment: Equipment { pieces, off } })
}

// The cab's roof is 260 high, from 40 to 165 ahead and 110 to each side.
test "a corner is enough to hold a piece, and a centimeter's gap is too much" {
  on_corner = piece((165, 110, 260), (10, 10, 10))
  expect loose([on_corner]) == []
  for apart in [
    Piece { ..on_corner, x: 166 },
    Piece { ..on_corner, y: 111 },
    Piece { ..on_corner, z: 261 },
  ] {
    expect loose([apart]) == [0]
  }
}

// The hood falls 1 cm in 7, from 185 high at 190 ahead, so at 260 ahead it's 175 high.
test "a piece has to touch a slope itself, and not the box around it" {
  expect loose([piece((260, 0, 175), (10, 10, 5))]) == []
  expect loose([piece((261, 0, 175), (10, 10, 5))]) == [0]
}

test "a piece that's wholly inside a part, or all round one, is held" {
  expect loose([piece((100, 0, 150), (1, 1, 1))]) == []
  expect loose([piece((-390, -40, 40), (60, 80, 70))]) == []
}

test "only what moves as a piece does can hold it" {
  on_shield = piece((60, 0, 290), (10, 10, 10))
  expect loose([Piece { ..cab_shield(), tips: false }]) == [0]
  expect loose([cab_shield(), on_shield]) == [1]
  expect loose([cab_shield(), Piece { ..on_shield, tips: true }]) == []
}

test "a part that's off holds nothing" {
  on_plow = piece((385, 0, 115), (10, 10, 40))
  expect loose([on_plow]) == [] and loose([on_plow], off: [:plow]) == [0]
}

test "a stack of eight is held in any order, but pieces can't hold each other up" {
  var stack = List.filled_by(8, i => piece((100, 0, 260 + i * 10), (10, 10, 10)))
  var dice = random.new(each(1, 2, 3))
  dice.shuffle(edit stack)
  expect loose(stack) == [] and loose(stack.sorted_by(it => -it.z)) == []
  expect loose(stack.map(it => Piece { ..it, z: it.z + 1 })) == [0, 1, 2, 3, 4, 5, 6, 7]
}

test "a new piece is held" {
  vehicle = each(Vehicle.all)
  expect loose_pieces(Truck {
    vehicle,
    equipment: Equipment { pieces: [stock.new_piece(vehicle)] },
  }) == []
}

// A plain model, which finds how low and how high the outline is at each centimeter along the box.
fn is_touching(box: Piece, shape: Prism) -> Bool {
  var heights = List<F64>()
  for x in box.x..=box.x + box.length {
    for i, a in shape.outline {
      b = shape.outline[(i + 1) % shape.outline.size]
      if a.x != b.x and min(a.x, b.x) <= x * 10 <= max(a.x, b.x) {
        heights.push(F64(a.z) + F64((b.z - a.z) * (x * 10 - a.x)) / F64(b.x - a.x))
      }
    }
  }

  heights.any(it => it >= F64(box.z * 10))
    and heights.any(it => it <= F64((box.z + box.height) * 10))
    and any y in box.y..=box.y + box.width { shape.left <= y * 10 <= shape.right }
}

test "a box touches just the parts that a plain model says, close to each of their corners" {
  var dice = random.new(1)
  for part in Truck(each(Vehicle.all)).own_parts() {
    for corner in part.shape.outline {
      for _ in 0..150 {
        side = if dice.below(2) == 0 { part.shape.left } else { part.shape.right }
        (x, y) = (corner.x / 10 - dice.below(16) + 4, side / 10 - dice.below(6) + 1)
        z = max(0, corner.z / 10 - dice.below(16) + 4)
        box = piece((x, y, z), (1 + dice.below(8), 1 + dice.below(4), 1 + dice.below(8)))
        expect touch(part.shape, parts.for_piece(box, "").shape) == is_touching(box, part.shape)
      }
    }
  }
}
