import ./findings { Finding }
import ./fitting { Fitting }
import ./samples { lamp, plow_with, written }

const grille = Fitting { x: 330, y: 0, z: 150, aim: 0, beam: 90 }
const tailgate = Fitting { x: -330, y: 0, z: 200, aim: 180, beam: 90, rides_body: true }

test "only lamps that are lit, facing and unobstructed are seen" {
  design =
    plow_with([lamp("#....."), lamp("..#...", fitting: grille), lamp("...#..", fitting: tailgate)])
  lowered = all_around(design, :lowered)
  expect written(lowered[0].seen) == "#.#..." and lowered[0].gap == 3
  expect written(lowered[90].seen) == "#....." and lowered[90].gap == 5
  expect written(lowered[180].seen) == "#..#.." and lowered[180].gap == 2
  expect lowered[0].verdict(3) == :fine and lowered[0].verdict(2) == :long

  behind_raised = all_around(design, :raised)[180]
  expect written(behind_raised.seen) == "......"
  expect behind_raised.verdict(64) == :blind
}

fn spot_seeing(text: Str) -> Spot {
  seen = samples.marks(text)
  Spot { in_sight: [], gap: gaps.longest(seen), seen }
}

test "an arc that crosses straight ahead is one finding" {
  spots = List.filled_by(360, bearing => spot_seeing(match bearing {
    3 => "#..."
    0..=10 | 350..=359 => "##.."
    170..=190 => "...."
    else => "#.#."
  }))

  expect findings.of(spots, 1) == [
    Finding { verdict: :blind, first: 170, last: 190, worst: 180, gap: 4 },
    Finding { verdict: :long, first: 350, last: 10, worst: 3, gap: 3 },
  ]
}

test "a vehicle with no lamps is blind all round" {
  spots = all_around(plow_with([]), :lowered)
  expect findings.of(spots, 64)
    == [Finding { verdict: :blind, first: 0, last: 359, worst: 180, gap: 8 }]
}

test "each side's name covers the 45° around its own bearing" {
  names = [
    "front", "front right", "right side", "rear right", "rear", "rear left", "left side",
    "front left",
  ]
  bearing = each(0..360)
  expect findings.side_name(bearing) == names[(bearing + 22) / 45 % 8]
}
