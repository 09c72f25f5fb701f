import ../rules/findings { side_name }

fn arc_name(first: Int, count: Int) -> Text {
  for_arc(Finding { verdict: :blind, first, last: (first + count - 1) % 360, worst: first, gap: 8 })
}

// Of two bearings in the middle, the earlier one counts.
fn middle_side(bearings: [Int]) -> Text { side_name(bearings[(bearings.size - 1) / 2]) }

test "every arc is named for its middle, or over 180 bearings, for the middle of the rest" {
  for first in 0..360 {
    walk = List.filled_by(360, step => (first + step) % 360)
    expect arc_name(first, 1) == "{side_name(first)}, at {first}°"
    expect arc_name(first, 360) == "every side"
    for count in 2..360 {
      (inside, rest) = (walk[..count], walk[count..])
      name = if count <= 180 { middle_side(inside) } else { "all but the {middle_side(rest)}" }
      expect arc_name(first, count) == "{name}, {first}° to {walk[count - 1]}°"
    }
  }
}
