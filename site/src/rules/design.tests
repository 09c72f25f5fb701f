import ./samples { lamp, plow_with, written }

fn mixed() -> Design {
  plow_with([
    lamp("#...", link: :a),
    lamp("#..."),
    lamp("#...", offset: 2, link: :a),
    lamp("#...", link: :b),
    lamp("#..."),
  ])
}

fn offsets(design: Design) -> List<Int> { design.lamps.map(each => Int(each.track.offset)) }

test "sliding a lamp takes along just the lamps that are linked to it" {
  expect offsets(mixed().slid(2, -1)) == [3, 0, 1, 0, 0]
  expect offsets(mixed().slid(1, 5)) == [0, 1, 2, 0, 0]
}

expect written(mixed().resized(6).lamps[2].track.played()) == "..#..."

test "a design reads back from JSON, unless its tracks don't fit its loop" {
  text = json.encode(mixed())
  expect json.try_decode<Design>(text) == mixed()
  expect json.try_decode<Design>(text.replace(`"length":4`, `"length":5`)) is none
  expect json.try_decode<Design>(text.replace(`"offset":2`, `"offset":4`)) is none
}
