import ./samples { lamp, offsets, plow_with, written }

fn mixed() -> Design {
  plow_with([
    lamp("#...", link: :a),
    lamp("#..."),
    lamp("#...", offset: 2, link: :a),
    lamp("#...", link: :b),
    lamp("#..."),
  ])
}

test "sliding a lamp takes along just the lamps that are linked to it" {
  expect offsets(mixed().slid(2, -1)) == [3, 0, 1, 0, 0]
  expect offsets(mixed().slid(1, 5)) == [0, 1, 2, 0, 0]
}

expect written(mixed().resized(6).lamps[2].track.played()) == "..#..."

test "a design reads back from JSON, unless its tracks don't fit its loop" {
  text = json.encode(mixed())
  expect json.try_decode<Design>(text) == mixed()
  expect json.try_decode<Design>(text.replace(`"length":4`, `"length":5`)) is none
  expect json.try_decode<Design>(text.replace(`"offset":2`, `"offset":4`)) is none
}

test "a file is refused if it has a setting that the page couldn't have made" {
  (good, bad) = each(
    (`"draw":100`, `"draw":-1`),
    (`"beam":360`, `"beam":361`),
    (`"x":110`, `"x":431`),
    (`"link":"b"`, `"link":"g"`),
    (`"tick_ms":25`, `"tick_ms":19`),
    (`"gap_limit":12`, `"gap_limit":-1`),
    (`"distance":20`, `"distance":7`),
  )
  expect json.try_decode<Design>(json.encode(mixed()).replace(good, bad)) is none
}

test "or a seventeenth lamp" {
  count = each(15, 16)
  text = json.encode(plow_with(List.filled(count, lamp("#."))))
  with_one_more = text.replace(`"lamps":[`, `"lamps":[` + json.encode(lamp("#.")) + ",")
  expect (json.try_decode<Design>(with_one_more) is none) == (count == 16)
}
