import ./samples { marks, written }

const late = Track { pattern: [true, true, false, true, false, false], offset: 5 }

expect written(late.played()) == "#.#..#"
expect written(late.delayed(2).played()) == ".##.#."
expect written(late.painted(1, 3, true).played()) == "####.#"
expect written(late.painted(5, 5, false).played()) == "#.#..."
expect late.painted(1, 3, true).offset == 5
expect written(late.resized(8).played()) == "#.#..#.."
expect written(late.resized(3).played()) == "#.#"
expect written(Preset.double.track(32, offset: 2).played()) == "..####..######.................."
expect runs(marks("##..#")) == [Run { start: 0, length: 2 }, Run { start: 4, length: 1 }]

test "a delay moves every flash by just that much" (
  preset: Preset,
  length: LoopLength,
  delay: Tick,
) {
  track = preset.track(length)
  var expected = track.played()
  expected.rotate_right(delay % length)
  expect track.delayed(delay).played() == expected
}

test "every preset fits sixteen ticks or more, but four flashes don't fit in eight" {
  expect each(Preset.all).fits(each(16..=64))
  expect Preset.single.fits(8) and not Preset.quad.fits(8)
}
