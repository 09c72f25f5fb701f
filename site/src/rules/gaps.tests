import ./samples { marks, written }

expect longest(marks("####")) == 0
expect longest(marks("#..#.#")) == 2
expect longest(marks("....")) == 4
expect longest(marks("..#.")) == 3

test "a gap that crosses the loop's end is one gap" {
  seen = marks("..#...#..")
  expect longest(seen) == 4
  expect all(seen) == [Run { start: 3, length: 3 }, Run { start: 7, length: 4 }]
}

test "the gaps are those found by writing the loop out twice" (first: Bool, rest: List<Bool>) {
  var seen = copy rest
  seen.insert(0, first)
  twice = written(seen).repeat(2)
  expected = twice.split('#').list().map(gap => gap.size).max() else 0
  expect longest(seen) == min(expected, seen.size)
  expect (all(seen).map(gap => gap.length).max() else 0) == longest(seen)
  expect all(seen).sum(gap => gap.length) == seen.count(is_seen => not is_seen)
}
