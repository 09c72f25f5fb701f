import ./samples { lamp, plow_with }

test "the current at each tick is that of the lamps that are lit, after their offsets" {
  design = plow_with([lamp("##..", draw: 300), lamp("##..", draw: 125, offset: 3)])
  expect over_loop(design) == [425, 300, 0, 125]
  expect peak(design) == 425
  expect average(design) == 213
}

expect peak(plow_with([])) == 0
