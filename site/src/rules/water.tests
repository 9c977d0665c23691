const hot = Water { units: 6, temperature: 800 }
const cold = Water { units: 2, temperature: 40 }

test "streams mix in proportion to their flow" {
  expect mix([hot, cold]) == Water { units: 8, temperature: 610 }
  expect mix([cold, Water { units: 0, temperature: 1000 }]) == cold
  expect mix([]).units == 0
}

test "a broad bath loses more heat, and so does a slow one" {
  expect hot.steeped(0) == hot
  expect hot.steeped(1).temperature == 738
  expect hot.steeped(4).temperature == 600
  expect Water { ..hot, units: 2 }.steeped(4).temperature == 400
}

test "the units that are left over go to the first shares" {
  expect divide(8, 3) == [3, 3, 2]
  expect divide(1, 3) == [1, 0, 0]
  expect divide(0, 1) == [0]
}
