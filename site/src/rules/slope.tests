import ./water { Water }

const slope = Slope {
  name: "Test",
  springs: [Spring { spot: Spot(0, 4), water: Water { units: 1, temperature: 500 } }],
  troop: [Monkey("Ame", :elder, 400, Spot(5, 5))],
  crags: [Spot(3, 3)],
}

test "a pool can't replace a spring or a stone, but a channel can start at one" {
  expect slope.refusal(Carving(Spot(0, 4), :pool)) == :spring
  expect slope.refusal(Carving(Spot(5, 5), :pool)) == :stone
  expect slope.allows(Carving(Spot(0, 4), :fall)) and slope.allows(Carving(Spot(5, 5), :fall))
}

test "nothing is carved in a crag, or into one" {
  expect slope.refusal(Carving(Spot(3, 3), :pool)) == :crag
  expect slope.refusal(Carving(Spot(3, 3), :fall)) == :crag
  expect slope.refusal(Carving(Spot(2, 3), :fall)) == :into_crag
  expect slope.refusal(Carving(Spot(2, 4), :left_spillway)) == :into_crag
  expect slope.allows(Carving(Spot(2, 3), :pool))
}

test "a spillway can lead to the river, but not off the side" {
  expect slope.refusal(Carving(Spot(1, 8), :right_spillway)) == :off_side
  expect slope.allows(Carving(Spot(6, 8), :left_spillway))
}
