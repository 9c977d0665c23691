import ./carving { Cut }

const hot = Spring { spot: Spot(0, 2), water: Water { units: 6, temperature: 800 } }
const cold = Spring { spot: Spot(0, 4), water: Water { units: 3, temperature: 20 } }

test "on a bare slope, water trickles straight down and slowly cools" {
  flow = Flow([hot], [])
  temperatures = List.filled_by(4, level => flow.basin_at(Spot(level, 2)).water.temperature)
  expect temperatures == [800, 784, 768, 752]
  expect flow.basin_at(Spot(3, 3)).water.units == 0
  expect flow.units_leaving() == 6
}

test "two spillways meet in a pool" {
  carvings = [
    Carving(Spot(0, 2), :right_spillway),
    Carving(Spot(0, 4), :left_spillway),
    Carving(Spot(1, 3), :pool),
  ]

  // They mix to 54°, and the pool keeps 18 parts in 19 of that.
  expect Flow([hot, cold], carvings).basin_at(Spot(1, 3)).water
    == Water { units: 9, temperature: 511 }
}

test "a hot spring doesn't warm a pool that it doesn't reach" {
  flow = Flow([hot, cold], [Carving(Spot(1, 4), :pool), Carving(Spot(1, 3), :pool)])
  expect flow.basin_at(Spot(1, 3)).water == Water { units: 3, temperature: 14 }
}

test "each spot is in one basin, which is a bath if it has a pool" (
  carvings: List<Carving>,
  spot: Spot,
) {
  flow = Flow([hot, cold], carvings)
  expect flow.basins.count(basin => basin.span.has(spot)) == 1
  expect flow.basin_at(spot).is_bath == carvings.has(Carving(spot, Cut.pool))
}
