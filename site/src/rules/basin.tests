const span = Span { level: 2, first: 3, last: 4 }
const pools: List<Carving> = [Carving(Spot(2, 3), :pool), Carving(Spot(2, 4), :pool)]
const source = Water { units: 9, temperature: 500 }

fn outflow(basin: Basin) -> List<(Int, Int, Int)> {
  basin.streams.map(it => (it.outlet.to, it.water.units, it.water.temperature))
}

test "pools merge along a level, but not across a gap or between levels" {
  carvings = pools + [Carving(Spot(2, 6), :pool), Carving(Spot(3, 5), :pool)]
  expect span_from(Spot(2, 3), carvings) == span
  expect span_from(Spot(2, 2), carvings).width() == 1
  expect span_from(Spot(2, 6), carvings).width() == 1
}

test "a bath with no outlet brims over its whole lip" {
  bath = Basin(span, [source], pools)
  expect bath.water == Water { units: 9, temperature: 450 }
  expect outflow(bath) == [(3, 5, 441), (4, 4, 441)]
}

test "carved outlets take all the water, and only the fall cools it" {
  outlets = [Carving(Spot(2, 4), :fall), Carving(Spot(2, 3), :left_spillway)]
  expect outflow(Basin(span, [source], pools + outlets)) == [(2, 5, 450), (4, 4, 396)]
}

test "a spillway that leads off the side takes no water" {
  edge = Span { level: 0, first: 0, last: 0 }
  expect outflow(Basin(edge, [source], [Carving(Spot(0, 0), :left_spillway)])) == [(0, 9, 490)]
}

test "where two spillways cross, the odd unit takes the one that leaves further left" {
  crossing = [Carving(Spot(2, 4), :left_spillway), Carving(Spot(2, 3), :right_spillway)]
  expect outflow(Basin(span, [source], pools + crossing)) == [(4, 5, 450), (3, 4, 450)]
}
