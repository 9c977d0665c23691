fn record_of(temperatures: [Temperature]) -> List<(Mineral, Int)> {
  var crusts = List<Crust>()
  for temperature in temperatures {
    deposit(edit crusts, [Bath { span: Span { level: 1, first: 2, last: 3 }, temperature }])
  }

  expect bands_at(crusts, Spot(1, 2)) == bands_at(crusts, Spot(1, 3))
  expect bands_at(crusts, Spot(1, 4)).is_empty()
  bands_at(crusts, Spot(1, 2)).map(band => (band.mineral, band.thickness))
}

test "the bands record each temperature in turn, and how long it lasted" {
  expect record_of([700, 400, 449, 399]) == [(:cinnabar, 1), (:coral, 2), (:ochre, 1)]
}

test "a long soak doesn't bury the earlier bands" {
  var soak: List<Temperature> = [20]
  soak.grow_by(100, 420)
  expect record_of(soak) == [(:silica, 1), (:coral, 8)]
}

test "a sixth band wears away the oldest" {
  minerals = record_of([0, 200, 300, 360, 400, 450]).map(band => band.0)
  expect minerals == [:jade, :moss, :ochre, :coral, :rust]
}

test "each mineral takes over at just its own temperature" {
  for at, from in [200, 300, 360, 400, 450, 600] {
    expect mineral_at(from - 1) == Mineral.all[at] and mineral_at(from) == Mineral.all[at + 1]
  }
}

test "each bath leaves its own mineral, and a pool that has run dry keeps what it had" {
  upper = Bath { span: Span { level: 1, first: 2, last: 2 }, temperature: 460 }
  lower = Bath { span: Span { level: 2, first: 2, last: 2 }, temperature: 310 }
  var crusts = List<Crust>()
  deposit(edit crusts, [upper, lower])
  deposit(edit crusts, [lower])
  expect bands_at(crusts, Spot(1, 2)) == [Band { mineral: :rust, thickness: 1 }]
  expect bands_at(crusts, Spot(2, 2)) == [Band { mineral: :moss, thickness: 2 }]
}

fn layers_on(ids: [Text], thickness: Thickness) -> Deposits {
  crust = Crust { spot: Spot(1, 2), bands: [Band { mineral: :rust, thickness }] }
  var deposits = Deposits {}
  for id in ids { deposits.by_slope[id] = [copy crust] }
  deposits
}

test "two tabs' minerals keep each slope that either added, and none that either deleted" {
  base = layers_on(["kept", "we deleted", "they deleted"], 1)
  ours = layers_on(["kept", "they deleted", "we added"], 2)
  var theirs = layers_on(["kept", "we deleted", "they added"], 2)
  theirs.take_in(base, ours)
  expect theirs == layers_on(["kept", "we added", "they added"], 2)
}
