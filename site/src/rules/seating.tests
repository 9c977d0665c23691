import ./grid { Spot, all_spots }
import ./paths { explore }

fn bath(level: Int, temperature: Temperature) -> Bath {
  Bath { span: Span { level, first: 0, last: 0 }, temperature }
}

fn bather(favorite: Temperature, home: Spot = Spot(6, 0)) -> Bather {
  Bather { favorite, steps: explore(home, all_spots()) }
}

test "the nearest temperature wins, whether it's above or below" {
  baths = [bath(1, 450), bath(2, 390), bath(3, 300)]
  expect seat_all([bather(400), bather(430), bather(340)], baths) == [1, 0, 2]
}

test "when the best bath fills up the next best is taken, until there's none" {
  expect seat_all(List.filled(5, bather(400)), [bath(1, 900), bath(2, 400)]) == [1, 1, 0, 0, none]
  expect seat_all([bather(400)], []) == [none]
}

test "a perfect bath is passed over if it's out of reach" {
  steps = explore(Spot(6, 0), all_spots().filter(spot => spot.level != 3))
  expect seat_all([Bather { favorite: 400, steps }], [bath(1, 400), bath(5, 100)]) == [1]
}

test "a tie goes to the shorter walk, and then to the higher bath" {
  baths = [bath(1, 410), bath(5, 390)]
  expect seat_all([bather(400), bather(400, home: Spot(3, 0))], baths) == [1, 0]
}

test "the walk to a broad bath is measured to its nearest pool" {
  // The broad bath's pools are from 1 to 6 steps away, and the other bath is 3.
  broad = Bath { span: Span { level: 5, first: 0, last: 5 }, temperature: 390 }
  expect seat_all([bather(400)], [bath(3, 410), broad]) == [1]
}

test "a tie goes by the way round a wall, and not by how close a bath looks" {
  steps = explore(Spot(2, 0), all_spots().filter(spot => spot.level != 1 or spot.column > 1))
  expect seat_all([Bather { favorite: 400, steps }], [bath(0, 400), bath(6, 400)]) == [1]
}
