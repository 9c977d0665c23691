import ./grid { all_spots }

test "a walk goes round a wall" {
  steps = explore(Spot(0, 0), all_spots().filter(spot => spot.column != 1 or spot.level == 2))
  expect steps.get(Spot(0, 2)) == 6
  expect route_to(Spot(1, 2), steps)
    == [Spot(0, 0), Spot(1, 0), Spot(2, 0), Spot(2, 1), Spot(2, 2), Spot(1, 2)]
}

test "a diagonal wall can't be slipped through" {
  steps = explore(Spot(0, 0), all_spots().filter(spot => spot.level + spot.column != 2))
  expect steps.size == 3
  expect route_to(Spot(4, 4), steps) is none
}

test "a monkey can leave a spot that it couldn't enter" {
  steps = explore(Spot(3, 3), [Spot(3, 4)])
  expect route_to(Spot(3, 4), steps) == [Spot(3, 3), Spot(3, 4)]
  expect route_to(Spot(3, 3), steps) == [Spot(3, 3)]
}
