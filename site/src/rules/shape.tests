import ./water { Water }

const troop = Shape.of_slope(slopes[7])

fn with_spring(units: Size, temperature: Int) -> Shape {
  Shape { ..bare_snow, springs: [Spring { spot: Spot(0, 0), water: Water { units, temperature } }] }
}

fn with_monkeys(take monkeys: List<Monkey>) -> Shape { Shape { ..bare_snow, monkeys } }

test "bare snow and each of the eight keep the rules, and a copy plays as its slope does" {
  slope = slopes[each(0..slopes.size)]
  shape = Shape.of_slope(slope)
  expect bare_snow.flaw() is none and shape.flaw() is none
  copied = shape.to_slope()
  expect (copied.springs, copied.troop, copied.crags) == (slope.springs, slope.troop, slope.crags)
}

test "a spring's water and a monkey's liking stop just at their limits" {
  expect [0, 1, 30, 31].map(units => with_spring(units, 400).flaw())
    == [some(Flaw.spring_units), none, none, some(Flaw.spring_units)]
  expect [0, 10, 405, 990, 1000].map(tenths => with_spring(1, tenths).flaw() is none)
    == [false, true, false, true, false]
  likings = [240, 250, 415, 480, 490].map(tenths => {
    with_monkeys([Monkey("Goro", :elder, tenths, Spot(0, 0))])
  })

  expect likings.map(shape => shape.flaw() is none) == [false, true, false, true, false]
}

test "nothing shares a spot" {
  taken = each(Spot(0, 2), Spot(1, 0), Spot(0, 0))
  expect Shape { ..troop, crags: troop.crags + [taken] }.flaw() == :spot_taken
}

test "each monkey has one of the game's names to itself" {
  goro = Monkey("Goro", :elder, 400, Spot(0, 0))
  other = Monkey(each("Goro", "Eve", ""), :elder, 400, Spot(0, 1))
  expect with_monkeys([goro, other]).flaw() == :name
}

test "a mother's child is a youngster that's there, and has no other mother" {
  family = [
    Monkey("Goro", :elder, 400, Spot(0, 0)),
    Monkey("Hana", :mother("Pon"), 400, Spot(0, 1)),
    Monkey("Pon", :youngster, 400, Spot(0, 2)),
  ]
  expect with_monkeys(family).flaw() is none
  yuki = Monkey("Yuki", :mother(each("Pon", "Goro", "Yuki", "Kuri")), 400, Spot(0, 3))
  expect with_monkeys(family + [yuki]).flaw() == :no_child
}

test "the troop is listed by rank, and within a rank in the order placed" {
  placed = with_monkeys([
    Monkey("Pon", :youngster, 400, Spot(6, 0)),
    Monkey("Ume", :elder, 400, Spot(5, 0)),
    Monkey("Kuri", :youngster, 400, Spot(4, 0)),
    Monkey("Hana", :mother("Kuri"), 400, Spot(3, 0)),
    Monkey("Goro", :elder, 400, Spot(2, 0)),
  ])
  expect placed.to_slope().troop.map(it => it.name) == ["Ume", "Goro", "Hana", "Pon", "Kuri"]
}
