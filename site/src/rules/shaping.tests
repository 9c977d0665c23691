import random
import ./grid { all_spots }
import ./mountain { slopes }
import ./shape { bare_snow }

const whole_troop = Shape.of_slope(slopes[7])

fn shaped(start: Shape, steps: [Step]) -> Shape {
  var shape = copy start
  for step in steps { shape = after_step(shape, step) }
  shape
}

fn place(level: Int, column: Int, take piece: Piece) -> Step { :place(Spot(level, column), piece) }

const family = shaped(bare_snow, [
  place(3, 1, :monkey(:youngster, 41)),
  place(3, 7, :monkey(:youngster, 41)),
  place(5, 1, :monkey(:elder, 41)),
  place(5, 7, :monkey(:mother("Kuri"), 41)),
])

test "a copy of the whole troop has room for three more springs, and no more monkeys" {
  expect after_step(whole_troop, place(2, 2, :monkey(:elder, 40))) fails Flaw.too_many_monkeys
  expect after_step(whole_troop, place(0, 2, :crag)) fails Flaw.spot_taken
  expect after_step(whole_troop, place(2, 2, :spring(31, 40))) fails Flaw.spring_units
  expect after_step(whole_troop, place(2, 2, :spring(30, 100))) fails Flaw.spring_degrees
  full = shaped(whole_troop, [1, 2, 3].map(column => place(2, column, :spring(30, 99))))
  expect after_step(full, place(2, 4, :spring(1, 1))) fails Flaw.too_many_springs
}

test "a number that isn't whole, or is far out of range, is refused" {
  number = each(none, some(-1), some(101), some(Int.max_value()), some(Int.min_value()))
  expect after_step(bare_snow, place(0, 0, :spring(number, 40))) fails Flaw.spring_units
  expect after_step(bare_snow, place(0, 0, :spring(5, number))) fails Flaw.spring_degrees
  expect after_step(bare_snow, place(0, 0, :monkey(:elder, number))) fails Flaw.favorite
}

test "a mother picks from the youngsters that have no other" {
  expect after_step(bare_snow, place(5, 7, :monkey(:mother(""), 41))) fails Flaw.no_child
  expect free_children(family, none) == ["Mochi"]
  expect free_children(family, Spot(5, 7)) == ["Mochi", "Kuri"]
  expect free_children(family, Spot(3, 1)).is_empty()
  expect after_step(family, :change(Spot(3, 1), :monkey(:mother("Mochi"), 41))) fails Flaw.no_child
}

test "a child can't be removed or change rank until its mother lets it go" {
  (child, mother) = (Spot(3, 7), Spot(5, 7))
  step: Step = each(:remove(child), :change(child, :monkey(:elder, 41)))
  expect after_step(family, step) fails Flaw.has_mother
  letting_go: Step = each(:remove(mother), :change(mother, :monkey(:mother("Mochi"), 41)))
  expect piece_at(shaped(family, [letting_go, step]), child) != piece_at(family, child)
}

test "a monkey that moves or changes rank keeps its name and its place in the order" {
  next = shaped(family, [:move(Spot(3, 1), Spot(6, 8)), :change(Spot(6, 8), :monkey(:elder, 30))])
  expect next.to_slope().troop.map(it => it.name) == ["Mochi", "Goro", "Hana", "Kuri"]
}

// A plain model, which has just a piece for each spot. It gives none for a step that's refused.
fn model_step(pieces: Map<Spot, Piece>, step: Step, names: Map<Spot, Text>) -> Map<Spot, Piece>? {
  var next = copy pieces, named = copy names
  match step {
    :place(spot, piece) => {
      if next.has(spot) { return none }
      next[spot] = piece
    }
    :move(from, to) => {
      piece = try next.swap_remove(from)
      if next.has(to) { return none }
      next[to] = piece
      if named.swap_remove(from) is some(name) { named[to] = name }
    }
    :change(spot, piece) => {
      if sort_of(try next.get(spot)) != sort_of(piece) { return none }
      next[spot] = piece
    }
    :remove(spot) => _ = try next.swap_remove(spot)
  }

  sorts = next.values().map(sort_of)
  if sorts.count(it => it == "spring") > 6 or sorts.count(it => it == "monkey") > 12 { return none }
  var motherless = named.filter((spot, _) => next.get(spot) is some(:monkey(:youngster, _)))
  for _, piece in next {
    if piece is :spring(units, degrees) and not (1 <= try units <= 30 and 1 <= try degrees <= 99) {
      return none
    }

    :monkey(kind, degrees) = piece else continue
    if not 25 <= try degrees <= 48 { return none }
    if kind is :mother(child) {
      _ = motherless.swap_remove(try motherless.keys().first_where(it => motherless[it] == child))
    }
  }

  next
}

table sort_of(piece: Piece) -> Str {
  :crag         => "crag"
  :spring(_, _) => "spring"
  :monkey(_, _) => "monkey"
}

fn random_step(edit dice: random.Rng) -> Step {
  (spot, other) = (Spot(dice.below(3), dice.below(9)), Spot(dice.below(3), dice.below(9)))
  kinds: List<Kind> = [:elder, :youngster, :youngster, :mother(namesakes[dice.below(12)].name)]
  piece: Piece = match dice.below(8) {
    0 => :crag
    1 | 2 => :spring(dice.below(32), dice.below(101))
    else => :monkey(kinds[dice.below(4)], 24 + dice.below(26))
  }

  match dice.below(7) {
    0 => :remove(spot)
    1 => :move(spot, other)
    2 | 3 => :change(spot, piece)
    else => :place(spot, piece)
  }
}

fn pieces_of(shape: Shape) -> Map<Spot, Piece> {
  var pieces = Map<Spot, Piece>()
  for spot in all_spots() { pieces[spot] = piece_at(shape, spot) else continue }
  pieces
}

test "each step is taken or refused as a plain model says, and touches nothing else" (seed: u32) {
  var dice = random.new(seed), shape = bare_snow
  for _ in 0..150 {
    step = random_step(edit dice)
    expected = model_step(pieces_of(shape), step, Map.of(shape.monkeys, it => (it.home, it.name)))
    shape = after_step(shape, step) catch _ {
      expect expected is none
      continue
    }

    expect expected == pieces_of(shape)
  }
}
