// Placing, moving, changing and removing what's on a slope.
import ./flow { Spring }
import ./grid { Spot }
import ./monkey { Kind, Monkey, rank }
import ./shape { Flaw, Shape, is_lawful, namesakes }
import ./water { Temperature, Water }

// The numbers are as the player typed them, and are none if that wasn't a whole number.
pub type Piece = crag | spring(units: Int?, degrees: Int?) | monkey(kind: Kind, degrees: Int?)

pub type Step = place(Spot, Piece) | move(from: Spot, to: Spot) | change(Spot, Piece) | remove(Spot)

pub fn piece_at(shape: Shape, spot: Spot) -> Piece? {
  if shape.springs.first_where(spring => spring.spot == spot) is some(spring) {
    return :spring(spring.water.units, spring.water.temperature / 10)
  }

  if monkey_at(shape, spot) is some(monkey) { return :monkey(monkey.kind, monkey.favorite / 10) }
  if shape.crags.has(spot) { :crag } else { none }
}

fn monkey_at(shape: Shape, spot: Spot) -> Monkey? {
  shape.monkeys.first_where(monkey => monkey.home == spot)
}

// The youngsters that a mother could have as her child. `mother` is her spot, if she's been placed.
pub fn free_children(shape: Shape, mother: Spot?) -> List<Text> {
  others = shape.monkeys.filter(monkey => monkey.home != mother)
  others
    .filter(child => child.kind == :youngster and not has_mother(others, child))
    .map(child => child.name)
}

fn has_mother(monkeys: [Monkey], child: Monkey) -> Bool {
  monkeys.any(monkey => monkey.kind == :mother(child.name))
}

pub fn after_step(shape: Shape, step: Step) -> Shape fails Flaw {
  claim if succeeds { is_lawful(result) }

  next = match step {
    :place(spot, piece) => with_placed(shape, spot, piece)
    :move(from, to) => with_moved(shape, from, to)
    :change(spot, piece) => with_changed(shape, spot, piece)
    :remove(spot) => with_removed(shape, spot)
  }

  if next.flaw() is some(flaw) { fail flaw }
  next
}

fn with_placed(shape: Shape, spot: Spot, piece: Piece) -> Shape {
  var next = copy shape
  match piece {
    :crag => next.crags.push(spot)
    :spring(units, degrees) => next.springs.push(Spring { spot, water: water_of(units, degrees) })
    :monkey(kind, degrees) =>
      next.monkeys.push(Monkey(unused_name(shape, kind), kind, favorite_of(degrees), spot))
  }

  next
}

fn with_moved(shape: Shape, from: Spot, to: Spot) -> Shape {
  if piece_at(shape, from) is none { fail Flaw.nothing_there }
  Shape {
    springs: shape.springs.map(it => if it.spot == from { Spring { ..it, spot: to } } else { it }),
    monkeys: shape.monkeys.map(it => if it.home == from { Monkey { ..it, home: to } } else { it }),
    crags: shape.crags.map(it => if it == from { to } else { it }),
  }
}

fn with_changed(shape: Shape, spot: Spot, piece: Piece) -> Shape {
  var next = copy shape
  match piece {
    :crag => if not shape.crags.has(spot) { fail Flaw.nothing_there }
    :spring(units, degrees) => {
      at = shape.springs.find_where(spring => spring.spot == spot) else fail Flaw.nothing_there
      next.springs[at].water = water_of(units, degrees)
    }
    :monkey(kind, degrees) => {
      at = shape.monkeys.find_where(monkey => monkey.home == spot) else fail Flaw.nothing_there
      monkey = shape.monkeys[at]
      if kind != :youngster and has_mother(shape.monkeys, monkey) { fail Flaw.has_mother }
      next.monkeys[at] = Monkey { ..monkey, kind, favorite: favorite_of(degrees) }
    }
  }

  next
}

fn with_removed(shape: Shape, spot: Spot) -> Shape {
  if piece_at(shape, spot) is none { fail Flaw.nothing_there }
  if monkey_at(shape, spot) is some(monkey) and has_mother(shape.monkeys, monkey) {
    fail Flaw.has_mother
  }

  Shape {
    springs: shape.springs.filter(spring => spring.spot != spot),
    monkeys: shape.monkeys.filter(monkey => monkey.home != spot),
    crags: shape.crags.filter(crag => crag != spot),
  }
}

// These two refuse what the types can't hold, and Shape.flaw has the narrower limits.
fn water_of(units: Int?, degrees: Int?) -> Water {
  Water {
    units: size_of(units) else fail Flaw.spring_units,
    temperature: in_tenths(degrees) else fail Flaw.spring_degrees,
  }
}

fn favorite_of(degrees: Int?) -> Temperature { in_tenths(degrees) else fail Flaw.favorite }

fn size_of(units: Int?) -> Size? { Size.of(try units) }

fn in_tenths(degrees: Int?) -> Temperature? { Temperature.of(try (try degrees).checked_mul(10)) }

// A name that's known from the same rank on the mountain comes first.
fn unused_name(shape: Shape, kind: Kind) -> Text {
  unused = namesakes.filter(known => not shape.monkeys.any(monkey => monkey.name == known.name))
  fitting = unused.first_where(known => rank(known.kind) == rank(kind))
  (fitting?.name else unused.first()?.name) else fail Flaw.too_many_monkeys
}
