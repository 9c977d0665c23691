// Carvings and shapes that several tests use.
import random
import ./carving { Carving }
import ./flow { Spring }
import ./grid { Spot }
import ./monkey { Kind, Monkey }
import ./shape { Shape, bare_snow }
import ./shaping { Piece, after_step, free_children }
import ./water { Water }

pub fn pool(level: Int, column: Int) -> Carving { Carving(Spot(level, column), :pool) }

// Fork has a spring at the top, and an elder who likes 43° at the bottom of the middle column.
pub fn fork(column: Int = 2, units: Size = 9) -> Shape {
  Shape {
    springs: [Spring { spot: Spot(0, column), water: Water { units, temperature: 460 } }],
    monkeys: [Monkey("Goro", :elder, 430, Spot(6, 4))],
    crags: [],
  }
}

// Of nine units, the left spillway gets five. A pool there is 41.8°, and on the right it's 40.8°.
pub fn fork_spillways(column: Int = 2) -> List<Carving> {
  [Carving(Spot(0, column), :left_spillway), Carving(Spot(0, column), :right_spillway)]
}

// It needs the odd unit, so it doesn't solve Fork the other way round.
pub fn fork_solution(column: Int = 2) -> List<Carving> {
  fork_spillways(column: column) + [pool(1, column - 1)]
}

// Any shape that a player could make, from nearly bare to crowded.
pub fn random_shape(edit dice: random.Rng) -> Shape {
  var shape = bare_snow
  for _ in 0..dice.below(60) {
    mother = Kind.mother(free_children(shape, none).first() else "")
    piece: Piece = match dice.below(6) {
      0 => :crag
      1 | 2 => :spring(1 + dice.below(30), 1 + dice.below(99))
      else => :monkey([Kind.elder, mother, Kind.youngster][dice.below(3)], 25 + dice.below(24))
    }

    spot = Spot(dice.below(7), dice.below(9))
    shape = after_step(shape, :place(spot, piece)) catch _ { continue }
  }

  shape
}
