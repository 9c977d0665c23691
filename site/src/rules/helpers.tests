import random
import ./grid { Spot }
import ./monkey { Kind }
import ./shape { Shape, bare_snow }
import ./shaping { Piece, after_step, free_children }

// Any shape that a player could make, from nearly bare to crowded.
pub fn random_shape(edit dice: random.Rng) -> Shape {
  var shape = bare_snow
  for _ in 0..dice.below(60) {
    mother = Kind.mother(free_children(shape, none).first() else "")
    piece: Piece = match dice.below(6) {
      0 => :crag
      1 | 2 => :spring(1 + dice.below(30), 1 + dice.below(99))
      else => :monkey([Kind.elder, mother, Kind.youngster][dice.below(3)], 25 + dice.below(24))
    }

    spot = Spot(dice.below(7), dice.below(9))
    shape = after_step(shape, :place(spot, piece)) catch _ { continue }
  }

  shape
}
