// A mountainside as the player finds it.
import ./carving { Carving }
import ./flow { Spring }
import ./grid { Column, Spot }
import ./monkey { Monkey, rank }

// `par` is a number of carvings that's enough to please everyone.
pub data Slope {
  name: Text,
  story: Text = "",
  par: Int = 0,
  springs: List<Spring>,
  troop: List<Monkey>,
  crags: List<Spot> = [],
} where every at in 1..troop.size { rank(troop[at - 1].kind) <= rank(troop[at].kind) }

pub table Refusal | reason: Str {
  crag            | "That crag is too hard to carve."
  spring          | "A pool would choke the spring."
  stone           | "That stone is somebody's seat."
  into_crag       | "That would run into a crag."
  off_side        | "That would run off the side of the mountain."
}

pub fn Slope.refusal(self, carving: Carving) -> Refusal? {
  Carving { spot, cut } = carving
  if @crags.has(spot) { return :crag }
  if cut == :pool {
    if @springs.any(spring => spring.spot == spot) { return :spring }
    if @troop.any(monkey => monkey.home == spot) { return :stone }
    return none
  }

  if Column.of(spot.column + cut.across) is none { return :off_side }
  if spot.moved(1, cut.across) is some(foot) and @crags.has(foot) { return :into_crag }
  none
}

pub fn Slope.allows(self, carving: Carving) -> Bool { @refusal(carving) is none }
