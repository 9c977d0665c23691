// A mountainside as the player finds it.
import ./carving { Carving }
import ./flow { Spring }
import ./grid { Column, Spot, column_count }
import ./monkey { Monkey, rank }

// `par` is a number of carvings that's enough to please everyone. The eight have no `own_id`.
pub data Slope {
  name: Text,
  own_id: Text? = none,
  story: Text = "",
  par: Int? = none,
  springs: List<Spring>,
  troop: List<Monkey>,
  crags: List<Spot> = [],
} where every at in 1..troop.size { rank(troop[at - 1].kind) <= rank(troop[at].kind) }

// What the save knows it by. A player's slope can't go by its name, since those may repeat.
pub fn Slope.id(self) -> Text { @own_id else @name }

// The troop's order is the order of choosing: elders, then mothers, then youngsters.
pub proof fn elders_choose_first(slope: Slope, earlier: Size, later: Size) {
  require earlier < later < slope.troop.size
  claim if slope.troop[later].kind == :elder { slope.troop[earlier].kind == :elder }
  claim if slope.troop[earlier].kind == :youngster { slope.troop[later].kind == :youngster }

  if earlier + 1 < later { elders_choose_first(slope, earlier, later - 1) }
}

pub table Refusal | reason: Str {
  crag            | "That crag is too hard to carve."
  spring          | "A pool would choke the spring."
  stone           | "That stone is somebody's seat."
  into_crag       | "That would run into a crag."
  off_side        | "That would run off the side of the mountain."
}

pub fn Slope.refusal(self, carving: Carving) -> Refusal? {
  Carving { spot, cut } = carving
  if @crags.has(spot) { return :crag }
  if cut == :pool {
    if @springs.any(spring => spring.spot == spot) { return :spring }
    if @troop.any(monkey => monkey.home == spot) { return :stone }
    return none
  }

  if Column.of(spot.column + cut.across) is none { return :off_side }
  if spot.moved(1, cut.across) is some(foot) and @crags.has(foot) { return :into_crag }
  none
}

pub fn Slope.allows(self, carving: Carving) -> Bool {
  spec spot = carving.spot
  spec foot = spot.column + carving.cut.across
  claim result
    == (not @crags.has(spot)
      and if carving.cut == :pool {
        (every spring in @springs { spring.spot != spot })
          and every monkey in @troop { monkey.home != spot }
      } else {
        0 <= foot < column_count
          and every crag in @crags { crag.level != spot.level + 1 or crag.column != foot }
      })

  @refusal(carving) is none
}
