// What a click or a drag does to the carvings. It depends only on where the drag began and ended,
// so a quick hand skips nothing, and a shaky one carves nothing extra.
import ./carving { Carving, Cut, has_no_repeats }
import ./grid { Spot }
import ./slope { Refusal, Slope }

pub type Tool = pool | spillway | fall | fill

// A spillway heads toward whichever half of the spot is aimed at.
pub type Side = left | right

pub data Aim { spot: Spot, side: Side }

pub data Stroke { tool: Tool, from: Aim, to: Aim }

pub type Change = carve(List<Carving>) | fill_in(List<Carving>) | refuse(Refusal)

// Going over carvings that are all there already fills them in.
pub fn Stroke.change(self, slope: Slope, carvings: [Carving]) -> Change {
  claim if result is :carve(added) {
    every carving in added { slope.allows(carving) and not carvings.has(carving) }
  }

  claim if result is :carve(added) { has_no_repeats(added) }

  wanted = match @tool {
    :pool => @row_of_pools()
    :fall => @chain(:fall)
    :spillway => @chain(@spillway_cut())
    :fill => return :fill_in(@covered(carvings))
  }

  allowed = wanted.filter(carving => slope.allows(carving))
  if allowed.is_empty() and slope.refusal(wanted[0]) is some(refusal) { return :refuse(refusal) }
  missing = allowed.filter(carving => not carvings.has(carving))
  if missing.is_empty() { :fill_in(allowed) } else { :carve(missing) }
}

pub fn Change.applied_to(self, carvings: [Carving]) -> List<Carving> {
  claim every carving: Carving {
    result.has(carving) == match self {
      :carve(added) => carvings.has(carving) or added.has(carving)
      :fill_in(removed) => carvings.has(carving) and not removed.has(carving)
      :refuse(_) => carvings.has(carving)
    }
  }

  match self {
    :carve(added) => carvings + added
    :fill_in(removed) => carvings.filter(carving => not removed.has(carving))
    :refuse(_) => carvings
  }
}

fn Stroke.row_of_pools(self) -> List<Carving> {
  (from, to) = (@from.spot, @to.spot)
  List.filled_by((from.column - to.column).abs() + 1, offset => {
    Carving(Spot(from.level, min(from.column, to.column) + offset), :pool)
  })
}

// A channel can be drawn from either end.
fn Stroke.top_and_bottom(self) -> (Spot, Spot) {
  if @to.spot.level < @from.spot.level { (@to.spot, @from.spot) } else { (@from.spot, @to.spot) }
}

fn Stroke.spillway_cut(self) -> Cut {
  (top, bottom) = @top_and_bottom()
  heads_left = if top.column == bottom.column {
    @to.side == :left
  } else {
    bottom.column < top.column
  }

  if heads_left { :left_spillway } else { :right_spillway }
}

// One channel for each level that the stroke goes down, and at least one.
fn Stroke.chain(self, cut: Cut) -> List<Carving> {
  claim has_no_repeats(result)

  (top, bottom) = @top_and_bottom()
  var links = List<Carving>()
  for down in 0..max(bottom.level - top.level, 1) {
    links.push(Carving(top.moved(down, down * cut.across) else break, cut))
  }

  links
}

// What was carved at the spots in the stroke's box. If nothing was, it's the channels that run into
// the box, since someone who clicks the foot of one means that.
fn Stroke.covered(self, carvings: [Carving]) -> List<Carving> {
  starting = carvings.filter(carving => @boxes(carving.spot.level, carving.spot.column))
  if not starting.is_empty() { return starting }
  carvings.filter(carving => {
    (level, column) = (carving.spot.level, carving.spot.column + carving.cut.across)
    carving.cut != :pool and (@boxes(level, column) or @boxes(level + 1, column))
  })
}

fn Stroke.boxes(self, level: Int, column: Int) -> Bool {
  (from, to) = (@from.spot, @to.spot)
  min(from.level, to.level) <= level <= max(from.level, to.level)
    and min(from.column, to.column) <= column <= max(from.column, to.column)
}
