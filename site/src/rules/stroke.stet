// What a click or a drag does to the carvings. It depends only on where the drag began and ended,
// so a quick hand skips nothing, and a shaky one carves nothing extra.
import ./carving { Carving, Cut }
import ./grid { Spot }
import ./repeats { has_no_repeats }
import ./slope { Refusal, Slope }

pub table Tool | label: Str | hint: Str {
  pool         | "Pool"     | "Click the slope to carve a pool, or drag along a ledge for a broad bath."
  spillway     | "Spillway" | "Drag down to the left or right. A spillway leads water aside, and loses no heat."
  fall         | "Fall"     | "Click a ledge to drop its water straight down. The spray takes 12% of its heat."
  fill         | "Fill in"  | "Click a carving to fill it in, or drag across several."
}

// A spillway heads toward whichever half of the spot is aimed at.
pub type Side = left | right

pub data Aim { spot: Spot, side: Side }

pub data Stroke { tool: Tool, from: Aim, to: Aim }

pub type Change = carve(List<Carving>) | fill_in(List<Carving>) | refuse(Refusal)

// Going over carvings that are all there already fills them in.
pub fn Stroke.change(self, slope: Slope, carvings: [Carving]) -> Change {
  claim if result is :carve(added) {
    every carving in added { slope.allows(carving) and not carvings.has(carving) }
  }

  claim if result is :carve(added) { has_no_repeats(added) }

  // A tool that carves deals with all that it's aimed at and the slope allows, and nothing else.
  claim if @tool != :fill {
    every carving: Carving {
      is_meant = aims_at(self, carving) and slope.allows(carving)
      match result {
        :carve(added) => added.has(carving) == (is_meant and not carvings.has(carving))
        :fill_in(removed) =>
          removed.has(carving) == is_meant and (carvings.has(carving) or not is_meant)
        :refuse(_) => not is_meant
      }
    }
  }

  // Fill in takes all that starts in its box. Only if that's nothing does it reach any further.
  claim if @tool == :fill {
    has_some_inside = any carving in carvings { is_in_box(self, carving.spot) }
    result is :fill_in(removed) and every carving: Carving {
      removed.has(carving)
        == (carvings.has(carving)
          and if has_some_inside {
            is_in_box(self, carving.spot)
          } else {
            runs_into_box(self, carving)
          })
    }
  }

  wanted = match @tool {
    :pool => @row_of_pools()
    :fall => @chain(:fall)
    :spillway => @chain(@spillway_cut())
    :fill => return :fill_in(@covered(carvings))
  }

  allowed = wanted.filter(carving => slope.allows(carving))
  if allowed.is_empty() and slope.refusal(wanted[0]) is some(refusal) { return :refuse(refusal) }
  missing = allowed.filter(carving => not carvings.has(carving))
  if missing.is_empty() { :fill_in(allowed) } else { :carve(missing) }
}

pub fn Change.applied_to(self, carvings: [Carving]) -> List<Carving> {
  claim every carving: Carving {
    result.has(carving) == match self {
      :carve(added) => carvings.has(carving) or added.has(carving)
      :fill_in(removed) => carvings.has(carving) and not removed.has(carving)
      :refuse(_) => carvings.has(carving)
    }
  }

  match self {
    :carve(added) => carvings + added
    :fill_in(removed) => carvings.filter(carving => not removed.has(carving))
    :refuse(_) => carvings
  }
}

fn Stroke.row_of_pools(self) -> List<Carving> {
  claim has_no_repeats(result)
  claim every carving: Carving {
    result.has(carving)
      == (carving.cut == :pool
        and carving.spot.level == @from.spot.level
        and is_in_box(self, carving.spot))
  }

  (from, to) = (@from.spot, @to.spot)
  List.filled_by((from.column - to.column).abs() + 1, offset => {
    Carving(Spot(from.level, min(from.column, to.column) + offset), :pool)
  })
}

// A channel can be drawn from either end.
fn Stroke.top_and_bottom(self) -> (Spot, Spot) {
  if @to.spot.level < @from.spot.level { (@to.spot, @from.spot) } else { (@from.spot, @to.spot) }
}

fn Stroke.spillway_cut(self) -> Cut {
  (top, bottom) = @top_and_bottom()
  heads_left = if top.column == bottom.column {
    @to.side == :left
  } else {
    bottom.column < top.column
  }

  if heads_left { :left_spillway } else { :right_spillway }
}

// One channel for each level that the stroke goes down, and at least one.
fn Stroke.chain(self, cut: Cut) -> List<Carving> {
  claim has_no_repeats(result)
  claim every carving: Carving {
    result.has(carving) == (carving.cut == cut and is_in_line(self, carving))
  }

  (top, bottom) = @top_and_bottom()
  var links = List<Carving>()
  for down in 0..max(bottom.level - top.level, 1) {
    links.push(Carving(top.moved(down, down * cut.across) else break, cut))
  }

  links
}

// What was carved at the spots in the stroke's box. If nothing was, it's the channels that run into
// the box, since someone who clicks the foot of one means that.
fn Stroke.covered(self, carvings: [Carving]) -> List<Carving> {
  starting = carvings.filter(carving => @boxes(carving.spot.level, carving.spot.column))
  if not starting.is_empty() { return starting }
  carvings.filter(carving => {
    (level, column) = (carving.spot.level, carving.spot.column + carving.cut.across)
    carving.cut != :pool and (@boxes(level, column) or @boxes(level + 1, column))
  })
}

fn Stroke.boxes(self, level: Int, column: Int) -> Bool {
  (from, to) = (@from.spot, @to.spot)
  min(from.level, to.level) <= level <= max(from.level, to.level)
    and min(from.column, to.column) <= column <= max(from.column, to.column)
}

// The rest is what Stroke.change's claims mean.

spec fn aims_at(stroke: Stroke, carving: Carving) -> Bool {
  (from, to) = (stroke.from.spot, stroke.to.spot)
  rightward = if to.level < from.level { from.column - to.column } else { to.column - from.column }
  heads_right = rightward > 0 or (rightward == 0 and stroke.to.side == :right)
  match carving.cut {
    :pool =>
      stroke.tool == :pool and carving.spot.level == from.level and is_in_box(stroke, carving.spot)
    :fall => stroke.tool == :fall and is_in_line(stroke, carving)
    :left_spillway => stroke.tool == :spillway and not heads_right and is_in_line(stroke, carving)
    :right_spillway => stroke.tool == :spillway and heads_right and is_in_line(stroke, carving)
  }
}

// It's one of a run of like channels from the stroke's upper end to the level of its lower end.
spec fn is_in_line(stroke: Stroke, carving: Carving) -> Bool {
  (from, to) = (stroke.from.spot, stroke.to.spot)
  upper = if to.level < from.level { to } else { from }
  down = carving.spot.level - upper.level
  (down == 0 or 0 < down < (to.level - from.level).abs())
    and carving.spot.column == upper.column + down * carving.cut.across
}

spec fn is_in_box(stroke: Stroke, spot: Spot) -> Bool {
  is_between(spot.level, stroke.from.spot.level, stroke.to.spot.level)
    and is_between(spot.column, stroke.from.spot.column, stroke.to.spot.column)
}

// A channel's foot is in the box, or the spot above its foot is, which a spillway passes.
spec fn runs_into_box(stroke: Stroke, carving: Carving) -> Bool {
  (from, to, spot) = (stroke.from.spot, stroke.to.spot, carving.spot)
  carving.cut != :pool
    and is_between(spot.column + carving.cut.across, from.column, to.column)
    and min(from.level, to.level) - 1 <= spot.level <= max(from.level, to.level)
}

spec fn is_between(place: Int, one_end: Int, other_end: Int) -> Bool {
  one_end <= place <= other_end or other_end <= place <= one_end
}
