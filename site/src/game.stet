// The slope that's being played, and what has been carved in it.
import extra/undo
import ./rules/carving { Carving }
import ./rules/mountain { slopes }
import ./rules/outcome { Outcome }
import ./rules/stroke { Aim, Stroke, Tool }

pub var slope_number = 0
var carvings = List<Carving>()
var history = undo.History<List<Carving>>.new()

pub var tool = Tool.pool
pub var aim: Aim? = none
var drag_start: Aim? = none

pub live slope = slopes[@slope_number]
pub live is_dragging = @drag_start is not none
pub live can_undo = @history.can_undo()
pub live can_redo = @history.can_redo()

// What letting go would do during a drag, and otherwise what a click would.
pub live planned =
  @aim.map(to => Stroke { tool: @tool, from: @drag_start else to, to }.change(@slope, @carvings))

// The water and the monkeys answer a drag while it's still going on.
pub live shown = if @is_dragging and @planned is some(change) {
  change.applied_to(@carvings)
} else {
  @carvings
}

pub live outcome = Outcome(@slope, @shown)

pub fn choose_tool(chosen: Tool) {
  cancel_stroke()
  @tool = chosen
}

pub fn point_at(target: Aim?) { @aim = target }

pub fn begin_stroke() { @drag_start = @aim }

pub fn cancel_stroke() { @drag_start = none }

pub fn finish_stroke() {
  if @is_dragging { carve(@shown) }
}

pub fn start_over() { carve([]) }

fn carve(take next: List<Carving>) {
  cancel_stroke()
  if next == @carvings { return }
  @history.record(@carvings)
  keep(next)
}

pub fn step_back() {
  var earlier = @carvings
  if @history.undo(edit earlier) { keep(earlier) }
}

pub fn step_forward() {
  var later = @carvings
  if @history.redo(edit later) { keep(later) }
}

fn keep(take next: List<Carving>) {
  cancel_stroke()
  @carvings = next
}
