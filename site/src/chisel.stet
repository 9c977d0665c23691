// Carving: the tool in hand, and what it does on the picture.
import ./game
import ./hand
import ./rules/stroke { Aim, Change, Stroke, Tool }

pub var tool = Tool.pool

// What letting go would do during a drag, and otherwise what a click would.
pub live planned = if game.is_shaping {
  none
} else {
  hand.aim.map(to => change_by(hand.drag_start else to, to))
}

fn change_by(from: Aim, to: Aim) -> Change {
  Stroke { tool: @tool, from, to }.change(game.slope, game.carvings)
}

pub fn choose_tool(chosen: Tool) {
  hand.cancel_stroke()
  @tool = chosen
}

pub fn apply_stroke(from: Aim, to: Aim) {
  game.carve(change_by(from, to).applied_to(game.carvings))
}

pub fn start_over() {
  hand.cancel_stroke()
  game.carve([])
}
