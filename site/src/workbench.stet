// Shaping a slope that the player made: the tool in hand, and what it does on the picture.
import ./game
import ./rules/grid { Spot }
import ./rules/shape { Flaw, bare_snow }
import ./rules/shaping { Piece, Step, piece_at }

pub table ShapeTool | label: Str | hint: Str {
  crag              | "Crag"     | "Click the slope to place a crag."
  move              | "Move"     | "Drag a crag, a spring or a monkey's stone. Or click it, and then click where it goes."
  remove            | "Remove"   | "Click a crag, a spring or a monkey's stone to remove it."
}

pub var tool = ShapeTool.crag

// Why the last click or drag did nothing.
pub var refusal: Flaw? = none

var picked: Spot? = none

live shape = game.own?.shape else bare_snow
live aimed_spot = game.aim?.spot
live shaped_slope = if game.is_shaping { some(game.slope.id()) } else { none }

// The spot of the piece that's been picked up. Undo or another tab may have taken it away.
pub live held = if @picked is some(spot) and piece_at(@shape, spot) is not none {
  @picked
} else {
  none
}

task let_go_on_leaving {
  restart on @shaped_slope

  let_go()
}

task forget_refusal {
  restart on @aimed_spot, @shape, @tool, @shaped_slope

  @refusal = none
}

pub fn let_go() {
  game.cancel_stroke()
  @picked = none
}

pub fn choose_tool(chosen: ShapeTool) {
  let_go()
  @tool = chosen
}

// Ends a click or a drag, whether the player is shaping or carving.
pub fn finish_stroke() {
  if not game.is_shaping { return game.finish_stroke() }
  (some(from), some(to)) = (game.drag_start?.spot, @aimed_spot) else return
  game.cancel_stroke()
  @refusal = none
  use_tool(from, to) catch flaw { @refusal = flaw }
}

fn use_tool(from: Spot, to: Spot) {
  match @tool {
    :crag => game.reshape(:place(to, :crag))
    :remove => game.reshape(:remove(to))
    :move => {
      start = if from != to { from } else { @held else return pick_up(to) }
      game.reshape(:move(start, to))
      @picked = none
    }
  }
}

fn pick_up(spot: Spot) {
  if piece_at(@shape, spot) is none { fail Flaw.nothing_there }
  @picked = spot
}
