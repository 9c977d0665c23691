// What the page shows of the slope. The water and the monkeys answer a drag while it's still going
// on, so this can be ahead of what's saved.
import ./chisel
import ./game
import ./hand
import ./rules/outcome { Outcome }

pub live carvings = if hand.is_dragging and chisel.planned is some(change) {
  change.applied_to(game.carvings)
} else {
  game.carvings
}

pub live outcome = Outcome(game.slope, @carvings)

pub live is_won = @outcome.is_solved() and not hand.is_dragging
