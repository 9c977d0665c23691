// Passes what the pointer and the keys do to the chisel in Carve, or to the workbench in Shape.
import ./chisel
import ./game
import ./hand
import ./workbench

pub fn finish_stroke() {
  (from, to) = hand.end_stroke() else return
  if game.is_shaping {
    workbench.apply_stroke(from.spot, to.spot)
  } else {
    chisel.apply_stroke(from, to)
  }
}

pub fn cancel() {
  if game.is_shaping { workbench.let_go() } else { hand.cancel_stroke() }
}
