// Where the player is pointing, and the stroke that they're making, whether they carve or shape. A
// stroke is a click or a drag, and controls.stet gives a finished one to the tool that's in use.
import ./rules/stroke { Aim }

pub var aim: Aim? = none
pub var drag_start: Aim? = none

pub live is_dragging = @drag_start is not none

pub fn point_at(target: Aim?) { @aim = target }

pub fn begin_stroke() { @drag_start = @aim }

pub fn cancel_stroke() { @drag_start = none }

// Gives where the stroke began and where it ended, if there was one.
pub fn end_stroke() -> (Aim, Aim)? { (try @drag_start.take(), try @aim) }
