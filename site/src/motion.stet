// What changes from one frame to the next. None of it affects the rules.
import ./game
import ./rules/monkey { Monkey }
import ./scene/walker { Walker }
import ./showing

// There's a walker for each monkey of the slope that was last drawn.
pub var walkers = List<Walker>()
var drawn: (Text, List<Monkey>)? = none

pub var time = 0.0
pub var seconds_since_win = 0.0

// For someone who has asked for less motion, time stands still and the monkeys just appear.
pub fn advance(seconds: F64) {
  is_still = Window.matches_media("(prefers-reduced-motion: reduce)")
  current = (game.slope.id(), game.slope.troop)
  if is_still or @drawn != current {
    @drawn = current
    @walkers = showing.outcome.guests.map(Walker.resting)
    @seconds_since_win = 0.0
    return
  }

  @time += seconds
  @seconds_since_win = if showing.is_won { @seconds_since_win + seconds } else { 0.0 }
  for at, guest in showing.outcome.guests {
    @walkers[at].advance(guest, showing.outcome.walkable, seconds)
  }
}
