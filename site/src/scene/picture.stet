// Paints what's on the slope, from the back to the front.
import browser
import ../rules/carving { Carving }
import ../rules/minerals { Crust }
import ../rules/outcome { Guest, Outcome }
import ../rules/slope { Slope }
import ./brush { Pen }
import ./landmarks { paint_crag, paint_spring, paint_stone }
import ./monkeys { paint_monkey, paint_thought }
import ./streams { paint_channels, paint_gully, paint_mouth, paint_spray, paint_stream }
import ./terraces { paint_bath_water, paint_bowl, paint_warmth }
import ./walker { Walker }

// Streams run between the middles of spots. The water in the baths goes on top and hides their
// ends, which leaves a notch in each rim that they cross.
pub fn paint_waterworks(
  pen: Pen,
  carvings: [Carving],
  outcome: Outcome,
  crusts: [Crust],
  time: F64,
) {
  streams = outcome.flow.running_streams()
  bowls = outcome.flow.basins.filter(basin => basin.is_bath)
  for bath in outcome.baths { paint_warmth(pen, bath) }
  for stream in streams {
    if stream.outlet.course == :trickle { paint_gully(pen, stream) }
  }

  paint_channels(pen, carvings)
  for bowl in bowls { paint_bowl(pen, bowl.span, crusts) }
  for stream in streams { paint_stream(pen, stream, time) }
  for stream in outcome.flow.runoff { paint_mouth(pen, stream, time) }
  for bowl in bowls { paint_bath_water(pen, bowl, time) }
  for stream in streams {
    if stream.outlet.course == :fall { paint_spray(pen, stream, time) }
  }
}

pub fn paint_landmarks(pen: Pen, slope: Slope, time: F64) {
  for spring in slope.springs { paint_spring(pen, spring, time) }
  for monkey in slope.troop { paint_stone(pen, monkey.home) }
  for crag in slope.crags { paint_crag(pen, crag) }
}

pub fn paint_troop(pen: Pen, guests: [Guest], walkers: [Walker], time: F64) {
  back_to_front =
    List.filled_by(guests.size, at => at).sorted_by(at => walkers[at].position.y.to_int_clamped())
  for at in back_to_front {
    // Each has its own clock, so that they don't all blink together.
    own_time = time + 1.37 * F64(at)
    paint_monkey(pen, guests[at], walkers[at].position, walkers[at].pose(guests[at]), own_time)
  }

  for at, guest in guests {
    paint_thought(pen, guest, walkers[at].position, walkers[at].pose(guest))
  }
}
