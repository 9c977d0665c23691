// The slope that's being played, and what has been carved in it.
import ./rules/carving { Carving }
import ./rules/mountain { slopes }
import ./rules/outcome { Outcome }

pub var slope_number = 0
pub var carvings = List<Carving>()

pub live slope = slopes[@slope_number]
pub live outcome = Outcome(@slope, @carvings)
