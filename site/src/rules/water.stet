// How water mixes, cools and divides.

// In tenths of a degree Celsius. The mountain air is at zero, so nothing cools below that.
pub type Temperature = Int where 0 <= it <= 1000

pub data Water { units: Size, temperature: Temperature }

// Streams mix in proportion to their flow, and the answer is rounded down.
pub fn mix(parts: [Water]) -> Water {
  spec all_heat = parts.sum(part => part.units * part.temperature)
  claim result.units == parts.sum(part => part.units)
  claim if result.units > 0 { result.temperature == all_heat / result.units }
  claim if result.units > 0 {
    any part in parts { part.units > 0 and result.temperature <= part.temperature }
  }

  units = parts.sum(part => part.units)
  if units == 0 { return Water { units: 0, temperature: 0 } }
  proof heat_is_bounded(parts, all_heat / units)
  Water { units, temperature: parts.sum(part => part.units * part.temperature) / units }
}

// If every stream is colder than `limit`, then so is their average.
proof fn heat_is_bounded(parts: [Water], limit: Int) {
  claim if every part in parts { part.units == 0 or part.temperature < limit } {
    parts.sum(part => part.units * part.temperature) <= parts.sum(part => part.units) * (limit - 1)
  }

  if parts.size > 0 { heat_is_bounded(parts[..parts.size - 1], limit) }
}

// What's left of the water's warmth in a bath that's `width` pools wide. A broad bath has more
// surface to steam from, and a thin stream stays in it for longer.
pub fn Water.steeped(self, width: Size) -> Water {
  claim result.units == @units and result.temperature <= @temperature
  claim if @units > 0 and @temperature > 0 and width > 0 { result.temperature < @temperature }

  if @units == 0 { return self }
  Water { units: @units, temperature: @temperature * 2 * @units / (2 * @units + width) }
}

pub proof fn broader_is_cooler(water: Water, narrow: Size, broad: Size) {
  require narrow <= broad
  claim water.steeped(broad).temperature <= water.steeped(narrow).temperature
}

// Divides water as evenly as whole units allow. The first shares get what's left over.
pub fn divide(units: Size, ways: Size) -> List<Size> {
  require ways > 0
  claim result.size == ways and result.sum() == units
  claim every share in result { units / ways <= share <= units / ways + 1 }
  claim every way, share in result { (share > units / ways) == (way < units % ways) }

  var shares = List<Size>()
  for way in 0..ways {
    invariant shares.sum() == way * (units / ways) + min(way, units % ways)

    shares.push(units / ways + (if way < units % ways { 1 } else { 0 }))
  }

  shares
}
