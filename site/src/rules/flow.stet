// Follows the water from the springs to the river, a level at a time. Water only ever goes down, so
// one pass finds where all of it goes.
import ./basin { Basin, Stream, has_right_outlets, has_right_span, is_pool, span_from }
import ./carving { Carving }
import ./grid { Column, Level, Span, Spot, column_count, comes_before, level_count }
import ./water { Water }

part proofs/flow

// A hot spring, or a source of meltwater.
pub data Spring { spot: Spot, water: Water }

pub fn Spring.is_hot(self) -> Bool { @water.temperature >= 200 }

// `basins` are in reading order, and `runoff` is what leaves the lowest level.
pub type Flow { pub readonly basins: List<Basin>, pub readonly runoff: List<Stream> }
  // Each spot is in just one basin.
  claim are_in_order(@basins)
  claim every spot: Spot { covers(@basins, spot) }

// Water that's reaching a level, from a spring or from above.
data Arrival { column: Column, water: Water }

pub fn Flow.new(springs: [Spring], carvings: [Carving]) -> Flow {
  // All the water leaves the slope.
  claim result.runoff.sum(stream => stream.water.units) == springs.sum(spring => spring.water.units)

  // No basin is hotter than everything that runs into it, so heat can be traced back to a spring.
  claim every basin in result.basins { has_hotter_source(basin, springs, result.basins) }
  claim every basin in result.basins { has_hotter_spring(basin, springs) }

  // With Basin's own claims, these leave just one answer for the water at each spot.
  claim every basin in result.basins { is_as_carved(basin, carvings) }
  claim is_fed_rightly(result.basins, springs)
  claim result.runoff == just_above(level_count, result.basins).flat_map(basin => basin.streams)

  var basins = List<Basin>(), above = List<Basin>()
  for level in 0..level_count {
    invariant above.sum(basin => basin.water.units) == units_rising_above(level, springs)
    invariant every basin in above { basin.span.level + 1 == level and basins.has(basin) }

    // Each new basin takes its hotter spring from the basin that feeds it.
    invariant every basin in basins { has_hotter_spring(basin, springs) }

    invariant every spot: Spot {
      if spot.level < level { covers(basins, spot) }
    }

    // Only the last level feeds the next, and the levels above it are settled.
    invariant above == just_above(level, basins)
    invariant is_fed_rightly(basins, springs)

    above = next_level(level, springs, above, carvings)
    proof one_more_level(level, springs, basins, above)
    basins.extend(above)
  }

  proof streams_carry_everything(above)
  Flow { basins, runoff: above.flat_map(basin => basin.streams) }
}

spec fn are_in_order(basins: [Basin]) -> Bool {
  every later in 0..basins.size {
    every earlier in 0..later { comes_before(basins[earlier].span, basins[later].span) }
  }
}

spec fn covers(basins: [Basin], spot: Spot) -> Bool {
  any basin in basins { basin.span.has(spot) }
}

spec fn is_as_carved(basin: Basin, carvings: [Carving]) -> Bool {
  opaque
  has_right_span(basin, carvings) and has_right_outlets(basin, carvings)
}

// Each basin takes the springs that rise in it and the streams that land in it, and nothing else.
spec fn is_fed_rightly(basins: [Basin], springs: [Spring]) -> Bool {
  every basin in basins {
    basin.sources == inflow(basin.span, springs, just_above(basin.span.level, basins))
  }
}

spec fn inflow(span: Span, springs: [Spring], above: [Basin]) -> [Water] {
  opaque
  rising = springs.filter(spring => span.has(spring.spot))
  landing = above
    .flat_map(basin => basin.streams)
    .filter(stream => span.first <= stream.outlet.to <= span.last)
  rising.map(spring => spring.water) + landing.map(stream => stream.water)
}

spec fn just_above(level: Int, basins: [Basin]) -> [Basin] {
  basins.filter(basin => basin.span.level + 1 == level)
}

spec fn has_hotter_source(basin: Basin, springs: [Spring], basins: [Basin]) -> Bool {
  basin.water.units == 0
    or any spring in springs {
      basin.span.has(spring.spot) and basin.water.temperature <= spring.water.temperature
    }
    or any upper in basins {
      feeds(upper, basin) and basin.water.temperature <= upper.water.temperature
    }
}

spec fn feeds(upper: Basin, lower: Basin) -> Bool {
  upper.span.level + 1 == lower.span.level and any stream in upper.streams {
    stream.water.units > 0 and lower.span.first <= stream.outlet.to <= lower.span.last
  }
}

spec fn has_hotter_spring(basin: Basin, springs: [Spring]) -> Bool {
  basin.water.units == 0 or any spring in springs {
    spring.spot.level <= basin.span.level and basin.water.temperature <= spring.water.temperature
  }
}

fn next_level(level: Level, springs: [Spring], above: [Basin], carvings: [Carving]) -> List<Basin> {
  proved require every basin in above { basin.span.level + 1 == level }
  claim result.sum(basin => basin.water.units)
    == above.sum(basin => basin.water.units) + units_rising_at(level, springs)
  claim every basin in result { basin.span.level == level }
  claim every basin in result { has_hotter_source(basin, springs, above) }
  claim every basin in result { is_as_carved(basin, carvings) }
  claim are_in_order(result)
  claim every spot: Spot {
    if spot.level == level { covers(result, spot) }
  }

  claim every basin in result { basin.sources == inflow(basin.span, springs, above) }

  fill_level(level, arrivals_at(level, springs, above), carvings)
}

fn arrivals_at(level: Level, springs: [Spring], above: [Basin]) -> List<Arrival> {
  claim result.sum(arrival => arrival.water.units)
    == above.sum(basin => basin.water.units) + units_rising_at(level, springs)
  claim every arrival in result {
    (any spring in springs {
      spring.spot == Spot { level, column: arrival.column } and spring.water == arrival.water
    })
      or any basin in above {
        any stream in basin.streams {
          stream.outlet.to == arrival.column and stream.water == arrival.water
        }
      }
  }

  claim every span: Span {
    if span.level == level { caught_by(span, result) == inflow(span, springs, above) }
  } by {
    catches_its_inflow(span, springs, above)
  }

  rising = springs.filter(spring => spring.spot.level == level)
  falling = above.flat_map(basin => basin.streams)
  proof streams_carry_everything(above)
  rising.map(spring => Arrival { column: spring.spot.column, water: spring.water })
    + falling.map(stream => Arrival { column: stream.outlet.to, water: stream.water })
}

fn fill_level(level: Level, arrivals: [Arrival], carvings: [Carving]) -> List<Basin> {
  claim result.sum(basin => basin.water.units) == arrivals.sum(arrival => arrival.water.units)
  claim every basin in result {
    basin.span.level == level
      and (basin.water.units == 0 or any arrival in arrivals {
        basin.span.first <= arrival.column <= basin.span.last
          and arrival.water.units > 0
          and basin.water.temperature <= arrival.water.temperature
      })
  }

  claim every basin in result { is_as_carved(basin, carvings) }
  claim are_in_order(result)
  claim every spot: Spot {
    if spot.level == level { covers(result, spot) }
  }

  claim every basin in result { basin.sources == caught_by(basin.span, arrivals) }

  var basins = List<Basin>(), column = 0
  while column < column_count {
    invariant basins.sum(basin => basin.water.units) == units_left_of(column, arrivals)
    invariant every basin in basins {
      basin.span.level == level and basin.span.last < column and is_as_carved(basin, carvings)
    }

    invariant are_in_order(basins)
    invariant every spot: Spot {
      if spot.level == level and spot.column < column { covers(basins, spot) }
    }

    invariant not (is_pool(level, column - 1, carvings) and is_pool(level, column, carvings))

    span = span_from(Spot(level, column), carvings)
    caught = arrivals.filter(arrival => span.first <= arrival.column <= span.last)
    basins.push(Basin(span, caught.map(arrival => arrival.water), carvings))
    proof one_more_span(span, arrivals)
    column = span.last + 1
  }

  basins
}

pub fn Flow.basin_at(self, spot: Spot) -> read Basin {
  claim result.span.has(spot) and @basins.has(result)
  claim every basin in @basins {
    if basin.span.has(spot) { basin == result }
  }

  claim never panics

  @basins.first_where(basin => basin.span.has(spot)) else panic("the basins cover the slope")
}

pub fn Flow.running_streams(self) -> List<Stream> {
  @basins.flat_map(basin => basin.streams.filter(stream => stream.water.units > 0))
}

pub fn Flow.units_leaving(self) -> Int { @runoff.sum(stream => stream.water.units) }
