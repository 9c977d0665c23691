// The lemmas behind Flow.new's claims.
part of flow

spec fn units_rising_at(level: Int, springs: [Spring]) -> Int {
  springs.filter(spring => spring.spot.level == level).sum(spring => spring.water.units)
}

spec fn units_rising_above(level: Int, springs: [Spring]) -> Int {
  springs.filter(spring => spring.spot.level < level).sum(spring => spring.water.units)
}

spec fn units_left_of(column: Int, arrivals: [Arrival]) -> Int {
  arrivals.filter(arrival => arrival.column < column).sum(arrival => arrival.water.units)
}

spec fn caught_by(span: Span, arrivals: [Arrival]) -> [Water] {
  arrivals
    .filter(arrival => span.first <= arrival.column <= span.last)
    .map(arrival => arrival.water)
}

spec fn from_springs(level: Level, springs: [Spring]) -> [Arrival] {
  springs
    .filter(spring => spring.spot.level == level)
    .map(spring => Arrival { column: spring.spot.column, water: spring.water })
}

spec fn from_streams(streams: [Stream]) -> [Arrival] {
  streams.map(stream => Arrival { column: stream.outlet.to, water: stream.water })
}

proof fn catches_its_inflow(span: Span, springs: [Spring], above: [Basin]) {
  spec falling = above.flat_map(basin => basin.streams)
  claim caught_by(span, from_springs(span.level, springs) + from_streams(falling))
    == inflow(span, springs, above)

  catches_its_springs(span, springs)
  catches_its_streams(span, falling)
}

proof fn catches_its_springs(span: Span, springs: [Spring]) {
  claim caught_by(span, from_springs(span.level, springs))
    == springs.filter(spring => span.has(spring.spot)).map(spring => spring.water)

  if springs.size > 0 { catches_its_springs(span, springs[..springs.size - 1]) }
}

proof fn catches_its_streams(span: Span, streams: [Stream]) {
  claim caught_by(span, from_streams(streams))
    == streams
      .filter(stream => span.first <= stream.outlet.to <= span.last)
      .map(stream => stream.water)

  if streams.size > 0 { catches_its_streams(span, streams[..streams.size - 1]) }
}

// A new level changes nothing about what feeds the levels above it.
proof fn one_more_level(level: Level, springs: [Spring], basins: [Basin], added: [Basin]) {
  require is_fed_rightly(basins, springs) and every basin in basins { basin.span.level < level }
  require every basin in added {
    basin.span.level == level
      and basin.sources == inflow(basin.span, springs, just_above(level, basins))
  }

  claim is_fed_rightly(basins + added, springs)
  claim just_above(level + 1, basins + added) == added

  prove every higher in 0..=level {
    just_above(higher, basins + added) == just_above(higher, basins)
  }
}

proof fn one_more_span(span: Span, arrivals: [Arrival]) {
  spec caught = arrivals.filter(arrival => span.first <= arrival.column <= span.last)
  claim units_left_of(span.last + 1, arrivals)
    == units_left_of(span.first, arrivals) + caught.sum(arrival => arrival.water.units)

  if arrivals.size > 0 { one_more_span(span, arrivals[..arrivals.size - 1]) }
}

proof fn streams_carry_everything(basins: [Basin]) {
  claim basins.flat_map(basin => basin.streams).sum(stream => stream.water.units)
    == basins.sum(basin => basin.water.units)

  if basins.size > 0 { streams_carry_everything(basins[..basins.size - 1]) }
}
