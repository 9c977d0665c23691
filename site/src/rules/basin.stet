// A basin is a place where water gathers before it goes on down: a whole bath, or one bare spot.
import ./carving { Carving, Cut, has_pool }
import ./grid { Column, Level, Span, Spot, column_count }
import ./water { Water, divide, mix }

// How water gets down to the next level, and how much of its warmth it keeps on the way.
pub table Course | percent_kept: Percent {
  spillway       | 100
  trickle        | 98
  fall           | 88
}

pub type Percent = Int where 0 <= it <= 100

// `to` is a column of the level below.
pub data Outlet { from: Spot, to: Column, course: Course }

// `water` is as it arrives at the foot of the outlet.
pub data Stream { outlet: Outlet, water: Water }

pub type Basin {
  pub readonly span: Span,
  pub readonly is_bath: Bool,
  pub readonly sources: List<Water>,
  pub readonly water: Water,
  pub readonly streams: List<Stream>,
}
  // Every unit that comes in goes out again.
  claim @water.units == @sources.sum(source => source.units)
  claim @water.units == @streams.sum(stream => stream.water.units)
  // It's no hotter than the hottest of its sources, and what leaves it is no hotter than it is.
  claim if @water.units > 0 {
    any source in @sources {
      source.units > 0 and @water.temperature <= source.temperature
    }
  }
  claim every stream in @streams { stream.water.temperature <= @water.temperature }
  claim every stream in @streams { stream.water.units <= @water.units }
  // It's just as warm as its sources make it, after what its pools lose.
  claim if @water.units > 0 {
    @water.temperature == warmth(@sources, if @is_bath { @span.last - @span.first + 1 } else { 0 })
  }
  // Each outlet takes its share, and cools it by just what its course loses.
  claim is_shared_evenly(@water.units, @streams)
  claim every stream in @streams {
    stream.water.temperature
      == @water.temperature * (100 - percent_lost(stream.outlet.course)) / 100
  }

// The average by flow, of which a bath keeps 2 × units / (2 × units + pools).
spec fn warmth(sources: [Water], pools: Int) -> Int {
  units = sources.sum(source => source.units)
  if units <= 0 or pools < 0 { return 0 }
  average = sources.sum(source => source.units * source.temperature) / units
  average * 2 * units / (2 * units + pools)
}

// The first streams get the odd units.
spec fn is_shared_evenly(units: Int, streams: [Stream]) -> Bool {
  every way, stream in streams {
    stream.water.units == units / streams.size + (if way < units % streams.size { 1 } else { 0 })
  }
}

spec fn percent_lost(course: Course) -> Int {
  match course {
    :spillway => 0
    :trickle => 2
    :fall => 12
  }
}

// It's a whole row of pools, with no pool beyond either end, or else a single spot with no pool.
pub spec fn has_right_span(basin: Basin, carvings: [Carving]) -> Bool {
  Span { level, first, last } = basin.span
  (every column in first..last + 1 { is_pool(level, column, carvings) == basin.is_bath })
    and if basin.is_bath {
      not is_pool(level, first - 1, carvings) and not is_pool(level, last + 1, carvings)
    } else {
      first == last
    }
}

pub spec fn is_pool(level: Level, column: Int, carvings: [Carving]) -> Bool {
  0 <= column < column_count and carvings.has(Carving(Spot(level, column), :pool))
}

// It has one stream for each way out, from left to right.
pub spec fn has_right_outlets(basin: Basin, carvings: [Carving]) -> Bool {
  are_ways_out(basin.streams.map(stream => stream.outlet), basin.span, carvings)
}

spec fn are_ways_out(outlets: [Outlet], span: Span, carvings: [Carving]) -> Bool {
  has_channel = any outlet: Outlet { span.has(outlet.from) and is_channel(outlet, carvings) }
  run_left_to_right(outlets) and every outlet: Outlet {
    outlets.has(outlet)
      == (span.has(outlet.from)
        and if has_channel { is_channel(outlet, carvings) } else { is_trickle(outlet) })
  }
}

spec fn is_channel(outlet: Outlet, carvings: [Carving]) -> Bool {
  across = outlet.to - outlet.from.column
  (across == -1
      and outlet.course == :spillway
      and carvings.has(Carving(outlet.from, :left_spillway)))
    or (across == 0 and outlet.course == :fall and carvings.has(Carving(outlet.from, :fall)))
    or (across == 1
      and outlet.course == :spillway
      and carvings.has(Carving(outlet.from, :right_spillway)))
}

spec fn is_trickle(outlet: Outlet) -> Bool {
  outlet.course == :trickle and outlet.to == outlet.from.column
}

spec fn run_left_to_right(outlets: [Outlet]) -> Bool {
  every later in 0..outlets.size {
    every earlier in 0..later { is_left_of(outlets[earlier], outlets[later]) }
  }
}

// Two spillways can cross, so it's where they leave the bath that counts first.
spec fn is_left_of(a: Outlet, b: Outlet) -> Bool {
  a.from.column < b.from.column or (a.from.column == b.from.column and a.to < b.to)
}

pub fn Basin.new(span: Span, take sources: List<Water>, carvings: [Carving]) -> Basin {
  claim result.span == span and result.sources == old sources
  claim result.is_bath == has_pool(carvings, Spot(span.level, span.first))
  claim has_right_outlets(result, carvings)

  is_bath = has_pool(carvings, Spot(span.level, span.first))
  water = if is_bath { mix(sources).steeped(span.width()) } else { mix(sources) }
  Basin { span, is_bath, sources, water, streams: pour(water, outlets_of(span, carvings)) }
}

// The basin that begins at `start`. Pools that are side by side merge, and nothing else does.
pub fn span_from(start: Spot, carvings: [Carving]) -> Span {
  claim result.level == start.level and result.first == start.column
  claim every column in result.first..result.last {
    merges_right(Spot(start.level, column), carvings)
  }

  claim not merges_right(Spot(start.level, result.last), carvings)

  var last = start.column
  while merges_right(Spot(start.level, last), carvings) { last += 1 }
  Span { level: start.level, first: start.column, last }
}

fn merges_right(spot: Spot, carvings: [Carving]) -> Bool {
  spot.moved(0, 1) is some(next) and has_pool(carvings, spot) and has_pool(carvings, next)
}

// Water takes the ways that were carved for it. If there are none, it brims over the whole lip.
fn outlets_of(span: Span, carvings: [Carving]) -> List<Outlet> {
  claim result.size > 0
  claim are_ways_out(result, span, carvings)

  carved = channels_of(span, carvings)
  prove if not carved.is_empty() { carved.has(carved[0]) }
  if carved.is_empty() { lip_of(span) } else { carved }
}

fn lip_of(span: Span) -> List<Outlet> {
  claim every outlet: Outlet {
    result.has(outlet) == (span.has(outlet.from) and is_trickle(outlet))
  }

  claim run_left_to_right(result)

  span.spots().map(from => Outlet { from, to: from.column, course: :trickle })
}

fn channels_of(span: Span, carvings: [Carving]) -> List<Outlet> {
  claim every outlet: Outlet {
    result.has(outlet) == (span.has(outlet.from) and is_channel(outlet, carvings))
  }

  claim run_left_to_right(result)

  var channels = List<Outlet>()
  for column in span.first..span.last + 1 {
    channels.append(carved_outlets(Spot(span.level, column), carvings))
  }

  channels
}

fn carved_outlets(from: Spot, carvings: [Carving]) -> List<Outlet> {
  claim every outlet: Outlet {
    result.has(outlet) == (outlet.from == from and is_channel(outlet, carvings))
  }

  claim run_left_to_right(result)

  cuts = Cut.all.filter(cut => cut != :pool and carvings.has(Carving(from, cut)))
  cuts.filter_map(cut => {
    to = try Column.of(from.column + cut.across)
    Outlet { from, to, course: if cut == :fall { :fall } else { :spillway } }
  })
}

fn pour(water: Water, outlets: [Outlet]) -> List<Stream> {
  require outlets.size > 0
  claim result.map(stream => stream.outlet) == outlets
  claim is_shared_evenly(water.units, result)
  claim result.sum(stream => stream.water.units) == water.units
  claim every stream in result {
    stream.water.units <= water.units and stream.water.temperature <= water.temperature
  }

  var streams = List<Stream>()
  for way, units in divide(water.units, outlets.size) {
    outlet = outlets[way]
    temperature = water.temperature * outlet.course.percent_kept / 100
    streams.push(Stream { outlet, water: Water { units, temperature } })
  }

  streams
}
