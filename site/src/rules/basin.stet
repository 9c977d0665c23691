// A basin is a place where water gathers before it goes on down: a whole bath, or one bare spot.
import ./carving { Carving, Cut, has_pool }
import ./grid { Column, Span, Spot, column_count }
import ./water { Water, divide, mix }

// How water gets down to the next level, and how much of its warmth it keeps on the way.
pub table Course | percent_kept: Percent {
  spillway       | 100
  trickle        | 98
  fall           | 88
}

pub type Percent = Int where 0 <= it <= 100

// `to` is a column of the level below.
pub data Outlet { from: Spot, to: Column, course: Course }

// `water` is as it arrives at the foot of the outlet.
pub data Stream { outlet: Outlet, water: Water }

pub type Basin {
  pub readonly span: Span,
  pub readonly is_bath: Bool,
  pub readonly sources: List<Water>,
  pub readonly water: Water,
  pub readonly streams: List<Stream>,
}
  // Every unit that comes in goes out again.
  claim @water.units == @sources.sum(source => source.units)
  claim @water.units == @streams.sum(stream => stream.water.units)
  // It's no hotter than the hottest of its sources, and what leaves it is no hotter than it is.
  claim if @water.units > 0 {
    any source in @sources {
      source.units > 0 and @water.temperature <= source.temperature
    }
  }
  claim every stream in @streams { stream.water.temperature <= @water.temperature }
  claim every stream in @streams { stream.water.units <= @water.units }

pub fn Basin.new(span: Span, take sources: List<Water>, carvings: [Carving]) -> Basin {
  claim result.span == span and result.sources == old sources
  claim result.is_bath == has_pool(carvings, Spot(span.level, span.first))

  is_bath = has_pool(carvings, Spot(span.level, span.first))
  water = if is_bath { mix(sources).steeped(span.width()) } else { mix(sources) }
  Basin { span, is_bath, sources, water, streams: pour(water, outlets_of(span, carvings)) }
}

// The basin that begins at `start`. Pools that are side by side merge, and nothing else does.
pub fn span_from(start: Spot, carvings: [Carving]) -> Span {
  claim result.level == start.level and result.first == start.column
  claim every column in result.first..result.last {
    merges_right(Spot(start.level, column), carvings)
  }

  claim not merges_right(Spot(start.level, result.last), carvings)

  var last = start.column
  while merges_right(Spot(start.level, last), carvings) { last += 1 }
  Span { level: start.level, first: start.column, last }
}

fn merges_right(spot: Spot, carvings: [Carving]) -> Bool {
  spot.moved(0, 1) is some(next) and has_pool(carvings, spot) and has_pool(carvings, next)
}

// Water takes the ways that were carved for it. If there are none, it brims over the whole lip.
fn outlets_of(span: Span, carvings: [Carving]) -> List<Outlet> {
  claim result.size > 0

  carved = span.spots().flat_map(from => carved_outlets(from, carvings))
  if not carved.is_empty() { return carved }
  span.spots().map(from => Outlet { from, to: from.column, course: :trickle })
}

fn carved_outlets(from: Spot, carvings: [Carving]) -> List<Outlet> {
  cuts = Cut.all.filter(cut => cut != :pool and carvings.has(Carving(from, cut)))
  cuts.filter_map(cut => {
    to = try Column.of(from.column + cut.across)
    Outlet { from, to, course: if cut == :fall { :fall } else { :spillway } }
  })
}

fn pour(water: Water, outlets: [Outlet]) -> List<Stream> {
  require outlets.size > 0
  claim result.sum(stream => stream.water.units) == water.units
  claim every stream in result {
    stream.water.units <= water.units and stream.water.temperature <= water.temperature
  }

  var streams = List<Stream>()
  for way, units in divide(water.units, outlets.size) {
    outlet = outlets[way]
    temperature = water.temperature * outlet.course.percent_kept / 100
    streams.push(Stream { outlet, water: Water { units, temperature } })
  }

  streams
}
