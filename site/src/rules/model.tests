// Compares the whole Outcome with a slow, plain version. It checks the joins between the proved
// parts, and shares no code with them.
import ./carving { Carving, Cut }
import ./grid { Spot }
import ./mountain { slopes }
import ./outcome { Outcome }
import ./slope { Slope }

// One unit of water, which remembers the temperature of the spring that it came from.
data Drop { spot: Spot, temperature: Int, spring: Int }

// The spots that share their water with this one.
fn body_of(spot: Spot, carvings: [Carving]) -> List<Spot> {
  List.filled_by(9, column => Spot(spot.level, column)).filter(other => {
    var is_joined = true
    for column in min(spot.column, other.column)..=max(spot.column, other.column) {
      if not carvings.has(Carving(Spot(spot.level, column), :pool)) { is_joined = false }
    }

    is_joined or other == spot
  })
}

// Each way out is a column, and the percentage of heat that's kept.
fn ways_out(body: [Spot], carvings: [Carving]) -> List<(Int, Int)> {
  var ways = List<(Int, Int)>()
  for spot in body {
    if carvings.has(Carving(spot, :left_spillway)) { ways.push((spot.column - 1, 100)) }
    if carvings.has(Carving(spot, :fall)) { ways.push((spot.column, 88)) }
    if carvings.has(Carving(spot, :right_spillway)) { ways.push((spot.column + 1, 100)) }
  }

  if ways.is_empty() { body.map(spot => (Int(spot.column), 98)) } else { ways }
}

// Deals the water out a drop at a time, and returns the temperature of each spot that gets wet.
fn temperatures(hill: Slope, carvings: [Carving]) -> Map<Spot, Int> {
  var drops = hill.springs.flat_map(it => {
    List.filled(it.water.units, Drop {
      spot: it.spot,
      temperature: it.water.temperature,
      spring: it.water.temperature,
    })
  })

  var wet = Map<Spot, Int>()
  for at in 0..63 {
    body = body_of(Spot(at / 9, at % 9), carvings)
    here = drops.filter(drop => body.has(drop.spot))
    if here.is_empty() or wet.has(body[0]) { continue }
    pools = body.count(spot => carvings.has(Carving(spot, :pool)))
    temperature =
      here.sum(drop => drop.temperature) / here.size * 2 * here.size / (2 * here.size + pools)
    for spot in body { wet[spot] = temperature }

    hottest = here.map(drop => drop.spring).max() else panic("there are drops here")
    expect temperature <= hottest
    ways = ways_out(body, carvings)
    for turn in 0..here.size {
      (column, kept) = ways[turn % ways.size]
      if at < 54 {
        drops.push(Drop {
          spot: Spot(at / 9 + 1, column),
          temperature: temperature * kept / 100,
          spring: hottest,
        })
      }
    }
  }

  wet
}

fn wander(from: Spot, blocked: [Spot], edit seen: Set<Spot>) {
  seen.add(from)
  for step in [(0, 1), (0, -1), (1, 0), (-1, 0)] {
    next = from.moved(step.0, step.1) else continue
    if not seen.has(next) and not blocked.has(next) { wander(next, blocked, edit seen) }
  }
}

test "the water and the seats match a plain model" (
  pools: List<Spot>,
  others: List<Carving>,
  which: u8,
) {
  hill = slopes[Int(which) % slopes.size]
  carvings = (pools.map(spot => Carving(spot, Cut.pool)) + others).filter(it => hill.allows(it))
  actual = Outcome(hill, carvings)
  wet = temperatures(hill, carvings)
  for spot, temperature in wet {
    expect actual.flow.basin_at(spot).water.temperature == temperature
  }

  filled = wet.keys().filter(spot => carvings.has(Carving(spot, :pool)))
  expect actual.baths.flat_map(bath => bath.span.spots()) == filled
  blocked = hill.crags + wet.keys().filter(spot => wet[spot] >= 500 and not filled.has(spot))
  var free_seats = filled + filled
  for guest in actual.guests {
    var seen = Set<Spot>()
    wander(guest.monkey.home, blocked, edit seen)
    choices = free_seats.filter(spot => seen.has(spot))
    nearest = choices.map(spot => (wet[spot] - guest.monkey.favorite).abs()).min()
    expect guest.seat.map(seat => (seat.bath.temperature - guest.monkey.favorite).abs()) == nearest
    seat = guest.seat else continue
    taken = seat.bath.span.spots()[seat.number / 2]
    expect choices.has(taken)
    _ = free_seats.remove(free_seats.find(taken) else panic("it's among the choices"))
  }
}
