// Compares the whole Outcome with a slow, plain version. It shares no code with the rules or their
// claims, so it would notice a mistake that's in both.
import random
import ./carving { Carving, Cut }
import ./flow { Spring }
import ./grid { Spot }
import ./monkey { Monkey }
import ./mountain { slopes }
import ./outcome { Mood, Outcome }
import ./samples { random_shape }
import ./slope { Slope }
import ./water { Water }

// One unit of water, which remembers the temperature of the spring that it came from.
data Drop { spot: Spot, temperature: Int, spring: Int }

// The spots that share their water with this one.
fn body_of(spot: Spot, carvings: [Carving]) -> List<Spot> {
  List.filled_by(9, column => Spot(spot.level, column)).filter(other => {
    var is_joined = true
    for column in min(spot.column, other.column)..=max(spot.column, other.column) {
      if not carvings.has(Carving(Spot(spot.level, column), :pool)) { is_joined = false }
    }

    is_joined or other == spot
  })
}

// Each way out is a column, and the percentage of heat that's kept.
fn ways_out(body: [Spot], carvings: [Carving]) -> List<(Int, Int)> {
  var ways = List<(Int, Int)>()
  for spot in body {
    if carvings.has(Carving(spot, :left_spillway)) { ways.push((spot.column - 1, 100)) }
    if carvings.has(Carving(spot, :fall)) { ways.push((spot.column, 88)) }
    if carvings.has(Carving(spot, :right_spillway)) { ways.push((spot.column + 1, 100)) }
  }

  if ways.is_empty() { body.map(spot => (Int(spot.column), 98)) } else { ways }
}

// Deals the water out a drop at a time, and returns what's at each spot that gets wet.
fn wet_spots(hill: Slope, carvings: [Carving]) -> Map<Spot, Water> {
  var drops = hill.springs.flat_map(it => {
    List.filled(it.water.units, Drop {
      spot: it.spot,
      temperature: it.water.temperature,
      spring: it.water.temperature,
    })
  })

  var wet = Map<Spot, Water>()
  for at in 0..63 {
    body = body_of(Spot(at / 9, at % 9), carvings)
    here = drops.filter(drop => body.has(drop.spot))
    if here.is_empty() or wet.has(body[0]) { continue }
    pools = body.count(spot => carvings.has(Carving(spot, :pool)))
    temperature =
      here.sum(drop => drop.temperature) / here.size * 2 * here.size / (2 * here.size + pools)
    for spot in body { wet[spot] = Water { units: here.size, temperature } }

    hottest = here.map(drop => drop.spring).max() else panic("there are drops here")
    expect temperature <= hottest
    ways = ways_out(body, carvings)
    for turn in 0..here.size {
      (column, kept) = ways[turn % ways.size]
      if at < 54 {
        drops.push(Drop {
          spot: Spot(at / 9 + 1, column),
          temperature: temperature * kept / 100,
          spring: hottest,
        })
      }
    }
  }

  wet
}

// The fewest steps from `home` to each spot that can be reached.
fn distances(home: Spot, blocked: [Spot]) -> Map<Spot, Int> {
  var found = Map<Spot, Int>(), waiting = Deque<(Spot, Int)>()
  waiting.push_back((home, 0))
  while waiting.pop_front() is some((spot, count)) {
    if found.has(spot) { continue }
    found[spot] = count
    for step in [(0, 1), (0, -1), (1, 0), (-1, 0)] {
      next = spot.moved(step.0, step.1) else continue
      if not blocked.has(next) { waiting.push_back((next, count + 1)) }
    }
  }

  found
}

// `pools` is the monkey's whole bath, and is empty if it has no seat.
data Sitter { monkey: Monkey, pools: List<Spot>, can_reach_a_bath: Bool }

fn mood_of(sitter: Sitter, everyone: [Sitter], filled: [Spot], wet: Map<Spot, Water>) -> Mood {
  if filled.is_empty() { return :no_bath }
  if not sitter.can_reach_a_bath { return :cut_off }
  pool = sitter.pools.first() else return :no_seat
  if wet[pool].temperature - sitter.monkey.favorite > 20 { return :too_hot }
  if sitter.monkey.favorite - wet[pool].temperature > 20 { return :too_cold }

  others = everyone.filter(it => it.monkey.name != sitter.monkey.name)
  has_youngster = others.any(it => it.monkey.kind == :youngster and it.pools.has(pool))
  nearby = sitter.pools.flat_map(it => [-1, 0, 1].filter_map(down => it.moved(down, 0)))
  is_pleased = match sitter.monkey.kind {
    :elder => not has_youngster
    :youngster => has_youngster
    :mother(child) =>
      others.any(it => it.monkey.name == child and it.pools.any(spot => nearby.has(spot)))
  }

  if is_pleased { :content } else { :wrong_company }
}

// What the comparisons met, so that a test can tell that it tried the hard cases.
data Tally { moods: Set<Mood> = Set(), ties_by_walk: Int = 0, ties_by_place: Int = 0 }

fn compare(hill: Slope, carvings: [Carving], edit tally: Tally) {
  actual = Outcome(hill, carvings)
  wet = wet_spots(hill, carvings)
  filled = wet.keys().filter(spot => carvings.has(Carving(spot, :pool)))
  blocked =
    hill.crags + wet.keys().filter(spot => wet[spot].temperature >= 500 and not filled.has(spot))
  for at in 0..63 {
    spot = Spot(at / 9, at % 9)
    water = actual.flow.basin_at(spot).water
    expect wet.get(spot) == if water.units == 0 { none } else { some(water) }
    expect actual.walkable.has(spot) == not blocked.has(spot)
  }

  expect actual.baths.flat_map(bath => bath.span.spots()) == filled
  expect actual.guests.map(guest => guest.monkey) == hill.troop
  var with_room = copy filled, sitters = List<Sitter>()
  for guest in actual.guests {
    walks = distances(guest.monkey.home, blocked)
    choices = with_room.filter(spot => walks.has(spot)).map(spot => {
      ((wet[spot].temperature - guest.monkey.favorite).abs(), walks[spot], spot.level, spot.column)
    })

    (miss, walk, level, column) = choices.min() else {
      expect guest.seat is none
      sitters.push(Sitter {
        monkey: guest.monkey,
        pools: [],
        can_reach_a_bath: filled.any(spot => walks.has(spot)),
      })

      continue
    }

    pools = body_of(Spot(level, column), carvings)
    seat = guest.seat else panic("{guest.monkey.name} has no seat")
    expect seat.bath.span.spots() == pools and seat.bath.temperature == wet[pools[0]].temperature
    expect seat.number == sitters.count(it => it.pools == pools)
    sitters.push(Sitter { monkey: guest.monkey, pools, can_reach_a_bath: true })

    rivals = choices.filter(it => it.0 == miss and not pools.has(Spot(it.2, it.3)))
    if rivals.any(it => it.1 > walk) { tally.ties_by_walk += 1 }
    if rivals.any(it => it.1 == walk) { tally.ties_by_place += 1 }
    if seat.number + 1 == 2 * pools.size { with_room.retain(spot => not pools.has(spot)) }
  }

  moods = sitters.map(sitter => mood_of(sitter, sitters, filled, wet))
  expect actual.guests.map(guest => guest.mood) == moods
  for mood in moods { tally.moods.add(mood) }
}

test "the water, the seats and the moods match a plain model" (
  pools: List<Spot>,
  others: List<Carving>,
  which: u8,
) {
  hill = slopes[Int(which) % slopes.size]
  carvings = (pools.map(spot => Carving(spot, Cut.pool)) + others).filter(it => hill.allows(it))
  var tally = Tally {}
  compare(hill, carvings, edit tally)
}

test "they match on slopes that a player could make" (
  seed: u32,
  pools: List<Spot>,
  others: List<Carving>,
) {
  var dice = random.new(seed), tally = Tally {}
  hill = random_shape(edit dice).to_slope()
  carvings = (pools.map(spot => Carving(spot, Cut.pool)) + others).filter(it => hill.allows(it))
  compare(hill, carvings, edit tally)
}

test "they match on slopes where baths often tie" {
  var dice = random.new(7), tally = Tally {}
  for round in 0..120 {
    // Springs that are all alike fill baths that are alike.
    water = Water { units: 6, temperature: [420, 500, 560][round % 3] }
    hill = Slope {
      name: "Ties",
      springs: List.filled_by(9, column => Spring { spot: Spot(0, column), water }),
      troop: slopes[7].troop.map(monkey => Monkey {
        ..monkey,
        home: Spot(dice.below(7), dice.below(9)),
      }),
      crags: List.filled_by(8, _ => Spot(dice.below(7), dice.below(9))),
    }

    carvings = List.filled_by(round % 40, _ => {
      Carving(Spot(dice.below(7), dice.below(9)), Cut.all.get(dice.below(16)) else :pool)
    })

    compare(hill, carvings.filter(it => hill.allows(it)), edit tally)
  }

  expect tally.moods == Set.of(Mood.all)
  expect tally.ties_by_walk >= 100
  expect tally.ties_by_place >= 10
}
