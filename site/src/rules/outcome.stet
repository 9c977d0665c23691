// All that follows from a slope and its carvings: where the water goes, who sits where, and how
// they feel about it.
import ./basin { Basin }
import ./carving { Carving }
import ./flow { Flow }
import ./grid { Span, Spot, all_spots, comes_before }
import ./monkey { Monkey, tolerance }
import ./paths { Steps, explore }
import ./seating { Bath, Bather, is_right_pick, seat_all, seated, walk_to }
import ./slope { Slope }

part proofs/outcome

// No monkey will wade a stream of 50° or more.
pub const scalding = 500

pub type Mood = no_bath | cut_off | no_seat | too_hot | too_cold | wrong_company | content

// Seats are numbered from 0, in the order that they were taken.
pub data Seat { bath: Bath, number: Int }

pub data Guest { monkey: Monkey, seat: Seat?, mood: Mood }

// `walkable` has the spots that a monkey can step on.
pub data Outcome { flow: Flow, baths: List<Bath>, walkable: List<Spot>, guests: List<Guest> }

pub fn Outcome.new(slope: Slope, carvings: [Carving]) -> Outcome {
  claim terminates
  claim result.flow == Flow(slope.springs, carvings)

  // The baths are the pools that have water in them, each listed once.
  claim every bath: Bath {
    result.baths.has(bath) == any basin in result.flow.basins { fills(basin, bath) }
  }

  claim are_in_order(result.baths)

  claim is_right_ground(result.walkable, slope.crags, result.flow.basins)

  // The whole troop comes, in its order of rank, and each takes the best seat that's left.
  claim result.guests.map(guest => guest.monkey) == slope.troop
  claim are_right_seats(
    result.guests.map(guest => guest.seat),
    slope.troop,
    result.baths,
    result.walkable,
  )

  // Nobody sits on a seat that isn't there, or on another monkey.
  claim are_real_and_unshared(result.guests.map(guest => guest.seat))

  claim every guest in result.guests {
    guest.mood
      == right_mood(guest, result.guests, result.baths, explore(guest.monkey.home, result.walkable))
  }

  flow = Flow(slope.springs, carvings)
  baths = baths_in(flow)
  walkable = walkable_spots(slope.crags, flow)
  guests = welcome(slope.troop, baths, walkable)
  Outcome { flow, baths, walkable, guests }
}

pub fn Outcome.content_count(self) -> Int { @guests.count(guest => guest.mood == :content) }

pub fn Outcome.is_solved(self) -> Bool {
  claim result == (@guests.size > 0 and every guest in @guests { guest.mood == :content })

  not @guests.is_empty() and @content_count() == @guests.size
}

pub fn Outcome.guests_in(self, bath: Bath) -> Int {
  @guests.count(guest => guest.seat?.bath == bath)
}

// A bath never bars the way however hot it is, since it has a rim to walk along.
pub fn is_scalding(basin: Basin) -> Bool {
  not basin.is_bath and basin.water.units > 0 and basin.water.temperature >= scalding
}

fn baths_in(flow: Flow) -> List<Bath> {
  claim every bath: Bath {
    result.has(bath) == any basin in flow.basins { fills(basin, bath) }
  }

  claim are_in_order(result)

  filled = flow.basins.filter(basin => basin.is_bath and basin.water.units > 0)
  filled.map(basin => Bath { span: basin.span, temperature: basin.water.temperature })
}

fn walkable_spots(crags: [Spot], flow: Flow) -> List<Spot> {
  claim is_right_ground(result, crags, flow.basins)

  all_spots().filter(spot => not crags.has(spot) and not is_scalding(flow.basin_at(spot)))
}

fn welcome(troop: [Monkey], baths: [Bath], walkable: [Spot]) -> List<Guest> {
  proved require are_in_order(baths)
  claim result.map(guest => guest.monkey) == troop
  claim are_right_seats(result.map(guest => guest.seat), troop, baths, walkable)
  claim are_real_and_unshared(result.map(guest => guest.seat))
  claim every guest in result {
    guest.mood == right_mood(guest, result, baths, explore(guest.monkey.home, walkable))
  }

  bathers =
    troop.map(monkey => Bather { favorite: monkey.favorite, steps: explore(monkey.home, walkable) })
  seats = hand_out_seats(bathers, baths)
  company = company_of(troop, seats)
  guests = List.filled_by(troop.size, turn => {
    mood = match seats[turn] {
      some(seat) => mood_in(seat.bath, troop[turn], company)
      none => mood_in_snow(bathers[turn].steps, baths)
    }

    Guest { monkey: troop[turn], seat: seats[turn], mood }
  })

  proof company_is_the_seated(guests.size, troop, seats, guests)
  prove every turn, guest in guests {
    guest.mood == right_mood(guest, guests, baths, bathers[turn].steps)
  } by {
    mood_is_right(guest, guests, baths, bathers[turn].steps, company)
  }

  guests
}

fn company_of(troop: [Monkey], seats: [Seat?]) -> List<(Monkey, Span)> {
  require troop.size == seats.size
  claim result == seated_before(seats.size, troop, seats)

  var company = List<(Monkey, Span)>()
  for turn, seat in seats {
    if seat is some(taken) { company.push((troop[turn], taken.bath.span)) }
  }

  company
}

fn hand_out_seats(bathers: [Bather], baths: [Bath]) -> List<Seat?> {
  proved require are_in_order(baths)
  claim result.size == bathers.size
  claim every turn, bather in bathers {
    is_right_seat(result[turn], bather.favorite, bather.steps, baths, result[..turn])
  }

  claim are_real_and_unshared(result)

  picks = seat_all(bathers, baths)
  seats = List.filled_by(bathers.size, turn => picks[turn].map(at => Seat {
    bath: baths[at],
    number: seated(at, picks[..turn]),
  }))

  prove follow_picks(seats, picks, baths)
  prove every turn, bather in bathers {
    is_right_seat(seats[turn], bather.favorite, bather.steps, baths, seats[..turn])
  } by {
    right_pick_is_right_seat(turn, bather, seats, picks, baths)
  }

  // A bath's seat numbers only go up, so none is given out twice.
  prove every turn in 0..seats.size {
    every earlier in 0..turn {
      if seats[earlier] is some(seat) {
        taken_in(seat.bath, seats[..earlier]) < taken_in(seat.bath, seats[..turn])
      }
    }
  }

  seats
}

fn mood_in_snow(steps: Steps, baths: [Bath]) -> Mood {
  if baths.is_empty() { return :no_bath }
  if baths.all(bath => walk_to(bath.span, steps) is none) { :cut_off } else { :no_seat }
}

// `company` has each monkey that's seated, and its bath.
fn mood_in(bath: Bath, monkey: Monkey, company: [(Monkey, Span)]) -> Mood {
  if bath.temperature > monkey.favorite + tolerance { return :too_hot }
  if bath.temperature < monkey.favorite - tolerance { return :too_cold }
  if likes_company(monkey, bath.span, company) { :content } else { :wrong_company }
}

// Elders want no youngsters in their bath, youngsters want another, and a mother wants her own
// child within arm's reach.
fn likes_company(monkey: Monkey, here: Span, company: [(Monkey, Span)]) -> Bool {
  youngsters = company.count(((other, span)) => other.kind == :youngster and span == here)
  match monkey.kind {
    :elder => youngsters == 0
    :youngster => youngsters >= 2
    :mother(child) => company.any(((other, span)) => other.name == child and touches(span, here))
  }
}

// True of one bath and itself, and of two if one is directly above any part of the other.
fn touches(a: Span, b: Span) -> Bool {
  (a.level - b.level).abs() <= 1 and a.first <= b.last and b.first <= a.last
}

// The rest is what Outcome.new's claims mean. Its numbers are written out, so that a slip in one of
// the code's constants can't change them too.

spec fn fills(basin: Basin, bath: Bath) -> Bool {
  basin.is_bath
    and basin.water.units > 0
    and bath.span == basin.span
    and bath.temperature == basin.water.temperature
}

spec fn are_in_order(baths: [Bath]) -> Bool {
  every later in 0..baths.size {
    every earlier in 0..later { comes_before(baths[earlier].span, baths[later].span) }
  }
}

// Crags and streams of 50° or more block the way, and nothing else does.
spec fn is_right_ground(walkable: [Spot], crags: [Spot], basins: [Basin]) -> Bool {
  every basin in basins {
    every spot: Spot {
      if basin.span.has(spot) {
        walkable.has(spot) == (not crags.has(spot) and can_be_crossed(basin))
      }
    }
  }
}

spec fn can_be_crossed(basin: Basin) -> Bool {
  basin.is_bath or basin.water.units == 0 or basin.water.temperature < 500
}

spec fn are_right_seats(seats: [Seat?], troop: [Monkey], baths: [Bath], walkable: [Spot]) -> Bool {
  opaque
  seats.size == troop.size and every turn, monkey in troop {
    is_right_seat(
      seats[turn],
      monkey.favorite,
      explore(monkey.home, walkable),
      baths,
      seats[..turn],
    )
  }
}

// A monkey picks the reachable bath nearest its favorite temperature that still has a seat.
spec fn is_right_seat(
  picked: Seat?,
  favorite: Int,
  reach: Steps,
  baths: [Bath],
  earlier: [Seat?],
) -> Bool {
  opaque
  match picked {
    none => every bath in baths { not is_on_offer(bath, reach, earlier) }
    some(seat) => baths.has(seat.bath)
      and is_on_offer(seat.bath, reach, earlier)
      and seat.number == taken_in(seat.bath, earlier)
      and every other in baths {
        if other != seat.bath and is_on_offer(other, reach, earlier) {
          is_better(seat.bath, other, favorite, reach)
        }
      }
  }
}

spec fn is_on_offer(bath: Bath, reach: Steps, earlier: [Seat?]) -> Bool {
  is_in_reach(bath, reach) and taken_in(bath, earlier) < bath.seats()
}

spec fn is_in_reach(bath: Bath, reach: Steps) -> Bool {
  any spot, _ in reach { bath.span.has(spot) }
}

spec fn taken_in(bath: Bath, seats: [Seat?]) -> Int { seats.count(seat => seat?.bath == bath) }

// A tie goes to the shorter walk, and then to the bath that's higher or further left.
spec fn is_better(bath: Bath, other: Bath, favorite: Int, reach: Steps) -> Bool {
  (miss, other_miss) = ((bath.temperature - favorite).abs(), (other.temperature - favorite).abs())
  if miss != other_miss { return miss < other_miss }
  walk_to(bath.span, reach) is some(walk)
    and walk_to(other.span, reach) is some(other_walk)
    and (walk < other_walk or (walk == other_walk and comes_before(bath.span, other.span)))
}

spec fn are_real_and_unshared(seats: [Seat?]) -> Bool {
  opaque
  every turn, picked in seats {
    if picked is some(seat) {
      0 <= seat.number < seat.bath.seats() and every earlier in 0..turn { seats[earlier] != picked }
    }
  }
}

spec fn right_mood(guest: Guest, guests: [Guest], baths: [Bath], reach: Steps) -> Mood {
  opaque
  seat = guest.seat else {
    if baths.size == 0 { return :no_bath }
    return if any bath in baths { is_in_reach(bath, reach) } { :no_seat } else { :cut_off }
  }

  excess = seat.bath.temperature - guest.monkey.favorite
  if excess.abs() > 20 {
    return if excess > 0 { :too_hot } else { :too_cold }
  }

  if has_right_company(guest.monkey, seat.bath.span, guests) { :content } else { :wrong_company }
}

// Every guest with a seat is company, even one that's waiting on the rim.
spec fn has_right_company(monkey: Monkey, here: Span, guests: [Guest]) -> Bool {
  match monkey.kind {
    :elder => youngsters_in(here, guests) == 0
    :youngster => youngsters_in(here, guests) > 1
    :mother(child) => any other in guests { other.monkey.name == child and is_close(other, here) }
  }
}

spec fn youngsters_in(here: Span, guests: [Guest]) -> Int {
  guests.count(guest => guest.monkey.kind == :youngster and guest.seat?.bath.span == here)
}

spec fn is_close(guest: Guest, here: Span) -> Bool {
  there = guest.seat?.bath.span else return false
  here.level - 1 <= there.level <= here.level + 1
    and max(here.first, there.first) <= min(here.last, there.last)
}
