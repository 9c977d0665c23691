// All that follows from a slope and its carvings: where the water goes, who sits where, and how
// they feel about it.
import ./basin { Basin }
import ./carving { Carving }
import ./flow { Flow }
import ./grid { Span, Spot, all_spots, comes_before }
import ./monkey { Monkey, tolerance }
import ./paths { Steps, explore }
import ./seating { Bath, Bather, Picks, seat_all, seated, walk_to }
import ./slope { Slope }

// No monkey will wade a stream of 50° or more.
pub const scalding = 500

pub type Mood = no_bath | cut_off | no_seat | too_hot | too_cold | wrong_company | content

// Seats are numbered from 0, in the order that they were taken.
pub data Seat { bath: Bath, number: Int }

pub data Guest { monkey: Monkey, seat: Seat?, mood: Mood }

// `walkable` has the spots that a monkey can step on.
pub data Outcome { flow: Flow, baths: List<Bath>, walkable: List<Spot>, guests: List<Guest> }

pub fn Outcome.new(slope: Slope, carvings: [Carving]) -> Outcome {
  claim result.flow == Flow(slope.springs, carvings)

  // The baths are the pools that have water in them, each listed once.
  claim every bath: Bath {
    result.baths.has(bath) == any basin in result.flow.basins { fills(basin, bath) }
  }

  claim are_in_order(result.baths)

  claim is_right_ground(result.walkable, slope.crags, result.flow.basins)

  flow = Flow(slope.springs, carvings)
  baths = baths_in(flow)
  walkable = walkable_spots(slope.crags, flow)
  guests = welcome(slope.troop, baths, walkable)
  Outcome { flow, baths, walkable, guests }
}

spec fn fills(basin: Basin, bath: Bath) -> Bool {
  basin.is_bath
    and basin.water.units > 0
    and bath.span == basin.span
    and bath.temperature == basin.water.temperature
}

spec fn are_in_order(baths: [Bath]) -> Bool {
  every later in 0..baths.size {
    every earlier in 0..later { comes_before(baths[earlier].span, baths[later].span) }
  }
}

// Crags and streams of 50° or more block the way, and nothing else does.
spec fn is_right_ground(walkable: [Spot], crags: [Spot], basins: [Basin]) -> Bool {
  every basin in basins {
    every spot: Spot {
      if basin.span.has(spot) {
        walkable.has(spot) == (not crags.has(spot) and can_be_crossed(basin))
      }
    }
  }
}

spec fn can_be_crossed(basin: Basin) -> Bool {
  basin.is_bath or basin.water.units == 0 or basin.water.temperature < 500
}

pub fn Outcome.content_count(self) -> Int { @guests.count(guest => guest.mood == :content) }

pub fn Outcome.is_solved(self) -> Bool { @content_count() == @guests.size }

pub fn Outcome.guests_in(self, bath: Bath) -> Int {
  @guests.count(guest => guest.seat?.bath == bath)
}

// A bath never bars the way however hot it is, since it has a rim to walk along.
pub fn is_scalding(basin: Basin) -> Bool {
  not basin.is_bath and basin.water.units > 0 and basin.water.temperature >= scalding
}

fn baths_in(flow: Flow) -> List<Bath> {
  claim every bath: Bath {
    result.has(bath) == any basin in flow.basins { fills(basin, bath) }
  }

  claim are_in_order(result)

  filled = flow.basins.filter(basin => basin.is_bath and basin.water.units > 0)
  filled.map(basin => Bath { span: basin.span, temperature: basin.water.temperature })
}

fn walkable_spots(crags: [Spot], flow: Flow) -> List<Spot> {
  claim is_right_ground(result, crags, flow.basins)

  all_spots().filter(spot => not crags.has(spot) and not is_scalding(flow.basin_at(spot)))
}

fn welcome(troop: [Monkey], baths: [Bath], walkable: [Spot]) -> List<Guest> {
  bathers =
    troop.map(monkey => Bather { favorite: monkey.favorite, steps: explore(monkey.home, walkable) })
  picks = seat_all(bathers, baths)
  seats = List.filled_by(troop.size, turn => picks[turn].map(at => Seat {
    bath: baths[at],
    number: seated(at, picks[..turn]),
  }))

  var company = List<(Monkey, Span)>()
  for turn, seat in seats {
    if seat is some(taken) { company.push((troop[turn], taken.bath.span)) }
  }

  List.filled_by(troop.size, turn => {
    mood = match seats[turn] {
      some(seat) => mood_in(seat.bath, troop[turn], company)
      none => mood_in_snow(bathers[turn].steps, baths)
    }

    Guest { monkey: troop[turn], seat: seats[turn], mood }
  })
}

fn mood_in_snow(steps: Steps, baths: [Bath]) -> Mood {
  if baths.is_empty() { return :no_bath }
  if baths.all(bath => walk_to(bath.span, steps) is none) { :cut_off } else { :no_seat }
}

// `company` has each monkey that's seated, and its bath.
fn mood_in(bath: Bath, monkey: Monkey, company: [(Monkey, Span)]) -> Mood {
  if bath.temperature > monkey.favorite + tolerance { return :too_hot }
  if bath.temperature < monkey.favorite - tolerance { return :too_cold }
  if likes_company(monkey, bath.span, company) { :content } else { :wrong_company }
}

// Elders want no youngsters in their bath, youngsters want another, and a mother wants her own
// child within arm's reach.
fn likes_company(monkey: Monkey, here: Span, company: [(Monkey, Span)]) -> Bool {
  youngsters = company.count(((other, span)) => other.kind == :youngster and span == here)
  match monkey.kind {
    :elder => youngsters == 0
    :youngster => youngsters >= 2
    :mother(child) => company.any(((other, span)) => other.name == child and touches(span, here))
  }
}

// True of one bath and itself, and of two if one is directly above any part of the other.
fn touches(a: Span, b: Span) -> Bool {
  (a.level - b.level).abs() <= 1 and a.first <= b.last and b.first <= a.last
}
