// Which bath each monkey picks.
import ./grid { Span }
import ./paths { Steps }
import ./water { Temperature }

pub const seats_per_pool = 2

// Pools with water in them. A dry pool is just a hole, and has no seats.
pub data Bath { span: Span, temperature: Temperature }

pub fn Bath.seats(self) -> Int {
  claim result == 2 * (@span.last - @span.first + 1)

  @span.width() * seats_per_pool
}

// All that matters about a monkey when it's choosing.
pub data Bather { favorite: Temperature, steps: Steps }

// For each bather, the position of its bath in the list of baths, if it has one.
pub type Picks = List<Size?>

// The bathers choose in turn.
pub fn seat_all(bathers: [Bather], baths: [Bath]) -> Picks {
  claim result.size == bathers.size
  claim every turn in 0..bathers.size {
    is_right_pick(result[turn], bathers[turn], baths, result[..turn])
  }

  // No bath is ever overfull.
  claim every at in 0..baths.size { seated(at, result) <= baths[at].seats() }

  // Nobody is left in the snow while there's an empty seat that it could get to.
  claim every turn in 0..bathers.size {
    result[turn] is not none
      or every at in 0..baths.size { not is_open(at, bathers[turn], baths, result) }
  }

  var picks = Picks()
  for done, bather in bathers {
    invariant picks.size == done
    invariant every turn in 0..done {
      is_right_pick(picks[turn], bathers[turn], baths, picks[..turn])
    }

    invariant every at in 0..baths.size { seated(at, picks) <= baths[at].seats() }
    invariant every turn in 0..done {
      picks[turn] is not none
        or every at in 0..baths.size { not is_open(at, bathers[turn], baths, picks) }
    }

    picks.push(pick(bather, baths, picks))
  }

  picks
}

// A monkey picks the reachable bath nearest its favorite temperature that still has a seat.
pub spec fn is_right_pick(picked: Size?, bather: Bather, baths: [Bath], earlier: [Size?]) -> Bool {
  match picked {
    none => every at in 0..baths.size { not is_open(at, bather, baths, earlier) }
    some(best) => best < baths.size
      and is_open(best, bather, baths, earlier)
      and every at in 0..baths.size {
        if is_open(at, bather, baths, earlier) {
          (baths[best].temperature - bather.favorite).abs()
              <= (baths[at].temperature - bather.favorite).abs()
            and wins_any_tie(best, at, bather, baths)
        }
      }
  }
}

// A tie goes to the shorter walk, and then to the bath that's earlier in the list.
spec fn wins_any_tie(best: Int, at: Int, bather: Bather, baths: [Bath]) -> Bool {
  if (baths[best].temperature - bather.favorite).abs()
      == (baths[at].temperature - bather.favorite).abs() {
    walk_to(baths[best].span, bather.steps) is some(walk)
      and walk_to(baths[at].span, bather.steps) is some(other_walk)
      and (walk < other_walk or (walk == other_walk and best <= at))
  }
}

spec fn is_open(at: Int, bather: Bather, baths: [Bath], earlier: [Size?]) -> Bool {
  seated(at, earlier) < baths[at].seats()
    and any spot, _ in bather.steps { baths[at].span.has(spot) }
}

pub fn seated(at: Int, picks: [Size?]) -> Int { picks.count(picked => picked == at) }

// Of two baths that are equally good, it takes the one with the shorter walk, and then the earlier.
fn pick(bather: Bather, baths: [Bath], earlier: [Size?]) -> Size? {
  claim is_right_pick(result, bather, baths, earlier)

  var best: Size? = none, best_rank = (0, 0)
  for at, bath in baths {
    invariant best is none
      or (best is some(found)
        and found < at
        and is_open(found, bather, baths, earlier)
        and best_rank.0 == (baths[found].temperature - bather.favorite).abs()
        and walk_to(baths[found].span, bather.steps) == best_rank.1)

    if seated(at, earlier) >= bath.seats() { continue }
    walk = walk_to(bath.span, bather.steps) else continue
    rank = ((bath.temperature - bather.favorite).abs(), walk)
    if best is none or rank < best_rank { (best, best_rank) = (at, rank) }
  }

  best
}

// The steps to the nearest part of the span, or none if it's out of reach.
pub fn walk_to(span: Span, steps: Steps) -> Int? {
  claim (result is not none) == any spot, _ in steps { span.has(spot) }
  claim if result is some(walk) {
    any spot, count in steps { span.has(spot) and count == walk }
  }

  claim if result is some(walk) {
    every spot, count in steps {
      if span.has(spot) { walk <= count }
    }
  }

  claim never panics

  var shortest: Int? = none
  for spot, count in steps {
    if span.has(spot) { shortest = min(count, shortest else count) }
  }

  shortest
}
