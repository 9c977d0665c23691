// The lemmas behind Outcome.new's claims.
part of outcome

spec fn seated_before(turn: Int, troop: [Monkey], seats: [Seat?]) -> [(Monkey, Span)] {
  if not 0 < turn <= min(troop.size, seats.size) { return [] }
  seated_before(turn - 1, troop, seats) + as_company(troop[turn - 1], seats[turn - 1])
}

spec fn as_company(monkey: Monkey, seat: Seat?) -> [(Monkey, Span)] {
  taken = seat else return []
  [(monkey, taken.bath.span)]
}

spec fn all_company(guests: [Guest]) -> [(Monkey, Span)] {
  guests.flat_map(guest => as_company(guest.monkey, guest.seat))
}

proof fn company_is_the_seated(turn: Size, troop: [Monkey], seats: [Seat?], guests: [Guest]) {
  require turn <= guests.size
  require guests.map(guest => guest.monkey) == troop and guests.map(guest => guest.seat) == seats
  claim seated_before(turn, troop, seats) == all_company(guests[..turn])

  if turn > 0 { company_is_the_seated(turn - 1, troop, seats, guests) }
}

proof fn youngsters_agree(here: Span, guests: [Guest]) {
  claim all_company(guests).count(((other, span)) => other.kind == :youngster and span == here)
    == youngsters_in(here, guests)

  if guests.size > 0 { youngsters_agree(here, guests[..guests.size - 1]) }
}

proof fn mood_is_right(
  guest: Guest,
  guests: [Guest],
  baths: [Bath],
  reach: Steps,
  company: List<(Monkey, Span)>,
) {
  require company == all_company(guests)
  claim if guest.seat is some(seat) {
    mood_in(seat.bath, guest.monkey, company) == right_mood(guest, guests, baths, reach)
  }

  if guest.seat is some(seat) { youngsters_agree(seat.bath.span, guests) }
}

spec fn follow_picks(seats: [Seat?], picks: [Size?], baths: [Bath]) -> Bool {
  seats.size == picks.size and every turn, picked in picks {
    match picked {
      none => seats[turn] is none
      some(at) => at < baths.size
        and seats[turn] is some(seat)
        and seat.bath == baths[at]
        and seat.number == seated(at, picks[..turn])
    }
  }
}

proof fn right_pick_is_right_seat(
  turn: Size,
  bather: Bather,
  seats: [Seat?],
  picks: [Size?],
  baths: [Bath],
) {
  require are_in_order(baths) and follow_picks(seats, picks, baths) and turn < picks.size
  require is_right_pick(picks[turn], bather, baths, picks[..turn])
  claim is_right_seat(seats[turn], bather.favorite, bather.steps, baths, seats[..turn])

  // No bath is listed twice, so counting by its position is the same as counting by the bath.
  prove every at, bath in baths { taken_in(bath, seats[..turn]) == seated(at, picks[..turn]) }
}
