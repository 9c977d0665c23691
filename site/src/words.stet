// What the page says about the slope.
import ./rules/grid { Spot }
import ./rules/monkey { Kind }
import ./rules/outcome { Guest, Outcome, is_scalding }
import ./rules/progress { Standing }
import ./rules/slope { Slope }
import ./rules/water { Temperature }

pub fn degrees(temperature: Temperature) -> Text {
  if temperature % 10 == 0 {
    "{temperature / 10}°"
  } else {
    "{temperature / 10}.{temperature % 10}°"
  }
}

expect degrees(420) == "42°" and degrees(5) == "0.5°"

// What's at the spot that's being pointed at.
pub fn describe_spot(spot: Spot, slope: Slope, outcome: Outcome) -> Text {
  basin = outcome.flow.basin_at(spot)
  water = "{basin.water.units.with_noun("unit", "units")} at {degrees(basin.water.temperature)}"
  if outcome.baths.first_where(bath => bath.span.has(spot)) is some(bath) {
    return "Bath: {water}, {outcome.guests_in(bath)} of {bath.seats()} seats taken."
  }

  if basin.is_bath { return "A dry pool. No water reaches it." }
  if is_scalding(basin) { return "Stream: {water}, too hot to wade." }
  if basin.water.units > 0 { return "Stream: {water}." }
  if slope.crags.has(spot) { return "No monkey can get past here." }
  if slope.troop.first_where(monkey => monkey.home == spot) is some(owner) {
    return "{owner.name} sets out from here."
  }

  "Bare snow."
}

pub table kind_label(kind: Kind) -> Str {
  :elder     => "elder"
  :mother(_) => "mother"
  :youngster => "youngster"
}

pub fn describe_mood(guest: Guest) -> Text {
  warmth = guest.seat.map(seat => degrees(seat.bath.temperature)) else ""
  match guest.mood {
    :no_bath => "Shivering. Wants a bath, and {company_wanted(guest.monkey.kind)}."
    :cut_off => "Cut off by crags or scalding streams."
    :no_seat => "Every bath in reach is full."
    :too_hot => "Waiting on the rim. {warmth} is too hot."
    :too_cold => "Waiting on the rim. {warmth} is too cold."
    :wrong_company => "Warm at {warmth}, but wants {company_wanted(guest.monkey.kind)}."
    :content => "Blissful at {warmth}."
  }
}

fn company_wanted(kind: Kind) -> Text {
  match kind {
    :elder => "no youngsters"
    :mother(child) => "{child} close by"
    :youngster => "a playmate"
  }
}

pub table standing_label(standing: Standing) -> Str {
  :unsolved => ""
  :solved   => ", solved"
  :at_par   => ", solved in par"
}

pub const no_room = "You have 50 slopes already. Delete one to make room."

pub const par_lost = "The carvings that set your par don't solve the slope this way round, since "
  + "odd units and ties still go left. Mirroring back restores the par."

pub fn describe_par(par: Int?) -> Text { par.map(it => "par {it}") else "no par yet" }

pub fn describe_score(carvings: Int, par: Int) -> Text {
  if carvings < par { return "You beat par by {par - carvings}!" }
  if carvings == par { return "And you did it in par." }
  "Can you do it in {par.with_noun("carving", "carvings")}?"
}

expect describe_score(4, 6) == "You beat par by 2!"
expect describe_score(2, 1) == "Can you do it in 1 carving?"
