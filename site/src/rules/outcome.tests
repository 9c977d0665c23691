import ./flow { Spring }
import ./water { Water }

// A pool at the spring's foot is at 39.1°, and each one below that is about 2° cooler.
fn slope_for(take troop: List<Monkey>, temperature: Int = 417) -> Slope {
  Slope {
    name: "Test",
    springs: [Spring { spot: Spot(0, 4), water: Water { units: 12, temperature } }],
    troop,
  }
}

fn moods(slope: Slope, pool_levels: [Int]) -> List<Mood> {
  pools = pool_levels.map(level => Carving(Spot(level, 4), :pool))
  Outcome(slope, pools).guests.map(guest => guest.mood)
}

const home = Spot(6, 0)

test "comfort reaches exactly two degrees each way" {
  felt = [370, 371, 411, 412].map(
    favorite => moods(slope_for([Monkey("A", :elder, favorite, home)]), [1])[0]
  )
  expect felt == [:too_hot, :content, :content, :too_cold]
}

test "a dry pool isn't a bath, and a full one has no seat" {
  slope = slope_for(["A", "B", "C"].map(name => Monkey(name, :elder, 390, home)))
  expect Outcome(slope, [Carving(Spot(1, 1), :pool)]).guests[0].mood == :no_bath
  expect moods(slope, [1]) == [:content, :content, :no_seat]
}

test "a slope with no monkeys is never solved" {
  expect not Outcome(slope_for([]), []).is_solved()
  expect not Outcome(slope_for([]), [Carving(Spot(1, 4), :pool)]).is_solved()
}

test "an elder wants quiet, and a youngster wants a playmate" {
  young = ["B", "C"].map(name => Monkey(name, :youngster, 375, home))
  expect moods(slope_for(young), [1]) == [:content, :content]
  mixed = slope_for([Monkey("A", :elder, 390, home)] + young)
  expect moods(mixed, [1]) == [:wrong_company, :wrong_company, :no_seat]
  expect moods(mixed, [1, 2]) == [:content, :content, :content]
}

test "a mother wants her own child in her bath, or in the one just below" {
  mother = Monkey("A", :mother("B"), 390, home)
  slope =
    slope_for([mother, Monkey("B", :youngster, 360, home), Monkey("C", :youngster, 390, home)])
  expect moods(slope, [1])[0] == :content
  expect moods(slope, [1, 2])[0] == :content
  expect moods(slope, [1, 3])[0] == :wrong_company
}

test "a scalding stream cuts a monkey off, until a pool's rim bridges it" {
  melt = Spring { spot: Spot(0, 7), water: Water { units: 12, temperature: 417 } }
  hot = slope_for([Monkey("A", :elder, 390, home)], temperature: 900)
  slope = Slope { ..hot, springs: hot.springs + [melt] }
  beyond = Carving(Spot(1, 7), :pool)
  expect Outcome(slope, [beyond]).guests[0].mood == :cut_off
  expect Outcome(slope, [beyond, Carving(Spot(3, 4), :pool)]).is_solved()
}

test "a monkey wades a stream of 49.9°, but not one of exactly 50°" {
  (temperature, mood) = each((499, Mood.content), (500, Mood.cut_off))
  slope = slope_for([Monkey("A", :elder, 390, home)])
  only_way_out = Spring { spot: Spot(6, 1), water: Water { units: 1, temperature } }
  penned = Slope { ..slope, springs: slope.springs + [only_way_out], crags: [Spot(5, 0)] }
  expect moods(penned, [1]) == [mood]
}

test "a monkey whose stone is in a scalding stream can step off to either bank" {
  bank = each(1, 7)
  springs = [(4, 900), (bank, 450)].map(((column, temperature)) => Spring {
    spot: Spot(0, column),
    water: Water { units: 8, temperature },
  })

  slope = Slope { name: "", springs, troop: [Monkey("Goro", :elder, 420, Spot(3, 4))] }
  outcome = Outcome(slope, [Carving(Spot(1, bank), :pool)])
  expect not outcome.walkable.any(spot => spot.column == 4) and outcome.is_solved()
}

test "crags cut a monkey off" {
  slope = Slope { ..slope_for([Monkey("A", :elder, 390, home)]), crags: [Spot(5, 0), Spot(6, 1)] }
  expect moods(slope, [1]) == [:cut_off]
}

test "baths that meet only at a corner don't touch" {
  upper = Span { level: 1, first: 3, last: 4 }
  touching =
    [2, 3, 4, 5].map(column => touches(upper, Span { level: 2, first: column, last: column }))
  expect touching == [false, true, true, false]
}
