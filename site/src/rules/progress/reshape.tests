import json
import random
import ../carving { Cut }
import ../flow { Spring }
import ../grid { Spot }
import ../history { Snapshot, restore }
import ../link { code_for, read_code }
import ../monkey { Monkey }
import ../salvage { read_save }
import ../samples { fork, fork_solution, fork_spillways, pool, random_shape }
import ../shape { Shape }
import ../water { Water }

test "a new shape loses the carvings that it refuses for good, and the rest may set its par" {
  var progress = with_copy_of_first_soak()
  fall = Carving(Spot(5, 8), :fall)
  play_own(edit progress, [pool(5, 4), pool(5, 3)])
  play_own(edit progress, [pool(5, 4), pool(5, 3), pool(6, 0), fall])
  progress.reshape("own-1", :place(Spot(6, 8), :crag))
  expect own_slope(progress).par == 3
  progress.reshape("own-1", :move(Spot(6, 8), Spot(5, 3)))
  progress.reshape("own-1", :remove(Spot(5, 3)))
  expect snapshot(progress).carvings == [pool(5, 4), pool(6, 0)] and own_slope(progress).par is none
}

test "a step that's refused, or changes nothing, keeps the par" {
  var progress = with_copy_of_first_soak()
  play_own(edit progress, [pool(5, 4), pool(5, 3)])
  play_own(edit progress, [])
  expect progress.reshape("own-1", :place(Spot(0, 4), :crag)) fails Flaw.spot_taken
  progress.reshape("own-1", :change(Spot(0, 4), :spring(8, 52)))
  expect own_slope(progress).par == 2
}

fn with_made(take shape: Shape) -> Progress {
  var progress = Progress {}
  expect progress.add("own-1", OwnSlope.made("Mine", shape)) == :done
  progress
}

// The crag keeps a move of the spring from giving just the shape that Mirror does.
fn with_fork(column: Int = 2, units: Size = 9) -> Progress {
  with_made(Shape { ..fork(column: column, units: units), crags: [Spot(6, 0)] })
}

test "a mirrored slope keeps a par that isn't showing, and can be shared at once" {
  var progress = with_fork(units: 10)
  play_own(edit progress, [pool(1, 2)])
  play_own(edit progress, [pool(6, 6)])
  expect progress.mirror("own-1") == :done
  expect progress.works["own-1"] == Work { carvings: [pool(6, 2)] }
  expect own_slope(progress).par == 1 and progress.standing(own_slope(progress)) == :at_par
  expect read_code(code_for(progress.own["own-1"]) else "")?.solution == [pool(1, 6)]
}

test "a par that needs the odd unit is lost by mirroring, and Undo brings it back" {
  var progress = with_fork()
  play_own(edit progress, fork_solution())
  before = snapshot(progress)
  expect own_slope(progress).par == 3 and progress.mirror("own-1") == :done_but_cost_par
  expect own_slope(progress).par is none and code_for(progress.own["own-1"]) is none
  expect progress.standing(own_slope(progress)) == :unsolved
  restore(edit progress, "own-1", snapshot(progress), before)
  expect snapshot(progress) == before
}

test "a par outlasts mirroring if its carvings solve the slope just as they were" {
  var progress = with_fork(column: 4)
  play_own(edit progress, fork_solution(column: 4))
  expect progress.mirror("own-1") == :done and own_slope(progress).par == 3
  expect not Outcome(own_slope(progress), snapshot(progress).carvings).is_solved()
}

test "carvings that solve a slope once it's mirrored set its par, if no fewer have" {
  (earlier, par, reply): (List<Carving>, Int, Reply) = each(
    ([], 4, :done),
    ([pool(1, 2)], 1, :done),
    ([pool(1, 2), pool(3, 0), pool(4, 0), pool(5, 0), pool(5, 8)], 4, :done),
    (fork_solution(), 4, :done_but_cost_par),
  )
  var progress = with_fork()
  play_own(edit progress, earlier)
  play_own(edit progress, fork_spillways() + [pool(1, 3), pool(5, 8)])
  expect not Outcome(own_slope(progress), snapshot(progress).carvings).is_solved()
  expect progress.mirror("own-1") == reply and own_slope(progress).par == par
}

test "a par that needs a tie to go left is lost by mirroring" {
  // The baths are alike and as far from Goro. The youngsters need the middle one to themselves.
  water = Water { units: 10, temperature: 440 }
  var progress = with_made(Shape {
    springs: [0, 4].map(column => Spring { spot: Spot(0, column), water }),
    monkeys: [
      Monkey("Goro", :elder, 420, Spot(1, 2)),
      Monkey("Kuri", :youngster, 420, Spot(1, 6)),
      Monkey("Pon", :youngster, 420, Spot(1, 7)),
    ],
    crags: [],
  })

  play_own(edit progress, [pool(1, 0), pool(1, 4)])
  expect own_slope(progress).par == 2
  expect progress.mirror("own-1") == :done_but_cost_par and own_slope(progress).par is none
}

test "a slope that was received, or has been deleted, isn't mirrored" {
  var progress = with_fork(units: 10)
  play_own(edit progress, [pool(1, 2)])
  expect progress.receive("own-2", OwnSlope { ..progress.own["own-1"], is_received: true }) == :done
  progress.carve("own-2", [], [pool(6, 6)])
  before = copy progress
  expect progress.mirror(each("own-2", "own-3")) == :done and progress == before
}

test "any slope is mirrored whole, and mirroring again or undoing gives it back" (
  seed: u32,
  wanted: List<Carving>,
) {
  var dice = random.new(seed)
  var progress = with_made(random_shape(edit dice))
  expect progress.add("own-2", OwnSlope.made("Other", random_shape(edit dice))) == :done
  play_own(edit progress, wanted)
  (first, slope) = (snapshot(progress), own_slope(progress))
  _ = progress.mirror("own-1")
  expect progress.own.keys() == ["own-1", "own-2"] and own_slope(progress).name == "Mine"
  expect read_save(json.encode(progress)) == progress
  expect snapshot(progress).carvings == first.carvings.map(flipped)
  expect own_slope(progress).crags == slope.crags.map(opposite)
  expect own_slope(progress).springs.map(it => Spring { ..it, spot: opposite(it.spot) })
    == slope.springs
  expect own_slope(progress).troop.map(it => Monkey { ..it, home: opposite(it.home) })
    == slope.troop
  if each(false, true) {
    _ = progress.mirror("own-1")
  } else {
    restore(edit progress, "own-1", snapshot(progress), first)
  }

  expect snapshot(progress).own?.shape == first.own?.shape
  expect snapshot(progress).carvings == first.carvings
}

fn opposite(spot: Spot) -> Spot { Spot(spot.level, [8, 7, 6, 5, 4, 3, 2, 1, 0][spot.column]) }

fn flipped(carving: Carving) -> Carving {
  cut = Cut.all.first_where(it => {
    it.across == -carving.cut.across and (it == :pool) == (carving.cut == :pool)
  })

  Carving(opposite(carving.spot), cut else panic("each cut has an opposite"))
}

// The player's view of a made slope. The best each way round is worked out apart from the code.
data Seen { snapshot: Snapshot, best: List<Carving>?, other_way: List<Carving>? }

test "through any session, par is the fewest since the last change of shape, and is shared" (
  seed: u32,
) {
  set_time_limit(120s)
  var dice = random.new(seed), progress = with_copy_of_first_soak()
  var best: List<Carving>? = none, other_way: List<Carving>? = none
  var history = List<Seen>(), is_flipped = false
  play(edit progress, [pool(4, 4), pool(4, 5)])
  for _ in 0..40 {
    before = Seen { snapshot: snapshot(progress, is_flipped: is_flipped), best, other_way }
    spot = Spot(3 + dice.below(3), 3 + dice.below(3))
    is_undo = dice.below(5) == 0
    if is_undo {
      earlier = history.pop() else continue
      restore(edit progress, "own-1", before.snapshot, earlier.snapshot)
      expect snapshot(progress).carvings == earlier.snapshot.carvings
      if earlier.snapshot.is_flipped != is_flipped {
        (best, other_way) = turned_round(own_slope(progress), best, other_way)
        is_flipped = not is_flipped
      } else if earlier.snapshot.own?.shape != before.snapshot.own?.shape {
        (best, other_way) = (earlier.best, earlier.other_way)
      }
    } else if dice.below(8) == 0 {
      _ = progress.mirror("own-1")
      (best, other_way) = turned_round(own_slope(progress), best, other_way)
      is_flipped = not is_flipped
    } else if dice.below(4) == 0 {
      steps: List<Step> = [:place(spot, :crag), :remove(spot), :change(Spot(0, 4), :spring(8, 51))]
      progress.reshape("own-1", steps[dice.below(3)]) catch _ { continue }
      if snapshot(progress).own?.shape != before.snapshot.own?.shape {
        (best, other_way) = (none, none)
      }
    } else {
      (carvings, added) = (before.snapshot.carvings, Carving(spot, :pool))
      kept = carvings.filter(it => it != added)
      play_own(edit progress, if kept == carvings { kept + [added] } else { kept })
    }

    if not is_undo { history.push(before) }
    (slope, carvings) = (own_slope(progress), snapshot(progress).carvings)
    outcome = Outcome(slope, carvings)
    if outcome.is_solved() and not (best is some(it) and it.size <= carvings.size) {
      best = carvings
    }

    fewest: Int? = best?.size
    expect slope.par == fewest and read_save(json.encode(progress)) == progress
    expect progress.works["First Soak"] == Work { carvings: [pool(4, 4), pool(4, 5)], best: 2 }
    code = code_for(progress.own["own-1"]) else continue
    theirs = read_code(code)?.to_slope("own-2") else panic("the link can't be read")
    expect theirs.par == fewest and Outcome(theirs, carvings) == outcome
  }
}

// The fewest of `tries` that solve the slope.
fn fewest_of(slope: Slope, tries: [List<Carving>?]) -> List<Carving>? {
  tries
    .filter_map(it => copy it)
    .filter(it => it.all(one => slope.allows(one)) and Outcome(slope, it).is_solved())
    .min_by(it => it.size)
}

// The best this way round and the other, once Mirror has given `slope`.
fn turned_round(
  slope: Slope,
  best: List<Carving>?,
  other_way: List<Carving>?,
) -> (List<Carving>?, List<Carving>?) {
  (fewest_of(slope, [other_way, best, best.map(it => it.map(flipped))]), best)
}

test "through any session on a slope that needs its odd unit, each way round keeps its best par" (
  seed: u32,
) {
  set_time_limit(120s)
  var dice = random.new(seed), progress = with_fork()
  var (this_way, other_way): (List<Carving>?, List<Carving>?) = (none, none)
  for _ in 0..30 {
    column = progress.own["own-1"].shape.springs[0].spot.column
    match dice.below(10) {
      0 | 1 | 2 => {
        _ = progress.mirror("own-1")
        (this_way, other_way) = turned_round(own_slope(progress), this_way, other_way)
      }
      3 => {
        // This gives the same shape as Mirror would, apart from the crag.
        progress.reshape("own-1", :move(Spot(0, column), Spot(0, 8 - column)))
        (this_way, other_way) = (none, none)
      }
      4 => progress.rename("own-1", "Fork")
      else => {
        dry = List.filled_by(dice.below(4), at => pool(3 + at, 0))
        choices = [[], fork_solution(column: column), dry + [pool(1, column)]]
        play_own(edit progress, choices[dice.below(3)])
      }
    }

    this_way = fewest_of(own_slope(progress), [this_way, snapshot(progress).carvings])
    progress = read_save(json.encode(progress)) else panic("it's a good save")
    fewest: Int? = this_way?.size
    expect own_slope(progress).par == fewest and not progress.has_lost_work
  }
}
