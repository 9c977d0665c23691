import json
import random
import ./grid { Spot }
import ./link { code_for, read_code }
import ./salvage { read_save }
import ./shape { Shape }

const first_soak = slopes[0]

fn pool(level: Int, column: Int) -> Carving { Carving(Spot(level, column), :pool) }

fn play(edit progress: Progress, wanted: [Carving]) {
  progress.record(first_soak, progress.carvings_on(first_soak), wanted)
}

test "a carving that's saved twice counts once, and a different cut at its spot still counts" {
  fall = Carving(Spot(1, 1), :fall)
  var progress = Progress {}
  progress.works["First Soak"] = Work { carvings: [pool(1, 1), fall, pool(2, 1), pool(1, 1), fall] }
  expect progress.carvings_on(first_soak) == [pool(1, 1), fall, pool(2, 1)]
  expect progress.carvings_on(slopes[1]).is_empty()
}

test "a slope's standing follows its best solution, and outlasts starting over" {
  var progress = Progress {}
  play(edit progress, [pool(5, 4)])
  expect progress.standing(first_soak) == :unsolved
  play(edit progress, [pool(5, 4), pool(5, 3), pool(6, 0)])
  expect progress.standing(first_soak) == :solved
  play(edit progress, [pool(5, 4), pool(5, 3)])
  play(edit progress, [])
  expect progress.standing(first_soak) == :at_par and progress.standing(slopes[1]) == :unsolved
}

fn with_copy_of_first_soak() -> Progress {
  var progress = Progress {}
  expect progress.add("own-1", OwnSlope.made("First Soak", Shape.of_slope(first_soak)))
  progress
}

fn own_slope(progress: Progress) -> Slope { progress.slope("own-1") else panic("it was added") }

fn play_own(edit progress: Progress, wanted: [Carving]) {
  progress.carve("own-1", progress.carvings_on(own_slope(progress)), wanted)
}

test "a made slope's par is the fewest carvings that have solved it, and outlasts a new name" {
  var progress = with_copy_of_first_soak()
  play_own(edit progress, [pool(5, 4)])
  expect own_slope(progress).par is none and progress.standing(own_slope(progress)) == :unsolved
  play_own(edit progress, [pool(5, 4), pool(5, 3), pool(6, 0)])
  expect own_slope(progress).par == 3 and progress.standing(own_slope(progress)) == :at_par
  play_own(edit progress, [pool(5, 4), pool(5, 3)])
  play_own(edit progress, [pool(5, 4), pool(5, 3), pool(6, 0)])
  progress.rename("own-1", "Mine")
  expect own_slope(progress).par == 2 and own_slope(progress).name == "Mine"
}

test "a slope that shares a name with one of the eight shares nothing else" {
  var progress = with_copy_of_first_soak()
  play(edit progress, [pool(5, 4), pool(5, 3)])
  expect progress.carvings_on(own_slope(progress)).is_empty()
  play_own(edit progress, [pool(6, 0)])
  progress.delete("own-1")
  expect progress.works.keys() == ["First Soak"] and progress.standing(first_soak) == :at_par

  // A tab that missed the deletion doesn't bring any of it back.
  progress.carve("own-1", [], [pool(6, 0)])
  expect progress.works.keys() == ["First Soak"] and progress.own.is_empty()
}

test "there's room for fifty, which stay in the order that they came" {
  var progress = Progress {}
  own = OwnSlope.made("Mine", Shape.of_slope(first_soak))
  for number in 0..50 { expect progress.add("own-{number}", own) }
  expect not progress.add("own-50", own)
  progress.delete("own-1")
  expect progress.add("own-50", own) and progress.own.keys()[..3] == ["own-0", "own-2", "own-3"]
}

test "a name has 1 to 30 characters, not all spaces" {
  for name in ["a", " a ", "a".repeat(30), "🐒".repeat(30)] { expect Name.of(name) is not none }
  for name in ["", "  ", "\u{3000}\t", "a".repeat(31)] { expect Name.of(name) is none }
}

fn snapshot(progress: Progress) -> Snapshot {
  Snapshot { own: progress.own.get("own-1"), carvings: progress.carvings_on(own_slope(progress)) }
}

test "a new shape loses the carvings that it refuses for good, and the rest may set its par" {
  var progress = with_copy_of_first_soak()
  fall = Carving(Spot(5, 8), :fall)
  play_own(edit progress, [pool(5, 4), pool(5, 3)])
  play_own(edit progress, [pool(5, 4), pool(5, 3), pool(6, 0), fall])
  progress.reshape("own-1", :place(Spot(6, 8), :crag))
  expect own_slope(progress).par == 3
  progress.reshape("own-1", :move(Spot(6, 8), Spot(5, 3)))
  progress.reshape("own-1", :remove(Spot(5, 3)))
  expect snapshot(progress).carvings == [pool(5, 4), pool(6, 0)] and own_slope(progress).par is none
}

test "a step that's refused, or changes nothing, keeps the par" {
  var progress = with_copy_of_first_soak()
  play_own(edit progress, [pool(5, 4), pool(5, 3)])
  play_own(edit progress, [])
  expect progress.reshape("own-1", :place(Spot(0, 4), :crag)) fails Flaw.spot_taken
  progress.reshape("own-1", :change(Spot(0, 4), :spring(8, 52)))
  expect own_slope(progress).par == 2
}

test "undoing a change of shape brings back its par, but not its name" {
  var progress = with_copy_of_first_soak()
  play_own(edit progress, [pool(5, 4), pool(5, 3)])
  play_own(edit progress, [pool(5, 4), pool(5, 3), pool(6, 0)])
  before = snapshot(progress)
  progress.reshape("own-1", :place(Spot(5, 4), :crag))
  progress.rename("own-1", "Mine")
  progress.restore("own-1", snapshot(progress), before)
  expect own_slope(progress).par == 2 and own_slope(progress).name == "Mine"
  expect snapshot(progress).carvings == before.carvings
}

test "undoing a carving keeps the par that it set" {
  var progress = with_copy_of_first_soak()
  before = snapshot(progress)
  play_own(edit progress, [pool(5, 4), pool(5, 3)])
  progress.restore("own-1", snapshot(progress), before)
  expect own_slope(progress).par == 2 and snapshot(progress).carvings.is_empty()
}

test "a tab that missed a change of shape can't undo it, or carve what it refuses" {
  var progress = with_copy_of_first_soak()
  first = snapshot(progress)
  progress.reshape("own-1", :place(Spot(6, 8), :crag))
  seen = snapshot(progress)
  progress.reshape("own-1", :place(Spot(5, 3), :crag))
  newest = copy progress
  progress.restore("own-1", seen, first)
  expect progress == newest
  progress.carve("own-1", [], [pool(5, 4), pool(5, 3)])
  expect progress.works["own-1"] == Work { carvings: [pool(5, 4)] }
  expect own_slope(progress).par is none
}

// The player's view of a made slope. `fewest` is worked out here, apart from the code.
data Seen { snapshot: Snapshot, fewest: Int? }

test "through any session, par is the fewest since the last change of shape, and is shared" (
  seed: u32,
) {
  set_time_limit(120s)
  var dice = random.new(seed), progress = with_copy_of_first_soak()
  var fewest: Int? = none, history = List<Seen>()
  play(edit progress, [pool(4, 4), pool(4, 5)])
  for _ in 0..40 {
    before = Seen { snapshot: snapshot(progress), fewest }
    spot = Spot(3 + dice.below(3), 3 + dice.below(3))
    is_undo = dice.below(5) == 0
    if is_undo {
      earlier = history.pop() else continue
      progress.restore("own-1", before.snapshot, earlier.snapshot)
      expect snapshot(progress).carvings == earlier.snapshot.carvings
      if earlier.snapshot.own?.shape != before.snapshot.own?.shape { fewest = earlier.fewest }
    } else if dice.below(4) == 0 {
      steps: List<Step> = [:place(spot, :crag), :remove(spot), :change(Spot(0, 4), :spring(8, 51))]
      progress.reshape("own-1", steps[dice.below(3)]) catch _ { continue }
      if snapshot(progress).own?.shape != before.snapshot.own?.shape { fewest = none }
    } else {
      (carvings, added) = (before.snapshot.carvings, Carving(spot, :pool))
      kept = carvings.filter(it => it != added)
      play_own(edit progress, if kept == carvings { kept + [added] } else { kept })
    }

    if not is_undo { history.push(before) }
    (slope, carvings) = (own_slope(progress), snapshot(progress).carvings)
    outcome = Outcome(slope, carvings)
    if outcome.is_solved() { fewest = min(carvings.size, fewest else carvings.size) }
    expect slope.par == fewest and read_save(json.encode(progress)) == progress
    expect progress.works["First Soak"] == Work { carvings: [pool(4, 4), pool(4, 5)], best: 2 }
    code = code_for(progress.own["own-1"]) else continue
    theirs = read_code(code)?.to_slope("own-2") else panic("the link can't be read")
    expect theirs.par == fewest and Outcome(theirs, carvings) == outcome
  }
}
