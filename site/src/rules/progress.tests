import ./grid { Spot }
import ./history { Snapshot }
import ./samples { pool }
import ./shape { Shape }

const first_soak = slopes[0]

fn play(edit progress: Progress, wanted: [Carving]) {
  progress.record(first_soak, progress.carvings_on(first_soak), wanted)
}

pub fn with_copy_of_first_soak() -> Progress {
  var progress = Progress {}
  expect progress.add("own-1", OwnSlope.made("First Soak", Shape.of_slope(first_soak))) == :done
  progress
}

pub fn own_slope(progress: Progress) -> Slope { progress.slope("own-1") else panic("it was added") }

pub fn play_own(edit progress: Progress, wanted: [Carving]) {
  progress.carve("own-1", progress.carvings_on(own_slope(progress)), wanted)
}

pub fn snapshot(progress: Progress, is_flipped: Bool = false) -> Snapshot {
  carvings = progress.carvings_on(own_slope(progress))
  Snapshot { own: progress.own.get("own-1"), carvings, is_flipped }
}

test "a carving that's saved twice counts once, and a different cut at its spot still counts" {
  fall = Carving(Spot(1, 1), :fall)
  var progress = Progress {}
  progress.works["First Soak"] = Work { carvings: [pool(1, 1), fall, pool(2, 1), pool(1, 1), fall] }
  expect progress.carvings_on(first_soak) == [pool(1, 1), fall, pool(2, 1)]
  expect progress.carvings_on(slopes[1]).is_empty()
}

test "a slope's standing follows its best solution, and outlasts starting over" {
  var progress = Progress {}
  play(edit progress, [pool(5, 4)])
  expect progress.standing(first_soak) == :unsolved
  play(edit progress, [pool(5, 4), pool(5, 3), pool(6, 0)])
  expect progress.standing(first_soak) == :solved
  play(edit progress, [pool(5, 4), pool(5, 3)])
  play(edit progress, [])
  expect progress.standing(first_soak) == :at_par and progress.standing(slopes[1]) == :unsolved
}
