import ./grid { Spot }
import ./mountain { slopes }

const first_soak = slopes[0]

fn pool(level: Int, column: Int) -> Carving { Carving(Spot(level, column), :pool) }

fn play(edit progress: Progress, wanted: [Carving]) {
  progress.record(first_soak, progress.carvings_on(first_soak), wanted)
}

test "a carving that's saved twice counts once, and a different cut at its spot still counts" {
  fall = Carving(Spot(1, 1), :fall)
  var progress = Progress {}
  progress.works["First Soak"] = Work { carvings: [pool(1, 1), fall, pool(2, 1), pool(1, 1), fall] }
  expect progress.carvings_on(first_soak) == [pool(1, 1), fall, pool(2, 1)]
  expect progress.carvings_on(slopes[1]).is_empty()
}

test "a slope's standing follows its best solution, and outlasts starting over" {
  var progress = Progress {}
  play(edit progress, [pool(5, 4)])
  expect progress.standing(first_soak) == :unsolved
  play(edit progress, [pool(5, 4), pool(5, 3), pool(6, 0)])
  expect progress.standing(first_soak) == :solved
  play(edit progress, [pool(5, 4), pool(5, 3)])
  play(edit progress, [])
  expect progress.standing(first_soak) == :at_par and progress.standing(slopes[1]) == :unsolved
}
