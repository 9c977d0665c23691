import ./grid { Spot }
import ./mountain { slopes }

const first_soak = slopes[0]

fn pool(level: Int, column: Int) -> Carving { Carving(Spot(level, column), :pool) }

test "a carving that's saved twice counts once, and a different cut at its spot still counts" {
  fall = Carving(Spot(1, 1), :fall)
  var progress = Progress {}
  progress.works["First Soak"] = Work { carvings: [pool(1, 1), fall, pool(2, 1), pool(1, 1), fall] }
  expect progress.carvings_on(first_soak) == [pool(1, 1), fall, pool(2, 1)]
  expect progress.carvings_on(slopes[1]).is_empty()
}
