import ../rules/carving { Carving }
import ../rules/grid { Spot }
import ../rules/mountain { slopes }

test "springs, forks and baths are labeled, but a dry pool isn't" {
  first_soak = slopes[0]
  carvings = [
    Carving(Spot(1, 8), :left_spillway),
    Carving(Spot(1, 8), :fall),
    Carving(Spot(1, 4), :pool),
    Carving(Spot(6, 0), :pool),
  ]
  labels = labels_for(first_soak.springs, Outcome(first_soak, carvings))
  expect labels.map(label => label.words) == ["8 × 52°", "3 × 2°", "2", "1", "47.9°"]
  expect labels[2].at.x < labels[3].at.x
}
