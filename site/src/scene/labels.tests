import random
import ../rules/carving { Carving, Cut }
import ../rules/grid { Span, Spot, all_spots }
import ../rules/mountain { slopes }
import ../rules/samples { random_shape }
import ../rules/slope { Slope }

// The picture's size in windows that are 1280, 390 and 320 wide.
const desktop = Camera { width: 928, height: 800 }
const phone = Camera { width: 390, height: 351 }
const small_phone = Camera { width: 320, height: 288 }

test "springs, forks and baths are labeled, but a dry pool isn't" {
  first_soak = slopes[0]
  carvings = [
    Carving(Spot(1, 8), :left_spillway),
    Carving(Spot(1, 8), :fall),
    Carving(Spot(1, 4), :pool),
    Carving(Spot(6, 0), :pool),
  ]
  labels = labels_for(desktop, first_soak.springs, Outcome(first_soak, carvings))
  expect labels.map(label => label.words) == ["8 × 52°", "3 × 2°", "2", "1", "47.9°"]
  expect labels[2].at.x < labels[3].at.x
}

// How far a point is from the nearest of a bath's bowls, which run from the back rim to the hem.
fn distance_to_bath(point: Point, span: Span) -> F64 {
  var nearest = 1e9
  for spot in span.spots() {
    (right, down) = (point.x - center(spot).x, point.y - center(spot).y)
    nearest = min(nearest, max(right.abs() - 57.0, 0.0).hypot(max((down - 16.0).abs() - 41.0, 0.0)))
  }

  nearest
}

fn expect_clear_labels(
  camera: Camera,
  slope: Slope,
  carvings: [Carving],
  may_overlap: Bool = false,
) {
  outcome = Outcome(slope, carvings)
  labels = labels_for(camera, slope.springs, outcome)
  for label in labels {
    patch = label.patch()
    expect not outcome.guests.any(guest => face_of(guest).overlaps(patch))
    expect may_overlap or labels.count(other => other.patch().overlaps(patch)) == 1
    expect camera.left() <= label.at.x - patch.across
      and label.at.x + patch.across <= camera.right()
  }

  for at, bath in outcome.baths {
    label = labels[labels.size - outcome.baths.size + at]
    expect label.words == degrees(bath.temperature)

    // It's on its own bath or touches it, and no other bath is as near.
    gap = distance_to_bath(label.at, bath.span)
    expect gap < label.patch().across
    expect outcome.baths.count(other => distance_to_bath(label.at, other.span) <= gap) == 1
  }
}

fn random_carvings(edit rng: random.Rng, slope: Slope, channels_in_100: Int) -> List<Carving> {
  pools_in_100 = 5 + rng.below(70)
  var carvings = List<Carving>()
  for spot in all_spots() {
    for cut in Cut.all {
      is_cut = rng.below(100) < (if cut == :pool { pools_in_100 } else { channels_in_100 })
      if is_cut and slope.allows(Carving(spot, cut)) { carvings.push(Carving(spot, cut)) }
    }
  }

  carvings
}

test "each label is in full view and covers no face, and a bath's is at its own bath" (seed: u32) {
  set_time_limit(120s)
  var rng = random.new(seed)
  for slope in slopes {
    channels_in_100 = rng.below(15)
    carvings = random_carvings(edit rng, slope, channels_in_100)
    for camera in [desktop, phone, small_phone] { expect_clear_labels(camera, slope, carvings) }
  }
}

// A phone hasn't room for a figure on each of so many channels, so there the labels may overlap.
test "on a slope that's full of channels, labels still keep off the faces" (seed: u32) {
  set_time_limit(120s)
  var rng = random.new(seed)
  for slope in slopes {
    channels_in_100 = 15 + rng.below(86)
    carvings = random_carvings(edit rng, slope, channels_in_100)
    for camera in [desktop, phone, small_phone] {
      expect_clear_labels(camera, slope, carvings, may_overlap: camera != desktop)
    }
  }
}

// As on the eight, a channel's figure can run out of room on a phone. The other labels don't.
fn expect_clear_on_made_slopes(seed: u32) {
  var rng = random.new(seed)
  for _ in 0..8 {
    slope = random_shape(edit rng).to_slope()
    channels_in_100 = rng.below(15)
    carvings = random_carvings(edit rng, slope, channels_in_100)
    for camera in [desktop, phone, small_phone] {
      expect_clear_labels(camera, slope, carvings, may_overlap: camera != desktop)
      labels = labels_for(camera, slope.springs, Outcome(slope, carvings))
      for at, label in labels.filter(it => it.words.ends_with("°")) {
        touched = labels.filter(other => other.patch().overlaps(label.patch()))
        expect touched.count(other => at < slope.springs.size or other.words.ends_with("°")) == 1
      }
    }
  }
}

test "labels are clear on a slope that a player has made" (seed: u32) {
  set_time_limit(120s)
  expect_clear_on_made_slopes(seed)
}

test "on a phone, a spring's label keeps off another spring's, a channel's and a bath's" {
  expect_clear_on_made_slopes(each(70, 51, 639))
}

test "of two labels, only the one that's in the way moves, and neither shrinks" {
  far_bank = slopes[4]
  carvings = [
    Carving(Spot(0, 3), :left_spillway),
    Carving(Spot(1, 2), :left_spillway),
    Carving(Spot(1, 7), :pool),
    Carving(Spot(2, 7), :pool),
  ]
  camera = each(desktop, phone)
  expect_clear_labels(camera, far_bank, carvings)
  labels = labels_for(camera, far_bank.springs, Outcome(far_bank, carvings))[2..]
  expect labels.map(label => label.words) == ["42.4°", "38.3°"]
  expect labels.all(label => label.height * camera.scale() > 9.5)
  expect labels[0].at != place(1, 7).moved(-36, 27) and labels[1].at == place(2, 7).moved(-36, 27)
}
