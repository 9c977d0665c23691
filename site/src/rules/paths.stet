// Where a monkey can walk. It goes along a ledge, or climbs straight up or down by one level.
import ./grid { Spot }

// How many steps it takes to get to each spot that can be reached.
pub type Steps = Map<Spot, Int>

pub fn are_neighbors(a: Spot, b: Spot) -> Bool {
  (a.level - b.level).abs() + (a.column - b.column).abs() == 1
}

// Finds exactly the spots that can be reached from `start` by walking only on `open` ones.
pub fn explore(start: Spot, open: [Spot]) -> Steps {
  claim result.get(start) == 0

  // Each spot that's found has a way back to the start.
  claim every spot, count in result {
    count >= 0 and (spot == start or (open.has(spot) and has_way_back(spot, count, result)))
  }

  // No spot is missed.
  claim every spot in open {
    result.has(spot) or every other, _ in result { not are_neighbors(spot, other) }
  }

  var steps = Steps(), edge: List<Spot> = [start], distance = 0
  steps[start] = 0
  while not edge.is_empty() {
    invariant steps.get(start) == 0 and distance >= 0
    invariant every spot in edge { steps.get(spot) == distance }
    invariant every spot, count in steps {
      count >= 0 and (spot == start or (open.has(spot) and has_way_back(spot, count, steps)))
    }

    invariant every spot in open {
      steps.has(spot)
        or every other, _ in steps { edge.has(other) or not are_neighbors(spot, other) }
    }

    edge =
      open.filter(spot => not steps.has(spot) and edge.any(other => are_neighbors(spot, other)))
    distance += 1
    spec before = steps
    mark(edit steps, edge, distance)
    prove every spot, count in steps { spot == start or has_way_back(spot, count, steps) } by {
      way_back_stays(spot, count, before, steps)
    }
  }

  steps
}

spec fn has_way_back(spot: Spot, count: Int, steps: Steps) -> Bool {
  any other, fewer in steps { are_neighbors(spot, other) and fewer == count - 1 }
}

proof fn way_back_stays(spot: Spot, count: Int, before: Steps, after: Steps) {
  require every other, steps in before { after.get(other) == steps }
  claim if has_way_back(spot, count, before) { has_way_back(spot, count, after) }
}

fn mark(edit steps: Steps, spots: [Spot], count: Int) {
  claim every spot: Spot {
    steps.get(spot) == if spots.has(spot) { some(count) } else { (old steps).get(spot) }
  }

  for spot in spots { steps[spot] = count }
}

// A shortest walk to `goal`, with both of its ends. It's none if there's no way there.
pub fn route_to(goal: Spot, steps: Steps) -> List<Spot>? {
  var route: List<Spot> = [goal]
  for count in reverse 0..try steps.get(goal) {
    before =
      steps.keys().first_where(spot => steps[spot] == count and are_neighbors(spot, route[0]))
    route.insert(0, before else panic("each spot has a way back"))
  }

  route
}
