// Where a monkey can walk. It goes along a ledge, or climbs straight up or down by one level.
import ./grid { Spot }

// How many steps it takes to get to each spot that can be reached.
pub type Steps = Map<Spot, Int>

pub fn are_neighbors(a: Spot, b: Spot) -> Bool {
  claim result
    == ((a.level == b.level and (a.column == b.column + 1 or b.column == a.column + 1))
      or (a.column == b.column and (a.level == b.level + 1 or b.level == a.level + 1)))

  (a.level - b.level).abs() + (a.column - b.column).abs() == 1
}

// Finds exactly the spots that can be reached from `start` by walking only on `open` ones, and the
// length of the shortest walk to each.
pub fn explore(start: Spot, open: [Spot]) -> Steps {
  claim terminates
  claim result.get(start) == 0

  // Each spot that's found has a way back to the start.
  claim every spot, count in result {
    count >= 0 and (spot == start or (open.has(spot) and has_way_back(spot, count, result)))
  }

  // No spot is missed.
  claim every spot in open {
    result.has(spot) or every other, _ in result { not are_neighbors(spot, other) }
  }

  // No walk is shorter than the count. The ways back make one that's just that long.
  claim every walk: List<Spot> {
    if is_walk(walk, start, open) { is_within(walk.size - 1, walk[walk.size - 1], result) }
  } by {
    no_walk_is_shorter(walk, walk.size - 1, start, open, result)
  }

  var steps = Steps(), edge: List<Spot> = [start], distance = 0
  steps[start] = 0
  while not edge.is_empty() {
    decreases (unfound(open, steps), edge.size)
    invariant steps.get(start) == 0 and distance >= 0
    invariant every spot in edge { steps.get(spot) == distance }
    invariant every _, count in steps { count <= distance }
    invariant every spot, count in steps {
      count >= 0 and (spot == start or (open.has(spot) and has_way_back(spot, count, steps)))
    }

    invariant every spot, count in steps { edge.has(spot) or is_explored(spot, count, open, steps) }

    spec (before, old_edge) = (steps, edge)
    edge =
      open.filter(spot => not steps.has(spot) and edge.any(other => are_neighbors(spot, other)))
    distance += 1
    mark(edit steps, edge, distance)
    prove every spot, count in steps { spot == start or has_way_back(spot, count, steps) } by {
      way_back_stays(spot, count, before, steps)
    }

    proof fewer_are_unfound(open, before, steps)
    prove if not edge.is_empty() { edge.has(edge[0]) }
    prove every spot in old_edge { is_explored(spot, distance - 1, open, steps) }
    prove every spot, count in before { is_explored(spot, count, open, steps) }
  }

  steps
}

// A walk lists both of its ends. It may start from a spot that isn't open.
spec fn is_walk(walk: [Spot], start: Spot, open: [Spot]) -> Bool {
  walk.size > 0
    and walk[0] == start
    and every at in 1..walk.size { open.has(walk[at]) and are_neighbors(walk[at], walk[at - 1]) }
}

spec fn is_within(limit: Int, spot: Spot, steps: Steps) -> Bool {
  steps.get(spot) is some(count) and count <= limit
}

spec fn is_explored(spot: Spot, count: Int, open: [Spot], steps: Steps) -> Bool {
  every next in open {
    if are_neighbors(next, spot) { is_within(count + 1, next, steps) }
  }
}

proof fn no_walk_is_shorter(walk: [Spot], at: Int, start: Spot, open: [Spot], steps: Steps) {
  require is_walk(walk, start, open) and 0 <= at < walk.size and steps.get(start) == 0
  require every spot, count in steps { is_explored(spot, count, open, steps) }
  claim is_within(at, walk[at], steps)

  if at > 0 { no_walk_is_shorter(walk, at - 1, start, open, steps) }
}

spec fn has_way_back(spot: Spot, count: Int, steps: Steps) -> Bool {
  any other, fewer in steps { are_neighbors(spot, other) and fewer == count - 1 }
}

proof fn way_back_stays(spot: Spot, count: Int, before: Steps, after: Steps) {
  require every other, steps in before { after.get(other) == steps }
  claim if has_way_back(spot, count, before) { has_way_back(spot, count, after) }
}

spec fn unfound(open: [Spot], steps: Steps) -> Int { open.count(spot => not steps.has(spot)) }

proof fn fewer_are_unfound(open: [Spot], before: Steps, after: Steps) {
  require every spot, _ in before { after.has(spot) }
  claim unfound(open, after) <= unfound(open, before)
  claim if any spot in open { after.has(spot) and not before.has(spot) } {
    unfound(open, after) < unfound(open, before)
  }

  if open.size > 0 { fewer_are_unfound(open[..open.size - 1], before, after) }
}

fn mark(edit steps: Steps, spots: [Spot], count: Int) {
  claim every spot: Spot {
    steps.get(spot) == if spots.has(spot) { some(count) } else { (old steps).get(spot) }
  }

  for spot in spots { steps[spot] = count }
}

// A shortest walk to `goal`, with both of its ends. It's none if there's no way there.
pub fn route_to(goal: Spot, steps: Steps) -> List<Spot>? {
  var route: List<Spot> = [goal]
  for count in reverse 0..try steps.get(goal) {
    before =
      steps.keys().first_where(spot => steps[spot] == count and are_neighbors(spot, route[0]))
    route.insert(0, before else panic("each spot has a way back"))
  }

  route
}
