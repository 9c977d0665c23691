import ../rules/carving { Carving }
import ../rules/mountain { slopes }
import ../rules/outcome { Mood, Outcome }

test "a monkey crosses the torrent by the bridge, and ends up soaking in its seat" {
  far_bank = slopes[4]
  bridged = Outcome(far_bank, [Carving(Spot(1, 7), :pool), Carving(Spot(4, 3), :pool)])
  goro = bridged.guests[0]
  var walker = Walker.resting(Outcome(far_bank, []).guests[0])
  for _ in 0..200 {
    walker.advance(goro, bridged.walkable, 0.05)
    expect bridged.walkable.has(aim_nearest(walker.position).spot)
  }

  expect walker.position == center(Spot(1, 7)).moved(-22, 6) and walker.pose(goro) == :soaking
}

const two_pools: List<Carving> = [Carving(Spot(5, 3), :pool), Carving(Spot(5, 4), :pool)]

test "a monkey waits on the rim for the wrong warmth, but gets in with the wrong company" {
  goro = Outcome(slopes[0], two_pools).guests[0]
  poses = [Mood.too_hot, :too_cold, :wrong_company, :content].map(mood => {
    guest = Guest { ..goro, mood }
    Walker.resting(guest).pose(guest)
  })

  expect poses == [:sitting, :sitting, :soaking, :soaking]
}

test "the monkeys in a broad bath are drawn two to a pool" {
  (left, right) = (center(Spot(5, 3)), center(Spot(5, 4)))
  expect Outcome(slopes[0], two_pools).guests.map(guest => Walker.resting(guest).position)
    == [left.moved(-22, 6), left.moved(22, 6), right.moved(-22, 6)]
}
