import ../rules/carving { Carving }
import ../rules/mountain { slopes }
import ../rules/outcome { Outcome }

test "a monkey crosses the torrent by the bridge, and ends up soaking in its seat" {
  far_bank = slopes[4]
  bridged = Outcome(far_bank, [Carving(Spot(1, 7), :pool), Carving(Spot(4, 3), :pool)])
  goro = bridged.guests[0]
  var walker = Walker.resting(Outcome(far_bank, []).guests[0])
  for _ in 0..200 {
    walker.advance(goro, bridged.walkable, 0.05)
    expect bridged.walkable.has(aim_nearest(walker.position).spot)
  }

  expect walker.position == center(Spot(1, 7)).moved(-22, 6) and walker.pose(goro) == :soaking
}
