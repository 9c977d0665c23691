import ../samples { pool }

test "a made slope's par is the fewest carvings that have solved it, and outlasts a new name" {
  var progress = with_copy_of_first_soak()
  play_own(edit progress, [pool(5, 4)])
  expect own_slope(progress).par is none and progress.standing(own_slope(progress)) == :unsolved
  play_own(edit progress, [pool(5, 4), pool(5, 3), pool(6, 0)])
  expect own_slope(progress).par == 3 and progress.standing(own_slope(progress)) == :at_par
  play_own(edit progress, [pool(5, 4), pool(5, 3)])
  play_own(edit progress, [pool(5, 4), pool(5, 3), pool(6, 0)])
  progress.rename("own-1", "Mine")
  expect own_slope(progress).par == 2 and own_slope(progress).name == "Mine"
}

test "a made slope saves no score beside its par, and one from an earlier release is passed over" {
  var progress = with_copy_of_first_soak()
  play_own(edit progress, [pool(5, 4), pool(5, 3)])
  expect progress.works["own-1"].best is none
  progress.works["own-1"].best = each(1, 9)
  expect own_slope(progress).par == 2 and progress.standing(own_slope(progress)) == :at_par
  progress.own["own-1"].solution = none
  expect progress.standing(own_slope(progress)) == :unsolved
}
