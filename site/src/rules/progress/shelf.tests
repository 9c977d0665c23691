import ../samples { pool }
import ../shape { Shape }

test "a slope that shares a name with one of the eight shares nothing else" {
  var progress = with_copy_of_first_soak()
  play(edit progress, [pool(5, 4), pool(5, 3)])
  expect progress.carvings_on(own_slope(progress)).is_empty()
  play_own(edit progress, [pool(6, 0)])
  progress.delete("own-1")
  expect progress.works.keys() == ["First Soak"] and progress.standing(first_soak) == :at_par

  // A tab that missed the deletion doesn't bring any of it back.
  progress.carve("own-1", [], [pool(6, 0)])
  expect progress.works.keys() == ["First Soak"] and progress.own.is_empty()
}

test "there's room for fifty, which stay in the order that they came" {
  var progress = Progress {}
  own = OwnSlope.made("Mine", Shape.of_slope(first_soak))
  for number in 0..50 { expect progress.add("own-{number}", own) == :done }
  expect progress.add("own-50", own) == :no_room
  progress.delete("own-1")
  expect progress.add("own-50", own) == :done
    and progress.own.keys()[..3] == ["own-0", "own-2", "own-3"]
}
