import ./grid { Spot }
import ./progress { Work, own_slope, play_own, snapshot, with_copy_of_first_soak }
import ./samples { pool }

test "undoing a change of shape brings back its par, but not its name" {
  var progress = with_copy_of_first_soak()
  play_own(edit progress, [pool(5, 4), pool(5, 3)])
  play_own(edit progress, [pool(5, 4), pool(5, 3), pool(6, 0)])
  before = snapshot(progress)
  progress.reshape("own-1", :place(Spot(5, 4), :crag))
  progress.rename("own-1", "Mine")
  restore(edit progress, "own-1", snapshot(progress), before)
  expect own_slope(progress).par == 2 and own_slope(progress).name == "Mine"
  expect snapshot(progress).carvings == before.carvings
}

test "undoing a carving keeps the par that it set" {
  var progress = with_copy_of_first_soak()
  before = snapshot(progress)
  play_own(edit progress, [pool(5, 4), pool(5, 3)])
  restore(edit progress, "own-1", snapshot(progress), before)
  expect own_slope(progress).par == 2 and snapshot(progress).carvings.is_empty()
}

test "a tab that missed a change of shape can't undo it, or carve what it refuses" {
  var progress = with_copy_of_first_soak()
  first = snapshot(progress)
  progress.reshape("own-1", :place(Spot(6, 8), :crag))
  seen = snapshot(progress)
  progress.reshape("own-1", :place(Spot(5, 3), :crag))
  newest = copy progress
  restore(edit progress, "own-1", seen, first)
  expect progress == newest
  progress.carve("own-1", [], [pool(5, 4), pool(5, 3)])
  expect progress.works["own-1"] == Work { carvings: [pool(5, 4)] }
  expect own_slope(progress).par is none
}

test "the history knows which way round the slope is, through Mirror, Undo and Redo" {
  progress = with_copy_of_first_soak()
  var history = History()
  for is_mirror in [false, true, false] {
    history.record(history.snapshot(progress, "own-1"), is_mirror)
  }

  for (is_undo, is_flipped) in [(true, true), (true, false), (false, true), (false, true)] {
    now = history.snapshot(progress, "own-1")
    wanted = if is_undo { history.undo(now) } else { history.redo(now) }
    expect wanted?.is_flipped == is_flipped and history.snapshot(progress, "own-1") == wanted
  }

  expect history.can_undo() and not history.can_redo()
}

test "Undo goes back 1,000 steps at most" {
  now = Snapshot(Progress {}, "First Soak", false)
  var history = History(), undone = 0
  for _ in 0..1004 { history.record(now, false) }
  while history.undo(now) is not none { undone += 1 }
  expect undone == 1000
}
