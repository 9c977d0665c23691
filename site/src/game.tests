import test_tabs { BrowserTab, wait }
import ./helpers {
  click_at, crag, drag, dry_pool, make_fork, moods, open_game, readout_at, rename_slope, title,
}

with test_tabs

test "a drag is one step to undo, and so are filling in and starting over" {
  tab = open_game()
  drag(tab, (6, 0), (6, 2))
  tab.click("Fill in")
  click_at(tab, 6, 0)
  tab.click("Start over")
  expect readout_at(tab, 6, 1) == "Bare snow."
  tab.click("Undo")
  expect readout_at(tab, 6, 1) == dry_pool
  expect readout_at(tab, 6, 0) == "Bare snow."
  tab.click("Undo")
  tab.click("Undo")
  expect tab.is_disabled("Undo") and tab.is_disabled("Start over")
  tab.click("Redo")
  expect readout_at(tab, 6, 0) == dry_pool
}

test "Undo can't erase what another tab has carved" {
  (first, second) = (open_game(), open_game())
  click_at(first, 6, 0)
  click_at(second, 6, 2)
  wait(200ms)
  expect first.is_visible("2 carvings, par 2") and first.is_disabled("Undo")
  second.click("The Whole Troop")
  wait(200ms)
  expect moods(first).size == 12
}

// Its last steps are Start over, Mirror and a crag. The new name isn't one.
fn make_forked(tab: BrowserTab) {
  make_fork(tab)
  for button in ["Carve", "Start over", "Shape", "Mirror", "Crag"] { tab.click(button) }
  click_at(tab, 3, 0)
  rename_slope(tab, "Forked")
}

test "Undo goes back through a change of shape, a Mirror and Start over, and leaves the name" {
  set_time_limit(120s)
  tab = open_game(frame_rate: 1)
  make_forked(tab)
  tab.click("Undo")
  expect readout_at(tab, 3, 0) == "Bare snow."
  expect title(tab) == ["Forked", "0 carvings, no par yet"]
  tab.click("Undo")
  expect readout_at(tab, 0, 2) == "Stream: 9 units at 46°."
  expect title(tab) == ["Forked", "0 carvings, par 3"]
  tab.click("Undo")
  expect title(tab) == ["Forked", "3 carvings, par 3"]
}

test "a change of shape that's redone after a Mirror leaves no par the other way round" {
  set_time_limit(120s)
  tab = open_game(frame_rate: 1)
  make_forked(tab)
  for button in ["Undo", "Undo", "Undo", "Redo", "Redo", "Redo", "Mirror"] { tab.click(button) }
  expect readout_at(tab, 3, 8) == crag and title(tab) == ["Forked", "0 carvings, no par yet"]
}
