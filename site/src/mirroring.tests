// Mirror, on the page. It spans the workbench, Undo, saving and sharing.
import test_tabs { BrowserTab, css, wait }
import ./helpers {
  click_at, crag, drag, dry_pool, listed, make_fork, make_slope, moods, open_game, place_monkey,
  place_spring, point_at, readout, readout_at, saved, saved_minerals, share, title,
}
import ./rules/grid { Spot }
import ./words { par_lost }

with test_tabs

const bend_spring = "Stream: 10 units at 46°."

fn mirror(tab: BrowserTab) {
  for button in ["Shape", "Mirror"] { tab.click(button) }
}

// It's left in Carve, solved in 3.
fn make_bend(tab: BrowserTab) {
  make_slope(tab, "Bend")
  place_spring(tab, (0, 2), "10", "46")
  place_monkey(tab, (3, 1), "Elder", 42)
  place_monkey(tab, (5, 4), "Elder", 41)
  tab.click("Crag")
  click_at(tab, 6, 0)
  tab.click("Carve")
  tab.click("Spillway")
  drag(tab, (0, 2), (1, 3))
  tab.click("Pool")
  drag(tab, (1, 3), (1, 4))
}

// These are the columns of its spring, Goro's stone, its crag, and the pool beside the middle one.
const as_made = (2, 1, 0, 3)
const as_mirrored = (6, 7, 8, 5)

fn expect_bend(tab: BrowserTab, columns: (Int, Int, Int, Int)) {
  (spring, stone, rock, pool) = columns
  expect title(tab) == ["Bend", "3 carvings, par 3"] and not tab.is_visible(par_lost)
  expect moods(tab) == List.filled(2, "Blissful at 41.8°.")
  expect readout_at(tab, 0, spring).starts_with(bend_spring)
  expect readout_at(tab, 3, stone).starts_with("Goro sets out from here.")
  expect readout_at(tab, 6, rock).starts_with(crag)
  for column in [4, pool] {
    expect readout_at(tab, 1, column) == "Bath: 10 units at 41.8°, 2 of 4 seats taken."
  }
}

test "Mirror flips the springs, stones, crags and carvings, and keeps the par" {
  set_time_limit(120s)
  tab = open_game(frame_rate: 1)
  make_bend(tab)
  expect_bend(tab, as_made)
  mirror(tab)
  expect_bend(tab, as_mirrored)
}

test "Mirror is one step to undo and redo, and outlasts a reload" {
  set_time_limit(120s)
  tab = open_game(frame_rate: 1)
  make_bend(tab)
  mirror(tab)
  tab.click("Undo")
  expect_bend(tab, as_made)
  tab.click("Redo")
  tab.reload()
  tab.set_frame_rate(1)
  expect_bend(tab, as_mirrored)
}

test "mirroring twice gives back the same save, but for the par the other way round" {
  set_time_limit(120s)
  tab = open_game(frame_rate: 1)
  make_bend(tab)
  first = saved(tab)
  mirror(tab)
  tab.reload()
  tab.set_frame_rate(1)
  mirror(tab)
  var last = saved(tab)
  expect last.own[last.current].other_way.take()?.size == 3 and last == first
}

// Sets a par of 1 by a pool at (1,2), and leaves just a dry pool showing.
fn beat_bend_and_fill_in(tab: BrowserTab) {
  tab.click("Start over")
  click_at(tab, 1, 2)
  expect moods(tab)[0] == "Blissful at 42.8°." and title(tab)[1] == "1 carving, par 1"
  click_at(tab, 1, 2)
  click_at(tab, 6, 6)
}

test "Mirror keeps a par whose carvings have been filled in" {
  set_time_limit(120s)
  tab = open_game(frame_rate: 1)
  make_bend(tab)
  beat_bend_and_fill_in(tab)
  mirror(tab)
  expect readout_at(tab, 6, 2) == dry_pool and title(tab)[1] == "1 carving, par 1"
  expect moods(tab) == List.filled(2, "Shivering. Wants a bath, and no youngsters.")
}

test "a link from after Mirror gives the mirrored slope, and one from before gives the first" {
  set_time_limit(120s)
  maker = open_game(frame_rate: 1)
  make_bend(maker)
  first_link = share(maker)
  beat_bend_and_fill_in(maker)
  mirror(maker)
  friend = open_game(address: share(maker), browser: "friend", frame_rate: 1)
  expect title(friend) == ["Bend", "0 carvings, par 1"]
  click_at(friend, 1, 6)
  expect moods(friend)[0] == "Blissful at 42.8°." and friend.is_visible("Received, solved in par")
  friend.visit(first_link)
  expect listed(friend) == ["Bend Received, par 1, solved in par", "Bend Received, par 3"]
  expect readout_at(friend, 0, 2).starts_with(bend_spring)
}

test "Mirror is offered on a copy of a received slope, but not on that slope or on the eight" {
  set_time_limit(120s)
  maker = open_game(frame_rate: 1)
  make_bend(maker)
  if each(false, true) { mirror(maker) }
  friend = open_game(address: share(maker), browser: "friend", frame_rate: 1)
  expect title(friend)[0] == "Bend" and not friend.is_visible("Mirror")
  make_slope(friend, "My bend", copy_of: "Bend")
  expect friend.is_visible("Mirror")
  friend.click("First Soak")
  expect not friend.is_visible("Mirror")
}

test "a mirrored copy of Three Generations has the same troop, and no par to lose" {
  set_time_limit(120s)
  tab = open_game(frame_rate: 1)
  tab.click("Three Generations")
  troop = tab.texts(css(".troop li"))
  make_slope(tab, "Mine", copy_of: "Three Generations")
  tab.click("Mirror")
  expect readout_at(tab, 0, 3) == "Stream: 5 units at 76°, too hot to wade."
  expect readout_at(tab, 0, 6) == "Stream: 3 units at 2°."
  expect readout_at(tab, 4, 7) == "Hana sets out from here."
  expect readout_at(tab, 5, 7) == "Mochi sets out from here."
  expect tab.texts(css(".troop li")) == troop and troop[1].contains("Mochi close by")
  expect title(tab)[1] == "0 carvings, no par yet" and not tab.is_visible(par_lost)
}

test "mirroring a copy of Three Generations and solving it leaves slope 3 as it was" {
  set_time_limit(120s)
  tab = open_game(frame_rate: 1)
  tab.click("Three Generations")
  click_at(tab, 6, 0)
  make_slope(tab, "Mine", copy_of: "Three Generations")
  for button in ["Mirror", "Carve", "Spillway"] { tab.click(button) }
  drag(tab, (0, 3), (2, 5))
  tab.click("Pool")
  drag(tab, (5, 5), (5, 6))
  click_at(tab, 6, 6)
  expect moods(tab) == ["40", "40", "34.8", "34.8"].map(warmth => "Blissful at {warmth}°.")
  expect title(tab)[1] == "5 carvings, par 5"
  tab.click("Three Generations")
  expect readout_at(tab, 0, 5).starts_with("Stream: 5 units at 76°")
  expect readout_at(tab, 6, 0) == dry_pool and title(tab)[1] == "1 carving, par 5"
}

test "bare snow has nothing to mirror, so there's nothing to undo" {
  tab = open_game(frame_rate: 1)
  make_slope(tab, "Bare")
  tab.click("Mirror")
  expect tab.is_disabled("Undo")
}

test "on a slope that's the same both ways round, Mirror still flips the carvings" {
  set_time_limit(120s)
  tab = open_game(frame_rate: 1)
  make_slope(tab, "Middle")
  place_spring(tab, (0, 4), "10", "46")
  place_monkey(tab, (3, 4), "Elder", 42)
  tab.click("Carve")
  for column in [5, 4] { click_at(tab, 1, column) }
  tab.click("Shape")
  for (button, pool, snow) in [("Mirror", 3, 5), ("Undo", 5, 3), ("Redo", 3, 5)] {
    tab.click(button)
    expect readout_at(tab, 1, pool) == "Bath: 10 units at 40.9°, 1 of 4 seats taken."
    expect readout_at(tab, 1, snow) == "Bare snow." and title(tab)[1] == "2 carvings, par 2"
  }
}

test "the page says when mirroring costs a slope its par, and Undo brings it back" {
  set_time_limit(120s)
  tab = open_game(frame_rate: 1)
  make_fork(tab)
  tab.click("Mirror")
  expect moods(tab) == ["Waiting on the rim. 40.8° is too cold."]
  expect title(tab)[1] == "3 carvings, no par yet" and tab.is_visible(par_lost)
  tab.click("Undo")
  expect moods(tab) == ["Blissful at 41.8°."] and title(tab)[1] == "3 carvings, par 3"
  expect not tab.is_visible(par_lost)
}

test "the notice of a lost par says that mirroring back restores it, and goes when that does" {
  set_time_limit(120s)
  tab = open_game(frame_rate: 1)
  make_fork(tab)
  tab.click("Mirror")
  expect tab.has_text(css("main"), "Mirroring back restores the par.")
  tab.click("Mirror")
  expect title(tab)[1] == "3 carvings, par 3" and not tab.is_visible(par_lost)
  tab.click("Mirror")
  expect tab.is_visible(par_lost)
}

test "the notice of a lost par goes as soon as it may be untrue" {
  set_time_limit(240s)
  tab = open_game(frame_rate: 1)
  make_fork(tab)
  tab.click("Mirror")
  expect tab.is_visible(par_lost)

  // The click places a crag, or solves the slope this way round, or is on another slope.
  tab.click(each("Crag", "Carve", "First Soak"))
  click_at(tab, 1, 5)
  expect not tab.is_visible(par_lost)
}

fn start_over(tab: BrowserTab) {
  for button in ["Carve", "Start over", "Shape"] { tab.click(button) }
}

// It's left in Shape, with no carvings and no par. The other way round, it has par 3.
fn make_mirrored_fork(tab: BrowserTab) {
  make_fork(tab)
  start_over(tab)
  tab.click("Mirror")
}

// That's four steps, and sets a par of 4. It's left in Shape.
fn solve_mirrored_fork(tab: BrowserTab) {
  tab.click("Carve")
  for (level, column) in [(6, 0), (6, 1), (6, 2), (1, 6)] { click_at(tab, level, column) }
  expect moods(tab) == ["Blissful at 42.6°."] and title(tab)[1] == "4 carvings, par 4"
  tab.click("Shape")
}

test "a slope that Mirror has left with no par can't be shared" {
  set_time_limit(120s)
  tab = open_game(frame_rate: 1)
  make_mirrored_fork(tab)
  tab.click("Share")
  expect title(tab)[1] == "0 carvings, no par yet" and tab.copied() is none
}

test "mirroring back restores a par that can be shared, even after a reload" {
  set_time_limit(120s)
  tab = open_game(frame_rate: 1)
  make_mirrored_fork(tab)
  tab.reload()
  tab.set_frame_rate(1)
  mirror(tab)
  expect title(tab)[1] == "0 carvings, par 3" and not tab.is_visible(par_lost)
  friend = open_game(address: share(tab), browser: "friend")
  expect title(friend) == ["Fork", "0 carvings, par 3"]
}

test "each way round keeps its own par" {
  set_time_limit(120s)
  tab = open_game(frame_rate: 1)
  make_mirrored_fork(tab)
  solve_mirrored_fork(tab)
  for par in [3, 4] {
    tab.click("Mirror")
    expect title(tab)[1] == "4 carvings, par {par}"
  }
}

test "any other change of shape starts the par afresh both ways round" {
  set_time_limit(120s)
  tab = open_game(frame_rate: 1)
  make_mirrored_fork(tab)
  solve_mirrored_fork(tab)
  start_over(tab)
  tab.click("Crag")
  click_at(tab, 3, 0)
  for _ in 0..3 {
    expect title(tab)[1] == "0 carvings, no par yet"
    tab.click("Mirror")
  }
}

test "undoing a Mirror keeps a par that was set that way round" {
  set_time_limit(120s)
  tab = open_game(frame_rate: 1)
  make_mirrored_fork(tab)
  solve_mirrored_fork(tab)
  for _ in 0..5 { tab.click("Undo") }
  for par in [4, 3] {
    tab.click("Mirror")
    expect title(tab)[1] == "0 carvings, par {par}"
  }
}

test "redoing a move gains no par, though it gives the same shape as Mirror does" {
  set_time_limit(120s)
  tab = open_game(frame_rate: 1)
  make_mirrored_fork(tab)
  solve_mirrored_fork(tab)
  start_over(tab)
  for button in ["Mirror", "Move"] { tab.click(button) }
  drag(tab, (0, 2), (0, 6))
  for (button, par) in [("Undo", "par 3"), ("Redo", "no par yet"), ("Mirror", "no par yet")] {
    tab.click(button)
    expect title(tab)[1] == "0 carvings, {par}"
  }
}

test "mirroring lets go of a piece, even if another lands where it was" {
  set_time_limit(120s)
  tab = open_game(frame_rate: 1)
  make_slope(tab, "Mine", copy_of: "First Soak")
  tab.click("Move")
  click_at(tab, 0, 4)
  expect readout(tab).ends_with("Choose where it goes.")
  tab.click("Mirror")
  expect readout_at(tab, 6, 1) == "Bare snow."
  tab.click("Change")
  click_at(tab, 0, 4)
  tab.type("Degrees", "46")
  expect tab.is_visible("This spring")
  tab.click("Mirror")
  expect not tab.is_visible("This spring") and readout_at(tab, 0, 4) == "Stream: 8 units at 46°."
}

test "mirroring in the middle of a drag ends the drag" {
  set_time_limit(120s)
  tab = open_game(frame_rate: 1)
  make_slope(tab, "Mine", copy_of: "First Soak")
  tab.click("Move")
  point_at(tab, 0, 4)
  tab.pointer_down()
  point_at(tab, 0, 3)
  tab.press_in("Mirror", "enter")
  tab.pointer_up()
  expect readout(tab) == "Bare snow." and readout_at(tab, 1, 8) == crag
}

test "minerals stay where they were laid down" {
  set_time_limit(120s)
  tab = open_game(frame_rate: 1)
  make_slope(tab, "Mine", copy_of: "First Soak")
  tab.click("Carve")
  click_at(tab, 2, 8)
  wait(2s)
  tab.click("Shape")
  tab.click("Mirror")
  wait(2s)
  crusts = saved_minerals(tab).crusts_on(saved(tab).current)
  expect crusts.map(crust => crust.spot) == [Spot(2, 8), Spot(2, 0)]
}
