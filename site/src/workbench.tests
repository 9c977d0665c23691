import test_tabs { BrowserTab }
import ./helpers {
  click_at, color_at, crag, drag, dry_pool, make_slope, make_solved_tub, moods, open_game, pixel_of,
  readout, readout_at, slope_canvas, title,
}
import ./scene/layout { place }

with test_tabs

fn shaping_first_soak() -> BrowserTab {
  tab = open_game()
  make_slope(tab, "Mine", copy_of: "First Soak")
  tab
}

test "a crag is placed, moved and removed with the mouse, and each is one step to undo" {
  tab = shaping_first_soak()
  tab.click("Crag")
  click_at(tab, 6, 0)
  tab.click("Move")
  drag(tab, (6, 0), (6, 2))
  expect readout(tab) == crag and readout_at(tab, 6, 0) == "Bare snow."
  tab.click("Remove")
  click_at(tab, 6, 2)
  expect readout(tab) == "Bare snow."
  for column in [2, 0] {
    tab.click("Undo")
    expect readout_at(tab, 6, column) == crag
  }

  tab.click("Undo")
  expect tab.is_disabled("Undo") and readout_at(tab, 6, 0) == "Bare snow."
  tab.click("Redo")
  tab.reload()
  tab.click("Shape")
  expect readout_at(tab, 6, 0) == crag and title(tab) == ["Mine", "0 carvings, no par yet"]
}

test "the water follows a spring that's moved with the keys, unless Escape puts it back" {
  tab = shaping_first_soak()
  for key in ["4", "up", "up", "up", "up", "enter", "left"] { tab.press_in(slope_canvas(), key) }
  expect readout(tab) == "Bare snow. Choose where it goes."
  tab.press("escape")
  expect readout(tab) == "Bare snow." and tab.is_disabled("Undo")
  for key in ["right", "enter", "left", "enter", "down"] { tab.press(key) }
  expect readout(tab) == "Stream: 8 units at 50.9°, too hot to wade."
  expect readout_at(tab, 1, 4) == "Bare snow."
}

test "a finger moves a monkey by a drag or by two taps, and it's drawn on its new stone" {
  tab = open_game(has_touch: true, width: 390)
  make_slope(tab, "Mine", copy_of: "First Soak")
  tab.tap("Move")
  (from, to) = (pixel_of(tab, place(2, 2)), pixel_of(tab, place(6, 2)))
  tab.finger_down(slope_canvas(), from.x, from.y)
  if each(false, true) {
    tab.finger_move(slope_canvas(), to.x, to.y)
  } else {
    tab.finger_up()
    tab.finger_down(slope_canvas(), to.x, to.y)
  }

  tab.finger_up()
  expect readout(tab) == "Goro sets out from here."
  expect color_at(tab, place(2, 2).moved(0, -25)) == "clear"
  expect color_at(tab, place(6, 2).moved(0, -25)) != "clear"
}

test "a step that's refused says why, and leaves nothing to undo" {
  tab = shaping_first_soak()
  tab.click("Move")
  drag(tab, (2, 2), (0, 4))
  expect readout(tab) == "There's something on that spot already."
  tab.click(each("Move", "Remove"))
  click_at(tab, 6, 0)
  expect readout(tab) == "There's no crag, spring or monkey's stone there."
  expect readout_at(tab, 2, 2) == "Goro sets out from here." and tab.is_disabled("Undo")
}

test "a change of shape removes the carvings that it refuses, and Undo brings back those and the par" {
  set_time_limit(120s)
  tab = open_game(frame_rate: 2)
  make_solved_tub(tab)
  tab.click("Shape")
  tab.click("Crag")
  click_at(tab, 1, 4)
  expect title(tab)[1] == "1 carving, no par yet"
  expect readout_at(tab, 1, 5) == dry_pool
  tab.click("Undo")
  expect title(tab)[1] == "2 carvings, par 1"
}

test "a change of shape starts the par afresh, from the carvings that are showing" {
  set_time_limit(120s)
  tab = open_game(frame_rate: 2)
  make_solved_tub(tab)
  tab.click("Shape")
  tab.click("Crag")
  click_at(tab, 6, 0)
  expect title(tab)[1] == "2 carvings, par 2" and tab.is_visible("2 of 2 content")
}

test "a change to a spring's water is a change of shape, and can cost the par" {
  set_time_limit(120s)
  tab = open_game(frame_rate: 2)
  make_solved_tub(tab)
  click_at(tab, 1, 5)
  tab.click("Shape")
  tab.click("Change")
  click_at(tab, 0, 4)
  tab.type("Degrees", "60")
  tab.press("enter")
  expect moods(tab) == List.filled(2, "Waiting on the rim. 56° is too hot.")
  expect title(tab)[1] == "1 carving, no par yet"
}

test "only a slope that the player made can be shaped" {
  tab = shaping_first_soak()
  tab.click("Thin Water")
  expect not tab.is_visible("Shape") and not tab.is_visible("Crag")
  click_at(tab, 6, 8)
  expect title(tab) == ["Thin Water", "1 carving, par 7"]
}

test "random clicks and keys never break shaping" {
  set_time_limit(120s)
  tab = shaping_first_soak()
  tab.set_frame_rate(2)
  tab.run_random_steps(40)
}
