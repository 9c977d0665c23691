// Saves that work, in one tab or several. The rest is in saving_retries and saving_damage.
import json
import test_tabs { open_blank_tab, wait }
import ./helpers {
  click_at, crag, drag, dry_pool, make_slope, moods, open_game, readout_at, saved, saved_layers,
}
import ./rules/carving { Carving }
import ./rules/grid { Spot }
import ./rules/minerals { Band, Crust }
import ./rules/mountain { slopes }
import ./rules/progress { Work }
import ./rules/samples { pool }

with test_tabs

fn pools(columns: [Int]) -> List<Carving> { columns.map(column => pool(6, column)) }

fn save_with(carvings: [Carving]) -> Text {
  var written = Progress {}
  written.works["First Soak"] = Work { carvings }
  json.encode(written)
}

test "each slope keeps its own carvings through a reload" {
  tab = open_game()
  click_at(tab, 6, 0)
  tab.click("The Whole Troop")
  drag(tab, (2, 2), (2, 4))
  tab.reload()
  expect tab.is_visible("3 carvings, par 12") and moods(tab).size == 12
  tab.click("First Soak")
  expect tab.is_visible("1 carving, par 2")
}

// A test can't kill the browser, so this checks for the one area that Stet restores after that.
test "carvings and scores are saved where they outlast a crash" {
  tab = open_game()
  click_at(tab, 5, 3)
  click_at(tab, 5, 4)
  work = saved(tab).works.get("First Soak")
  expect work?.carvings.size == 2 and work?.best == 2
}

test "a save in the ordinary area is carried over, and doesn't come back after starting over" {
  tab = open_blank_tab()
  tab.store(:local, "progress", save_with(pools([0, 1])))
  tab.visit("/")
  expect tab.is_visible("2 carvings, par 2")
  tab.click("Thin Water")
  expect Set.of(saved(tab).carvings_on(slopes[0])) == Set.of(pools([0, 1]))
  tab.click("First Soak")
  tab.click("Start over")
  tab.reload()
  expect tab.is_visible("0 carvings, par 2")
}

test "a tab that missed another's save keeps what was carved and filled in there" {
  tab = open_game()
  for column in [0, 1, 2] { click_at(tab, 6, column) }

  // The other tab fills in the first pool, and carves two more.
  tab.store(:unsent, "progress", save_with(pools([1, 2, 4, 5])), is_heard: false)
  (step, left) = each(
    ("Carve", pools([1, 2, 4, 5, 8])),
    ("Undo", pools([1, 4, 5])),
    ("Start over", pools([4, 5])),
  )
  if step == "Carve" { click_at(tab, 6, 8) } else { tab.click(step) }
  expect Set.of(saved(tab).carvings_on(slopes[0])) == Set.of(left)
  expect tab.is_visible("{left.size} carvings, par 2")
}

test "two tabs that shape one slope both count, even if one missed the other's save" {
  tab = open_game()
  make_slope(tab, "Mine", copy_of: "First Soak")
  tab.click("Crag")
  click_at(tab, 6, 0)
  theirs = tab.stored(:unsent, "progress")
  tab.click("Undo")
  tab.store(:unsent, "progress", theirs, is_heard: false)
  column = each(0, 1)
  click_at(tab, 6, column)
  expect tab.is_disabled("Undo") and tab.is_disabled("Redo")

  expect readout_at(tab, 6, 1) == if column == 1 { crag } else { "Bare snow." }
  expect readout_at(tab, 6, 0) == crag
}

test "a tab that missed another's save mirrors what was saved" {
  set_time_limit(120s)
  tab = open_game(frame_rate: 1)
  make_slope(tab, "Mine", copy_of: "First Soak")
  tab.click("Carve")
  click_at(tab, 6, 0)
  theirs = tab.stored(:unsent, "progress")
  tab.click("Undo")
  tab.click("Shape")
  tab.store(:unsent, "progress", theirs, is_heard: false)
  tab.click("Mirror")
  expect readout_at(tab, 6, 8) == dry_pool and readout_at(tab, 1, 8) == crag
  expect tab.is_disabled("Undo")
}

test "a tab that missed another's layers adds to them, and doesn't wear them away" {
  tab = open_game(frame_rate: 2)
  click_at(tab, 2, 4)
  wait(2s)
  var newer = Deposits {}
  bands: List<Band> = [Band { mineral: :jade, thickness: 6 }]
  newer.by_slope["First Soak"] = [
    Crust { spot: Spot(2, 4), bands },
    Crust { spot: Spot(6, 0), bands },
  ]
  tab.store(:local, "minerals", json.encode(newer), is_heard: false)
  wait(3s)
  expect saved_layers(tab, Spot(6, 0)) == 6 and saved_layers(tab, Spot(2, 4)) == 7
}
