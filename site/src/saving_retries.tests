// Saves that fail while storage is full, and are tried again.
import json
import random
import test_tabs { BrowserTab, css, wait }
import ./helpers {
  click_at, delete_slope, drag, listed, make_slope, open_game, readout_at, rename_slope, saved,
  saved_layers, saved_minerals, title, visit_own,
}
import ./rules/grid { Spot }
import ./rules/minerals { Band, Crust, Deposits, bands_at }

with test_tabs

const warning = "Your changes couldn't be saved on this device."

test "work that couldn't be saved is saved once there's room, with no second warning" {
  tab = open_game(frame_rate: 1)
  click_at(tab, 6, 0)
  tab.set_storage_full(true)
  step = each("Carve", "Undo", "Start over", "Thin Water")
  if step == "Carve" { click_at(tab, 6, 1) } else { tab.click(step) }
  showing = tab.texts(css(".title"))
  tab.click("Dismiss")
  wait(6s)
  expect not tab.is_visible("Dismiss")
  tab.set_storage_full(false)
  wait(5s)
  tab.reload()
  expect tab.texts(css(".title")) == showing
}

// The columns of the lowest level that have a pool.
fn pools_in(tab: BrowserTab) -> List<Int> {
  List.filled_by(9, column => column).filter(column => {
    described = readout_at(tab, 6, column)
    described.starts_with("A dry pool") or described.starts_with("Bath")
  })
}

fn expect_pools(tabs: [BrowserTab], columns: [Int]) {
  for tab in tabs { expect pools_in(tab) == columns }
  for tab in tabs {
    tab.reload()
    tab.set_frame_rate(1)
    expect title(tab)[1] == "{columns.size} carvings, par 2"
  }
}

test "a tab whose save failed adds its pools to those that another tab has saved since" {
  set_time_limit(120s)
  first = open_game(frame_rate: 1)
  click_at(first, 6, 0)
  second = open_game(frame_rate: 1)
  first.set_storage_full(true)
  click_at(first, 6, 2)
  first.click("Dismiss")
  first.set_storage_full(false)
  click_at(second, 6, 6)
  wait(20s)
  click_at(first, 6, 3)
  wait(1s)
  expect_pools([first, second], [0, 2, 3, 6])
}

test "when both tabs' saves have failed, both are saved once there's room" {
  set_time_limit(120s)
  first = open_game(frame_rate: 1)
  click_at(first, 6, 0)
  second = open_game(frame_rate: 1)
  for tab in [first, second] { tab.set_storage_full(true) }
  click_at(first, 6, 2)
  click_at(second, 6, 6)
  for tab in [first, second] { tab.set_storage_full(false) }
  wait(20s)
  expect_pools([first, second], [0, 2, 6])
}

// These are all on slopes that both tabs have, and none undoes another.
type Chore = carve | score | make | shape | rename

// `number` is 0 for one tab and 1 for the other, and keeps their work apart.
fn do_chore(tab: BrowserTab, number: Int, chore: Chore) {
  match chore {
    :carve => {
      tab.click("Thin Water")
      click_at(tab, 6, 3 + number)
    }
    :score => {
      // The second tab's pool would spoil the first's score, if that were worked out afresh.
      tab.click(css("nav button", text: "1"))
      if number == 0 {
        for _ in 0..2 { drag(tab, (4, 4), (4, 5)) }
      } else {
        click_at(tab, 3, 4)
      }
    }
    :make => make_slope(tab, "New {number}")
    :shape => {
      visit_own(tab, 1)
      tab.click("Shape")
      tab.click("Crag")
      click_at(tab, 6, 7 + number)
    }
    :rename => {
      visit_own(tab, 1 + number)
      rename_slope(tab, "Renamed {number}")
    }
  }
}

test "whatever two tabs do while storage fills and empties, all of it is saved in the end" {
  set_time_limit(480s)
  var dice = random.new(each(1, 2, 3))
  first = open_game(frame_rate: 1)
  for name in ["One", "Two"] { make_slope(first, name) }
  tabs = [first, open_game(frame_rate: 1)]
  var chores = [0, 1].flat_map(number => Chore.all.map(chore => (number, chore)))
  dice.shuffle(edit chores)

  // The score is set before the first tab can hear of the pool that would spoil it.
  chores.sort_by(it => it != (0, Chore.score))
  for (number, chore) in chores {
    // A small save can fit where a larger one doesn't, so the second tab sometimes has room.
    for tab in tabs { tab.set_storage_full(number == 0 or dice.below(2) == 0) }
    do_chore(tabs[number], number, chore)
    for tab in tabs { tab.set_storage_full(true) }
    wait(1s * dice.below(4))
  }

  for tab in tabs { tab.set_storage_full(false) }
  wait(10s)
  all = saved(first)
  names = all.own.values().map(own => own.name)
  expect names.sorted() == ["New 0", "New 1", "Renamed 0", "Renamed 1"]
  expect Set.of(all.own.values()[0].shape.crags) == Set.of([Spot(6, 7), Spot(6, 8)])
  expect Set.of(all.works["Thin Water"].carvings.map(it => it.spot))
    == Set.of([Spot(6, 3), Spot(6, 4)])
  expect all.works["First Soak"].carvings.map(it => it.spot) == [Spot(3, 4)]
  expect all.works["First Soak"].best == 2
  expect title(tabs[0]) == title(tabs[1]) and listed(tabs[0]) == listed(tabs[1])
  for tab in tabs { expect not tab.is_visible(warning) }
}

test "catching up with another tab's save ends Undo, and a later failure is warned of afresh" {
  set_time_limit(120s)
  (first, second) = (open_game(frame_rate: 1), open_game(frame_rate: 1))
  first.set_storage_full(true)
  click_at(first, 6, 2)
  first.click("Dismiss")
  first.set_storage_full(false)
  click_at(second, 6, 6)
  wait(5s)
  expect title(first)[1] == "2 carvings, par 2" and first.is_disabled("Undo")
  first.set_storage_full(true)
  click_at(first, 6, 3)
  expect first.is_visible(warning)
  first.set_storage_full(false)
  wait(5s)
  expect title(second)[1] == "3 carvings, par 2" and not first.is_visible(warning)
}

test "unsaved work is added to what can be read of a save that's damaged meanwhile" {
  set_time_limit(120s)
  tab = open_game(frame_rate: 1)
  for column in [0, 1] { click_at(tab, 6, column) }
  damaged = (tab.stored(:unsent, "progress") else "").replace(`"column":1`, `"column":9`)
  tab.set_storage_full(true)
  click_at(tab, 6, 2)
  tab.set_storage_full(false)
  tab.store(:unsent, "progress", damaged)
  wait(5s)
  expect tab.is_visible("Some of your saved work couldn't be read.")
  expect tab.stored(:unsent, "progress.unread") == damaged
  expect_pools([tab], [0, 2])
}

test "if room is made by removing the save itself, a tab that couldn't save writes all that it has" {
  set_time_limit(120s)
  tab = open_game(frame_rate: 1)
  click_at(tab, 6, 1)
  click_at(tab, 2, 4)
  wait(2s)
  tab.set_storage_full(true)
  click_at(tab, 2, 4)
  click_at(tab, 6, 4)
  wait(2s)
  click_at(tab, 6, 4)
  click_at(tab, 6, 0)
  tab.set_storage_full(false)
  tab.store(:unsent, "progress", none)
  tab.store(:local, "minerals", none)
  wait(10s)
  expect (tab.stored(:local, "minerals") else "").contains("rust")
  expect_pools([tab], [0, 1])
}

test "unsaved pools go on their own spots of a slope that another tab has mirrored, if they fit" {
  set_time_limit(120s)
  first = open_game(frame_rate: 1)
  make_slope(first, "Mine", copy_of: "First Soak")
  first.click("Carve")
  click_at(first, 6, 0)
  second = open_game(frame_rate: 1)
  second.click("Shape")
  first.set_storage_full(true)
  for (level, column) in [(6, 2), (2, 6)] { click_at(first, level, column) }
  expect first.is_visible(warning)
  first.set_storage_full(false)
  second.click("Mirror")
  wait(10s)
  for tab in [first, second] {
    expect title(tab)[1] == "2 carvings, no par yet" and pools_in(tab) == [2, 8]
    expect readout_at(tab, 2, 6).starts_with("Goro sets out from here.")
  }

  expect not first.is_visible(warning) and first.is_disabled("Undo")
}

test "unsaved carvings and minerals don't bring back a slope that another tab has deleted" {
  set_time_limit(120s)
  first = open_game(frame_rate: 1)
  make_slope(first, "Mine", copy_of: "First Soak")
  first.click("Carve")
  click_at(first, 2, 4)
  wait(2s)
  id = saved(first).current
  expect saved_minerals(first).by_slope.has(id)
  second = open_game(frame_rate: 1)
  first.set_storage_full(true)
  click_at(first, 2, 5)
  wait(2s)
  expect first.is_visible(warning)
  first.set_storage_full(false)
  delete_slope(second)
  wait(10s)
  for tab in [first, second] {
    expect title(tab) == ["First Soak", "0 carvings, par 2"] and listed(tab).is_empty()
    expect not tab.is_visible(warning)
  }

  expect not saved(first).works.has(id)
  expect not saved_minerals(first).by_slope.has(id)
}

fn saved_bands(tab: BrowserTab, spot: Spot) -> List<(Str, Int)> {
  bands_at(saved_minerals(tab).crusts_on("First Soak"), spot)
    .map(band => (band.mineral.label, Int(band.thickness)))
}

test "bands that finished growing while storage was full are saved once there's room" {
  set_time_limit(120s)
  tab = open_game(frame_rate: 1)
  click_at(tab, 2, 4)
  wait(14s)
  click_at(tab, 2, 5)
  tab.set_storage_full(true)
  wait(16s)
  expect tab.is_visible(warning) and saved_bands(tab, Spot(2, 4)) == [("Rust", 8)]
  tab.set_storage_full(false)
  wait(10s)
  expect saved_bands(tab, Spot(2, 4)) == [("Rust", 8), ("Coral", 8)]
  expect saved_bands(tab, Spot(2, 5)) == [("Coral", 8)] and not tab.is_visible(warning)
}

// Gives "Mine" some minerals, and then with storage full, deletes it and lays three layers at
// (2,4).
fn fail_to_save_minerals(tab: BrowserTab) -> Deposits {
  make_slope(tab, "Mine", copy_of: "First Soak")
  tab.click("Carve")
  click_at(tab, 2, 4)
  wait(2s)
  last_saved = saved_minerals(tab)
  tab.set_storage_full(true)
  delete_slope(tab)
  click_at(tab, 2, 4)
  wait(5s)

  // No more layers will come along to save those.
  tab.click("Start over")
  last_saved
}

test "every unsaved change to the minerals is saved, and costs another tab none of its own" {
  set_time_limit(240s)
  tab = open_game(frame_rate: 1)
  var theirs = fail_to_save_minerals(tab)
  tab.set_storage_full(false)

  // Another tab may have saved some layers in the same pool, and in others.
  layers = each(0, 1, 5)
  if layers > 0 {
    bands: List<Band> = [Band { mineral: :rust, thickness: layers }]
    for id in ["First Soak", "Thin Water"] {
      theirs.by_slope[id] = [Spot(2, 4), Spot(6, 0)].map(spot => Crust { spot, bands })
    }

    tab.store(:local, "minerals", json.encode(theirs))
  }

  wait(10s)
  expect saved_layers(tab, Spot(2, 4)) == max(layers, 3) and not tab.is_visible(warning)
  expect saved_layers(tab, Spot(6, 0)) == layers
  expect saved_layers(tab, Spot(2, 4), slope_name: "Thin Water") == layers
  expect not (tab.stored(:local, "minerals") else "").contains("own-")
}
