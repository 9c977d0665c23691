import json
import test_tabs { BrowserTab, css, open_blank_tab, wait }
import ./helpers { click_at, open_game }
import ./rules/grid { Spot }
import ./rules/progress { Work }

with test_tabs

fn pools(columns: [Int]) -> List<Carving> { columns.map(column => Carving(Spot(6, column), :pool)) }

fn save_with(carvings: [Carving]) -> Text {
  var written = Progress {}
  written.works["First Soak"] = Work { carvings }
  json.encode(written)
}

fn saved_carvings(tab: BrowserTab) -> Set<Carving> {
  text = tab.stored(:unsent, "progress") else return Set()
  Set.of(json.decode<Progress>(text).carvings_on(slopes[0]))
}

test "a tab that missed another's save keeps what was carved and filled in there" {
  tab = open_game()
  for column in [0, 1, 2] { click_at(tab, 6, column) }

  // The other tab fills in the first pool, and carves two more.
  tab.store(:unsent, "progress", save_with(pools([1, 2, 4, 5])), is_heard: false)
  (step, left) = each(
    ("Carve", pools([1, 2, 4, 5, 8])),
    ("Undo", pools([1, 4, 5])),
    ("Start over", pools([4, 5])),
  )
  if step == "Carve" { click_at(tab, 6, 8) } else { tab.click(step) }
  expect saved_carvings(tab) == Set.of(left)
  expect tab.is_visible("{left.size} carvings, par 2")
}

// A test can't kill the browser, so this checks for the one area that Stet restores after that.
test "carvings and scores are saved where they outlast a crash" {
  tab = open_game()
  click_at(tab, 5, 3)
  click_at(tab, 5, 4)
  work = json.decode<Progress>(tab.stored(:unsent, "progress") else "\{}").works.get("First Soak")
  expect work?.carvings.size == 2 and work?.best == 2
}

test "a save in the ordinary area is carried over, and doesn't come back after starting over" {
  tab = open_blank_tab()
  tab.store(:local, "progress", save_with(pools([0, 1])))
  tab.visit("/")
  expect tab.is_visible("2 carvings, par 2")
  tab.click("Thin Water")
  expect saved_carvings(tab) == Set.of(pools([0, 1]))
  tab.click("First Soak")
  tab.click("Start over")
  tab.reload()
  expect tab.is_visible("0 carvings, par 2")
}

test "a save that can't be read is set aside whole, and the game starts afresh" {
  tab = open_game()
  damaged = save_with(pools([0, 1])).replace(`"column":1`, `"column":9`)
  tab.store(:unsent, "progress", damaged)
  tab.reload()
  click_at(tab, 6, 8)
  expect saved_carvings(tab) == Set.of(pools([8]))
  expect tab.stored(:unsent, "progress.unread") == damaged
}

test "work that couldn't be saved is saved once there's room, with no second warning" {
  tab = open_game()
  tab.set_frame_rate(1)
  click_at(tab, 6, 0)
  tab.set_storage_full(true)
  step = each("Carve", "Undo", "Start over", "Thin Water")
  if step == "Carve" { click_at(tab, 6, 1) } else { tab.click(step) }
  title = tab.texts(css(".title"))
  tab.click("Dismiss")
  wait(6s)
  expect not tab.is_visible("Dismiss")
  tab.set_storage_full(false)
  wait(5s)
  tab.reload()
  expect tab.texts(css(".title")) == title
}
