// Saves that have been damaged, or edited by hand.
import json
import test_tabs { BrowserTab, css, open_blank_tab, wait }
import ./helpers { click_at, drag, listed, make_slope, moods, open_game, saved_layers, title }
import ./rules/grid { Spot }

with test_tabs

const notice = "Some of your saved work couldn't be read."

fn carving_json(level: Int, column: Int, cut: Str) -> Text {
  json.fill(`{"spot": {"level": ?, "column": ?}, "cut": ?}`, level, column, cut)
}

fn entry_json(carvings: [Text], best: Int) -> Text {
  "\{\"carvings\":[{carvings.join(",")}],\"best\":{best}}"
}

fn first_soak_json(extra: [Text] = [], best: Int = 2) -> Text {
  entry_json([carving_json(4, 4, "pool")] + extra + [carving_json(4, 5, "pool")], best)
}

// With nothing passed, this is a good save, in which the first two slopes are solved in par.
fn save_json(first_soak: Text = first_soak_json(), current: Str = `"First Soak"`) -> Text {
  second = entry_json(
    [
      carving_json(0, 2, "right_spillway"),
      carving_json(1, 3, "right_spillway"),
      carving_json(0, 7, "left_spillway"),
      carving_json(1, 6, "left_spillway"),
      carving_json(2, 4, "pool"),
      carving_json(2, 5, "pool"),
    ],
    6,
  )
  works = "\{\"First Soak\":{first_soak},\"Scald and Snowmelt\":{second}}"
  "\{\"current\":{current},\"works\":{works}}"
}

fn save_with_tunnel() -> Text {
  save_json(first_soak_json(extra: [carving_json(3, 3, "tunnel")]))
}

fn open_save(text: Str) -> BrowserTab {
  tab = open_game()
  tab.store(:unsent, "progress", text)
  tab.reload()
  tab.set_frame_rate(2)
  tab
}

fn expect_second_slope_intact(tab: BrowserTab) {
  tab.click("Scald and Snowmelt, solved in par")
  expect tab.is_visible("6 carvings, par 6") and tab.is_visible("3 of 3 content")
}

test "a first visit has no notice" { expect not open_game().is_visible(notice) }

test "a good save has no notice, even with a carving that's refused or listed twice" {
  extra: List<Text> = each([], [carving_json(1, 0, "pool")], [carving_json(4, 4, "pool")])
  tab = open_save(save_json(first_soak_json(extra: extra)))
  expect tab.is_visible("2 carvings, par 2") and tab.is_visible("First Soak, solved in par")
  expect not tab.is_visible(notice)
  expect_second_slope_intact(tab)
  expect tab.stored(:unsent, "progress.unread") is none
}

test "a save that names no slope, or carves a crag, is put right" {
  tab = open_game()
  crag = `{"spot":{"level":1,"column":0},"cut":"pool"}`
  snow = `{"spot":{"level":1,"column":1},"cut":"pool"}`
  tab.store(
    :unsent,
    "progress",
    `{"current":"?","works":{"First Soak":{"carvings":[` + "{crag},{snow}" + "]}}}",
  )
  tab.reload()
  expect tab.texts(css(".title > *")) == ["First Soak", "1 carving, par 2"]
}

test "a pool that a save lists twice is one carving, and doesn't cost the par" {
  tab = open_game()
  pool = `{"spot":{"level":5,"column":4},"cut":"pool"}`
  tab.store(:unsent, "progress", `{"works":{"First Soak":{"carvings":[` + "{pool},{pool}" + "]}}}")
  tab.reload()
  expect tab.texts(css(".title > *")) == ["First Soak", "1 carving, par 2"]
  click_at(tab, 5, 3)
  expect tab.is_visible("First Soak, solved in par")
}

test "an unreadable carving costs only itself, and the damaged text is set aside whole" {
  bad = each(carving_json(4, 9, "pool"), carving_json(3, 3, "tunnel"))
  damaged = save_json(first_soak_json(extra: [bad]))
  tab = open_save(damaged)
  expect tab.is_visible("2 carvings, par 2") and tab.is_visible("First Soak, solved in par")
  expect tab.is_visible(notice)
  tab.click("Dismiss")
  click_at(tab, 6, 8)
  tab.reload()
  expect tab.is_visible("3 carvings, par 2") and not tab.is_visible(notice)
  expect_second_slope_intact(tab)
  expect tab.stored(:unsent, "progress.unread") == damaged
}

test "an unreadable score costs only itself, until the slope is next solved" {
  tab = open_save(save_json(first_soak_json(best: -1)))
  expect tab.is_visible("2 carvings, par 2") and tab.is_visible(notice)
  expect moods(tab) == List.filled(3, "Blissful at 42.4°.")
  expect tab.texts(css("nav [data-standing=at_par], nav [data-standing=solved]")) == ["2"]
  for _ in 0..2 { click_at(tab, 4, 5) }
  expect tab.is_visible("First Soak, solved in par")
  expect_second_slope_intact(tab)
}

test "an unreadable entry costs only its slope" {
  tab = open_save(save_json("7"))
  expect tab.is_visible("0 carvings, par 2") and tab.is_visible(notice)
  expect tab.texts(css("nav [data-standing=at_par], nav [data-standing=solved]")) == ["2"]
  expect_second_slope_intact(tab)
}

test "damage to one slope's springs costs only that slope, and the page says so" {
  set_time_limit(120s)
  tab = open_game(frame_rate: 2)
  drag(tab, (4, 4), (4, 5))
  for name in ["One", "Two"] {
    make_slope(tab, name, copy_of: title(tab)[0])
    tab.click("Carve")
    drag(tab, (5, 3), (5, 4))
  }

  click_at(tab, 6, 0)
  text = tab.stored(:unsent, "progress") else ""
  (before, some(rest)) = text.cut_text(`"springs":[`) else panic("no springs are saved")
  tab.store(:unsent, "progress", "{before}\"springs\":7{rest.cut(']').1 else ""}")
  tab.reload()
  expect tab.is_visible(notice)
  expect listed(tab) == ["Two Made, par 2"] and title(tab) == ["Two", "3 carvings, par 2"]
  expect tab.is_visible("3 of 3 content")
  tab.click("First Soak, solved in par")
  expect title(tab) == ["First Soak", "2 carvings, par 2"]
}

test "if the choice of slope can't be read, the first one shows" {
  tab = open_save(save_json(current: "7"))
  expect tab.texts(css(".title > *")) == ["First Soak", "2 carvings, par 2"]
  expect tab.is_visible(notice)
  expect_second_slope_intact(tab)
}

test "text that isn't a save starts a fresh game, and doesn't bring back an older one" {
  good = save_json()
  cut_short = good.first_bytes(good.size - 20)
  tab = open_save(cut_short)
  if each(false, true) {
    tab.store(:local, "progress", good)
    tab.reload()
  }

  expect tab.is_visible("0 carvings, par 2") and tab.is_visible(notice)
  expect tab.count(css("nav [data-standing=unsolved]")) == 8
  tab.click("Dismiss")
  tab.reload()
  expect tab.is_visible("0 carvings, par 2") and not tab.is_visible(notice)
  expect tab.stored(:unsent, "progress.unread") == cut_short
}

test "the notice outlasts time, carving and reloads, and dismissing it does so in every tab" {
  tab = open_save(save_with_tunnel())
  tab.reload()
  tab.set_frame_rate(1)
  wait(15s)
  click_at(tab, 6, 8)
  tab.click("Undo")
  expect tab.is_visible(notice) and tab.is_visible("2 carvings, par 2")
  other = open_game()
  expect other.is_visible(notice)
  other.click(each("OK", "Dismiss"))
  wait(1s)
  expect not tab.is_visible(notice) and not other.is_visible(notice)

  // New damage is reported afresh.
  tab.store(:unsent, "progress", save_json("7"))
  expect tab.is_visible(notice)
}

test "damage that comes from another tab costs nothing readable, whether or not it's heard" {
  tab = open_game()
  click_at(tab, 6, 0)
  tab.store(:unsent, "progress", save_with_tunnel(), is_heard: each(true, false))
  click_at(tab, 6, 8)
  expect tab.is_visible("3 carvings, par 2") and tab.is_visible(notice)
  expect tab.stored(:unsent, "progress.unread") == save_with_tunnel()
  expect_second_slope_intact(tab)
}

test "Undo can't erase what's readable in another tab's damaged save" {
  tab = open_game()
  click_at(tab, 6, 0)
  is_heard = each(true, false)
  tab.store(:unsent, "progress", save_with_tunnel(), is_heard: is_heard)
  if not is_heard { click_at(tab, 6, 8) }
  expect tab.is_visible("First Soak, solved in par") and tab.is_disabled("Undo")
}

test "a damaged save in the ordinary area is salvaged, and left whole where it is" {
  tab = open_blank_tab()
  tab.store(:local, "progress", save_with_tunnel())
  tab.visit("/")
  expect tab.is_visible("2 carvings, par 2") and tab.is_visible(notice)
  tab.click("Dismiss")
  tab.reload()
  expect tab.is_visible("2 carvings, par 2") and not tab.is_visible(notice)
  expect tab.stored(:local, "progress") == save_with_tunnel()
}

test "a damaged save stays until there's room to set it aside, and play goes on meanwhile" {
  tab = open_save(save_with_tunnel())
  tab.set_storage_full(true)
  tab.click("OK")
  for column in [0, 1] { click_at(tab, 3, column) }
  expect tab.is_visible("4 carvings, par 2") and not tab.is_visible(notice)
  expect tab.stored(:unsent, "progress") == save_with_tunnel()
  tab.set_storage_full(false)
  wait(5s)
  tab.reload()
  expect tab.is_visible("4 carvings, par 2") and not tab.is_visible(notice)
  expect tab.stored(:unsent, "progress.unread") == save_with_tunnel()
}

test "an unreadable crust or entry in the minerals' save costs only itself" {
  tab = open_game()
  good = `{"spot":{"level":6,"column":0},"bands":[{"mineral":"jade","thickness":6}]}`
  bad = each(good.replace("jade", "gold"), good.replace(`"column":0`, `"column":9`), "7")
  damaged = `{"by_slope":{"Little Falls":7,"First Soak":[BAD,GOOD],"Thin Water":[GOOD]}}`
    .replace("BAD", bad)
    .replace("GOOD", good)
  tab.store(:local, "minerals", damaged)
  tab.reload()
  tab.set_frame_rate(2)
  click_at(tab, 2, 4)
  wait(2s)
  expect saved_layers(tab, Spot(2, 4)) == 1 and saved_layers(tab, Spot(6, 0)) == 6
  expect saved_layers(tab, Spot(6, 0), slope_name: "Thin Water") == 6
  expect tab.stored(:local, "minerals.unread") == damaged
}
