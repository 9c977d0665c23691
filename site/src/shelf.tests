import test_tabs { BrowserTab, css, role, wait }
import ./helpers {
  click_at, delete_slope, drag, listed, make_slope, make_tub, moods, open_game, rename_slope, saved,
  saved_minerals, store_own_slopes, title, visit_own,
}

with test_tabs

test "a slope from bare snow is empty and unsolved, and is listed apart from the eight" {
  tab = open_game()
  expect listed(tab).is_empty()
  make_slope(tab, "Tub")
  tab.reload()
  expect title(tab) == ["Tub", "0 carvings, no par yet"] and tab.is_visible("No monkeys yet")
  click_at(tab, 1, 4)
  expect title(tab) == ["Tub", "1 carving, no par yet"] and tab.count(css(".triumph")) == 0
  expect listed(tab) == ["Tub Made, no par yet"]
  expect tab.count(css("nav button")) == 8 and tab.count(css("nav [aria-pressed=true]")) == 0
}

test "a copy has its slope's monkeys, no carvings and no par, and solving it leads nowhere" {
  tab = open_game()
  drag(tab, (4, 4), (4, 5))
  make_slope(tab, "First Soak", copy_of: "First Soak")
  tab.click("Carve")
  expect title(tab) == ["First Soak", "0 carvings, no par yet"] and moods(tab).size == 3
  drag(tab, (2, 3), (2, 5))
  expect tab.texts(css(".triumph")) == ["Everyone is warm. And you did it in par."]
  expect listed(tab) == ["First Soak Made, par 3"]
  tab.click("First Soak, solved in par")
  expect title(tab) == ["First Soak", "2 carvings, par 2"] and tab.is_visible("Next slope")
}

test "a made slope's par is the fewest carvings that have solved it" {
  set_time_limit(120s)
  tab = open_game(frame_rate: 2)
  make_tub(tab)
  tab.click("Carve")
  for column in [5, 4] { click_at(tab, 1, column) }
  expect moods(tab) == List.filled(2, "Blissful at 40.9°.")
  expect title(tab)[1] == "2 carvings, par 2"
  click_at(tab, 1, 5)
  expect moods(tab)[0] == "Blissful at 42.8°." and title(tab)[1] == "1 carving, par 1"
  click_at(tab, 1, 5)
  expect title(tab)[1] == "2 carvings, par 1"
}

test "a name that's empty, all spaces or too long is refused, in making and in renaming" {
  tab = open_game()
  bad = each("", "   ", "x".repeat(31))
  make_slope(tab, bad)
  expect tab.is_visible("A name has 1 to 30 characters, not all spaces.")
  tab.type("Name", "x".repeat(30))
  tab.press("enter")
  tab.click("Rename this slope")
  tab.type("Name", bad)
  tab.click("Rename")
  expect tab.is_visible("A name has 1 to 30 characters, not all spaces.")
  tab.click("Cancel")
  expect listed(tab) == ["{"x".repeat(30)} Made, no par yet"]
}

test "deleting asks first, and takes just that slope's work and minerals" {
  tab = open_game()
  for column in [4, 5] {
    make_slope(tab, "First Soak", copy_of: "First Soak")
    tab.click("Carve")
    tab.set_frame_rate(2)
    drag(tab, (2, 4), (2, column))
    wait(2s)
  }

  tab.click("Delete this slope")
  tab.click("Cancel")
  expect listed(tab).size == 2
  second = saved(tab).current
  expect (tab.stored(:local, "minerals") else "").contains(second)
  delete_slope(tab)
  expect title(tab) == ["First Soak", "0 carvings, par 2"] and tab.is_disabled("Undo")
  visit_own(tab, 1)
  expect listed(tab).size == 1 and title(tab) == ["First Soak", "1 carving, no par yet"]
  for text in [tab.stored(:unsent, "progress") else "", tab.stored(:local, "minerals") else ""] {
    expect text.contains(saved(tab).current) and not text.contains(second)
  }
}

test "a slope that's renamed after one of the eight, and then deleted, takes none of that one's" {
  set_time_limit(120s)
  tab = open_game(frame_rate: 2)
  make_slope(tab, "Mine")
  tab.click("Carve")
  click_at(tab, 1, 4)
  tab.click("First Soak")
  drag(tab, (4, 4), (4, 5))
  wait(2s)
  visit_own(tab, 1)
  rename_slope(tab, "First Soak")
  tab.reload()
  expect title(tab) == ["First Soak", "1 carving, no par yet"]
  minerals = saved_minerals(tab).crusts_on("First Soak")
  delete_slope(tab)
  expect title(tab) == ["First Soak", "2 carvings, par 2"] and listed(tab).is_empty()
  expect tab.is_visible("First Soak, solved in par")
  expect saved_minerals(tab).crusts_on("First Soak") == minerals
  expect minerals.any(crust => crust.bands.any(band => band.mineral == :coral))
}

test "tabs share the list, and a name that's typed in one never lands on another slope" {
  (first, second) = (open_game(), open_game())
  make_slope(first, "One")
  make_slope(second, "Two")
  wait(200ms)
  expect title(first)[0] == "Two" and listed(first).size == 2
  first.click("Rename this slope")
  visit_own(second, 1)
  wait(200ms)
  expect not first.is_visible(role(:dialog)) and title(first)[0] == "One"

  // Nor does a deletion.
  first.click("Delete this slope")
  visit_own(second, 2)
  wait(200ms)
  first.click("Delete")
  wait(200ms)
  expect listed(second) == ["Two Made, no par yet"]
}

test "a fifty-first slope is refused, even by a tab that missed the fiftieth" {
  set_time_limit(120s)
  tab = open_game(frame_rate: 1)
  store_own_slopes(tab, 50, "Old", is_heard: each(true, false))
  make_slope(tab, "New")
  expect tab.is_visible("You have 50 slopes already. Delete one to make room.")
  tab.click("Cancel")
  delete_slope(tab)
  make_slope(tab, "New")
  expect listed(tab).size == 50 and title(tab)[0] == "New"
}

fn expect_in_window(tab: BrowserTab, target: Str, width: Int) {
  expect not tab.overflows_horizontally(css("html"))
  for box in tab.bounding_boxes(css(target)) {
    expect 0.0 <= box.x and box.x + box.width <= F64(width)
  }
}

test "making, shaping and the list of fifty all fit a phone and a narrow desktop" {
  set_time_limit(120s)
  width = each(390, 920)
  tab = open_game(frame_rate: 1)
  tab.resize(width, 800)
  store_own_slopes(tab, 50, "W".repeat(30))
  tab.click("Shape")
  tab.click("Monkey")
  expect_in_window(tab, "button, input", width)
  expect tab.bounding_box(css(".toolbar")).x >= tab.bounding_box(css(".stage")).x
  tab.click("Make a slope")
  expect_in_window(tab, "dialog, dialog label", width)
  tab.click("Cancel")
  tab.click("Your slopes")
  expect_in_window(tab, "[role=menu]", width)
  menu = tab.bounding_box(css("[role=menu]"))
  expect menu.y >= 0.0 and menu.y + menu.height <= 800.0
}
