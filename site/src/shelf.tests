import json
import test_tabs { BrowserTab, css, role, wait }
import ./helpers {
  click_at, delete_slope, drag, listed, make_slope, moods, open_game, title, visit_own,
}

with test_tabs

test "a slope from bare snow is empty and unsolved, and is listed apart from the eight" {
  tab = open_game()
  expect listed(tab).is_empty()
  make_slope(tab, "Tub")
  tab.reload()
  expect title(tab) == ["Tub", "0 carvings, no par yet"] and tab.is_visible("No monkeys yet")
  click_at(tab, 1, 4)
  expect title(tab) == ["Tub", "1 carving, no par yet"] and tab.count(css(".triumph")) == 0
  expect listed(tab) == ["Tub Made, no par yet"]
  expect tab.count(css("nav button")) == 8 and tab.count(css("nav [aria-pressed=true]")) == 0
}

test "a copy has its slope's monkeys, no carvings and no par, and solving it leads nowhere" {
  tab = open_game()
  drag(tab, (4, 4), (4, 5))
  make_slope(tab, "First Soak", copy_of: "First Soak")
  tab.click("Carve")
  expect title(tab) == ["First Soak", "0 carvings, no par yet"] and moods(tab).size == 3
  drag(tab, (2, 3), (2, 5))
  expect tab.texts(css(".triumph")) == ["Everyone is warm. And you did it in par."]
  expect listed(tab) == ["First Soak Made, par 3"]
  tab.click("First Soak, solved in par")
  expect title(tab) == ["First Soak", "2 carvings, par 2"] and tab.is_visible("Next slope")
}

test "a name that's empty, all spaces or too long is refused, in making and in renaming" {
  tab = open_game()
  bad = each("", "   ", "x".repeat(31))
  make_slope(tab, bad)
  expect tab.is_visible("A name has 1 to 30 characters, not all spaces.")
  tab.type("Name", "x".repeat(30))
  tab.press("enter")
  tab.click("Rename this slope")
  tab.type("Name", bad)
  tab.click("Rename")
  expect tab.is_visible("A name has 1 to 30 characters, not all spaces.")
  tab.click("Cancel")
  expect listed(tab) == ["{"x".repeat(30)} Made, no par yet"]
}

test "deleting asks first, and takes just that slope's work and minerals" {
  tab = open_game()
  for column in [4, 5] {
    make_slope(tab, "First Soak", copy_of: "First Soak")
    tab.click("Carve")
    tab.set_frame_rate(2)
    drag(tab, (2, 4), (2, column))
    wait(2s)
  }

  tab.click("Delete this slope")
  tab.click("Cancel")
  expect listed(tab).size == 2
  second = game_id(tab)
  expect (tab.stored(:local, "minerals") else "").contains(second)
  delete_slope(tab)
  expect title(tab) == ["First Soak", "0 carvings, par 2"] and tab.is_disabled("Undo")
  visit_own(tab, 1)
  expect listed(tab).size == 1 and title(tab) == ["First Soak", "1 carving, no par yet"]
  for text in [tab.stored(:unsent, "progress") else "", tab.stored(:local, "minerals") else ""] {
    expect text.contains(game_id(tab)) and not text.contains(second)
  }
}

fn game_id(tab: BrowserTab) -> Text {
  json.parse(tab.stored(:unsent, "progress") else "").at("current").text()
}

test "tabs share the list, and a name that's typed in one never lands on another slope" {
  (first, second) = (open_game(), open_game())
  make_slope(first, "One")
  make_slope(second, "Two")
  wait(200ms)
  expect title(first)[0] == "Two" and listed(first).size == 2
  first.click("Rename this slope")
  visit_own(second, 1)
  wait(200ms)
  expect not first.is_visible(role(:dialog)) and title(first)[0] == "One"

  // Nor does a deletion.
  first.click("Delete this slope")
  visit_own(second, 2)
  wait(200ms)
  first.click("Delete")
  wait(200ms)
  expect listed(second) == ["Two Made, no par yet"]
}
