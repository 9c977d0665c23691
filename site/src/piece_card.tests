import test_tabs { BrowserTab, css }
import ./helpers {
  click_at, make_slope, moods, open_game, pixel_of, place_monkey, place_spring, readout,
  slope_canvas, title,
}
import ./scene/layout { place }

with test_tabs

fn troop(tab: BrowserTab) -> List<Text> { tab.texts(css(".who")) }

test "a mother needs a child, who stays until she's removed, and an elder is listed first" {
  set_time_limit(120s)
  tab = open_game()
  make_slope(tab, "Family")
  place_spring(tab, (0, 4), "10", "44")
  place_monkey(tab, (5, 7), "Mother", 41)
  expect readout(tab) == "A mother needs a youngster that has no mother." and troop(tab).is_empty()
  place_monkey(tab, (3, 1), "Youngster", 41)
  place_monkey(tab, (3, 7), "Youngster", 41)
  place_monkey(tab, (5, 1), "Elder", 41)
  tab.click("Carve")
  click_at(tab, 1, 4)
  expect troop(tab)
    == ["Goro elder, likes 41°", "Mochi youngster, likes 41°", "Kuri youngster, likes 41°"]
  expect moods(tab) == [
    "Warm at 41°, but wants no youngsters.",
    "Warm at 41°, but wants a playmate.",
    "Every bath in reach is full.",
  ]

  tab.click("Shape")
  tab.click("Mother")
  tab.type("Her child", "Kuri")
  click_at(tab, 5, 7)
  expect moods(tab)[1] == "Warm at 41°, but wants Kuri close by."
  expect tab.texts(css("option")) == ["Mochi"]
  tab.click("Remove")
  click_at(tab, 3, 7)
  expect readout(tab) == "While it has a mother, a child can't be removed or change rank."
  click_at(tab, 5, 7)
  click_at(tab, 3, 7)
  expect troop(tab) == ["Goro elder, likes 41°", "Mochi youngster, likes 41°"]
}

test "a copy of the whole troop refuses what's over the limits, and leaves slope 8 as it was" {
  set_time_limit(120s)
  tab = open_game(frame_rate: 2)
  tab.click("The Whole Troop")
  make_slope(tab, "More", copy_of: "The Whole Troop")
  place_monkey(tab, (2, 3), "Elder", 41)
  expect readout(tab) == "A slope can have only 12 monkeys."
  tab.click("Crag")
  click_at(tab, 0, 2)
  expect readout(tab) == "There's something on that spot already."
  for units in ["31", "2.5"] {
    place_spring(tab, (2, 3), units, "50")
    expect readout(tab) == "A spring gives a whole number of units, from 1 to 30."
  }

  place_spring(tab, (2, 3), "30", "100")
  expect readout(tab) == "A spring is a whole number of degrees, from 1° to 99°."
  expect tab.is_disabled("Undo")
  for level in 2..6 { place_spring(tab, (level, 3), "30", "99") }
  expect readout(tab) == "A slope can have only 6 springs."
  expect tab.is_visible("116 units of water rise here, and 116 reach the river.")
  tab.click("The Whole Troop")
  expect tab.is_visible("26 units of water rise here, and 26 reach the river.")
  expect title(tab) == ["The Whole Troop", "0 carvings, par 12"] and troop(tab).size == 12
}

test "a spring's settings change it at once, follow Undo, and go back if they're refused" {
  tab = open_game()
  make_slope(tab, "Mine")
  place_spring(tab, (0, 4), "10", "46")
  tab.type("Units", "3")
  tab.click("Change")
  click_at(tab, 0, 4)
  expect tab.value("Units") == "10" and tab.value("Degrees") == "46"
  tab.type("Units", "1")
  tab.press("enter")
  expect tab.is_visible("1 unit of water rises here, and 1 reaches the river.")
  tab.type("Units", "31")
  tab.press("enter")
  expect tab.is_visible("A spring gives a whole number of units, from 1 to 30.")
  expect tab.value("Units") == "1"
  tab.click("Undo")
  expect tab.value("Units") == "10"
  expect tab.is_visible("10 units of water rise here, and 10 reach the river.")
}

test "a monkey's rank, liking and child can be changed, but not the rank of someone's child" {
  tab = open_game()
  tab.click("Three Generations")
  make_slope(tab, "Mine", copy_of: "Three Generations")
  tab.click("Change")
  click_at(tab, 5, 1)
  tab.click("Elder")
  expect tab.is_visible("While it has a mother, a child can't be removed or change rank.")
  expect tab.attribute("Youngster", "aria-pressed") == "true" and tab.is_disabled("Undo")
  click_at(tab, 4, 1)
  tab.type("Her child", "Kuri")
  click_at(tab, 2, 7)
  tab.click("Mother")
  tab.type("Likes", "48")
  click_at(tab, 1, 0)
  expect readout(tab) == "A crag has nothing to change, but it can be moved or removed."
  expect troop(tab)[..2] == ["Goro mother, likes 48°", "Hana mother, likes 38°"]
  expect moods(tab)[..2] == [
    "Shivering. Wants a bath, and Mochi close by.",
    "Shivering. Wants a bath, and Kuri close by.",
  ]
}

test "what's typed for one monkey goes to that one, when a finger taps the next" {
  tab = open_game(frame_rate: 2, has_touch: true)
  make_slope(tab, "Mine", copy_of: "First Soak")
  tab.tap("Change")
  for (level, column, likes) in [(2, 2, "30"), (3, 6, "35"), (5, 1, "42")] {
    stone = pixel_of(tab, place(level, column))
    tab.finger_down(slope_canvas(), stone.x, stone.y)
    tab.finger_up()
    tab.type("Likes", likes)
  }

  expect troop(tab) == ["Goro elder, likes 30°", "Ume elder, likes 35°", "Tetsu elder, likes 42°"]
}

test "a slope can be shaped with the keys alone" {
  tab = open_game()
  make_slope(tab, "Mine")
  for key in ["down", "enter", "2", "left", "enter", "5", "enter", "tab", "tab", "tab", "enter"] {
    if key is "down" { tab.press_in(slope_canvas(), key) } else { tab.press(key) }
  }

  expect troop(tab) == ["Goro youngster, likes 41°"]
  expect tab.is_visible("10 units of water rise here, and 10 reach the river.")
}

test "each number's field gives its limits" {
  tab = open_game()
  make_slope(tab, "Mine")
  expect tab.texts(css(".settings small")) == ["1 to 30", "1 to 99"]
  expect (tab.attribute("Degrees", "min"), tab.attribute("Degrees", "max"))
    == (some("1"), some("99"))
  place_monkey(tab, (3, 1), "Elder", 49)
  expect tab.texts(css(".settings small")) == ["25 to 48"]
  expect readout(tab) == "A monkey likes a whole number of degrees, from 25° to 48°."
}
