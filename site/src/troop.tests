import test_tabs { BrowserTab, css, wait }
import ./helpers { click_at, drag, moods, open_game, pixel_of, store_own_slopes }
import ./rules/mountain { slopes }
import ./scene/layout { place }

with test_tabs

test "the list follows each monkey from shivering to bliss" {
  tab = open_game()
  expect tab.texts(css(".who"))
    == ["Goro elder, likes 42°", "Ume elder, likes 41°", "Tetsu elder, likes 42°"]
  expect moods(tab)[0] == "Shivering. Wants a bath, and no youngsters."
  click_at(tab, 5, 4)
  expect moods(tab)
    == ["Blissful at 44°.", "Waiting on the rim. 44° is too hot.", "Every bath in reach is full."]
  expect tab.is_visible("1 of 3 content")
  expect tab.attribute(css("li:nth-child(2) .thermometer circle"), "cx") == "30"
  click_at(tab, 2, 8)
  expect moods(tab)[2] == "Waiting on the rim. 1.6° is too cold."
  click_at(tab, 6, 4)
  expect moods(tab) == ["Blissful at 40.5°.", "Blissful at 40.5°.", "Blissful at 44°."]
  expect tab.is_visible("3 of 3 content")
}

test "three generations each get the warmth and the company that they want" {
  tab = open_game()
  tab.click("Three Generations")
  tab.click("Spillway")
  drag(tab, (0, 5), (2, 3))
  tab.click("Pool")
  drag(tab, (6, 2), (6, 4))
  expect moods(tab) == [
    "Waiting on the rim. 37.2° is too cold.",
    "Blissful at 37.2°.",
    "Waiting on the rim. 37.2° is too hot.",
    "Waiting on the rim. 37.2° is too hot.",
  ]
  tab.click("Undo")
  drag(tab, (5, 2), (5, 3))
  expect moods(tab)[0] == "Warm at 40°, but wants no youngsters."
  click_at(tab, 6, 2)
  expect tab.is_visible("4 of 4 content") and tab.is_visible("Three Generations, solved in par")
}

test "all the water reaches the river, even from a bath that can't share it evenly" {
  tab = open_game()
  drag(tab, (4, 0), (4, 8))
  expect tab.is_visible("11 units of water rise here, and 11 reach the river.")
}

test "pointing at a row tags that monkey on the slope" {
  tab = open_game()
  tab.hover(css("b", text: "Ume"))
  wait(200ms)
  tags = [place(2, 2), place(3, 6)].map(home => pixel_of(tab, home.moved(0, 17)))
  expect tags.map(tag => tab.color_at(css("#air"), tag.x, tag.y).a > 200) == [false, true]
}

test "a monkey that's cut off says why, and crosses once there's a pool to walk round" {
  tab = open_game()
  tab.click("The Far Bank")
  click_at(tab, 1, 7)
  expect moods(tab)[0] == "Cut off by crags or scalding streams."
  click_at(tab, 4, 3)
  expect moods(tab)[0] == "Blissful at 42.4°."
}

fn expect_whole_list_in_view(tab: BrowserTab, monkeys: Int) {
  panel = tab.bounding_box(css(".troop"))
  lines = tab.bounding_boxes(css(".who, .mood"))
  expect lines.size == 2 * monkeys and not tab.overflows_horizontally(css(".troop, .troop li"))
  for line in lines {
    expect line.height >= 14.0
    expect panel.y <= line.y and line.y + line.height <= min(panel.y + panel.height, 800.0)
  }
}

test "all twelve of the whole troop can be read at 1280×800 without scrolling" {
  tab = open_game()
  tab.resize(1280, 800)
  tab.click("The Whole Troop")
  names = tab.texts(css(".who b"))
  expect names.first() == "Goro" and names.last() == "Chibi"
  expect_whole_list_in_view(tab, 12)
}

test "every slope's troop is in view at 1280×800, however its monkeys feel" {
  set_time_limit(120s)
  tab = open_game()
  tab.resize(1280, 800)
  tab.set_frame_rate(1)
  for slope in slopes {
    tab.click(slope.name)
    expect_whole_list_in_view(tab, slope.troop.size)
    for (from, to) in [((1, 7), (1, 7)), ((6, 0), (6, 8)), ((3, 0), (3, 8)), ((2, 0), (2, 8))] {
      drag(tab, from, to)
      expect_whole_list_in_view(tab, slope.troop.size)
    }
  }
}

test "with fifty slopes listed, twelve monkeys are in view at 1280×800, whatever the name" {
  set_time_limit(120s)

  // Buttons are taller for a finger.
  tab = open_game(frame_rate: 1, has_touch: each(false, true), width: 1280)
  store_own_slopes(tab, 50, "W".repeat(30))
  drag(tab, (2, 0), (2, 8))
  drag(tab, (3, 0), (3, 8))
  expect_whole_list_in_view(tab, 12)
  tab.click("The Whole Troop")
  expect_whole_list_in_view(tab, 12)
}
