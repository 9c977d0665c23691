import test_tabs { css }
import ./helpers { click_at, drag, open_game, point_at, title }

with test_tabs

test "a slope is solved only once the drag ends, and its best score is kept" {
  tab = open_game()
  point_at(tab, 2, 3)
  tab.pointer_down()
  point_at(tab, 2, 5)
  expect tab.is_visible("3 of 3 content") and not tab.is_visible("Next slope")
  tab.pointer_up()
  expect tab.is_visible("Everyone is warm. Can you do it in 2 carvings?")
  expect tab.is_visible("First Soak, solved") and tab.is_visible("3 carvings, par 2")
  tab.click("Start over")
  drag(tab, (5, 3), (5, 4))
  expect tab.is_visible("Everyone is warm. And you did it in par.")
  click_at(tab, 6, 0)
  expect tab.is_visible("First Soak, solved in par")
  tab.click("Next slope")
  expect tab.is_visible("0 carvings, par 6") and tab.is_disabled("Undo")
}

test "solving the last unsolved slope finishes the mountain" {
  tab = open_game()
  others = slopes[1..].map(slope => "\"{slope.name}\":\{\"best\":20}").join(",")
  tab.store(:unsent, "progress", "\{\"works\":\{{others}}}")
  drag(tab, (5, 3), (5, 4))
  expect tab.is_visible("That's the whole mountain!") and not tab.is_visible("Next slope")
}

test "the next slope is the one after, even if earlier ones were skipped" {
  tab = open_game()
  tab.click("The Far Bank")
  for (level, column) in [(1, 7), (2, 7), (3, 6), (3, 7), (4, 3)] { click_at(tab, level, column) }
  tab.click("Next slope")
  expect tab.texts(css(".title > h2")) == ["A Fair Share"]
}

test "after the last slope, the next one is the first that's unsolved" {
  set_time_limit(120s)
  tab = open_game(frame_rate: 2)
  for column in [4, 5] { click_at(tab, 4, column) }
  tab.click("The Whole Troop")
  tab.click("Spillway")
  for column in [3, 5] { drag(tab, (1, 4), (2, column)) }
  tab.click("Pool")
  pools = [(2, 2), (2, 3), (3, 2), (3, 3), (3, 4), (4, 3), (5, 2), (5, 3), (5, 7), (6, 2)]
  for (level, column) in pools { click_at(tab, level, column) }
  expect title(tab)[1] == "12 carvings, par 12" and tab.is_visible("12 of 12 content")
  tab.click("Next slope")
  expect title(tab)[0] == "Scald and Snowmelt"
}
