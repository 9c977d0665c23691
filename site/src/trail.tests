import test_tabs { css, wait }
import ./helpers { click_at, drag, moods, open_game, point_at, title }

with test_tabs

test "a slope is solved only once the drag ends, and its best score is kept" {
  tab = open_game()
  point_at(tab, 2, 3)
  tab.pointer_down()
  point_at(tab, 2, 5)
  expect tab.is_visible("3 of 3 content") and not tab.is_visible("Next slope")
  tab.pointer_up()
  expect tab.is_visible("Everyone is warm. Can you do it in 2 carvings?")
  expect tab.is_visible("First Soak, solved") and tab.is_visible("3 carvings, par 2")
  tab.click("Start over")
  drag(tab, (5, 3), (5, 4))
  expect tab.is_visible("Everyone is warm. And you did it in par.")
  click_at(tab, 6, 0)
  expect tab.is_visible("First Soak, solved in par")
  tab.click("Next slope")
  expect tab.is_visible("0 carvings, par 6") and tab.is_disabled("Undo")
}

test "three generations each get the warmth and the company that they want" {
  tab = open_game()
  tab.click("Three Generations")
  tab.click("Spillway")
  drag(tab, (0, 5), (2, 3))
  tab.click("Pool")
  drag(tab, (6, 2), (6, 4))
  expect moods(tab) == [
    "Waiting on the rim. 37.2° is too cold.",
    "Blissful at 37.2°.",
    "Waiting on the rim. 37.2° is too hot.",
    "Waiting on the rim. 37.2° is too hot.",
  ]
  tab.click("Undo")
  drag(tab, (5, 2), (5, 3))
  expect moods(tab)[0] == "Warm at 40°, but wants no youngsters."
  click_at(tab, 6, 2)
  expect tab.is_visible("4 of 4 content") and tab.is_visible("Three Generations, solved in par")
}

test "each slope keeps its own carvings through a reload" {
  tab = open_game()
  click_at(tab, 6, 0)
  tab.click("The Whole Troop")
  drag(tab, (2, 2), (2, 4))
  tab.reload()
  expect tab.is_visible("3 carvings, par 12") and moods(tab).size == 12
  tab.click("First Soak")
  expect tab.is_visible("1 carving, par 2")
}

test "Undo can't erase what another tab has carved" {
  (first, second) = (open_game(), open_game())
  click_at(first, 6, 0)
  click_at(second, 6, 2)
  wait(200ms)
  expect first.is_visible("2 carvings, par 2") and first.is_disabled("Undo")
  second.click("The Whole Troop")
  wait(200ms)
  expect moods(first).size == 12
}

test "a save that names no slope, or carves a crag, is put right" {
  tab = open_game()
  crag = `{"spot":{"level":1,"column":0},"cut":"pool"}`
  snow = `{"spot":{"level":1,"column":1},"cut":"pool"}`
  tab.store(
    :unsent,
    "progress",
    `{"current":"?","works":{"First Soak":{"carvings":[` + "{crag},{snow}" + "]}}}",
  )
  tab.reload()
  expect tab.texts(css(".title > *")) == ["First Soak", "1 carving, par 2"]
}

test "a pool that a save lists twice is one carving, and doesn't cost the par" {
  tab = open_game()
  pool = `{"spot":{"level":5,"column":4},"cut":"pool"}`
  tab.store(:unsent, "progress", `{"works":{"First Soak":{"carvings":[` + "{pool},{pool}" + "]}}}")
  tab.reload()
  expect tab.texts(css(".title > *")) == ["First Soak", "1 carving, par 2"]
  click_at(tab, 5, 3)
  expect tab.is_visible("First Soak, solved in par")
}

test "solving the last unsolved slope finishes the mountain" {
  tab = open_game()
  others = slopes[1..].map(slope => "\"{slope.name}\":\{\"best\":20}").join(",")
  tab.store(:unsent, "progress", "\{\"works\":\{{others}}}")
  drag(tab, (5, 3), (5, 4))
  expect tab.is_visible("That's the whole mountain!") and not tab.is_visible("Next slope")
}

test "the next slope is the one after, even if earlier ones were skipped" {
  tab = open_game()
  tab.click("The Far Bank")
  for (level, column) in [(1, 7), (2, 7), (3, 6), (3, 7), (4, 3)] { click_at(tab, level, column) }
  tab.click("Next slope")
  expect tab.texts(css(".title > h2")) == ["A Fair Share"]
}

test "after the last slope, the next one is the first that's unsolved" {
  set_time_limit(120s)
  tab = open_game(frame_rate: 2)
  for column in [4, 5] { click_at(tab, 4, column) }
  tab.click("The Whole Troop")
  tab.click("Spillway")
  for column in [3, 5] { drag(tab, (1, 4), (2, column)) }
  tab.click("Pool")
  pools = [(2, 2), (2, 3), (3, 2), (3, 3), (3, 4), (4, 3), (5, 2), (5, 3), (5, 7), (6, 2)]
  for (level, column) in pools { click_at(tab, level, column) }
  expect title(tab)[1] == "12 carvings, par 12" and tab.is_visible("12 of 12 content")
  tab.click("Next slope")
  expect title(tab)[0] == "Scald and Snowmelt"
}
