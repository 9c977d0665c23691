import test_tabs { css, open_tab, wait }
import ./helpers { color_at, open_game }
import ./scene/colors { water_color }
import ./scene/layout { place }

with test_tabs

test "the backdrop is painted again when the window changes size" {
  tab = open_tab("/")
  tab.resize(1100, 700)
  wait(100ms)
  sky = tab.color_at(css("canvas[aria-hidden]"), 5, 5)
  expect sky.a == 255 and sky.b > sky.r
}

test "each spring is drawn in the color of its temperature" {
  tab = open_game()
  expect color_at(tab, place(0, 4).moved(-26, 1)) == water_color(520)
  expect color_at(tab, place(1, 8).moved(-26, 1)) == water_color(20)
  expect color_at(tab, place(3, 3)) == "clear"
}
