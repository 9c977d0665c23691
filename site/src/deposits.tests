import test_tabs { wait }
import ./helpers { click_at, color_at, open_game, point_at }
import ./scene/layout { place }

with test_tabs

const rust = "rgb(196 83 63)"
const coral = "rgb(238 141 90)"

test "a pool's wall shows its old temperature below its new one, even after a reload" {
  tab = open_game()
  tab.set_frame_rate(2)
  click_at(tab, 2, 4)
  wait(13s)
  click_at(tab, 2, 5)
  wait(13s)
  tab.reload()
  tab.set_frame_rate(10)
  wait(500ms)

  // It was at 46.8° alone, and at 44.2° once it had merged.
  expect color_at(tab, place(2, 4).moved(22, 28)) == coral
  expect color_at(tab, place(2, 4).moved(22, 43)) == rust
}

test "a drag that hasn't been let go leaves no minerals" {
  tab = open_game()
  point_at(tab, 2, 4)
  tab.pointer_down()
  wait(2s)
  expect tab.stored(:local, "minerals") is none
  tab.pointer_up()
  wait(2s)
  expect tab.stored(:local, "minerals") is not none
}
