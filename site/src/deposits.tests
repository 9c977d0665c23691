import test_tabs { BrowserTab, wait }
import ./helpers { click_at, color_at, open_game, point_at, saved_layers, slope_canvas }
import ./rules/grid { Spot }
import ./scene/layout { place }

with test_tabs

const rust = "rgb(196 83 63)"
const coral = "rgb(238 141 90)"

test "a pool's wall shows its old temperature below its new one, even after a reload" {
  tab = open_game(frame_rate: 2)
  click_at(tab, 2, 4)
  wait(13s)
  click_at(tab, 2, 5)
  wait(13s)
  tab.reload()
  tab.set_frame_rate(10)
  wait(500ms)

  // It was at 46.8° alone, and at 44.2° once it had merged.
  expect color_at(tab, place(2, 4).moved(22, 28)) == coral
  expect color_at(tab, place(2, 4).moved(22, 43)) == rust
}

test "a drag that hasn't been let go leaves no minerals" {
  tab = open_game()
  point_at(tab, 2, 4)
  tab.pointer_down()
  wait(2s)
  expect tab.stored(:local, "minerals") is none
  tab.pointer_up()
  wait(2s)
  expect tab.stored(:local, "minerals") is not none
}

test "a long drag holds back one layer until it's let go, and the rest aren't made up" {
  tab = open_game(frame_rate: 1)
  click_at(tab, 2, 4)
  point_at(tab, 6, 0)
  tab.pointer_down()
  wait(5s)
  expect saved_layers(tab, Spot(2, 4)) == 0
  tab.pointer_up()
  wait(1400ms)
  expect saved_layers(tab, Spot(2, 4)) == 1
}

test "a wet pool gains a layer every second and a half, and a dry one gains none" {
  tab = open_game(frame_rate: 2)
  click_at(tab, 6, 0)
  click_at(tab, 2, 4)
  wait(4400ms)
  expect saved_layers(tab, Spot(2, 4)) == 2
  wait(200ms)
  expect saved_layers(tab, Spot(2, 4)) == 3
  expect saved_layers(tab, Spot(6, 0)) == 0
}

test "no minerals are laid down while the page is hidden, or made up for afterward" {
  tab = open_game()
  click_at(tab, 2, 4)
  wait(2s)
  tab.hide()
  wait(6s)
  expect saved_layers(tab, Spot(2, 4)) == 1
  tab.show()
  wait(1500ms)
  expect saved_layers(tab, Spot(2, 4)) == 2
}

test "only the slope that's showing gathers minerals" {
  tab = open_game(frame_rate: 2)
  click_at(tab, 2, 4)
  wait(2s)
  tab.click("Scald and Snowmelt")
  click_at(tab, 3, 2)
  wait(3500ms)
  expect saved_layers(tab, Spot(2, 4)) == 1 and saved_layers(tab, Spot(3, 2)) == 0
  expect saved_layers(tab, Spot(3, 2), slope_name: "Scald and Snowmelt") == 2
  expect saved_layers(tab, Spot(2, 4), slope_name: "Scald and Snowmelt") == 0
}

test "minerals gather no faster when several windows show the slope" {
  first = open_game(frame_rate: 2)
  click_at(first, 2, 4)
  for _ in 0..2 {
    wait(500ms)
    _ = open_game(frame_rate: 2)
  }

  wait(4s)
  expect saved_layers(first, Spot(2, 4)) == 3
}

type Activity = clicking | refused_clicks | canceled_drags | keys | undoing | changing_tools

fn carry_on(tab: BrowserTab, activity: Activity) {
  match activity {
    :clicking => click_at(tab, 6, 0)
    :refused_clicks => click_at(tab, 1, 0)
    :canceled_drags => {
      point_at(tab, 6, 0)
      tab.pointer_down()
      tab.press("escape")
      tab.pointer_up()
    }
    :keys => for key in ["down", "enter"] { tab.press_in(slope_canvas(), key) }
    :undoing => for key in ["ctrl+z", "ctrl+shift+z"] { tab.press(key) }
    :changing_tools => for key in ["2", "1"] { tab.press(key) }
  }
}

test "minerals keep their pace whatever else the player does on the slope" {
  set_time_limit(120s)
  activity = each(Activity.all)
  tab = open_game(frame_rate: 1)
  click_at(tab, 2, 4)
  var elapsed = 0ms
  for pause in [700ms, 700ms, 1400ms, 700ms, 1400ms] {
    wait(pause)
    elapsed += pause
    carry_on(tab, activity)
    expect saved_layers(tab, Spot(2, 4)) == elapsed.ms() / 1500
  }
}
