import json
import test_tabs { BrowserTab, wait }
import ./helpers { click_at, color_at, delete_slope, make_slope, open_game, point_at, slope_canvas }
import ./rules/grid { Spot }
import ./rules/minerals { Band, Deposits, bands_at }
import ./scene/layout { place }

with test_tabs

const rust = "rgb(196 83 63)"
const coral = "rgb(238 141 90)"

fn saved_layers(tab: BrowserTab, spot: Spot, slope_name: Str = "First Soak") -> Int {
  text = tab.stored(:local, "minerals") else return 0
  on_slope = json.decode<Deposits>(text).by_slope.get(slope_name) else return 0
  bands_at(on_slope, spot).sum(band => band.thickness)
}

test "a pool's wall shows its old temperature below its new one, even after a reload" {
  tab = open_game(frame_rate: 2)
  click_at(tab, 2, 4)
  wait(13s)
  click_at(tab, 2, 5)
  wait(13s)
  tab.reload()
  tab.set_frame_rate(10)
  wait(500ms)

  // It was at 46.8° alone, and at 44.2° once it had merged.
  expect color_at(tab, place(2, 4).moved(22, 28)) == coral
  expect color_at(tab, place(2, 4).moved(22, 43)) == rust
}

test "a drag that hasn't been let go leaves no minerals" {
  tab = open_game()
  point_at(tab, 2, 4)
  tab.pointer_down()
  wait(2s)
  expect tab.stored(:local, "minerals") is none
  tab.pointer_up()
  wait(2s)
  expect tab.stored(:local, "minerals") is not none
}

test "a long drag holds back one layer until it's let go, and the rest aren't made up" {
  tab = open_game(frame_rate: 1)
  click_at(tab, 2, 4)
  point_at(tab, 6, 0)
  tab.pointer_down()
  wait(5s)
  expect saved_layers(tab, Spot(2, 4)) == 0
  tab.pointer_up()
  wait(1400ms)
  expect saved_layers(tab, Spot(2, 4)) == 1
}

test "a wet pool gains a layer every second and a half, and a dry one gains none" {
  tab = open_game(frame_rate: 2)
  click_at(tab, 6, 0)
  click_at(tab, 2, 4)
  wait(4400ms)
  expect saved_layers(tab, Spot(2, 4)) == 2
  wait(200ms)
  expect saved_layers(tab, Spot(2, 4)) == 3
  expect saved_layers(tab, Spot(6, 0)) == 0
}

test "no minerals are laid down while the page is hidden, or made up for afterward" {
  tab = open_game()
  click_at(tab, 2, 4)
  wait(2s)
  tab.hide()
  wait(6s)
  expect saved_layers(tab, Spot(2, 4)) == 1
  tab.show()
  wait(1500ms)
  expect saved_layers(tab, Spot(2, 4)) == 2
}

test "only the slope that's showing gathers minerals" {
  tab = open_game(frame_rate: 2)
  click_at(tab, 2, 4)
  wait(2s)
  tab.click("Scald and Snowmelt")
  click_at(tab, 3, 2)
  wait(3500ms)
  expect saved_layers(tab, Spot(2, 4)) == 1 and saved_layers(tab, Spot(3, 2)) == 0
  expect saved_layers(tab, Spot(3, 2), slope_name: "Scald and Snowmelt") == 2
  expect saved_layers(tab, Spot(2, 4), slope_name: "Scald and Snowmelt") == 0
}

test "minerals gather no faster when several windows show the slope" {
  first = open_game(frame_rate: 2)
  click_at(first, 2, 4)
  for _ in 0..2 {
    wait(500ms)
    _ = open_game(frame_rate: 2)
  }

  wait(4s)
  expect saved_layers(first, Spot(2, 4)) == 3
}

test "a tab that missed another's layers adds to them, and doesn't wear them away" {
  tab = open_game(frame_rate: 2)
  click_at(tab, 2, 4)
  wait(2s)
  var newer = Deposits {}
  bands: List<Band> = [Band { mineral: :jade, thickness: 6 }]
  newer.by_slope["First Soak"] = [
    Crust { spot: Spot(2, 4), bands },
    Crust { spot: Spot(6, 0), bands },
  ]
  tab.store(:local, "minerals", json.encode(newer), is_heard: false)
  wait(3s)
  expect saved_layers(tab, Spot(6, 0)) == 6 and saved_layers(tab, Spot(2, 4)) == 7
}

type Activity = clicking | refused_clicks | canceled_drags | keys | undoing | changing_tools

fn carry_on(tab: BrowserTab, activity: Activity) {
  match activity {
    :clicking => click_at(tab, 6, 0)
    :refused_clicks => click_at(tab, 1, 0)
    :canceled_drags => {
      point_at(tab, 6, 0)
      tab.pointer_down()
      tab.press("escape")
      tab.pointer_up()
    }
    :keys => for key in ["down", "enter"] { tab.press_in(slope_canvas(), key) }
    :undoing => for key in ["ctrl+z", "ctrl+shift+z"] { tab.press(key) }
    :changing_tools => for key in ["2", "1"] { tab.press(key) }
  }
}

test "minerals keep their pace whatever else the player does on the slope" {
  set_time_limit(120s)
  activity = each(Activity.all)
  tab = open_game(frame_rate: 1)
  click_at(tab, 2, 4)
  var elapsed = 0ms
  for pause in [700ms, 700ms, 1400ms, 700ms, 1400ms] {
    wait(pause)
    elapsed += pause
    carry_on(tab, activity)
    expect saved_layers(tab, Spot(2, 4)) == elapsed.ms() / 1500
  }
}

test "an unreadable crust or entry in the minerals' save costs only itself" {
  tab = open_game()
  good = `{"spot":{"level":6,"column":0},"bands":[{"mineral":"jade","thickness":6}]}`
  bad = each(good.replace("jade", "gold"), good.replace(`"column":0`, `"column":9`), "7")
  damaged = `{"by_slope":{"Little Falls":7,"First Soak":[BAD,GOOD],"Thin Water":[GOOD]}}`
    .replace("BAD", bad)
    .replace("GOOD", good)
  tab.store(:local, "minerals", damaged)
  tab.reload()
  tab.set_frame_rate(2)
  click_at(tab, 2, 4)
  wait(2s)
  expect saved_layers(tab, Spot(2, 4)) == 1 and saved_layers(tab, Spot(6, 0)) == 6
  expect saved_layers(tab, Spot(6, 0), slope_name: "Thin Water") == 6
  expect tab.stored(:local, "minerals.unread") == damaged
}

const warning = "Your changes couldn't be saved on this device."

fn saved_bands(tab: BrowserTab, spot: Spot) -> List<(Str, Int)> {
  found = json.decode<Deposits>(tab.stored(:local, "minerals") else "")
  bands_at(found.crusts_on("First Soak"), spot)
    .map(band => (band.mineral.label, Int(band.thickness)))
}

test "bands that finished growing while storage was full are saved once there's room" {
  set_time_limit(120s)
  tab = open_game(frame_rate: 1)
  click_at(tab, 2, 4)
  wait(14s)
  click_at(tab, 2, 5)
  tab.set_storage_full(true)
  wait(16s)
  expect tab.is_visible(warning) and saved_bands(tab, Spot(2, 4)) == [("Rust", 8)]
  tab.set_storage_full(false)
  wait(10s)
  expect saved_bands(tab, Spot(2, 4)) == [("Rust", 8), ("Coral", 8)]
  expect saved_bands(tab, Spot(2, 5)) == [("Coral", 8)] and not tab.is_visible(warning)
}

// Gives "Mine" some minerals, and then with storage full, deletes it and lays three layers at
// (2,4).
fn fail_to_save_minerals(tab: BrowserTab) -> Deposits {
  make_slope(tab, "Mine", copy_of: "First Soak")
  tab.click("Carve")
  click_at(tab, 2, 4)
  wait(2s)
  last_saved = json.decode<Deposits>(tab.stored(:local, "minerals") else "")
  tab.set_storage_full(true)
  delete_slope(tab)
  click_at(tab, 2, 4)
  wait(5s)

  // No more layers will come along to save those.
  tab.click("Start over")
  last_saved
}

test "every unsaved change to the minerals is saved, and costs another tab none of its own" {
  set_time_limit(240s)
  tab = open_game(frame_rate: 1)
  var theirs = fail_to_save_minerals(tab)
  tab.set_storage_full(false)

  // Another tab may have saved some layers in the same pool, and in others.
  layers = each(0, 1, 5)
  if layers > 0 {
    bands: List<Band> = [Band { mineral: :rust, thickness: layers }]
    for id in ["First Soak", "Thin Water"] {
      theirs.by_slope[id] = [Spot(2, 4), Spot(6, 0)].map(spot => Crust { spot, bands })
    }

    tab.store(:local, "minerals", json.encode(theirs))
  }

  wait(10s)
  expect saved_layers(tab, Spot(2, 4)) == max(layers, 3) and not tab.is_visible(warning)
  expect saved_layers(tab, Spot(6, 0)) == layers
  expect saved_layers(tab, Spot(2, 4), slope_name: "Thin Water") == layers
  expect not (tab.stored(:local, "minerals") else "").contains("own-")
}
