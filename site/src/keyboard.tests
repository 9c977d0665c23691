import test_tabs { BrowserTab, css }
import ./helpers { click_at, make_slope, open_game, point_at, readout, slope_canvas }

with test_tabs

test "the first slope can be solved with the keys alone" {
  tab = open_game()
  for key in ["down", "down", "enter", "right", "space"] { tab.press_in(slope_canvas(), key) }
  expect readout(tab) == "Bath: 8 units at 42.4°, 3 of 4 seats taken."
  expect tab.is_visible("Next slope")
  tab.press("ctrl+z")
  expect tab.is_visible("1 carving, par 2")
  tab.press("ctrl+shift+z")
  expect tab.is_visible("2 carvings, par 2")
}

test "the up arrow climbs the slope, and stops at the top" {
  tab = open_game()
  for _ in 0..6 { tab.press_in(slope_canvas(), "up") }
  expect readout(tab) == "Stream: 8 units at 52°, too hot to wade. A pool would choke the spring."
}

test "an arrow turns a spillway before it moves it" {
  tab = open_game()
  for key in ["2", "down", "left", "enter", "left", "down"] { tab.press_in(slope_canvas(), key) }
  expect readout(tab) == "Stream: 8 units at 48.8°."
}

test "Escape, another tool or Undo gives up a drag, and nothing else" {
  tab = open_game()
  click_at(tab, 6, 0)
  point_at(tab, 5, 3)
  tab.pointer_down()
  point_at(tab, 5, 4)
  expect tab.is_visible("3 carvings, par 2")
  tab.press(each("escape", "3", "ctrl+z"))
  tab.pointer_up()
  expect tab.is_visible("1 carving, par 2")
}

fn chosen_tool(tab: BrowserTab) -> List<Text> { tab.texts(css(".tool[aria-pressed=true]")) }

test "the numbers choose among the tools that are showing, and Carve and Shape each keep theirs" {
  tab = open_game()
  make_slope(tab, "Mine", copy_of: "First Soak")
  tab.click("Carve")
  tab.press("3")
  expect chosen_tool(tab) == ["Fall"]
  tab.click("Shape")
  tab.press("6")
  expect chosen_tool(tab) == ["Remove"]
  tab.press("7")
  expect chosen_tool(tab) == ["Remove"] and tab.is_disabled("Undo")
  tab.click("Carve")
  tab.press("6")
  expect chosen_tool(tab) == ["Fall"]
  tab.click("Shape")
  expect chosen_tool(tab) == ["Remove"]
}
