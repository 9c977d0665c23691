import test_tabs { css }
import ./helpers { crag, make_slope, open_game, readout_at }

with test_tabs

test "Mirror works by touch or keys" {
  set_time_limit(120s)
  tab = open_game(frame_rate: 1, has_touch: true, width: 390)
  make_slope(tab, "Mine", copy_of: "First Soak")
  tab.tap("Mirror")
  expect readout_at(tab, 1, 8) == crag
  tab.focus("Remove")
  tab.press("tab")
  for (key, column) in [("enter", 0), ("space", 8)] {
    tab.press(key)
    expect readout_at(tab, 1, column) == crag
  }
}

// Buttons are larger on a touch screen.
test "Mirror fits in the one row of tools, on a phone or a tablet" {
  set_time_limit(120s)
  tab = open_game(frame_rate: 1, has_touch: true, width: 390)
  make_slope(tab, "Mine", copy_of: "First Soak")
  for width in [390, 360, 900, 1180, 1220] {
    tab.resize(width, 800)
    (first, last) = (tab.bounding_box("Spring"), tab.bounding_box("Redo"))
    mirror = tab.bounding_box("Mirror")
    expect (mirror.y, mirror.height) == (first.y, first.height) and last.y < first.y + first.height
    expect first.x >= tab.bounding_box(css(".stage")).x and last.x + last.width <= F64(width)
  }
}
