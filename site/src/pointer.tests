import test_tabs
import ./helpers {
  click_at, color_at, drag, dry_pool, open_game, pixel_of, point_at, readout, readout_at,
  slope_canvas,
}
import ./scene/colors { water_color }
import ./scene/layout { place }

with test_tabs

test "a pool fills from the stream, and cools when a neighbor merges with it" {
  tab = open_game()
  expect readout_at(tab, 1, 4) == "Stream: 8 units at 50.9°, too hot to wade."
  click_at(tab, 1, 4)
  expect readout(tab) == "Bath: 8 units at 47.9°, 2 of 2 seats taken."
  click_at(tab, 1, 3)
  expect readout(tab) == "Bath: 8 units at 45.2°, 3 of 4 seats taken."
  expect color_at(tab, place(1, 3).toward(place(1, 4), 0.5)) == water_color(452)
  expect readout_at(tab, 2, 3) == "Stream: 4 units at 44.2°."
}

test "a spillway turns the stream aside, and a fall beside it takes half" {
  tab = open_game()
  tab.click("Spillway")
  drag(tab, (0, 4), (1, 3))
  expect readout(tab) == "Stream: 8 units at 52°, too hot to wade."
  expect color_at(tab, place(3, 4)) == "clear" and color_at(tab, place(3, 3)) != "clear"
  tab.click("Fall")
  click_at(tab, 0, 4)
  expect readout_at(tab, 1, 4) == "Stream: 4 units at 45.7°."

  // This fall is clear of the spring's glow. It takes the water from 43.8° to 38.5°.
  click_at(tab, 3, 4)
  point_at(tab, 6, 0)
  between_the_foam = place(3, 4).moved(1.5, 40)
  expect color_at(tab, between_the_foam) == water_color(385)
}

test "a refused carving says why, and leaves nothing to undo" {
  tab = open_game()
  click_at(tab, 1, 8)
  expect readout(tab) == "Stream: 3 units at 2°. A pool would choke the spring."
  click_at(tab, -1, 0)
  expect tab.is_disabled("Undo")
}

test "a drag that's let go beyond the canvas carves up to the edge" {
  tab = open_game()
  drag(tab, (6, 1), (6, -3))
  expect readout_at(tab, 6, 0) == dry_pool
}

test "an interrupted touch carves nothing, and a second finger doesn't end it" {
  tab = open_game(has_touch: true)
  (first, second) = (pixel_of(tab, place(3, 4)), pixel_of(tab, place(6, 0)))
  tab.finger_down(slope_canvas(), first.x, first.y)
  tab.finger_down(slope_canvas(), second.x, second.y, finger: 2)
  tab.finger_up(finger: 2)
  expect readout(tab) == "Bath: 8 units at 45.9°, 2 of 2 seats taken."
  tab.cancel_touch()
  expect readout(tab) == "Stream: 8 units at 48.8°." and tab.is_disabled("Undo")
  tab.tap("Fill in")
  expect readout(tab) == "Click a carving to fill it in, or drag across several."
}

test "a right click carves nothing" {
  tab = open_game()
  click_at(tab, 6, 0)
  point_at(tab, 6, 2)
  tab.right_click(slope_canvas())
  expect tab.is_visible("1 carving, par 2")
}

type Interruption = pointer_lost | pointer_canceled | another_slope | another_tab

test "however a drag is interrupted, it carves nothing, and the next click carves its own spot" {
  tab = open_game()
  point_at(tab, 6, 1)
  tab.pointer_down()
  point_at(tab, 6, 3)
  match each(Interruption.all) {
    :pointer_lost => tab.fire_event(slope_canvas(), "lostpointercapture")
    :pointer_canceled => tab.fire_event(slope_canvas(), "pointercancel")
    :another_slope => for name in ["Thin Water", "First Soak"] { tab.press_in(name, "enter") }
    :another_tab => tab.store(:unsent, "progress", `{"current":"First Soak"}`)
  }

  expect tab.is_visible("0 carvings, par 2")
  tab.pointer_up()
  click_at(tab, 4, 4)
  expect tab.is_visible("1 carving, par 2")
}

test "a finger's drag carves when it's lifted" {
  tab = open_game(has_touch: true)
  (from, to) = (pixel_of(tab, place(6, 0)), pixel_of(tab, place(6, 2)))
  tab.finger_down(slope_canvas(), from.x, from.y)
  tab.finger_move(slope_canvas(), to.x, to.y)
  tab.finger_up()
  expect tab.is_visible("3 carvings, par 2") and tab.is_enabled("Undo")
}
