import json
import test_tabs { BrowserTab, css, role, wait }
import ./helpers {
  click_at, drag, make_slope, open_game, pixel_of, readout_at, saved, slope_canvas, title,
}
import ./rules/mountain { slopes }
import ./rules/own { OwnSlope }
import ./rules/progress { Progress }
import ./rules/shape { Shape }
import ./scene/layout { Point, place }

with test_tabs

table Device | width: Int | has_touch: Bool {
  desktop    | 1280       | false
  phone      | 390        | true
}

fn middle_of(tab: BrowserTab, target: Str) -> Point {
  box = tab.bounding_box(target)
  Point(box.x + box.width / 2.0, box.y + box.height / 2.0)
}

// Clicks or taps a point of the window, which is somewhere in `target`.
fn press(tab: BrowserTab, device: Device, point: Point, target: Str = css("main")) {
  box = tab.bounding_box(target)
  if device.has_touch {
    tab.finger_down(target, point.x - box.x, point.y - box.y)
    tab.finger_up()
  } else {
    tab.point_at(target, point.x - box.x, point.y - box.y)
    tab.pointer_down()
    tab.pointer_up()
  }
}

fn press_twice(tab: BrowserTab, device: Device, target: Str) {
  point = middle_of(tab, target)
  press(tab, device, point, target: target)
  wait(200ms)
  press(tab, device, point)
}

test "a double click on Delete leaves slope 1 alone, and a click a second later carves" {
  set_time_limit(120s)
  device = each(Device.all)
  tab = open_game(frame_rate: 2, has_touch: device.has_touch, width: device.width)
  drag(tab, (4, 4), (4, 5))
  make_slope(tab, "Mine")
  tab.click("Delete this slope")
  point = middle_of(tab, "Delete")
  press_twice(tab, device, "Delete")
  expect title(tab) == ["First Soak", "2 carvings, par 2"] and tab.is_visible("3 of 3 content")
  if each(false, true) {
    tab.reload()
    expect title(tab)[1] == "2 carvings, par 2" and tab.is_visible("3 of 3 content")
  } else {
    wait(800ms)
    press(tab, device, point)
    expect title(tab)[1] == "3 carvings, par 2"
    if device == :desktop { expect readout_at(tab, 3, 4).starts_with("Bath") }
  }
}

test "a double click on Done, Cancel or Make it places no spring" {
  set_time_limit(120s)
  tab = open_game(frame_rate: 2, width: Device.desktop.width)
  make_slope(tab, "Mine", copy_of: "First Soak")
  tab.click("Carve")
  drag(tab, (4, 4), (4, 5))
  tab.click("Start over")
  tab.click("Shape")
  for (opener, closer) in [("Share", "Done"), ("Rename this slope", "Cancel")] {
    tab.click(opener)
    press_twice(tab, :desktop, closer)
    expect title(tab)[1] == "0 carvings, par 2"
    expect saved(tab).own.values().map(own => own.shape.springs.size) == [2]
  }

  tab.click("Make a slope")
  tab.type("Name", "Bare")
  press_twice(tab, :desktop, "Make it")
  expect title(tab)[0] == "Bare" and tab.is_disabled("Undo")
  expect saved(tab).own.values().map(own => own.shape.springs.size) == [2, 0]
}

// In a window of this size, the button that closes it is over a spot that can be carved.
table Cover | closer: Str       | width: Int | height: Int {
  making    | "Cancel"          | 1280       | 800
  renaming  | "Rename"          | 390        | 800
  sharing   | "Done"            | 1280       | 800
  deleting  | "Cancel"          | 390        | 800
  menu      | "Old Made, par 3" | 390        | 800
  toast     | "Dismiss"         | 390        | 560
  warning   | "Dismiss"         | 390        | 560
}

fn cover_slope(tab: BrowserTab, cover: Cover) {
  tab.resize(cover.width, cover.height)
  match cover {
    :making => tab.click("Make a slope")
    :renaming => tab.click("Rename this slope")
    :sharing => tab.click("Share")
    :deleting => tab.click("Delete this slope")
    :menu => tab.click("Your slopes")
    :toast => tab.visit("/#mangled")
    :warning => {
      tab.set_storage_full(true)
      click_at(tab, 6, 0)
    }
  }
}

// The last of its six slopes is showing, and is solved. A fall can be carved even at a stone.
fn open_with_slopes(device: Device) -> BrowserTab {
  tab = open_game(frame_rate: 2, has_touch: device.has_touch, width: device.width)
  var progress = Progress {}
  for at, name in ["A", "B", "C", "D", "E", "Old"] {
    expect progress.add("own-{at}", OwnSlope.made(name, Shape.of_slope(slopes[0]))) == :done
  }

  tab.store(:unsent, "progress", json.encode(progress))
  drag(tab, (2, 3), (2, 5))
  tab.click("Fall")
  tab
}

// The first press closes something, and the next two stray a little, as a finger's do. A second
// after the first, a press there carves as usual.
fn expect_just_a_fresh_press_carves(tab: BrowserTab, device: Device, point: Point, target: Str) {
  before = title(tab)
  press(tab, device, point, target: target)
  expect title(tab) == before
  for stray in [4.0, -9.0] {
    wait(200ms)
    press(tab, device, point.moved(stray, stray))
    expect title(tab) == before
  }

  wait(600ms)
  press(tab, device, point)
  expect title(tab) != before
  tab.press("ctrl+z")
}

test "whatever lies over the slope, a double click that closes it changes nothing there" {
  set_time_limit(240s)
  device = each(Device.all)
  tab = open_with_slopes(device)
  for cover in Cover.all {
    cover_slope(tab, cover)
    expect_just_a_fresh_press_carves(tab, device, middle_of(tab, cover.closer), cover.closer)
  }
}

test "nor does a double click that closes a dialog or a menu from beside it" {
  set_time_limit(240s)
  device = each(Device.all)
  tab = open_with_slopes(device)
  for (cover, target) in [(Cover.renaming, role(:dialog)), (Cover.menu, css("main"))] {
    cover_slope(tab, cover)
    box = tab.bounding_box(slope_canvas())
    point = pixel_of(tab, place(6, 8)).moved(box.x, box.y)
    expect_just_a_fresh_press_carves(tab, device, point, target)
  }
}

test "both clicks of a double click on the slope count, and each is a step to undo" {
  tab = open_game()
  click_at(tab, 4, 4)
  wait(200ms)
  click_at(tab, 4, 4)
  expect title(tab)[1] == "0 carvings, par 2"
  tab.click("Undo")
  expect readout_at(tab, 4, 4) == "Bath: 8 units at 44.9°, 2 of 2 seats taken."
  tab.click("Undo")
  expect title(tab)[1] == "0 carvings, par 2" and tab.is_disabled("Undo")
}
