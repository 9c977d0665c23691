import test_tabs { BrowserTab, css, open_blank_tab, wait }
import ./helpers { drag, make_slope, readout_at, title }
import ./scene/layout { Point }

with test_tabs

table Device | width: Int {
  desktop    | 1280
  phone      | 390
}

fn open_on(device: Device) -> BrowserTab {
  tab = open_blank_tab()
  if device == :phone { tab.add_touch_screen() }
  tab.visit("/")
  tab.set_frame_rate(2)
  tab.resize(device.width, 800)
  tab
}

fn middle_of(tab: BrowserTab, target: Str) -> Point {
  box = tab.bounding_box(target)
  Point(box.x + box.width / 2.0, box.y + box.height / 2.0)
}

// Clicks or taps a point of the window, which is somewhere in `target`.
fn press(tab: BrowserTab, device: Device, point: Point, target: Str = css("main")) {
  box = tab.bounding_box(target)
  if device == :phone {
    tab.finger_down(target, point.x - box.x, point.y - box.y)
    tab.finger_up()
  } else {
    tab.point_at(target, point.x - box.x, point.y - box.y)
    tab.pointer_down()
    tab.pointer_up()
  }
}

fn press_twice(tab: BrowserTab, device: Device, target: Str) {
  point = middle_of(tab, target)
  press(tab, device, point, target: target)
  wait(200ms)
  press(tab, device, point)
}

test "a double click on Delete leaves slope 1 alone, and a click a second later carves" {
  set_time_limit(120s)
  device = each(Device.all)
  tab = open_on(device)
  drag(tab, (4, 4), (4, 5))
  make_slope(tab, "Mine")
  tab.click("Delete this slope")
  point = middle_of(tab, "Delete")
  press_twice(tab, device, "Delete")
  expect title(tab) == ["First Soak", "2 carvings, par 2"] and tab.is_visible("3 of 3 content")
  if each(false, true) {
    tab.reload()
    expect title(tab)[1] == "2 carvings, par 2" and tab.is_visible("3 of 3 content")
  } else {
    wait(800ms)
    press(tab, device, point)
    expect title(tab)[1] == "3 carvings, par 2"
    if device == :desktop { expect readout_at(tab, 3, 4).starts_with("Bath") }
  }
}

fn springs_saved(tab: BrowserTab) -> Int {
  (tab.stored(:unsent, "progress") else "").split_text(`"units"`).list().size - 1
}

test "a double click on Done, Cancel or Make it places no spring" {
  set_time_limit(120s)
  tab = open_on(:desktop)
  make_slope(tab, "Mine", copy_of: "First Soak")
  tab.click("Carve")
  drag(tab, (4, 4), (4, 5))
  tab.click("Start over")
  tab.click("Shape")
  for (opener, closer) in [("Share", "Done"), ("Rename this slope", "Cancel")] {
    tab.click(opener)
    press_twice(tab, :desktop, closer)
    expect title(tab)[1] == "0 carvings, par 2" and springs_saved(tab) == 2
  }

  tab.click("Make a slope")
  tab.type("Name", "Bare")
  press_twice(tab, :desktop, "Make it")
  expect title(tab)[0] == "Bare" and springs_saved(tab) == 2 and tab.is_disabled("Undo")
}
