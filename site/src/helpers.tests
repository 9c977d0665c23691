import test_tabs { BrowserTab, css, open_tab, wait }
import ./scene/layout { Camera, Point }

// A low frame rate makes the long waits quick.
pub fn open_game() -> BrowserTab {
  tab = open_tab("/")
  tab.set_frame_rate(10)
  tab
}

pub fn slope_canvas() -> Text { css("#slope") }

pub fn pixel_of(tab: BrowserTab, point: Point) -> Point {
  box = tab.bounding_box(slope_canvas())
  Camera { width: box.width, height: box.height }.to_pixel(point)
}

// The color in the next frame, or "clear" where the backdrop shows through.
pub fn color_at(tab: BrowserTab, point: Point) -> Text {
  wait(110ms)
  pixel = pixel_of(tab, point)
  color = tab.color_at(slope_canvas(), pixel.x, pixel.y)
  if color.a == 0 { "clear" } else { "rgb({color.r} {color.g} {color.b})" }
}
