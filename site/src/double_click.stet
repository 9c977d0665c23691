// Tells a fresh press on the slope from the rest of a double click that began on something else,
// such as a dialog that has closed since.
import browser

const most_ms_apart = 500.0
const most_pixels_apart = 40.0

// Where it was let go, and when the page heard of that.
data Click { x: F64, y: F64, time: F64 }

var last_elsewhere: Click? = none
var is_press_on_slope = false

// It listens to the whole window, since Stet draws its own notices outside the page's markup.
pub fn watch_clicks() {
  window.on_pointerdown(_ => @is_press_on_slope = false, capture: true)
  window.on_pointerup(
    event => if not @is_press_on_slope {
      time = window.performance.now()
      @last_elsewhere = Click { x: event.client_x, y: event.client_y, time }
    },
    capture: true,
  )
}

// The slope has to ask this of each press that it gets. `time` is the event's own, since the first
// click may have kept the page busy for a while.
pub fn is_fresh(x: F64, y: F64, time: F64) -> Bool {
  @is_press_on_slope = true
  first = @last_elsewhere else return true
  time - first.time > most_ms_apart or (x - first.x).hypot(y - first.y) > most_pixels_apart
}
