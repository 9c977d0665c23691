// Carving and shaping with a mouse or a finger.
import ./controls
import ./double_click
import ./hand
import ./scene/layout { Camera, Point, aim_nearest, is_on_slope }

// The pointer that began the drag. A second finger mustn't move it or end it.
var dragger = 0

pub fn press(event: PointerEvent) {
  if not double_click.is_fresh(event.client_x, event.client_y, event.time_stamp) { return }
  if event.button != 0 or hand.is_dragging { return }
  @dragger = event.id
  move(event)
  hand.begin_stroke()
}

pub fn move(event: PointerEvent) {
  if is_bystander(event) { return }
  point = Camera { width: event.width, height: event.height }.to_scene(Point(event.x, event.y))
  hand.point_at(if hand.is_dragging or is_on_slope(point) { aim_nearest(point) } else { none })
}

pub fn release(event: PointerEvent) {
  if not is_bystander(event) { controls.finish_stroke() }
}

pub fn cancel(event: PointerEvent) {
  if not is_bystander(event) { hand.cancel_stroke() }
}

// A finger leaves as soon as it's lifted, and what it touched should still be described.
pub fn leave(event: PointerEvent) {
  if not hand.is_dragging and not event.touch { hand.point_at(none) }
}

fn is_bystander(event: PointerEvent) -> Bool { hand.is_dragging and event.id != @dragger }
