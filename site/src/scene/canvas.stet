// Gets a canvas ready to be painted in the scene's units.
import browser
import ./brush { Pen }
import ./layout { Camera, Point }

pub fn camera_for(canvas: HTMLCanvasElement) -> Camera {
  Camera { width: F64(max(canvas.client_width, 1)), height: F64(max(canvas.client_height, 1)) }
}

// Matches a canvas's pixels to its size on the screen. Returns true if that wiped it.
pub fn fit(pen: Pen, camera: Camera) -> Bool {
  density = min(window.device_pixel_ratio, 2.0)
  width = (camera.width * density).to_int_clamped()
  height = (camera.height * density).to_int_clamped()
  canvas = pen.canvas
  is_resized = canvas.width != width or canvas.height != height
  if is_resized {
    canvas.width = width
    canvas.height = height
  }

  origin = camera.to_pixel(Point(0, 0))
  scale = camera.scale() * density
  pen.set_transform(scale, 0, 0, scale, origin.x * density, origin.y * density)
  pen.line_cap = :round
  pen.line_join = :round
  is_resized
}

pub fn wipe(pen: Pen, camera: Camera) {
  pen.reset_transform()
  pen.clear_rect(0, 0, pen.canvas.width, pen.canvas.height)
  _ = fit(pen, camera)
}
