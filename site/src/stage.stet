// The canvas. The backdrop has one to itself, which is painted only when its size changes.
import browser
import ./scene/backdrop { paint_backdrop }
import ./scene/brush { Pen }
import ./scene/layout { Camera, Point }

// Matches a canvas's pixels to its size on the screen. Returns true if that wiped it.
fn fit(pen: Pen, camera: Camera) -> Bool {
  density = min(window.device_pixel_ratio, 2.0)
  width = (camera.width * density).to_int_clamped()
  height = (camera.height * density).to_int_clamped()
  canvas = pen.canvas
  if canvas.width == width and canvas.height == height { return false }

  canvas.width = width
  canvas.height = height
  origin = camera.to_pixel(Point(0, 0))
  scale = camera.scale() * density
  pen.set_transform(scale, 0, 0, scale, origin.x * density, origin.y * density)
  pen.line_cap = :round
  pen.line_join = :round
  true
}

fn camera_for(canvas: HTMLCanvasElement) -> Camera {
  Camera { width: F64(max(canvas.client_width, 1)), height: F64(max(canvas.client_height, 1)) }
}

fn keep_backdrop_painted(canvas: HTMLCanvasElement) {
  pen = canvas.get_context("2d") else return
  loop {
    camera = camera_for(canvas)
    if fit(pen, camera) { paint_backdrop(pen, camera) }
    _ = await Window.next_frame()
  }
}

pub view Stage() {
  <div class="picture">
    <canvas width="0" aria-hidden="true" on.mount={await keep_backdrop_painted(element)}></canvas>
  </div>
}
