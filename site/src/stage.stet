// The canvas. The backdrop has one to itself, which is painted only when its size changes.
import browser
import ./deposits
import ./game
import ./pointer
import ./scene/backdrop { paint_backdrop }
import ./scene/brush { Pen }
import ./scene/layout { Camera, Point }
import ./scene/labels { paint_labels }
import ./scene/picture { paint_landmarks, paint_troop, paint_waterworks }
import ./scene/plan { paint_plan }
import ./scene/walker { Walker }
import ./words { describe_spot, tool_hint }

// There's a walker for each monkey of the slope that was last drawn.
var walkers = List<Walker>()
var drawn_slope: Int? = none

// Matches a canvas's pixels to its size on the screen. Returns true if that wiped it.
fn fit(pen: Pen, camera: Camera) -> Bool {
  density = min(window.device_pixel_ratio, 2.0)
  width = (camera.width * density).to_int_clamped()
  height = (camera.height * density).to_int_clamped()
  canvas = pen.canvas
  if canvas.width == width and canvas.height == height { return false }

  canvas.width = width
  canvas.height = height
  origin = camera.to_pixel(Point(0, 0))
  scale = camera.scale() * density
  pen.set_transform(scale, 0, 0, scale, origin.x * density, origin.y * density)
  pen.line_cap = :round
  pen.line_join = :round
  true
}

fn camera_for(canvas: HTMLCanvasElement) -> Camera {
  Camera { width: F64(max(canvas.client_width, 1)), height: F64(max(canvas.client_height, 1)) }
}

fn keep_backdrop_painted(canvas: HTMLCanvasElement) {
  pen = canvas.get_context("2d") else return
  loop {
    camera = camera_for(canvas)
    if fit(pen, camera) { paint_backdrop(pen, camera) }
    _ = await Window.next_frame()
  }
}

fn animate(canvas: HTMLCanvasElement) {
  pen = canvas.get_context("2d") else return
  var last_frame = await Window.next_frame()
  loop {
    now = await Window.next_frame()

    // A hidden tab gets no frames, so a long gap counts as a short one.
    move_monkeys(min(now - last_frame, 250.0) / 1000.0)
    last_frame = now
    camera = camera_for(canvas)
    _ = fit(pen, camera)
    paint_frame(pen, camera, now / 1000.0)
  }
}

fn move_monkeys(seconds: F64) {
  if @drawn_slope != game.slope_number {
    @drawn_slope = game.slope_number
    @walkers = game.outcome.guests.map(Walker.resting)
  }

  for at, guest in game.outcome.guests {
    @walkers[at].advance(guest, game.outcome.walkable, seconds)
  }
}

fn paint_frame(pen: Pen, camera: Camera, time: F64) {
  pen.clear_rect(
    camera.left(),
    camera.top(),
    camera.width / camera.scale(),
    camera.height / camera.scale(),
  )
  paint_waterworks(pen, game.shown, game.outcome, deposits.crusts, time)
  paint_landmarks(pen, game.slope, time)
  if game.aim is some(aim) and game.planned is some(change) { paint_plan(pen, aim.spot, change) }
  paint_troop(pen, game.outcome.guests, @walkers, time)
  label_size = max(0.68 / camera.scale(), 1.0)
  paint_labels(
    pen,
    game.slope.springs,
    game.outcome.baths,
    game.outcome.flow.running_streams(),
    label_size,
  )
}

pub view Stage() {
  <div class="picture">
    <canvas width="0" aria-hidden="true" on.mount={await keep_backdrop_painted(element)}></canvas>
    <canvas
      id="slope"
      width="0"
      role="img"
      aria-label="The slope"
      on.mount={await animate(element)}
      on.pointerdown={pointer.press(event)}
      on.pointermove={pointer.move(event)}
      on.pointerup={pointer.release(event)}
      on.pointercancel={pointer.cancel(event)}
      on.pointerleave={pointer.leave(event)}
    ></canvas>
  </div>
}

pub view Readout() {
  <p class="readout" role="status">
    if game.aim is some(aim) {
      {describe_spot(aim.spot, game.slope, game.outcome)}
      if game.planned is some(:refuse(refusal)) { " {refusal.reason}" }
    } else {
      {tool_hint(game.tool)}
    }
  </p>
}
