// The picture is three canvases, one over another: the backdrop, the slope and the air.
import browser
import ./chisel
import ./deposits
import ./double_click
import ./game
import ./hand
import ./keyboard
import ./motion
import ./pointer
import ./scene/backdrop { paint_backdrop }
import ./scene/brush { Pen }
import ./scene/canvas { camera_for, fit, wipe }
import ./scene/labels { labels_for, lettering, paint_labels, paint_name }
import ./scene/layout { Camera, aim_nearest, center }
import ./scene/picture { paint_landmarks, paint_troop, paint_waterworks }
import ./scene/plan { paint_aim, paint_held, paint_plan }
import ./scene/weather { paint_lanterns, paint_snowfall, paint_steam }
import ./showing
import ./troop
import ./words { describe_spot }
import ./workbench

fn keep_backdrop_painted(element: HTMLCanvasElement) {
  pen = element.get_context("2d") else return

  // It comes back blank when the browser's graphics restart. With no width, it's fitted afresh.
  element.on_contextrestored(_ => element.width = 0)
  loop {
    camera = camera_for(element)
    if fit(pen, camera) { paint_backdrop(pen, camera) }
    _ = await Window.next_frame()
  }
}

fn animate_slope(element: HTMLCanvasElement) {
  pen = element.get_context("2d") else return
  var last_frame = await Window.next_frame()
  loop {
    now = await Window.next_frame()

    // A hidden tab gets no frames, so a long gap counts as a short one.
    motion.advance(min(now - last_frame, 250.0) / 1000.0)
    last_frame = now
    wipe(pen, camera_for(element))
    paint_slope(pen, motion.time)
  }
}

fn paint_slope(pen: Pen, time: F64) {
  paint_waterworks(pen, showing.carvings, showing.outcome, deposits.crusts, time)
  paint_landmarks(pen, game.slope, time)
  if hand.aim is some(aim) and chisel.planned is some(change) { paint_plan(pen, aim.spot, change) }
  if game.is_shaping { paint_shaping(pen) }
  paint_troop(pen, showing.outcome.guests, motion.walkers, time)
}

fn paint_shaping(pen: Pen) {
  if hand.aim is some(aim) { paint_aim(pen, aim.spot, workbench.refusal is not none) }
  if workbench.tool == :change and workbench.held is some(spot) { paint_held(pen, spot, none) }

  // A drag moves what it began on, even if something else has been picked up.
  (start, goal) = (hand.drag_start?.spot, hand.aim?.spot)
  moving = if start == goal { workbench.held else start } else { start else workbench.held }
  if workbench.tool == :move and moving is some(from) { paint_held(pen, from, goal) }
}

// Finding room for the labels is too much work to do in every frame.
var air_camera: Camera? = none

live labels =
  @air_camera.map(camera => labels_for(camera, game.slope.springs, showing.outcome)) else []

fn animate_air(element: HTMLCanvasElement) {
  pen = element.get_context("2d") else return
  loop {
    _ = await Window.next_frame()
    camera = camera_for(element)
    if @air_camera != camera { @air_camera = camera }
    wipe(pen, camera)
    paint_steam(pen, showing.outcome.flow.basins, motion.time)
    paint_snowfall(pen, camera, motion.time)
    paint_lanterns(pen, camera, motion.seconds_since_win)
    if game.is_shaping { paint_stone_names(pen, camera) }
    paint_labels(pen, @labels)
    paint_names(pen)
  }
}

// A monkey is shaped by its stone, which it may have left for a bath.
fn paint_stone_names(pen: Pen, camera: Camera) {
  for monkey in game.slope.troop {
    paint_name(pen, monkey.name, center(monkey.home).moved(0, 9), size: lettering(camera))
  }
}

// Names the monkeys that are being pointed at, on the slope or in the list.
fn paint_names(pen: Pen) {
  for at, guest in showing.outcome.guests {
    // Just after a change of slope, the new troop may not have its walkers yet.
    feet = motion.walkers.get(at)?.position else return

    // While shaping, one that's on its stone is named already.
    if game.is_shaping and guest.seat is none { continue }
    if troop.singled_out == guest.monkey.name or hand.aim?.spot == aim_nearest(feet).spot {
      paint_name(pen, guest.monkey.name, feet)
    }
  }
}

pub view Stage() {
  <div class="picture" on.mount={double_click.watch_clicks()}>
    <canvas
      id="backdrop"
      width="0"
      aria-hidden="true"
      on.mount={await keep_backdrop_painted(element)}
    ></canvas>
    <canvas
      id="slope"
      role="application"
      tabindex="0"
      aria-label="The slope. The arrow keys aim, and Enter {if game.is_shaping { "shapes" } else { "carves" }}."
      on.mount={await animate_slope(element)}
      on.keydown={keyboard.press_on_slope(event)}
      on.pointerdown={pointer.press(event)}
      on.pointermove={pointer.move(event)}
      on.pointerup={pointer.release(event)}
      on.pointercancel={pointer.cancel(event)}
      on.lostpointercapture={pointer.cancel(event)}
      on.pointerleave={pointer.leave(event)}
    ></canvas>
    <canvas id="air" aria-hidden="true" on.mount={await animate_air(element)}></canvas>
  </div>
}

pub view Readout() {
  <p class="readout" role="status">
    if workbench.refusal is some(flaw) {
      <b>{flaw.reason}</b>
    } else if hand.aim is some(aim) {
      {describe_spot(aim.spot, game.slope, showing.outcome)}
      if chisel.planned is some(:refuse(refusal)) { " {refusal.reason}" }
      if workbench.tool == :move and workbench.held is not none { " Choose where it goes." }
    } else if game.is_shaping {
      {workbench.tool.hint}
    } else {
      {chisel.tool.hint}
    }
  </p>
}
