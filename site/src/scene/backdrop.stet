// The part of the picture that never moves: the dusk sky, the far peaks and the snowy ledges.
import browser
import ../rules/grid { level_count }
import ./brush { Pen, disc, fade, glow, line, outline, oval, placed, polygon, shape }
import ./layout { Camera, Point, ledge_y, scatter, scene_height, scene_width }

const river_y = 822.0

pub fn paint_backdrop(pen: Pen, camera: Camera) {
  paint_sky(pen, camera)
  paint_range(pen, camera, 150, ["#f7c9c0", "#9c8fc0", "#b49cc0"])
  paint_range(pen, camera, 235, ["#7f7fb8", "#565e98", "#7f86b8"])
  for level in 0..level_count {
    paint_ledge(pen, camera, level)
    paint_cliff(pen, camera, level)
  }

  for level in 0..level_count { paint_forest(pen, camera, level) }
  bank = across(camera, 12, x => river_y + 4.0 * (x / 70.0).sin())
  line(pen, bank, 16, "#bcc4ea")
  fill_below(pen, bank, fade(pen, river_y, scene_height, ["#3d7fa6", "#1a2a52"]))
}

// Points across the whole picture. They stay in the same places when the window is resized.
fn across(camera: Camera, spacing: F64, height_at: fn(F64) -> F64) -> List<Point> {
  first = (camera.left() / spacing).floor() - 1.0
  count = ((camera.right() - camera.left()) / spacing).to_int_clamped(0, 4000) + 4
  List.filled_by(count, step => {
    x = (first + F64(step)) * spacing
    Point(x, height_at(x))
  })
}

fn scatter_at(x: F64, salt: Int) -> F64 { scatter(x.to_int_clamped(), salt) }

fn fill_below(pen: Pen, edge: [Point], paint: CanvasGradient) {
  outline(pen, edge)
  pen.line_to(edge[edge.size - 1].x, 4.0 * scene_height)
  pen.line_to(edge[0].x, 4.0 * scene_height)
  pen.fill_style = paint
  pen.fill()
}

fn paint_sky(pen: Pen, camera: Camera) {
  top = camera.top()
  fill_below(
    pen,
    across(camera, 500, _ => top),
    fade(pen, top, 190, ["#171d45", "#37397a", "#8a6aa3", "#f4b39c"]),
  )
  for star in across(camera, 13, x => top + scatter_at(x, 1) * (90.0 - top)) {
    disc(pen, star, 0.4 + scatter_at(star.x, 2), "#ffffffa0")
  }

  moon = Point(915, 58)
  glow(pen, moon, 110, "255 236 205", 0.35)
  disc(pen, moon, 22, "#fff3d9")
  disc(pen, moon.moved(-7, -4), 5, "#f1dfc0")
  disc(pen, moon.moved(6, 8), 3.5, "#f1dfc0")
}

fn paint_range(pen: Pen, camera: Camera, base: F64, colors: [Str]) {
  ridge = across(camera, 22, x => {
    peaks = 75.0 * (x / 115.0 + base).sin().abs() + 20.0 * (x / 47.0 + base).sin().abs()
    base - 75.0 + peaks + 8.0 * scatter_at(x, 3)
  })

  fill_below(pen, ridge, fade(pen, base - 70.0, base + 130.0, colors))
}

fn paint_ledge(pen: Pen, camera: Camera, level: Int) {
  depth = if level == 0 { 44.0 } else { 33.0 }
  drifts = across(camera, 8, x => {
    ledge_y(level, x) - depth - 9.0 * (x / 83.0 + F64(level) * 2.4).sin() - 3.0 * (x / 29.0).sin()
  })

  y = ledge_y(level, scene_width / 2.0)
  fill_below(pen, drifts, fade(pen, y - 48.0, y + 34.0, ["#98a3d6", "#bcc4ea", "#dfdcf4"]))
}

fn paint_cliff(pen: Pen, camera: Camera, level: Int) {
  y = ledge_y(level, scene_width / 2.0)
  lip = across(camera, 4, x => lip_y(level, x))
  fill_below(pen, lip, fade(pen, y + 20.0, y + 80.0, ["#4a5486", "#7a85ba"]))
  for crack in across(camera, 31, x => lip_y(level, x) + 5.0) {
    lean = 24.0 * scatter_at(crack.x, level) - 12.0
    polygon(pen, [crack, crack.moved(lean, 60), crack.moved(lean + 16.0, 60)], "#39426e30")
  }

  for root in across(camera, 9, x => lip_y(level, x) - 2.0) {
    length = 50.0 * scatter_at(root.x, level + 20) - 32.0
    if length < 5.0 { continue }
    polygon(pen, [root.moved(-2.5, 0), root.moved(2.5, 0), root.moved(0, length)], "#e6ecfcd0")
  }
}

// Where the snow hangs over the cliff.
fn lip_y(level: Int, x: F64) -> F64 {
  phase = F64(level) * 2.4
  ledge_y(level, x)
    + 25.0
    + 5.0 * (x / 17.0 + phase).sin().abs()
    + 6.0 * (x / 83.0 + phase + 2.4).sin()
}

// Pines grow only beyond the columns, where they can't hide anything.
fn paint_forest(pen: Pen, camera: Camera, level: Int) {
  for root in across(camera, 29, x => ledge_y(level, x) + 34.0 * scatter_at(x, level) - 16.0) {
    if 5.0 < root.x < scene_width - 5.0 or scatter_at(root.x, level + 40) < 0.5 { continue }
    paint_pine(pen, root, 0.65 + 0.6 * scatter_at(root.x, level + 50))
  }
}

pub fn paint_pine(pen: Pen, root: Point, size: F64) {
  placed(pen, root, size, () => {
    oval(pen, Point(-4, 0), 22, 5, "#5a66a040")
    shape(pen, "M-3 1h6v-16h-6z", "#4a3b48")
    for tier in 0..4 {
      placed(pen, Point(0, -10.0 - 15.0 * F64(tier)), 1.0 - 0.19 * F64(tier), () => {
        shape(pen, "M0-34Q10-12 27 0Q0 7-27 0Q-10-12 0-34z", "#274a5a")
        shape(pen, "M0-35Q8-17 20-7Q12-4 8-10Q2-3-4-10Q-12-3-21-6Q-8-17 0-35z", "#e9edfb")
      })
    }
  })
}
