// The few shapes that everything else is painted with.
import browser
import math { tau }
import ./layout { Point }

pub type Pen = CanvasRenderingContext2D

pub fn oval(pen: Pen, at: Point, radius_x: F64, radius_y: F64, color: Str) {
  pen.fill_style = color
  pen.begin_path()
  pen.ellipse(at.x, at.y, radius_x, radius_y, 0, 0, tau)
  pen.fill()
}

pub fn disc(pen: Pen, at: Point, radius: F64, color: Str) { oval(pen, at, radius, radius, color) }

pub fn outline(pen: Pen, points: [Point]) {
  pen.begin_path()
  for point in points { pen.line_to(point.x, point.y) }
}

pub fn polygon(pen: Pen, points: [Point], color: Str) {
  pen.fill_style = color
  outline(pen, points)
  pen.fill()
}

pub fn line(pen: Pen, points: [Point], width: F64, color: Str) {
  pen.stroke_style = color
  pen.line_width = width
  outline(pen, points)
  pen.stroke()
}

// A soft light that fades to nothing at its edge. `rgb` is three numbers, such as "255 200 0".
pub fn glow(pen: Pen, at: Point, radius: F64, rgb: Str, opacity: F64) {
  light = pen.create_radial_gradient(at.x, at.y, 0, at.x, at.y, radius)
  light.add_color_stop(0, "rgb({rgb} / {opacity.to_fixed(3)})")
  light.add_color_stop(1, "rgb({rgb} / 0)")
  pen.fill_style = light
  pen.fill_rect(at.x - radius, at.y - radius, 2.0 * radius, 2.0 * radius)
}

// A gradient that runs down through evenly spaced colors.
pub fn fade(pen: Pen, top: F64, bottom: F64, colors: [Str]) -> CanvasGradient {
  gradient = pen.create_linear_gradient(0, top, 0, bottom)
  for at, color in colors {
    gradient.add_color_stop(F64(at) / F64(colors.size - 1), color)
  }

  gradient
}

// Paints with the origin moved to `at`, and everything scaled by `size`.
pub fn placed(pen: Pen, at: Point, size: F64, paint: fn()) {
  pen.save()
  pen.translate(at.x, at.y)
  pen.scale(size, size)
  paint()
  pen.restore()
}

// These two take a path in SVG's notation.
pub fn shape(pen: Pen, path: Str, color: Str) {
  pen.fill_style = color
  pen.fill(Path2D(path))
}

pub fn sketch(pen: Pen, path: Str, width: F64, color: Str) {
  pen.stroke_style = color
  pen.line_width = width
  pen.stroke(Path2D(path))
}
