// Paints baths as stone bowls, which overlap where their pools have merged.
import browser
import ../rules/basin { Basin }
import ../rules/grid { Span, Spot }
import ./brush { Pen, line, oval, polygon }
import ./colors { travertine, water_color }
import ./layout { Point, center, scatter }

const rim_x = 57.0
const rim_y = 25.0
const wall_height = 33.0

pub fn paint_bowl(pen: Pen, span: Span) {
  for joint in joints(span) { paint_apron(pen, joint.moved(0, -6), wall_height, "#a8958f") }
  for spot in span.spots() { paint_wall(pen, spot) }
  paint_surface(pen, span, 0, 0, travertine)
}

// The points between each pool and the next.
fn joints(span: Span) -> List<Point> {
  middles = span.spots().map(center)
  List.filled_by(middles.size - 1, at => middles[at].toward(middles[at + 1], 0.5))
}

fn paint_wall(pen: Pen, spot: Spot) {
  at = center(spot)
  paint_apron(pen, at, wall_height + 5.0, "#2b305850")
  paint_apron(pen, at, wall_height, "#cdbbab")
  for rib in -6..=6 {
    across = F64(rib) / 6.6
    line(
      pen,
      [apron_point(at, across, 0), apron_point(at, across, wall_height - 4.0)],
      2,
      "#40243020",
    )
  }
}

// A point on the bowl's front, where `across` runs from -1 to 1. The bowl narrows toward its foot.
fn apron_point(at: Point, across: F64, drop: F64) -> Point {
  bulge = (1.0 - across * across).sqrt()
  at.moved(across * (rim_x - drop * 0.14), rim_y * bulge + drop * (0.72 + 0.28 * bulge))
}

// The stone that hangs from a rim, with a dripping edge `drop` below it.
fn paint_apron(pen: Pen, at: Point, drop: F64, color: Str) {
  edge = List.filled_by(27, step => {
    drip = if step % 2 == 0 { 0.0 } else { 1.0 + 3.0 * scatter(step, at.x.to_int_clamped()) }
    apron_point(at, F64(step) / 13.0 - 1.0, drop).moved(0, drip - 1.5)
  })

  polygon(pen, edge + [at.moved(rim_x, 0), at.moved(-rim_x, 0)], color)
}

// Fills the bath's outline, drawn in by `inset` and moved down by `drop`.
fn paint_surface(pen: Pen, span: Span, inset: F64, drop: F64, color: Str) {
  for spot in span.spots() {
    oval(pen, center(spot).moved(0, drop), rim_x - inset * 1.3, rim_y - inset, color)
  }

  for joint in joints(span) {
    oval(pen, joint.moved(0, drop), rim_x, rim_y - 5.0 - inset, color)
  }
}

pub fn paint_bath_water(pen: Pen, bath: Basin, time: F64) {
  is_dry = bath.water.units == 0
  color = if is_dry { "#bba895" } else { water_color(bath.water.temperature) }
  paint_surface(pen, bath.span, 4.5, 0, color)
  if is_dry { return }

  for spot in bath.span.spots() {
    for ripple in 0..4 {
      seed = spot.column * 31 + spot.level * 7 + ripple
      pulse = (time * 0.9 + 6.0 * scatter(seed, 1)).sin()
      at = center(spot)
        .moved(56.0 * scatter(seed, 2) - 28.0 + 4.0 * pulse, 7.0 * F64(ripple) - 11.0)
      oval(pen, at, 8.0 + 5.0 * pulse, 0.9, "#ffffff80")
    }
  }
}
