// Paints baths as stone bowls, which overlap where their pools have merged.
import browser
import ../rules/basin { Basin }
import ../rules/grid { Span, Spot }
import ../rules/minerals { Band, Crust, bands_at }
import ../rules/seating { Bath }
import ./brush { Pen, glow, line, outline, oval, polygon }
import ./colors { travertine, water_color }
import ./layout { Patch, Point, center, scatter }

const rim_x = 57.0
const rim_y = 25.0
const wall_height = 34.0

// The room that one pool takes, from the back of its rim to the foot of its wall.
pub fn bowl_at(spot: Spot) -> Patch {
  drop = wall_height / 2.0
  Patch { middle: center(spot).moved(0, drop), across: rim_x, down: rim_y + drop }
}

// A warm bath lights the snow around it.
pub fn paint_warmth(pen: Pen, bath: Bath) {
  if bath.temperature < 250 { return }
  for spot in bath.span.spots() { glow(pen, center(spot), 115, "255 205 160", 0.5) }
}

pub fn paint_bowl(pen: Pen, span: Span, crusts: [Crust]) {
  for spot in span.spots() {
    polygon(pen, apron(center(spot), wall_height + 5.0), "#2b305850")
  }

  for spot in span.spots() { paint_wall(pen, center(spot), bands_at(crusts, spot)) }
  paint_surface(pen, span, 0, 2, "#b79f88")
  paint_surface(pen, span, 0, 0, travertine)
}

// Each new band forms at the lip, and pushes the older ones down.
fn paint_wall(pen: Pen, at: Point, bands: [Band]) {
  polygon(pen, apron(at, wall_height), "#d8c8b6")
  var layers = bands.sum(band => band.thickness)
  layer_height = (wall_height - 2.0) / F64(max(layers, 9))
  for band in bands {
    polygon(pen, apron(at, F64(layers) * layer_height), band.mineral.color)
    for ledge in 0..band.thickness by 4 {
      line(pen, hem(at, F64(layers - ledge) * layer_height), 1.3, "#fff6e470")
    }

    layers -= band.thickness
  }

  shade = pen.create_linear_gradient(at.x - rim_x, 0, at.x, 0)
  shade.add_color_stop(0, "#2b205060")
  shade.add_color_stop(1, "#2b205000")
  pen.fill_style = shade
  outline(pen, apron(at, wall_height))
  pen.fill()
}

// A dripping edge that runs round the bowl's front, `drop` below its rim.
fn hem(at: Point, drop: F64) -> List<Point> {
  List.filled_by(41, step => {
    angle = (4.5 * F64(step)).to_radians()
    drips = (angle * 10.0).sin().abs() * 0.13 + (angle * 5.0 + at.x).sin() * 0.08
    at.moved(-rim_x * angle.cos(), rim_y * angle.sin() + drop * (0.68 + 0.24 * angle.sin() + drips))
  })
}

// The stone between the rim and a hem.
fn apron(at: Point, drop: F64) -> List<Point> {
  hem(at, drop) + [at.moved(rim_x, 0), at.moved(-rim_x, 0)]
}

// Fills the bath's outline, drawn in by `inset` and moved down by `drop`.
fn paint_surface(pen: Pen, span: Span, inset: F64, drop: F64, color: Str) {
  middles = span.spots().map(spot => center(spot).moved(0, drop))
  for at, middle in middles {
    oval(pen, middle, rim_x - inset * 1.3, rim_y - inset, color)
    if at > 0 {
      oval(pen, middle.toward(middles[at - 1], 0.5), rim_x, rim_y - 4.0 - inset, color)
    }
  }
}

pub fn paint_bath_water(pen: Pen, bath: Basin, time: F64) {
  if bath.water.units == 0 {
    paint_surface(pen, bath.span, 4.5, 0, "#8f7d74")
    paint_surface(pen, bath.span, 9, 4.5, "#bba895")
    return
  }

  paint_surface(pen, bath.span, 4.5, 0, water_color(bath.water.temperature, light: 0.78))
  paint_surface(pen, bath.span, 6.5, 2, water_color(bath.water.temperature))
  for spot in bath.span.spots() {
    for ripple in 0..4 {
      seed = spot.column * 31 + spot.level * 7 + ripple
      pulse = (time * 0.9 + 6.0 * scatter(seed, 1)).sin()
      aside = 56.0 * scatter(seed, 2) - 28.0 + 4.0 * pulse
      oval(pen, center(spot).moved(aside, 7.0 * F64(ripple) - 9.0), 8.0 + 5.0 * pulse, 0.9, "#fff8")
    }
  }
}
