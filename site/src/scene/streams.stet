// Paints water on its way down, and the channels that were carved for it.
import browser
import ../rules/basin { Course, Stream }
import ../rules/carving { Carving }
import ./brush { Pen, disc, line, oval, placed, shape }
import ./colors { travertine, water_color, wet_rock }
import ./layout { Point, center, place, scatter }

const segments = 14

// The line that water follows between the middles of two spots.
fn track(from: Point, to: Point, course: Course) -> List<Point> {
  List.filled_by(segments + 1, step => {
    part = F64(step) / F64(segments)
    straight = from.toward(to, part)
    bend = part * (1.0 - part)
    match course {
      :fall => straight
      :trickle => straight.moved(26.0 * bend * (straight.y / 15.0 + from.x).sin(), 0)
      :spillway => straight.moved((to.x - from.x) * bend * (1.5 * part - 0.75), 0)
    }
  })
}

// Spillways are painted a layer at a time, so that they run into each other without a seam.
pub fn paint_channels(pen: Pen, carvings: [Carving]) {
  var beds = List<List<Point>>()
  for carving in carvings {
    from = center(carving.spot)
    to = place(carving.spot.level + 1, carving.spot.column + carving.cut.across)
    match carving.cut {
      :fall => paint_chute(pen, from, to)
      :left_spillway | :right_spillway => beds.push(track(from, to, :spillway))
      :pool => {}
    }
  }

  for bed in beds {
    line(pen, bed.map(point => point.moved(0, 5)), 27, "#8d7a7c")
  }

  for bed in beds { line(pen, bed, 27, travertine) }
  for bed in beds { line(pen, bed, 17, "#a8937f") }
}

fn paint_chute(pen: Pen, top: Point, foot: Point) {
  placed(pen, top, 1, () => {
    shape(pen, "M-17 8h34l9 24l-3 20l6 24h-58l6-22l-3-22z", "#3a3c60")
    shape(pen, "M-31 34q0-20 17-22v24zM31 34q0-20-17-22v24z", travertine)
  })

  oval(pen, foot.moved(0, -10), 32, 13, wet_rock)
}

fn width_of(stream: Stream) -> F64 { min(2.0 + 3.1 * F64(stream.water.units).sqrt(), 19.0) }

fn foot_of(stream: Stream) -> Point { place(stream.outlet.from.level + 1, stream.outlet.to) }

// The bare rock where a stream has cut its own way through the snow.
pub fn paint_gully(pen: Pen, stream: Stream) {
  bed = track(center(stream.outlet.from), foot_of(stream), :trickle)
  line(pen, bed, width_of(stream) + 7.0, "#6d6f9c")
}

pub fn paint_stream(pen: Pen, stream: Stream, time: F64) {
  course = stream.outlet.course
  points = track(center(stream.outlet.from), foot_of(stream), course)
  width = width_of(stream) * (if course == :fall { 1.7 } else { 1.0 })
  line(pen, points, width, water_color(stream.water.temperature))

  speed = if course == :fall { 150.0 } else { 48.0 }
  strands = (width / 4.5).to_int_clamped(1, 6)
  pen.set_line_dash(if course == :fall { [26, 19] } else { [7, 23] })
  for strand in 0..strands {
    aside = ((F64(strand) + 0.5) / F64(strands) - 0.5) * width * 0.85
    pen.line_dash_offset =
      40.0 * scatter(strand, 1) - time * speed * (1.0 + 0.4 * scatter(strand, 2))
    line(pen, points.map(point => point.moved(aside, 0)), 1.8, "#ffffffa8")
  }

  pen.set_line_dash(List<F64>())
}

pub fn paint_spray(pen: Pen, stream: Stream, time: F64) {
  foot = foot_of(stream).moved(0, -14)
  for drop in 0..12 {
    age = (time * 1.5 + scatter(drop, 3)).floor_mod(1.0)
    aside = (F64(drop) / 11.0 - 0.5) * (width_of(stream) * 1.8 + 34.0 * age)
    disc(pen, foot.moved(aside, -56.0 * age * (1.0 - age)), 5.5 * (1.0 - age), "#ffffffc8")
  }
}

// The rings where a stream meets the river.
pub fn paint_mouth(pen: Pen, stream: Stream, time: F64) {
  if stream.water.units == 0 { return }
  for ring in 0..3 {
    age = (time * 0.4 + F64(ring) / 3.0).floor_mod(1.0)
    radius = width_of(stream) + 30.0 * age
    oval(
      pen,
      foot_of(stream).moved(0, 5),
      radius,
      radius * 0.3,
      "rgb(225 240 255 / {(0.5 - 0.5 * age).to_fixed(2)})",
    )
  }

  oval(
    pen,
    foot_of(stream).moved(0, 4),
    width_of(stream) + 3.0,
    3.0 + width_of(stream) * 0.35,
    "#dcecfa",
  )
}
