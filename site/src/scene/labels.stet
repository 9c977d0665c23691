// The figures that are written on the picture.
import browser
import ../rules/flow { Spring }
import ../rules/outcome { Outcome }
import ../words { degrees }
import ./brush { Pen, line }
import ./layout { Camera, Point, center, place }

pub fn paint_labels(pen: Pen, camera: Camera, springs: [Spring], outcome: Outcome) {
  // The figures shrink less than the picture does, so that they can still be read on a phone.
  size = max(0.68 / camera.scale(), 1.0)
  forks = outcome.flow.basins.filter(basin => basin.streams.size > 1)
  for stream in forks.flat_map(basin => basin.streams) {
    outlet = stream.outlet
    if outlet.course == :trickle { continue }
    midway = center(outlet.from).toward(place(outlet.from.level + 1, outlet.to), 0.44)
    paint_tag(pen, midway, "{stream.water.units}", 11.0 * size)
  }

  for spring in springs {
    words = "{spring.water.units} × {degrees(spring.water.temperature)}"
    paint_tag(pen, center(spring.spot).moved(0, -52), words, 14.0 * size)
  }

  for bath in outcome.baths {
    corner = place(bath.span.level, bath.span.first).moved(-36, 27)
    paint_tag(pen, corner, degrees(bath.temperature), 14.0 * size)
  }
}

pub fn paint_name(pen: Pen, name: Str, feet: Point) { paint_tag(pen, feet.moved(0, 8), name, 12) }

fn paint_tag(pen: Pen, at: Point, words: Str, height: F64) {
  pen.font = "600 {height.to_fixed(0)}px system-ui, sans-serif"
  pen.text_align = :center
  pen.text_baseline = :middle
  reach = max(pen.measure_text(words).width / 2.0 - height * 0.3, 0.1)
  line(pen, [at.moved(-reach, 0), at.moved(reach, 0)], height * 1.5, "#141936d0")
  pen.fill_style = "#fff6ea"
  pen.fill_text(words, at.x, at.y + 1.0)
}
