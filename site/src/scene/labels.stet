// The figures that are written on the picture.
import browser
import ../rules/flow { Spring }
import ../rules/outcome { Outcome }
import ../words { degrees }
import ./brush { Pen, line }
import ./layout { Camera, Point, center, place }

data Label { at: Point, words: Text, height: F64 = 14.0 }

fn labels_for(springs: [Spring], outcome: Outcome) -> List<Label> {
  var labels = List<Label>()
  for spring in springs {
    words = "{spring.water.units} × {degrees(spring.water.temperature)}"
    labels.push(Label { at: center(spring.spot).moved(0, -52), words })
  }

  // Where channels divide the water, each one shows its share.
  forks = outcome.flow.basins.filter(basin => basin.streams.size > 1)
  for stream in forks.flat_map(basin => basin.streams) {
    outlet = stream.outlet
    if outlet.course == :trickle { continue }
    at = center(outlet.from).toward(place(outlet.from.level + 1, outlet.to), 0.44)
    labels.push(Label { at, words: "{stream.water.units}", height: 11 })
  }

  for bath in outcome.baths {
    at = place(bath.span.level, bath.span.first).moved(-36, 27)
    labels.push(Label { at, words: degrees(bath.temperature) })
  }

  labels
}

pub fn paint_labels(pen: Pen, camera: Camera, springs: [Spring], outcome: Outcome) {
  // The figures shrink less than the picture does, so that they can still be read on a phone.
  size = max(0.68 / camera.scale(), 1.0)
  for label in labels_for(springs, outcome) {
    paint_tag(pen, label.at, label.words, label.height * size)
  }
}

pub fn paint_name(pen: Pen, name: Str, feet: Point) { paint_tag(pen, feet.moved(0, 8), name, 12) }

fn paint_tag(pen: Pen, at: Point, words: Str, height: F64) {
  pen.font = "600 {height.to_fixed(0)}px system-ui, sans-serif"
  pen.text_align = :center
  pen.text_baseline = :middle
  reach = max(pen.measure_text(words).width / 2.0 - height * 0.3, 0.1)
  line(pen, [at.moved(-reach, 0), at.moved(reach, 0)], height * 1.5, "#141936d0")
  pen.fill_style = "#fff6ea"
  pen.fill_text(words, at.x, at.y + 1.0)
}
