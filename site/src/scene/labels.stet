// The figures that are written on the picture.
import browser
import ../rules/flow { Spring }
import ../rules/outcome { Outcome }
import ../words { degrees }
import ./brush { Pen, line }
import ./layout { Camera, Patch, Point, center, column_width, place }

data Label { at: Point, words: Text, height: F64 }

// The room that a label may take. A font that's wider than this allows for is squeezed into it.
fn Label.patch(self) -> Patch {
  var letters = 0.0
  for letter in @words.chars {
    letters += if letter.is_digit() { 0.68 } else { 0.48 }
  }

  Patch { middle: @at, across: (letters / 2.0 + 0.45) * @height, down: 0.75 * @height }
}

fn labels_for(camera: Camera, springs: [Spring], outcome: Outcome) -> List<Label> {
  // The figures shrink less than the picture does, so that they can still be read on a phone.
  size = max(0.68 / camera.scale(), 1.0)
  var labels = List<Label>()
  for spring in springs {
    words = "{spring.water.units} × {degrees(spring.water.temperature)}"
    labels.push(Label { at: center(spring.spot).moved(0, -52), words, height: 14.0 * size })
  }

  // Where channels divide the water, each one shows its share.
  forks = outcome.flow.basins.filter(basin => basin.streams.size > 1)
  for stream in forks.flat_map(basin => basin.streams) {
    outlet = stream.outlet
    if outlet.course == :trickle { continue }
    at = center(outlet.from).toward(place(outlet.from.level + 1, outlet.to), 0.44)
    labels.push(Label { at, words: "{stream.water.units}", height: 11.0 * size })
  }

  for bath in outcome.baths {
    at = place(bath.span.level, bath.span.first).moved(-36, 27)
    labels.push(Label { at, words: degrees(bath.temperature), height: 14.0 * size })
  }

  labels
}

pub fn paint_labels(pen: Pen, camera: Camera, springs: [Spring], outcome: Outcome) {
  for label in labels_for(camera, springs, outcome) {
    paint_tag(pen, label.at, label.words, label.height, 2.0 * label.patch().across)
  }
}

pub fn paint_name(pen: Pen, name: Str, feet: Point) {
  paint_tag(pen, feet.moved(0, 8), name, 12, column_width)
}

fn paint_tag(pen: Pen, at: Point, words: Str, height: F64, widest: F64) {
  pen.font = "600 {height.to_fixed(0)}px system-ui, sans-serif"
  pen.text_align = :center
  pen.text_baseline = :middle
  width = min(pen.measure_text(words).width, widest - height * 0.9)
  reach = max(width / 2.0 - height * 0.3, 0.1)
  line(pen, [at.moved(-reach, 0), at.moved(reach, 0)], height * 1.5, "#141936d0")
  pen.fill_style = "#fff6ea"
  pen.fill_text(words, at.x, at.y + 1.0, max_width: width)
}
