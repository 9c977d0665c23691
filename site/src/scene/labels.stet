// The figures that are written on the picture.
import browser
import ../rules/basin { Basin }
import ../rules/flow { Spring }
import ../rules/outcome { Outcome }
import ../rules/seating { Bath }
import ../words { degrees }
import ./brush { Pen, line }
import ./layout { Camera, Patch, Point, center, column_width, place }
import ./monkeys { face_of, thought_of }
import ./terraces { bowl_at }

pub data Label { at: Point, words: Text, height: F64 }

// The room that a label may take. A font that's wider than this allows for is squeezed into it.
fn Label.patch(self) -> Patch {
  var letters = 0.0
  for letter in @words.chars {
    letters += if letter.is_digit() { 0.68 } else { 0.48 }
  }

  Patch { middle: @at, across: (letters / 2.0 + 0.45) * @height, down: 0.75 * @height }
}

// What the next label should keep off. `taken` is the labels so far. `size` scales the lettering.
data Sheet {
  camera: Camera,
  size: F64,
  faces: List<Patch>,
  thoughts: List<Patch>,
  taken: List<Patch> = [],
}

const no_faults = (false, 0, 0)

// What's wrong with putting a label there, worst first.
fn Sheet.faults(self, patch: Patch, taken: [Patch]) -> (Bool, Int, Int) {
  (
    patch.middle.x - patch.across < @camera.left()
      or patch.middle.x + patch.across > @camera.right(),
    @faces.count(face => face.overlaps(patch)),
    taken.count(other => other.overlaps(patch)),
  )
}

// Puts a label at the nearest of its places where it hides nothing, or failing that just a thought.
// If there's no such place it shrinks, and in the end takes the place where it hides least.
fn Sheet.fit(self, usual: Label, taken: [Patch], places_for: fn(Patch) -> List<Point>) -> Label {
  here = usual.patch()
  if @faults(here, taken) == no_faults and not @thoughts.any(thought => thought.overlaps(here)) {
    return usual
  }

  var label = copy usual
  for part in [1.0, 0.85, 0.7, 0.55] {
    label.height = usual.height * part
    room = label.patch()
    best = ([usual.at] + places_for(room)).min_by(middle => {
      patch = Patch { ..room, middle }
      distance = (middle.x - usual.at.x).hypot(middle.y - usual.at.y).to_int_clamped()
      (@faults(patch, taken), @thoughts.count(thought => thought.overlaps(patch)), distance)
    })

    label.at = best else panic("there's always the usual place")
    if @faults(label.patch(), taken) == no_faults { break }
  }

  label
}

fn Sheet.add(edit self, usual: Label, places_for: fn(Patch) -> List<Point>) -> Label {
  label = @fit(usual, @taken, places_for)
  @taken.push(label.patch())
  label
}

// Words shrink less than the picture does, so that they can still be read on a phone.
pub fn lettering(camera: Camera) -> F64 { max(0.68 / camera.scale(), 1.0) }

// They make way for where the monkeys will settle, so they stay put while the monkeys walk there.
//
// Each keeps off those that were placed before it, so the order matters. Springs go first, so that
// theirs seldom move as the player carves. Baths go last, since theirs have the most places to go.
// They're listed in the same order, which paints a bath's on top if any still overlap.
pub fn labels_for(camera: Camera, springs: [Spring], outcome: Outcome) -> List<Label> {
  var sheet = Sheet {
    camera,
    size: lettering(camera),
    faces: outcome.guests.map(face_of),
    thoughts: outcome.guests.filter_map(thought_of),
  }

  at_springs = sheet.label_springs(springs)
  at_forks = sheet.label_forks(outcome.flow.basins)
  at_baths = sheet.label_baths(outcome.baths)
  sheet.spread_out(springs, at_springs, at_forks + at_baths) + at_forks + at_baths
}

fn Sheet.label_springs(edit self, springs: [Spring]) -> List<Label> {
  var labels = List<Label>()
  for spring in springs {
    usual = @spring_label(spring)
    labels.push(@add(usual, _ => places_along(usual.at, center(spring.spot))))
  }

  labels
}

// Where channels divide the water, each one shows its share.
fn Sheet.label_forks(edit self, basins: [Basin]) -> List<Label> {
  var labels = List<Label>()
  forks = basins.filter(basin => basin.streams.size > 1)
  for stream in forks.flat_map(basin => basin.streams) {
    outlet = stream.outlet
    if outlet.course == :trickle { continue }
    (top, foot) = (center(outlet.from), place(outlet.from.level + 1, outlet.to))
    usual = Label {
      at: top.toward(foot, 0.44),
      words: "{stream.water.units}",
      height: 11.0 * @size,
    }

    labels.push(@add(usual, _ => places_along(top, foot)))
  }

  labels
}

fn Sheet.label_baths(edit self, baths: [Bath]) -> List<Label> {
  var labels = List<Label>()
  for bath in baths {
    at = place(bath.span.level, bath.span.first).moved(-36, 27)
    usual = Label { at, words: degrees(bath.temperature), height: 14.0 * @size }
    labels.push(@add(usual, room => places_at_bath(bath, baths, room.across)))
  }

  labels
}

// A player can crowd springs together. Once the rest are placed, a spring whose label is still in
// the way looks further afield. `first_tries` has a label for each spring.
fn Sheet.spread_out(self, springs: [Spring], first_tries: [Label], rest: [Label]) -> List<Label> {
  var labels: List<Label> = first_tries
  fixed = rest.map(Label.patch)
  for at, spring in springs {
    var others = labels.map(Label.patch) + fixed
    own = others.remove(at)
    if others.any(other => other.overlaps(own)) {
      labels[at] = @fit(@spring_label(spring), others, _ => places_around(center(spring.spot)))
    }
  }

  labels
}

fn Sheet.spring_label(self, spring: Spring) -> Label {
  words = "{spring.water.units} × {degrees(spring.water.temperature)}"
  Label { at: center(spring.spot).moved(0, -52), words, height: 14.0 * @size }
}

fn places_around(spring: Point) -> List<Point> {
  List.filled_by(7 * 12, at => spring.moved(12.0 * F64(at % 7 - 3), 8.0 * F64(at / 7) - 52.0))
}

// Places on the line between two points, and just to each side of it.
fn places_along(from: Point, to: Point) -> List<Point> {
  on_line = List.filled_by(9, step => from.toward(to, 0.1 * F64(step + 1)))
  on_line.flat_map(point => [point, point.moved(-12, 0), point.moved(12, 0)])
}

// Places on a bath's water or its wall, or at its ends with the label still touching the rim. None
// is so near another bath that the label could be taken for that one's.
fn places_at_bath(bath: Bath, baths: [Bath], across: F64) -> List<Point> {
  neighbors =
    baths.filter(other => other != bath and (other.span.level - bath.span.level).abs() <= 1)
  other_bowls = neighbors.flat_map(other => other.span.spots()).map(bowl_at)
  var places = List<Point>()
  for spot in bath.span.spots() {
    bowl = bowl_at(spot)
    step = (bowl.across + across - 7.0) / 6.0
    for steps in -6..=6 {
      for down in -9..=39 by 6 {
        at = center(spot).moved(step * F64(steps), F64(down))
        gap = bowl.distance_to(at)
        if other_bowls.all(other => other.distance_to(at) > gap + 8.0) { places.push(at) }
      }
    }
  }

  places
}

pub fn paint_labels(pen: Pen, labels: [Label]) {
  for label in labels {
    paint_tag(pen, label.at, label.words, label.height, 2.0 * label.patch().across)
  }
}

pub fn paint_name(pen: Pen, name: Str, feet: Point, size: F64 = 1.0) {
  paint_tag(pen, feet.moved(0, 8.0 * size), name, 12.0 * size, column_width)
}

fn paint_tag(pen: Pen, at: Point, words: Str, height: F64, widest: F64) {
  pen.font = "600 {height.to_fixed(0)}px system-ui, sans-serif"
  pen.text_align = :center
  pen.text_baseline = :middle
  width = min(pen.measure_text(words).width, widest - height * 0.9)
  reach = max(width / 2.0 - height * 0.3, 0.1)
  line(pen, [at.moved(-reach, 0), at.moved(reach, 0)], height * 1.5, "#141936d0")
  pen.fill_style = "#fff6ea"
  pen.fill_text(words, at.x, at.y + 1.0, max_width: width)
}
