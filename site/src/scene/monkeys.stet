// Paints a snow monkey, and what it's thinking.
import browser
import ../rules/monkey { Kind }
import ../rules/outcome { Guest, Mood }
import ./brush { Pen, disc, oval, placed, shape, sketch }
import ./layout { Patch, Point }
import ./walker { Pose, Walker }

data Coat { size: F64, fur: Str, shade: Str, face: Str }

fn coat_of(kind: Kind) -> Coat {
  match kind {
    :elder => Coat { size: 1.12, fur: "#cfc8c2", shade: "#8f8788", face: "#e0625c" }
    :mother(_) => Coat { size: 1.02, fur: "#c9a078", shade: "#936c50", face: "#ee7f72" }
    :youngster => Coat { size: 0.8, fur: "#96725a", shade: "#684c3e", face: "#f8b09c" }
  }
}

const ink = "#3a2430"
const sitting_neck = -35.0
const soaking_neck = -16.0

// `at` is the ground under the monkey, or the waterline if it's soaking.
pub fn paint_monkey(pen: Pen, guest: Guest, at: Point, pose: Pose, time: F64) {
  coat = coat_of(guest.monkey.kind)
  placed(pen, at, coat.size, () => {
    neck = match pose {
      :soaking => paint_shoulders(pen, coat, time)
      :hopping | :sitting => {
        if pose == :hopping {
          pen.translate(0, -14.0 * (time * 11.0).sin().abs())
          pen.rotate(0.14 * (time * 11.0).sin())
        } else if guest.mood != :too_hot and (time * 1.7).sin() > -0.3 {
          pen.translate(0.9 * (time * 47.0).sin(), 0)
        }

        paint_body(pen, coat)
      }
    }

    placed(pen, neck, 1, () => paint_head(pen, guest, coat, pose, time))
  })
}

// Where a monkey's face is once it has settled, with room for it to shiver and bob.
pub fn face_of(guest: Guest) -> Patch {
  walker = Walker.resting(guest)
  size = coat_of(guest.monkey.kind).size
  neck = if walker.pose(guest) == :soaking { soaking_neck } else { sitting_neck }
  Patch {
    middle: walker.position.moved(0, (neck + 1.5) * size),
    across: 13.0 * size,
    down: 11.5 * size,
  }
}

// This and the next return where the head goes.
fn paint_body(pen: Pen, coat: Coat) -> Point {
  shape(pen, "M-18 0l-4-8l2-2l-2-7l3-1l0-7Q-10-36 0-36T19-25l0 7l3 1l-2 7l2 2l-4 8z", coat.shade)
  oval(pen, Point(0, -15), 17, 15, coat.fur)
  sketch(pen, "M-15-21Q-12-10 2-13M15-21Q13-8-2-8", 2, coat.shade)
  for side in [-1.0, 1.0] { oval(pen, Point(9.0 * side, 0), 6, 3, "#6b4a50") }
  Point(0, sitting_neck)
}

fn paint_shoulders(pen: Pen, coat: Coat, time: F64) -> Point {
  swell = (time * 1.3).sin()
  oval(pen, Point(0, 2), 22.0 + 1.5 * swell, 6.5, "#ffffff70")
  shape(pen, "M-18 1Q-17-13 0-13T18 1Q0 8-18 1z", coat.shade)
  Point(0, soaking_neck + swell)
}

fn paint_head(pen: Pen, guest: Guest, coat: Coat, pose: Pose, time: F64) {
  ruff = "M0-16l3-2l1 2Q14-14 15-5l4 4l-2 2l2 5l-4 1l0 4Q8 16 0 16T-15 11l0-4l-4-1l2-5l-2-2l4-4Q-14-15 0-16z"
  for side in [-1.0, 1.0] { disc(pen, Point(16.0 * side, -5), 3.6, coat.face) }
  sketch(pen, ruff, 2.4, coat.shade)
  shape(pen, ruff, coat.fur)
  shape(pen, "M0-6C5-12 13-7 11 0Q10 3 8 4Q9 12 0 12T-8 4Q-10 3-11 0C-13-7-5-12 0-6z", coat.face)

  is_blissful = pose == :soaking and guest.mood == :content
  paint_features(pen, is_blissful, pose, time)
  match guest.monkey.kind {
    :elder => sketch(pen, "M-10-5q3-4 7-2M10-5q-3-4-7-2M-3 14l3 4l3-4", 2.8, "#ffffff")
    :mother(_) => paint_camellia(pen, Point(12, -12))
    :youngster => sketch(pen, "M0-16q-1-5-5-6M1-16q1-5 4-6", 2, coat.shade)
  }

  if is_blissful {
    paint_yuzu(pen, Point(-1, -21))
  } else if guest.seat is none and pose == :sitting {
    shape(pen, "M-13-11Q-10-22 0-21T10-13Q6-10 3-13Q-2-9-6-13Q-9-9-13-11z", "#ffffff")
  }
}

fn paint_features(pen: Pen, is_blissful: Bool, pose: Pose, time: F64) {
  if is_blissful or time.floor_mod(4.3) > 4.15 {
    sketch(pen, "M-7.5-2q2.5 2.5 5 0M7.5-2q-2.5 2.5-5 0", 1.3, ink)
  } else {
    for side in [-1.0, 1.0] {
      disc(pen, Point(4.8 * side, -1.5), 2.1, ink)
      disc(pen, Point(4.8 * side + 0.7, -2.2), 0.7, "#ffffff")
    }
  }

  sketch(pen, "M-1.4 3l.4 .6M1.4 3l-.4 .6", 1.1, ink)
  is_smiling = is_blissful or pose == :hopping
  sketch(pen, if is_smiling { "M-3.5 7q3.5 3 7 0" } else { "M-3 8.5q3-2.5 6 0" }, 1.2, ink)
}

fn paint_camellia(pen: Pen, at: Point) {
  for petal in 0..5 {
    angle = (72.0 * F64(petal)).to_radians()
    disc(pen, at.moved(3.3 * angle.cos(), 3.3 * angle.sin()), 2.9, "#d92f4f")
  }

  disc(pen, at, 1.9, "#ffd66b")
}

fn paint_yuzu(pen: Pen, at: Point) {
  oval(pen, at, 7, 6, "#ffbe2e")
  disc(pen, at.moved(-2, -2), 1.8, "#ffe9a0")
  oval(pen, at.moved(3, -6), 3.6, 1.7, "#3f8f4f")
}

fn thought_at(guest: Guest, at: Point, pose: Pose) -> Point? {
  if pose == :hopping or guest.mood is :content | :no_bath { return none }
  height = coat_of(guest.monkey.kind).size * (if pose == :soaking { 34.0 } else { 53.0 })
  at.moved(13, -height - 12.0)
}

// Where a monkey's bubble is once it has settled.
pub fn thought_of(guest: Guest) -> Patch? {
  walker = Walker.resting(guest)
  Patch { middle: try thought_at(guest, walker.position, walker.pose(guest)), across: 10, down: 10 }
}

// A bubble that shows what's wrong, if anything is.
pub fn paint_thought(pen: Pen, guest: Guest, at: Point, pose: Pose) {
  bubble = thought_at(guest, at, pose) else return
  placed(pen, bubble, 1, () => {
    disc(pen, Point(0, 1), 13.5, "#14193640")
    shape(pen, "M-9 6l0 10l9-6z", "#ffffff")
    disc(pen, Point(0, 0), 12.5, "#ffffff")
    paint_complaint(pen, guest.mood, guest.monkey.kind)
  })
}

fn paint_complaint(pen: Pen, mood: Mood, kind: Kind) {
  flame = "M0-9Q8-2 6 4Q4 8 0 8T-6 4Q-7 0-4-3L-2 0Q-3-5 0-9z"
  snowflake = "M0-8v16M-7-4l14 8M7-4l-14 8M-2-7l2 2l2-2M-2 7l2-2l2 2"
  heart = "M0 8C-13-1-5-11 0-4C5-11 13-1 0 8z"
  match mood {
    :too_hot => shape(pen, flame, "#e8553a")
    :too_cold => sketch(pen, snowflake, 1.7, "#3474d6")
    :wrong_company if kind == :elder => sketch(pen, "M-8 1l3-5l3 9l4-11l3 10l3-5", 1.8, ink)
    :wrong_company => shape(pen, heart, "#e0527c")
    :no_seat => sketch(pen, "M-6 0h.1M0 0h.1M6 0h.1", 3.4, ink)
    :cut_off => sketch(pen, "M-4-4c1-6 11-3 7 2l-3 3v1M0 7v.1", 2.4, ink)
    :no_bath | :content => {}
  }
}
