// Chalks out what a click or a drag is about to do.
import browser
import math { tau }
import ../rules/carving { Carving }
import ../rules/grid { Spot }
import ../rules/stroke { Change }
import ./brush { Pen, line, placed, shape, sketch }
import ./layout { Point, center, place }

const carving_chalk = "#1c2f7a"
const filling_chalk = "#b8324a"

pub fn paint_aim(pen: Pen, spot: Spot, is_refused: Bool) {
  placed(pen, center(spot), 1, () => {
    sketch(pen, "M-50-16v-12h12M50-16v-12h-12M-50 16v12h12M50 16v12h-12", 2.5, "#ffffff")
    if is_refused { sketch(pen, "M32-20l12 12M44-20l-12 12", 3.5, filling_chalk) }
  })
}

// Rings a piece that's been picked up, and points to where it would go.
pub fn paint_held(pen: Pen, spot: Spot, goal: Spot?) {
  pen.set_line_dash([5, 7])
  ring(pen, center(spot).moved(0, 8), 4, carving_chalk)
  if goal is some(to) and to != spot { arrow(pen, center(spot), center(to), carving_chalk) }
  pen.set_line_dash(List<F64>())
}

pub fn paint_plan(pen: Pen, spot: Spot, change: Change) {
  paint_aim(pen, spot, change is :refuse(_))
  match change {
    :carve(added) => for carving in added { chalk(pen, carving, carving_chalk) }
    :fill_in(removed) => for carving in removed { chalk(pen, carving, filling_chalk) }
    :refuse(_) => {}
  }
}

fn chalk(pen: Pen, carving: Carving, color: Str) {
  from = center(carving.spot)
  pen.set_line_dash([5, 7])
  if carving.cut == :pool {
    ring(pen, from, 2, color)
  } else {
    arrow(pen, from, place(carving.spot.level + 1, carving.spot.column + carving.cut.across), color)
  }

  pen.set_line_dash(List<F64>())
}

fn ring(pen: Pen, at: Point, width: F64, color: Str) {
  pen.stroke_style = color
  pen.line_width = width
  pen.begin_path()
  pen.ellipse(at.x, at.y, 50, 21, 0, 0, tau)
  pen.stroke()
}

fn arrow(pen: Pen, from: Point, to: Point, color: Str) {
  line(pen, [from, to], 3, color)
  placed(pen, to, 1, () => {
    pen.rotate((to.y - from.y).atan2(to.x - from.x))
    shape(pen, "M5 0l-17-9v18z", color)
  })
}
