// Chalks out what a click or a drag is about to do.
import browser
import math { tau }
import ../rules/carving { Carving }
import ../rules/grid { Spot }
import ../rules/stroke { Change }
import ./brush { Pen, line, placed, shape, sketch }
import ./layout { center, place }

const carving_chalk = "#1c2f7a"
const filling_chalk = "#b8324a"

pub fn paint_plan(pen: Pen, spot: Spot, change: Change) {
  placed(pen, center(spot), 1, () => {
    sketch(pen, "M-50-16v-12h12M50-16v-12h-12M-50 16v12h12M50 16v12h-12", 2.5, "#ffffff")
    if change is :refuse(_) { sketch(pen, "M32-20l12 12M44-20l-12 12", 3.5, filling_chalk) }
  })

  match change {
    :carve(added) => for carving in added { chalk(pen, carving, carving_chalk) }
    :fill_in(removed) => for carving in removed { chalk(pen, carving, filling_chalk) }
    :refuse(_) => {}
  }
}

fn chalk(pen: Pen, carving: Carving, color: Str) {
  from = center(carving.spot)
  pen.set_line_dash([5, 7])
  if carving.cut == :pool {
    pen.stroke_style = color
    pen.line_width = 2
    pen.begin_path()
    pen.ellipse(from.x, from.y, 50, 21, 0, 0, tau)
    pen.stroke()
  } else {
    to = place(carving.spot.level + 1, carving.spot.column + carving.cut.across)
    line(pen, [from, to], 3, color)
    placed(pen, to, 1, () => {
      pen.rotate((to.y - from.y).atan2(to.x - from.x))
      shape(pen, "M5 0l-17-9v18z", color)
    })
  }

  pen.set_line_dash(List<F64>())
}
