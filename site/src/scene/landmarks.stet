// Paints what was on the slope before the player came.
import browser
import ../rules/flow { Spring }
import ../rules/grid { Spot }
import ./backdrop { paint_pine }
import ./brush { Pen, disc, glow, oval, placed, shape }
import ./colors { water_color, wet_rock }
import ./layout { Point, center, scatter }

pub fn paint_crag(pen: Pen, spot: Spot) {
  placed(pen, center(spot), 1, () => {
    if (spot.level + spot.column) % 2 == 0 { pen.scale(-1, 1) }
    oval(pen, Point(0, 20), 54, 10, "#4a558c50")
    if scatter(spot.column, spot.level) < 0.45 { paint_pine(pen, Point(31, 6), 0.7) }
    shape(pen, "M-48 20l7-34l15-10l10-22l24 4l13 24l17 7l10 31q-48 10-96 0z", "#565c86")
    shape(pen, "M-48 20l7-34l15-10l10-22l8 30l-9 17l5 24q-20-1-36-5z", "#41466f")
    shape(pen, "M-29-21l12-28l27 4l13 26q-9 3-14-6q-8 9-16 0q-10 10-22 4z", "#eceefc")
    shape(pen, "M22-18l18 5l4 13q-8 2-11-5q-9 0-11-13z", "#dcdff6")
  })
}

pub fn paint_stone(pen: Pen, spot: Spot) {
  placed(pen, center(spot), 1, () => {
    shape(pen, "M-31 20q-1-14 9-16h44q10 2 9 16q-31 8-62 0z", "#565c86")
    oval(pen, Point(0, 7), 27, 8, "#7d83ac")
  })
}

pub fn paint_spring(pen: Pen, spring: Spring, time: F64) {
  placed(pen, center(spring.spot), 1, () => {
    if spring.is_hot() {
      glow(pen, Point(0, -4), 84, "255 170 110", 0.5)
      shape(pen, "M-42 2l5-20l17-3l9-11l21 2l8 10l17 2l7 20z", "#675874")
      oval(pen, Point(0, 1), 42, 18, wet_rock)
      oval(pen, Point(0, 0), 35, 14, "#d9a04e")
    } else {
      shape(pen, "M-42 2l6-26l14 4l9-22l17 7l9-6l11 21l11-2l7 24z", "#a5d8f5")
      shape(pen, "M-22-20l9-22l5 40h-20zM13-41l11 21l-6 20h-9z", "#e6f7ff")
      oval(pen, Point(0, 1), 42, 16, "#7db8e8")
    }

    color = water_color(spring.water.temperature)
    oval(pen, Point(0, 1), 30, 11, color)
    for bubble in 0..6 {
      age = (time * 0.8 + scatter(bubble, 5)).floor_mod(1.0)
      at = Point(8.0 * F64(bubble) - 20.0, 8.0 * scatter(bubble, 6) - 2.0 - 4.0 * age)
      disc(pen, at, 3.2 * age, "#ffffffa0")
    }
  })
}
