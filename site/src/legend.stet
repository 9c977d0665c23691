// The keys to the picture's colors.
import browser
import ./rules/minerals { Mineral }
import ./rules/outcome { scalding }
import ./rules/water { Temperature }
import ./scene/colors { water_color }
import ./words { degrees }

const hottest = 1000

// They're close together where monkeys bathe.
const marks: List<Temperature> = [0, 100, 200, 300, 400, scalding, 900]

// The canvas has one pixel for each temperature.
fn paint_scale(element: HTMLCanvasElement) {
  pen = element.get_context("2d") else return
  for temperature in 0..=hottest {
    pen.fill_style = water_color(temperature)
    pen.fill_rect(F64(temperature), 0, 1, 1)
  }
}

// It comes back blank when the browser's graphics restart.
fn keep_scale_painted(element: HTMLCanvasElement) {
  paint_scale(element)
  element.on_contextrestored(_ => paint_scale(element))
}

pub view WaterKey() {
  <figure class="water-key">
    <figcaption><b>"Water"</b> " shows how warm it is now."</figcaption>
    <canvas
      width={hottest + 1}
      height="1"
      role="img"
      aria-label="From blue when cold, through green at about 40°, to orange when scalding"
      on.mount={keep_scale_painted(element)}
    ></canvas>
    <div class="marks">
      for mark in marks {
        <span class="mark" class.scalding={mark == scalding} style.left="{100 * mark / hottest}%">
          {degrees(mark)}
          if mark == scalding { " scalding" }
        </span>
      }
    </div>
  </figure>
}

pub view MineralKey() {
  <figure>
    <figcaption><b>"Pool walls"</b> " record warmth in minerals, newest on top."</figcaption>
    <ol>
      for mineral in Mineral.all {
        <li style.border-color={mineral.color}>
          <div>{mineral.label}</div>
          <span class="sr-only">" from "</span>
          {degrees(mineral.from)}
        </li>
      }
    </ol>
  </figure>
}
