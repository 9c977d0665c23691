import test_tabs { BrowserTab, css, wait }
import ./helpers { click_at, color_at, open_game }
import ./scene/colors { water_color }
import ./scene/layout { place }

with test_tabs

test "the key shows each mineral's name and temperature, with no need to point at it" {
  tab = open_game()
  tab.resize(each(1280, 320), 800)
  names = tab.bounding_boxes(css("figure li > :first-child"))
  expect names.size == 7 and names.all(name => name.width > 10.0)
  expect tab.texts(css("figure li > :first-child"))
    == ["Silica", "Jade", "Moss", "Ochre", "Coral", "Rust", "Cinnabar"]
  expect tab.texts(css("figure li"))[3] == "Ochre from 36°"
  expect not tab.overflows_horizontally(css("figure li, html"))
}

// The color of the water's key where its scale puts a temperature.
fn key_color(tab: BrowserTab, temperature: Int) -> Text {
  bar = css(".water-key canvas")
  box = tab.bounding_box(bar)
  color = tab.color_at(bar, box.width * (F64(temperature) + 0.5) / 1001.0, box.height / 2.0)
  "rgb({color.r} {color.g} {color.b})"
}

test "a bath's water matches the water's key, and its wall the minerals' key" {
  tab = open_game()
  expect tab.texts(css("figcaption b")) == ["Water", "Pool walls"]
  for column in [4, 5] { click_at(tab, 4, column) }
  tab.hover(css("h1"))
  tab.set_frame_rate(2)
  wait(8s)
  tab.set_frame_rate(10)
  wait(500ms)
  expect color_at(tab, place(4, 5).moved(42, 2)) == key_color(tab, 424)
  expect color_at(tab, place(4, 5).moved(22, 28)) == "rgb(238 141 90)"
}

test "the water's key has the water's own colors, with each figure at its temperature" {
  tab = open_game()
  tab.resize(each(1280, 320), 800)
  for temperature in 0..=1000 by 50 {
    expect key_color(tab, temperature) == water_color(temperature)
  }

  bar = tab.bounding_box(css(".water-key canvas"))
  marks = tab.bounding_boxes(css(".water-key .mark"))
  expect tab.texts(css(".water-key .mark"))
    == ["0°", "10°", "20°", "30°", "40°", "50° scalding", "90°"]
  for at, temperature in [0.0, 100.0, 200.0, 300.0, 400.0, 500.0, 900.0] {
    expect marks[at].x.is_near(bar.x + bar.width * temperature / 1000.0, 1.0)
    expect marks.count(other => other.overlaps(marks[at])) == 1
  }

  expect not tab.overflows_horizontally(css(".water-key, html"))
}
