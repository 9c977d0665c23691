// Steam, snow and lanterns. Each speck's place is worked out from the time, so nothing is stored.
import browser
import math { pi }
import ../rules/basin { Basin }
import ../rules/grid { Spot, column_count }
import ./brush { Pen, disc, glow, oval, placed, shape }
import ./layout { Camera, Point, center, scatter, scene_height }

// Water steams from 20°, and more thickly the hotter it is.
pub fn paint_steam(pen: Pen, basins: [Basin], time: F64) {
  for basin in basins {
    warmth = min(F64(basin.water.temperature - 200) / 300.0, 1.0)
    if basin.water.units == 0 or warmth <= 0.0 { continue }
    for spot in basin.span.spots() { paint_plume(pen, spot, warmth, time) }
  }
}

fn paint_plume(pen: Pen, spot: Spot, thickness: F64, time: F64) {
  puffs = 4
  seed = spot.level * column_count + spot.column
  for puff in 0..puffs {
    cycle = time / 5.0 + scatter(seed, 1) + F64(puff) / F64(puffs)
    age = cycle.floor_mod(1.0)
    aside = 50.0 * scatter(seed * puffs + puff, cycle.floor().to_int_clamped() % 50) - 25.0
    at = center(spot).moved(aside + 34.0 * age * age + 7.0 * (cycle * 6.0).sin(), -100.0 * age)
    glow(pen, at, 17.0 + 30.0 * age, "255 250 248", 0.5 * thickness * (age * pi).sin())
  }
}

pub fn paint_snowfall(pen: Pen, camera: Camera, time: F64) {
  width = camera.right() - camera.left()
  height = scene_height - camera.top()
  for flake in 0..110 {
    nearness = scatter(flake, 1)
    x = scatter(flake, 2) * width + time * 9.0 + 14.0 * (time * 0.6 + F64(flake)).sin()
    y = scatter(flake, 3) * height + time * (16.0 + 30.0 * nearness)
    at = Point(camera.left() + x.floor_mod(width), camera.top() + y.floor_mod(height))
    disc(pen, at, 0.8 + 1.8 * nearness, "#ffffffc0")
  }
}

// Paper lanterns rise from the river, `seconds` after the troop has all got warm.
pub fn paint_lanterns(pen: Pen, camera: Camera, seconds: F64) {
  count = 22
  for lantern in 0..count {
    nearness = scatter(lantern, 7)
    risen = seconds * (45.0 + 55.0 * nearness) - 420.0 * scatter(lantern, 8)
    if risen < 0.0 { continue }
    x = camera.left() + (camera.right() - camera.left()) * (F64(lantern) + 0.5) / F64(count)
    y = scene_height + 40.0 - risen.floor_mod(scene_height - camera.top() + 500.0)
    placed(pen, Point(x + 16.0 * (risen / 90.0).sin(), y), 0.55 + 0.5 * nearness, () => {
      glow(pen, Point(0, 0), 42, "255 170 80", 0.55)
      shape(pen, "M-7 13L-11-8Q0-20 11-8L7 13z", "#ff9f4a")
      oval(pen, Point(0, 5), 6, 8, "#ffe7a8")
    })
  }
}
