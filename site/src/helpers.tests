// Steps and questions that the page tests share. A spot is a level and a column.
import json
import test_tabs { BrowserTab, css, open_blank_tab, role, wait }
import ./rules/carving { Carving }
import ./rules/grid { Spot }
import ./rules/minerals { Deposits, bands_at }
import ./rules/mountain { slopes }
import ./rules/own { OwnSlope }
import ./rules/progress { Progress }
import ./rules/samples { fork, fork_solution }
import ./rules/shape { Shape }
import ./scene/layout { Camera, Point, place }

pub const crag = "No monkey can get past here."
pub const dry_pool = "A dry pool. No water reaches it."

// A low frame rate makes the long waits quick. Tabs share their storage if they share a `browser`.
pub fn open_game(
  address: Str = "/",
  browser: Str = "tab",
  frame_rate: Int = 10,
  has_touch: Bool = false,
  width: Int? = none,
) -> BrowserTab {
  tab = open_blank_tab(browser: browser)
  if has_touch { tab.add_touch_screen() }
  tab.visit(address)
  tab.set_frame_rate(frame_rate)
  if width is some(pixels) { tab.resize(pixels, 800) }
  tab
}

pub fn saved(tab: BrowserTab) -> Progress {
  json.decode<Progress>(tab.stored(:unsent, "progress") else panic("nothing has been saved"))
}

pub fn saved_minerals(tab: BrowserTab) -> Deposits {
  json.decode<Deposits>(tab.stored(:local, "minerals") else return Deposits {})
}

pub fn saved_layers(tab: BrowserTab, spot: Spot, slope_name: Str = "First Soak") -> Int {
  bands_at(saved_minerals(tab).crusts_on(slope_name), spot).sum(band => band.thickness)
}

pub fn slope_canvas() -> Text { css("#slope") }

pub fn pixel_of(tab: BrowserTab, point: Point) -> Point {
  box = tab.bounding_box(slope_canvas())
  Camera { width: box.width, height: box.height }.to_pixel(point)
}

// The color in the next frame, or "clear" where the backdrop shows through.
pub fn color_at(tab: BrowserTab, point: Point) -> Text {
  wait(110ms)
  pixel = pixel_of(tab, point)
  color = tab.color_at(slope_canvas(), pixel.x, pixel.y)
  if color.a == 0 { "clear" } else { "rgb({color.r} {color.g} {color.b})" }
}

pub fn point_at(tab: BrowserTab, level: Int, column: Int) {
  pixel = pixel_of(tab, place(level, column))
  tab.point_at(slope_canvas(), pixel.x, pixel.y)
}

// Each end is a level and a column.
pub fn drag(tab: BrowserTab, from: (Int, Int), to: (Int, Int)) {
  point_at(tab, from.0, from.1)
  tab.pointer_down()
  point_at(tab, to.0, to.1)
  tab.pointer_up()
}

pub fn click_at(tab: BrowserTab, level: Int, column: Int) {
  drag(tab, (level, column), (level, column))
}

// Chooses the carving's tool, and then clicks for a pool or drags down for a channel.
pub fn carve(tab: BrowserTab, carving: Carving) {
  (level, column) = (carving.spot.level, carving.spot.column)
  tab.click(match carving.cut {
    :pool => "Pool"
    :fall => "Fall"
    :left_spillway | :right_spillway => "Spillway"
  })

  down = if carving.cut == :pool { 0 } else { 1 }
  drag(tab, (level, column), (level + down, column + carving.cut.across))
}

pub fn readout(tab: BrowserTab) -> Text { tab.texts(css(".readout")).join("") }

pub fn readout_at(tab: BrowserTab, level: Int, column: Int) -> Text {
  point_at(tab, level, column)
  readout(tab)
}

pub fn moods(tab: BrowserTab) -> List<Text> { tab.texts(css(".mood")) }

pub fn title(tab: BrowserTab) -> List<Text> { tab.texts(css(".title > *")) }

// With `copy_of`, it starts from the slope that's showing, which has that name.
pub fn make_slope(tab: BrowserTab, name: Str, copy_of: Str? = none) {
  tab.click("Make a slope")
  tab.type("Name", name)
  if copy_of is some(original) { tab.click("A copy of “{original}”") }
  tab.click("Make it")
}

pub fn listed(tab: BrowserTab) -> List<Text> {
  tab.click("Your slopes")
  rows = tab.texts(role(:menuitemradio))
  tab.press("escape")
  rows
}

// They're counted from 1.
pub fn visit_own(tab: BrowserTab, number: Int) {
  tab.click("Your slopes")
  tab.click(css("[role=menuitemradio]:nth-of-type({number})"))
}

pub fn rename_slope(tab: BrowserTab, name: Str) {
  tab.click("Rename this slope")
  tab.type("Name", name)
  tab.click("Rename")
}

pub fn delete_slope(tab: BrowserTab) {
  tab.click("Delete this slope")
  tab.click("Delete")
}

pub fn place_spring(tab: BrowserTab, spot: (Int, Int), units: Str, degrees: Str) {
  tab.click("Spring")
  tab.type("Units", units)
  tab.type("Degrees", degrees)
  click_at(tab, spot.0, spot.1)
}

pub fn place_monkey(tab: BrowserTab, spot: (Int, Int), rank: Str, likes: Int) {
  tab.click("Monkey")
  tab.click(rank)
  tab.type("Likes", "{likes}")
  click_at(tab, spot.0, spot.1)
}

// It's left in Shape, with nothing carved.
pub fn make_tub(tab: BrowserTab) {
  make_slope(tab, "Tub")
  place_spring(tab, (0, 4), "10", "46")
  place_monkey(tab, (3, 1), "Elder", 42)
  place_monkey(tab, (3, 7), "Elder", 41)
}

// It's left in Carve, with par 1 and pools at (1,4) and (1,5).
pub fn make_solved_tub(tab: BrowserTab) {
  make_tub(tab)
  tab.click("Carve")
  for column in [4, 5] { click_at(tab, 1, column) }
}

// It's left in Shape, solved in 3 by carvings that need the odd unit.
pub fn make_fork(tab: BrowserTab) {
  (spring, elder) = (fork().springs[0], fork().monkeys[0])
  make_slope(tab, "Fork")
  (units, degrees) = (spring.water.units, spring.water.temperature / 10)
  place_spring(tab, (spring.spot.level, spring.spot.column), "{units}", "{degrees}")
  place_monkey(tab, (elder.home.level, elder.home.column), "Elder", elder.favorite / 10)
  tab.click("Carve")
  for carving in fork_solution() { carve(tab, carving) }
  tab.click("Shape")
}

// Gives the link without its site, as a tab takes it.
pub fn share(tab: BrowserTab) -> Text {
  tab.click("Share")
  link = tab.value("Link")
  expect tab.copied() == link and tab.is_visible("The link is copied.") and link.size <= 2000
  tab.click("Done")
  (site, some(code)) = link.cut_text("/#") else panic("{link} has no code")
  expect site.starts_with("http")
  "/#{code}"
}

// They're copies of The Whole Troop, and the last is showing.
pub fn store_own_slopes(tab: BrowserTab, count: Int, name: Str, is_heard: Bool = true) {
  var progress = Progress {}
  for number in 0..count {
    expect progress.add("own-{number}", OwnSlope.made(name, Shape.of_slope(slopes[7]))) == :done
  }

  tab.store(:unsent, "progress", json.encode(progress), is_heard: is_heard)
}
