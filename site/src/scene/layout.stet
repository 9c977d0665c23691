// Where things are in the picture. It's measured in its own units, which a Camera fits to a canvas.
import ../rules/grid { Spot, column_count, level_count }
import ../rules/stroke { Aim }

pub const scene_width = 1000.0
pub const scene_height = 900.0
pub const column_width = 104.0
const level_height = 90.0

const middle = scene_width / 2.0
const top_ledge = 196.0

// A spot reaches this far above the middle of its ledge, and takes in the cliff below.
const headroom = 36.0

pub data Point { x: F64, y: F64 }

pub fn Point.new(x: F64, y: F64) -> Point { Point { x, y } }

pub fn Point.moved(self, right: F64, down: F64) -> Point { Point(@x + right, @y + down) }

pub fn Point.toward(self, other: Point, part: F64) -> Point {
  @moved((other.x - @x) * part, (other.y - @y) * part)
}

// A rectangle, which reaches `across` to each side of its middle, and `down` above and below it.
pub data Patch { middle: Point, across: F64, down: F64 }

pub fn Patch.overlaps(self, other: Patch) -> Bool {
  (@middle.x - other.middle.x).abs() < @across + other.across
    and (@middle.y - other.middle.y).abs() < @down + other.down
}

pub fn Patch.distance_to(self, point: Point) -> F64 {
  right = max((point.x - @middle.x).abs() - @across, 0.0)
  right.hypot(max((point.y - @middle.y).abs() - @down, 0.0))
}

// The middle of a ledge. It wanders a little, and curves away beyond the outermost columns.
pub fn ledge_y(level: Int, x: F64) -> F64 {
  step = F64(level)
  wander = 5.0 * (x / 130.0 + step * 1.9).sin() + 2.5 * (x / 57.0 + step * 4.3).sin()
  out = (x - middle).abs()
  shoulder = max(out - 440.0 - 22.0 * step, 0.0)
  droop = out * out / 16000.0 + shoulder * shoulder / (shoulder + 160.0) * (0.8 - 0.1 * step)
  top_ledge + step * level_height + wander + droop
}

// This also works for the level below the lowest, where the river is.
pub fn place(level: Int, column: Int) -> Point {
  x = middle + F64(column - column_count / 2) * column_width
  Point(x, ledge_y(level, x))
}

pub fn center(spot: Spot) -> Point { place(spot.level, spot.column) }

pub fn aim_nearest(point: Point) -> Aim {
  across = (point.x - middle) / column_width + F64(column_count) / 2.0
  column = across.floor().to_int_clamped(0, column_count - 1)
  var level = 0
  while level + 1 < level_count and point.y >= ledge_y(level + 1, point.x) - headroom { level += 1 }
  Aim {
    spot: Spot(level, column),
    side: if point.x < place(level, column).x { :left } else { :right },
  }
}

pub fn is_on_slope(point: Point) -> Bool {
  (point.x - middle).abs() <= column_width * F64(column_count) / 2.0
    and ledge_y(0, point.x) <= point.y + headroom <= ledge_y(level_count, point.x)
}

// Shows the whole scene, standing on the canvas's bottom edge. Any spare room is filled by scenery.
pub data Camera { width: F64, height: F64 }

pub fn Camera.scale(self) -> F64 { min(@width / scene_width, @height / scene_height) }

pub fn Camera.to_scene(self, pixel: Point) -> Point {
  Point(middle + (pixel.x - @width / 2.0) / @scale(), scene_height + (pixel.y - @height) / @scale())
}

pub fn Camera.to_pixel(self, point: Point) -> Point {
  Point(@width / 2.0 + (point.x - middle) * @scale(), @height + (point.y - scene_height) * @scale())
}

pub fn Camera.left(self) -> F64 { @to_scene(Point(0, 0)).x }

pub fn Camera.right(self) -> F64 { @to_scene(Point(@width, 0)).x }

pub fn Camera.top(self) -> F64 { @to_scene(Point(0, 0)).y }

// A number from 0 up to 1 that looks random, and is the same in every frame.
pub fn scatter(index: Int, salt: Int) -> F64 {
  ((F64(index) * 127.1 + F64(salt) * 311.7).sin() * 43758.5453).floor_mod(1.0)
}
