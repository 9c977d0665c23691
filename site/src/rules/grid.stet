// The mountainside is a grid of ledges. Level 0 is the highest, and column 0 is on the left.
import json { Json }

pub const level_count = 7
pub const column_count = 9

pub type Level = Int where 0 <= it < level_count
pub type Column = Int where 0 <= it < column_count

pub data Spot { level: Level, column: Column }
pub Spot is Json

pub fn Spot.new(level: Level, column: Column) -> Spot { Spot { level, column } }

// Returns none if that's off the slope.
pub fn Spot.moved(self, down: Int, right: Int) -> Spot? {
  Spot(try Level.of(@level + down), try Column.of(@column + right))
}

pub fn Spot.mirrored(self) -> Spot {
  claim result.level == @level and result.column + @column == 8

  Spot(@level, column_count - 1 - @column)
}

// A stretch of one ledge, with both of its ends.
pub data Span { level: Level, first: Column, last: Column } where first <= last

pub fn Span.width(self) -> Size { @last - @first + 1 }

pub fn Span.has(self, spot: Spot) -> Bool {
  spot.level == @level and @first <= spot.column <= @last
}

// Reading order goes from the highest level down, and along each one from the left.
pub spec fn comes_before(a: Span, b: Span) -> Bool {
  a.level < b.level or (a.level == b.level and a.last < b.first)
}

pub fn Span.spots(self) -> List<Spot> {
  List.filled_by(@width(), offset => Spot(@level, @first + offset))
}

pub fn all_spots() -> List<Spot> {
  claim every spot: Spot { result.has(spot) }

  List.filled_by(level_count * column_count, at => Spot(at / column_count, at % column_count))
}
