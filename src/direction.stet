// The directions in which a print repeats. Only a track that follows one can cross a whole bolt.
import ./geometry { Point }
import ./tile { Tile }

const slant_count = 10

// This gives a point coordinates along the direction and across it.
pub type Direction {
  step: Point,
  pub readonly length: F64,   // The print repeats after this distance along the direction.
  pub readonly period: F64,   // It also repeats after this distance across the direction,
  pub readonly stagger: F64,  // and is then this much farther along.
}

// Returns down, across and the slants that repeat soonest, which are those that catch the eye.
pub fn all(tile: Tile) -> List<Direction> {
  // With no claim here, the proof of main's `run` searches this function for over a minute.
  claim result.size >= slant_count

  var square = List<Direction>(), slants = List<Direction>()
  for column in 0..=slant_count {
    for row in -slant_count..=slant_count {
      if column.gcd(row) != 1 or (column == 0 and row < 0) { continue }
      direction = toward(tile, column, row)
      if direction.step.x == 0 or direction.step.y == 0 {
        square.push(direction)
      } else {
        slants.push(direction)
      }
    }
  }

  slants.sort_by(direction => direction.length)
  square.extend(slants[..slant_count])
  square
}

fn toward(tile: Tile, column: Int, row: Int) -> Direction {
  step = tile.shift(column, row)
  length = step.length()
  (next_column, next_row) = next_across(column, row)
  stagger = F64(step.dot(tile.shift(next_column, next_row))) / length
  Direction { step, length, period: F64(tile.area()) / length, stagger }
}

// Finds a tile on the line that's next to the line of tiles through this one.
fn next_across(column: Int, row: Int) -> (Int, Int) {
  if column == 0 { return (-1, 0) }
  for other in 0..column {
    if (1 + row * other) % column == 0 { return (other, (1 + row * other) / column) }
  }

  panic("the column and the row have a common factor")
}

pub fn Direction.along(self, point: Point) -> F64 { F64(@step.dot(point)) / @length }

pub fn Direction.across(self, point: Point) -> F64 { F64(@step.cross(point)) / @length }

pub fn Direction.point(self, along: F64, across: F64) -> Point {
  (x, y) = (F64(@step.x) / @length, F64(@step.y) / @length)
  Point.nearest(along * x - across * y, along * y + across * x)
}
