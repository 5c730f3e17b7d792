// The tile, and how it repeats across a bolt that has no end.
import json { Json }
import ./geometry { Bounds, Point }

pub table Repeat | title: Str {
  straight       | "straight"
  half_drop      | "half-drop"
}

pub Repeat is Json { half_drop as "half-drop" }

// The height is even, so that a half drop is exact.
pub data Tile { width: Int, height: Int, repeat: Repeat }
  where width > 0, height > 0, height % 2 == 0

pub fn Tile.bounds(self) -> Bounds { Bounds { left: 0, top: 0, right: @width, bottom: @height } }

pub fn Tile.area(self) -> Int { @width * @height }

// How far each column is below the one on its left.
pub fn Tile.drop(self) -> Int {
  // In a half-drop, two columns slide by exactly one tile, so alternate columns line up.
  claim 2 * result == if @repeat is :half_drop { @height } else { 0 }

  match @repeat {
    :straight => 0
    :half_drop => @height / 2
  }
}

// The shift from the first tile to one of its repeats.
pub fn Tile.shift(self, column: Int, row: Int) -> Point {
  claim @is_shift_to(column, row, result.x, result.y)

  Point(column * @width, row * @height + column * @drop())
}

pub spec fn Tile.is_shift_to(self, column: Int, row: Int, x: Int, y: Int) -> Bool {
  x == column * @width and y == row * @height + column * @drop()
}

// Whether x and y are the shift to some repeat.
pub spec fn Tile.is_shift(self, x: Int, y: Int) -> Bool {
  any column: Int, row: Int { @is_shift_to(column, row, x, y) }
}

// Whether `moving` meets `fixed` once it's shifted by x and y.
pub spec fn meets_at(moving: Bounds, fixed: Bounds, x: Int, y: Int) -> Bool {
  moving.left + x <= fixed.right
    and fixed.left <= moving.right + x
    and moving.top + y <= fixed.bottom
    and fixed.top <= moving.bottom + y
}

// Whether `shifts` has the shift to this repeat of `moving`, if that repeat meets `fixed`.
pub spec fn Tile.accounts_for(
  self,
  shifts: [Point],
  moving: Bounds,
  fixed: Bounds,
  column: Int,
  row: Int,
) -> Bool {
  x = column * @width
  y = row * @height + column * @drop()
  not meets_at(moving, fixed, x, y) or any shift in shifts { shift.x == x and shift.y == y }
}

// Returns the shift to each repeat of `moving` that meets `fixed`.
pub fn Tile.shifts_to_meet(self, moving: Bounds, fixed: Bounds) -> List<Point> {
  // No repeat is missed, however far away it is.
  claim every column: Int, row: Int { @accounts_for(result, moving, fixed, column, row) }

  // Nothing else is listed.
  claim every shift in result {
    @is_shift(shift.x, shift.y) and meets_at(moving, fixed, shift.x, shift.y)
  }

  var shifts = List<Point>()
  first_column = (fixed.left - moving.right).ceil_div(@width)
  last_column = (fixed.right - moving.left).floor_div(@width)
  for column in first_column..last_column + 1 {
    invariant every c: Int, r: Int {
      if c < column { @accounts_for(shifts, moving, fixed, c, r) }
    }

    slide = column * @drop()
    first_row = (fixed.top - moving.bottom - slide).ceil_div(@height)
    last_row = (fixed.bottom - moving.top - slide).floor_div(@height)
    for row in first_row..last_row + 1 {
      invariant every c: Int, r: Int {
        if c < column or (c == column and r < row) { @accounts_for(shifts, moving, fixed, c, r) }
      }

      invariant every shift in shifts {
        @is_shift(shift.x, shift.y) and meets_at(moving, fixed, shift.x, shift.y)
      }

      shifts.push(@shift(column, row))
    }
  }

  shifts
}

// Returns the repeat of a point that's in the first tile.
pub fn Tile.wrap(self, point: Point) -> Point {
  claim 0 <= result.x < @width and 0 <= result.y < @height
  claim @is_shift(point.x - result.x, point.y - result.y)

  column = point.x.floor_div(@width)
  y = point.y - column * @drop()
  inside = Point(point.x.floor_mod(@width), y.floor_mod(@height))
  prove @is_shift_to(column, y.floor_div(@height), point.x - inside.x, point.y - inside.y)
  inside
}

// Returns the shortest step from one point to any repeat of another.
pub fn Tile.shortest_step(self, from: Point, to: Point) -> Point {
  right = @wrap(to.minus(from))
  ahead = @in_nearest_row(right)
  behind = @in_nearest_row(right.minus(@shift(1, 0)))
  if ahead.dot(ahead) <= behind.dot(behind) { ahead } else { behind }
}

// The step is at most half a tile up, and less than a whole tile down.
fn Tile.in_nearest_row(self, step: Point) -> Point {
  if 2 * step.y > @height { Point(step.x, step.y - @height) } else { step }
}
