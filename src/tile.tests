type Side = Int where 1 <= it <= 12
type Near = Int where -20 <= it <= 20

const straight = Tile { width: 100, height: 60, repeat: :straight }
const dropped = Tile { width: 100, height: 60, repeat: :half_drop }

// The corners of the tiles on a large bolt, on which alternate columns may slide down halfway.
fn corners(tile: Tile) -> List<Point> {
  var all = List<Point>()
  for column in -45..=45 {
    slide = if tile.repeat is :half_drop and column % 2 != 0 { tile.height / 2 } else { 0 }
    for row in -25..=25 {
      all.push(Point(column * tile.width, row * tile.height + slide))
    }
  }

  all
}

test "what leaves by the right edge comes back on the left, half a tile away in a half-drop" {
  expect straight.wrap(Point(105, 10)) == Point(5, 10)
  expect dropped.wrap(Point(105, 10)) == Point(5, 40)
  expect dropped.wrap(Point(205, -10)) == Point(5, 50)
  expect dropped.wrap(Point(-1, 0)) == Point(99, 30)
}

test "repeats agree with a bolt that's laid out in full" (
  width: Side,
  half_height: Side,
  repeat: Repeat,
  x: Near,
  y: Near,
  radius: Side,
) {
  tile = Tile { width, height: 2 * half_height, repeat }
  point = Point(x, y)
  bolt = corners(tile)
  expect bolt.has(point.minus(tile.wrap(point)))

  bounds = Bounds.around([point]).grown(radius)
  expect tile.shifts_to_meet(bounds, tile.bounds())
    == bolt.filter(corner => bounds.moved(corner).meets(tile.bounds()))

  from = Point(3, 1)
  step = tile.shortest_step(from, point)
  expect bolt.has(from.plus(step).minus(point))
  expect bolt.all(corner => point.plus(corner).minus(from).length() >= step.length())
}
