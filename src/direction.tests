import ./tile { Repeat }

type Side = Int where 500 <= it <= 5_000_000

test "a half-drop repeats across every two tiles, and first slants by half a tile" {
  steps = all(Tile { width: 100, height: 100, repeat: :half_drop }).map(each => each.step)
  expect steps.size == 12
  expect steps[..4] == [Point(0, 100), Point(200, 0), Point(100, -50), Point(100, 50)]
}

test "the length, and the period with its stagger, each lead to a repeat" (
  width: Side,
  half_height: Side,
  repeat: Repeat,
) {
  tile = Tile { width, height: 2 * half_height, repeat }
  for direction in all(tile) {
    expect tile.wrap(direction.point(direction.length, 0.0)) == geometry.origin
    expect tile.wrap(direction.point(direction.stagger, direction.period)) == geometry.origin
  }
}
