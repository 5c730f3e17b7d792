import random
import ./samples { at_mm }

test "a move pushes up to three motifs aside, and no more" {
  var rng = random.new(1)
  crowd = each(0..=4)
  huddle: List<(Int, Int)> = [(44, 44), (56, 44), (44, 56), (56, 56)]
  layout = samples.squares_at(:straight, [(10, 10), (80, 20)] + huddle[..crowd])
  moved = apply(layout, Move { source: :placed(0), to: at_mm(50, 50) }, 60_000, edit rng)
  expect (moved is not none) == (crowd <= 3)
  if moved is some(after) {
    expect after.unplaced == [0] and after.placed.any(each => each.at == at_mm(50, 50))
    expect layout.placed.filter(each => after.placed.has(each)) == [layout.placed[1]]
  }
}

test "a move never pushes a pinned copy aside" {
  var rng = random.new(1)
  pins = each(0, 1)
  layout = samples.squares_at(:straight, [(44, 44), (10, 10)], pins)
  moved = apply(layout, Move { source: :placed(1), to: at_mm(50, 50) }, 60_000, edit rng)
  expect (moved is none) == (pins == 1)
}
