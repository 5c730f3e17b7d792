import random
import ./samples { at_mm }

test "a move pushes up to three motifs of its own size aside, and no more" {
  var rng = random.new(1)
  crowd = each(0..=4)
  huddle: List<(Int, Int)> = [(44, 44), (56, 44), (44, 56), (56, 56)]
  layout = samples.squares_at(:straight, [(10, 10), (80, 20)] + huddle[..crowd])
  moved = apply(layout, Move { source: :placed(0), to: at_mm(50, 50) }, 60_000, edit rng)
  expect (moved is not none) == (crowd <= 3)
  if moved is some(after) {
    expect after.unplaced == [0] and after.placed.any(each => each.at == at_mm(50, 50))
    expect layout.placed.filter(each => after.placed.has(each)) == [layout.placed[1]]
  }
}

test "a move never pushes a pinned copy aside" {
  var rng = random.new(1)
  pins = each(0, 1)
  layout = samples.squares_at(:straight, [(44, 44), (10, 10)], pins)
  moved = apply(layout, Move { source: :placed(1), to: at_mm(50, 50) }, 60_000, edit rng)
  expect (moved is none) == (pins == 1)
}

test "a flower can move to any spot where only loose dots are in its way" (seed: u32) {
  var rng = random.new(seed)
  layout = samples.any_flower_pair(edit rng)
  to = at_mm(30, rng.between(0, 138))
  after = apply(layout, Move { source: :placed(0), to }, 10_000, edit rng) else panic("it's stuck")
  expect after.unplaced == layout.unplaced and after.placed.has(layout.placed[1])
  expect after.placed.has(Placement { ..layout.placed[0], at: to })
  for each in layout.placed[2..] {
    step = layout.design.tile.shortest_step(to, each.at)
    expect after.placed.has(each) or step.length() < 30_000.0
  }
}

test "dots find the space that a lopsided flower leaves, though it isn't opposite them" {
  var rng = random.new(2_095_170_015)
  layout = samples.any_flower_pair(edit rng)
  to = at_mm(30, rng.between(0, 138))
  expect layout.placed[0].outline(layout.design).bounds.top == -8687 and to == at_mm(30, 15)
  expect apply(layout, Move { source: :placed(0), to }, 10_000, edit rng) is not none
}
