import random
import ./geometry { Point }
import ./samples

test "a huddle scores worse than a grid, and a grid worse than a stagger" {
  huddle = samples.grid().map(((x, y)) => (x * 3 / 5, y * 3 / 5))
  stagger = List.filled_by(16, i => (i * 100 / 16, i * 700 / 16))
  scores = [stagger, samples.grid(), huddle].map(
    centers => Survey.of(samples.squares_at(:straight, centers)).score
  )
  expect scores[0] < scores[1] < scores[2]
}

test "a blank tile is flawed" {
  expect Survey.of(samples.squares_at(:straight, [])).score > 0
}

test "a survey that reuses measurements equals a fresh one, and is only cut short if it's no better" (
  seed: u32,
) {
  var rng = random.new(seed)
  var layout = samples.any_layout(edit rng)
  before = Survey.of(layout)
  for index in 0..layout.placed.size by 2 {
    lifted = layout.lift(index / 2)
    _ = layout.place(lifted.motif, 0, Point(rng.below(90_000), rng.below(90_000)))
  }

  after = Survey(layout, before.inspector)
  for (from, to) in [(before, after), (after, before)] {
    match from.bettered_by(to.layout) {
      some(better) => expect better.flaws == to.flaws and to.score < from.score
      none => expect to.score >= from.score
    }
  }
}
