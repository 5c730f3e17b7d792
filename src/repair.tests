import ./samples { at_mm, squares_at }
import ./tile { Repeat }

test "a better layout is kept, and a worse or an equal one isn't" {
  (close, apart) =
    (squares_at(:straight, [(10, 10), (25, 10)]), squares_at(:straight, [(10, 10), (60, 60)]))
  var survey = Survey.of(close)
  expect consider(edit survey, apart)
  expect not consider(edit survey, close)
  expect not consider(edit survey, apart)
  expect survey.layout.placed == apart.placed
}

test "a lower score isn't kept if it costs a motif" {
  var survey = Survey.of(squares_at(:straight, [(10, 10), (60, 60), (22, 10), (10, 22), (22, 22)]))
  var fewer = copy survey.layout
  _ = fewer.lift(4)
  expect Survey(fewer, survey.inspector).score < survey.score
  expect not consider(edit survey, fewer)
}

test "repairs spread out a huddle" {
  var rng = random.new(1)
  start = Survey.of(squares_at(each(Repeat.all), samples.grid().map(((x, y)) => (x / 2, y / 2))))
  outcome = improve(start, 500, edit rng)
  expect outcome.survey.score < start.score / 20
  samples.expect_sound(outcome.survey.layout)
}

test "an unplaced motif may fill a gap" {
  var rng = random.new(1), layout = squares_at(:straight, samples.grid())
  _ = layout.lift(5)
  expect improve(Survey.of(layout), 200, edit rng).survey.layout.unplaced == [0]
}

test "repairs leave a sound layout, whose flaws are those of a fresh survey" (seed: u32) {
  var rng = random.new(seed)
  start = Survey.of(samples.any_layout(edit rng))
  outcome = improve(start, 10, edit rng)
  samples.expect_sound(outcome.survey.layout)
  fresh = Survey(outcome.survey.layout, start.inspector)
  expect fresh.flaws == outcome.survey.flaws and fresh.score <= start.score - outcome.kept
}

test "repairs never move, turn, add or drop a pin" (seed: u32) {
  var rng = random.new(seed)
  start = Survey.of(samples.any_pinned_layout(edit rng))
  outcome = improve(start, 10, edit rng)
  expect samples.pins(outcome.survey.layout) == samples.pins(start.layout)
}

test "a loose twin is moved out of a clump with a pinned one" {
  var rng = random.new(1)
  start = Survey.of(squares_at(each(Repeat.all), [(10, 10), (25, 10)], pins: 1))
  end = improve(start, 200, edit rng).survey
  expect start.count(:clumps) == 1 and end.count(:clumps) == 0
  expect samples.pins(end.layout) == samples.pins(start.layout)
}

test "flaws among pins score as usual, and tries count though nothing can move" {
  var rng = random.new(1)
  centers: List<(Int, Int)> = [(10, 10), (25, 10)]
  outcome = improve(Survey.of(squares_at(:straight, centers, pins: 2)), 50, edit rng)
  expect outcome.tried == 50 and outcome.kept == 0
  expect outcome.survey.flaws == Survey.of(squares_at(:straight, centers)).flaws
}

test "repairs spread out a balanced huddle, and keep it balanced" {
  var rng = random.new(each(0..3))
  var layout = Layout(samples.balanced_squares(16, [0.0, 90.0, 180.0]))
  for index, (x, y) in samples.grid() { expect layout.place(0, index % 3, at_mm(x / 2, y / 2)) }
  start = Survey.of(layout)
  end = improve(start, 500, edit rng).survey
  expect end.score < start.score / 20 and samples.by_pose(end.layout).sorted() == [5, 5, 6]
}

test "an unplaced copy fills a gap in the rotation that lacks it" {
  var rng = random.new(1), layout = Layout(samples.balanced_squares(16, [0.0, 180.0]))
  for index, (x, y) in samples.grid() { expect layout.place(0, index % 2, at_mm(x, y)) }
  _ = layout.lift(5)
  expect samples.by_pose(improve(Survey.of(layout), 200, edit rng).survey.layout) == [8, 8]
}

test "repairs leave any balanced layout sound" (seed: u32) {
  var rng = random.new(seed)
  start = Survey.of(samples.strewn(samples.any_balanced_design(edit rng), edit rng))
  samples.expect_sound(improve(start, 10, edit rng).survey.layout)
}
