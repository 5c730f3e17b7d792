import ./samples
import ./tile { Repeat }

test "everything is placed if there's room" {
  var rng = random.new(1)
  layout = toss(samples.squares(each(Repeat.all), 30), edit rng)
  expect layout.placed.size == 30 and layout.unplaced == [0]
  samples.expect_sound(layout)
}

test "an overfull tile is filled, and the rest are counted as unplaced" {
  var rng = random.new(1)
  layout = toss(samples.squares(:half_drop, 1_000_000_000_000), edit rng)
  expect layout.placed.size > 30
  samples.expect_sound(layout)
}

test "tossed designs are sound by the model" {
  var rng = random.new(each(0..20))
  samples.expect_sound(toss(samples.any_design(edit rng), edit rng))
}

test "twins land well apart when there's room" {
  var rng = random.new(each(0..5))
  layout = toss(samples.squares(:half_drop, 9), edit rng)
  for i, a in layout.placed {
    expect layout.placed[..i].all(
      b => layout.design.tile.shortest_step(a.at, b.at).length() > 22_000.0
    )
  }
}
