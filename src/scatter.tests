import ./geometry
import ./samples
import ./tile { Repeat }

test "everything is placed if there's room" {
  var rng = random.new(1)
  layout = toss(samples.squares(each(Repeat.all), 30), edit rng)
  expect layout.placed.size == 30 and layout.unplaced == [0]
  samples.expect_sound(layout)
}

test "an overfull tile is filled, and the rest are counted as unplaced" {
  var rng = random.new(1)
  layout = toss(samples.squares(:half_drop, 1_000_000_000_000), edit rng)
  expect layout.placed.size > 30
  samples.expect_sound(layout)
}

test "tossed designs are sound by the model" {
  var rng = random.new(each(0..20))
  samples.expect_sound(toss(samples.any_design(edit rng), edit rng))
}

test "twins land well apart when there's room" {
  var rng = random.new(each(0..5))
  layout = toss(samples.squares(:half_drop, 9), edit rng)
  for i, a in layout.placed {
    expect layout.placed[..i].all(
      b => layout.design.tile.shortest_step(a.at, b.at).length() > 22_000.0
    )
  }
}

test "the largest motifs get the room on an overfull tile" {
  var rng = random.new(1), design = samples.squares(:straight, 1000)
  corners = design.motifs[0].poses[0].outline.points.map(p => Point(6 * p.x, 6 * p.y))
  design.motifs.insert(each(0, 1), samples.motif_of("slab", 1, geometry.Outline(corners)))
  layout = toss(design, edit rng)
  expect layout.placed.count(each => design.motifs[each.motif].name == "slab") == 1
}

test "every allowed rotation is used" {
  var rng = random.new(1), design = samples.squares(:straight, 30)
  design.motifs[0].poses = List.filled(3, design.motifs[0].poses[0])
  expect Set.of(toss(design, edit rng).placed.map(each => each.pose)) == Set.of([0, 1, 2])
}

test "a new copy keeps away from the twins that are there already" {
  var rng = random.new(each(0..10)), layout = Layout(samples.squares(:straight, 4))
  expect layout.place(0, 0, samples.at_mm(50, 50))
  fill(edit layout, edit rng)
  expect layout.design.tile.shortest_step(layout.placed[0].at, layout.placed[1].at).length()
    > 45_000.0
}
