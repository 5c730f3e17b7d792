import ./geometry
import ./samples
import ./tile { Repeat }

test "everything is placed if there's room" {
  var rng = random.new(1)
  layout = toss(samples.squares(each(Repeat.all), 30), edit rng)
  expect layout.placed.size == 30 and layout.unplaced == [0]
  samples.expect_sound(layout)
}

test "an overfull tile is filled, and the rest are counted as unplaced" {
  var rng = random.new(1)
  layout = toss(samples.squares(:half_drop, 1_000_000_000_000), edit rng)
  expect layout.placed.size > 30
  samples.expect_sound(layout)
}

test "tossed designs are sound by the model" {
  var rng = random.new(each(0..20))
  samples.expect_sound(toss(samples.any_design(edit rng), edit rng))
}

test "twins land well apart when there's room" {
  var rng = random.new(each(0..5))
  layout = toss(samples.squares(:half_drop, 9), edit rng)
  for i, a in layout.placed {
    expect layout.placed[..i].all(
      b => layout.design.tile.shortest_step(a.at, b.at).length() > 22_000.0
    )
  }
}

test "the largest motifs get the room on an overfull tile" {
  var rng = random.new(1), design = samples.squares(:straight, 1000)
  corners = design.motifs[0].poses[0].outline.points.map(p => Point(6 * p.x, 6 * p.y))
  design.motifs.insert(each(0, 1), samples.motif_of("slab", 1, geometry.Outline(corners)))
  layout = toss(design, edit rng)
  expect layout.placed.count(each => design.motifs[each.motif].name == "slab") == 1
}

test "every allowed rotation is used" {
  var rng = random.new(1), design = samples.squares(:straight, 30)
  design.motifs[0].poses = List.filled(3, design.motifs[0].poses[0])
  expect Set.of(toss(design, edit rng).placed.map(each => each.pose)) == Set.of([0, 1, 2])
}

test "a new copy keeps away from the twins that are there already" {
  var rng = random.new(each(0..10)), layout = Layout(samples.squares(:straight, 4))
  expect layout.place(0, 0, samples.at_mm(50, 50))
  fill(edit layout, edit rng)
  expect layout.design.tile.shortest_step(layout.placed[0].at, layout.placed[1].at).length()
    > 45_000.0
}

// Sixteen squares stand 25 mm apart, and one more motif is unplaced.
fn grid_lacking(side_mm: Int, pins: Size = 0) -> Layout {
  var design = samples.squares(:straight, 16)
  design.motifs.push(samples.square("newcomer", 1, side_mm))
  var layout = Layout(design)
  for index, (x, y) in samples.grid() {
    expect layout.place(0, 0, samples.at_mm(x, y), is_pinned: index < pins)
  }

  layout
}

// Fills a layout, and counts the copies that are no longer where they were.
fn disturbed(edit layout: Layout, seed: Int) -> Int {
  var rng = random.new(seed)
  before = copy layout.placed
  fill(edit layout, edit rng)
  before.count(each => not layout.placed.has(each))
}

test "nothing gives way if there's free room, and otherwise as little as will do" {
  (side_mm, wanted) = each((11, 0), (30, 1), (45, 4))
  var layout = grid_lacking(side_mm)
  expect disturbed(edit layout, each(0..3)) == wanted
  expect layout.unplaced == [0, 0]
}

test "nothing gives way to a copy that then has no room" {
  (side_mm, pins) = each((99, 0), (30, 16), (45, 15))
  var layout = grid_lacking(side_mm, pins)
  expect disturbed(edit layout, 1) == 0 and layout.unplaced == [0, 1]
}

test "a copy doesn't give way to a motif of its own size, or a smaller one" {
  var design = samples.squares(:straight, 0)
  design.motifs = [samples.square("slab", 1, 60), samples.square("newcomer", 1, each(59, 60))]
  var layout = Layout(design)
  expect layout.place(0, 0, samples.at_mm(50, 50))
  expect disturbed(edit layout, 1) == 0 and layout.unplaced == [0, 1]
}

// Two motifs fill the tile, with a few pins, and a third has no copy placed yet.
fn any_crowded_layout(edit rng: Rng) -> Layout {
  var design = samples.any_design(edit rng)
  design.motifs = design.motifs[..1]
    + [samples.square("tile", 6, rng.between(4, 20)), samples.square("dot", 20, rng.between(2, 8))]
  var layout = Layout(design)
  for _ in 0..100 {
    _ = layout.place(rng.between(1, 2), 0, any_point(design.tile, edit rng), rng.chance(0.1))
  }

  layout
}

test "by the model, a copy is only disturbed if it's loose and a larger new one needed its room" {
  var rng = random.new(1), gave_way = 0
  for _ in 0..40 {
    before = any_crowded_layout(edit rng)
    var after = copy before
    fill(edit after, edit rng)
    samples.expect_sound(after)
    expect samples.pins(after) == samples.pins(before)

    motifs = before.design.motifs
    for gone in before.placed.filter(each => not after.placed.has(each)) {
      gave_way += 1
      expect after.placed.any(
        other => not before.placed.has(other)
          and motifs[other.motif].area > motifs[gone.motif].area
          and samples.clash(before.design, gone, other)
      )
    }
  }

  expect gave_way >= 10
}

test "twelve balanced copies split evenly, and a thirteenth may go to any rotation" {
  var takers = Set<Int>()
  for seed in 0..40 {
    var rng = random.new(seed)
    expect samples.by_pose(toss(samples.balanced_squares(12, [0.0, 180.0]), edit rng)) == [6, 6]
    counts =
      samples.by_pose(toss(samples.balanced_squares(13, [0.0, 90.0, 180.0, 270.0]), edit rng))
    expect counts.sorted() == [3, 3, 3, 4]
    takers.add(counts.find(4) else panic("none has four"))
  }

  expect takers.size == 4
}

test "the share of a rotation that doesn't fit the tile stays unplaced" {
  var rng = random.new(1), design = samples.balanced_squares(5, [45.0, 0.0])
  design.tile = Tile { width: 200_000, height: 12_000, repeat: :straight }
  layout = toss(design, edit rng)
  expect samples.by_pose(layout) == [0, 3] and layout.unplaced == [2]
}

test "thirty copies in thirty rotations take one each" {
  var rng = random.new(1)
  layout = toss(samples.balanced_squares(30, List.filled_by(30, step => F64(step))), edit rng)
  expect samples.by_pose(layout) == List.filled(30, 1)
}

test "copies that give way, and the one that they give way to, keep their balance" {
  var design = samples.balanced_squares(16, [0.0, 180.0])
  slab = samples.square("slab", 2, 30).poses[0].outline
  design.motifs.push(samples.motif_of("slab", 2, slab, [0.0, 90.0]))
  design.motifs[1].is_balanced = true
  var layout = Layout(design)
  for index, (x, y) in samples.grid() { expect layout.place(0, index % 2, samples.at_mm(x, y)) }
  expect disturbed(edit layout, each(0..5)) > 0
  expect samples.by_pose(layout, 0) == [8, 8] and samples.by_pose(layout, 1) == [1, 1]
}
