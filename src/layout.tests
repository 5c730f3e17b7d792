import random
import ./samples { at_mm, squares }
import ./tile { Tile }

test "clearance is kept across a straight seam and a corner" {
  var layout = Layout(squares(:straight, 9))
  expect layout.place(0, 0, at_mm(2, 2))
  expect not layout.place(0, 0, at_mm(91, 2))
  expect not layout.place(0, 0, at_mm(2, 91))
  expect not layout.place(0, 0, at_mm(91, 91))
  expect layout.place(0, 0, at_mm(90, 2))
  expect layout.placed.size == 2 and layout.unplaced == [7]
}

test "in a half-drop, the neighbor across a side seam is half a tile down" {
  var layout = Layout(squares(:half_drop, 9))
  expect layout.place(0, 0, at_mm(2, 20))
  expect not layout.place(0, 0, at_mm(95, 70))
  expect layout.place(0, 0, at_mm(95, 20))
}

test "a motif isn't placed if it would crowd its own repeat" {
  var layout = Layout(Design { ..squares(:straight, 1), clearance: each(90_000, 90_001) })
  expect layout.place(0, 0, at_mm(50, 50)) == (layout.design.clearance == 90_000)
}

test "a motif that would crowd millions of its repeats is refused at once" {
  speck = Tile { width: 1000, height: 1000, repeat: :straight }
  var layout = Layout(Design { ..squares(:straight, 1), tile: speck, clearance: 10_000_000 })
  expect not layout.place(0, 0, origin)
}

// Each has more area than the tile. Only the time limit can tell a slow refusal from a quick one.
test "any slab or stem that dwarfs the tile is refused at once, however often it's tried" (
  seed: u32,
) {
  var rng = random.new(seed), design = squares(each(:straight, :half_drop), 1)
  design.tile = Tile { ..design.tile, width: rng.between(12_000, 20_000), height: 12_000 }
  (x, y) = (rng.between(1_000_000, 10_000_000), each(500, 10_000_000))
  giant = Outline([Point(-x, -y), Point(x, -y), Point(x, y), Point(-x, y)])
  design.motifs.push(samples.motif_of("giant", 1, giant, [360.0 * rng.float()]))
  var layout = Layout(design)
  expect layout.place(0, 0, origin)
  for x_mm in 0..5000 {
    expect not layout.place(1, 0, at_mm(x_mm, 0))
    _ = layout.next_to_lift(1, 0, at_mm(x_mm, 0))
  }
}

test "no more are placed than were asked for" {
  var layout = samples.squares_at(:straight, [(10, 10)])
  expect not layout.place(0, 0, at_mm(50, 50))
}

test "lifting an obstacle makes room, and counts it as unplaced" {
  var layout = samples.squares_at(:straight, [(1, 10), (50, 50)])
  expect layout.next_to_lift(0, 0, at_mm(-1, 10)) == 0
  expect layout.lift(0).at == at_mm(1, 10)
  expect layout.unplaced == [1] and layout.next_to_lift(0, 0, at_mm(-1, 10)) is none
  expect not layout.place(0, 0, at_mm(145, 50))
  expect layout.place(0, 0, at_mm(-1, 10))
  expect layout.placed.map(each => each.at) == [at_mm(50, 50), at_mm(99, 10)]
}

test "any places and lifts leave a layout that the model accepts" (seed: u32) {
  var rng = random.new(seed)
  var layout = Layout(samples.any_design(edit rng))
  for _ in 0..60 {
    at = Point(rng.between(-200_000, 200_000), rng.between(-200_000, 200_000))
    if layout.placed.is_empty() or rng.chance(0.95) {
      motif = rng.below(layout.design.motifs.size)
      _ = layout.place(motif, rng.below(layout.design.motifs[motif].poses.size), at)
    } else {
      _ = layout.lift(rng.below(layout.placed.size))
    }
  }

  samples.expect_sound(layout)
}

test "a full rotation takes no copy, until one of its own is lifted" {
  var layout = Layout(samples.balanced_squares(4, [0.0, 180.0]))
  expect layout.place(0, 0, at_mm(10, 10)) and layout.place(0, 0, at_mm(30, 10))
  expect not layout.place(0, 0, at_mm(50, 10)) and layout.open_poses(0) == [1]
  expect layout.place(0, 1, at_mm(50, 10))
  _ = layout.lift(2)
  expect layout.open_poses(0) == [1]
  _ = layout.lift(0)
  expect layout.open_poses(0) == [0, 1] and layout.place(0, 0, at_mm(50, 10))
}
