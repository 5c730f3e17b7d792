// Designs and layouts that several modules' tests use.
import math { tau }
import random { Rng }
import vectors { vec2 }
import ./design { Design, Motif, Pose }
import ./geometry { Outline, Point, per_mm }
import ./layout { Layout, Placement }
import ./model { Spot }
import ./tile { Repeat, Tile }

pub fn at_mm(x: Int, y: Int) -> Point { Point(x * per_mm, y * per_mm) }

pub fn motif_of(name: Str, quantity: Size, outline: Outline, rotations: [F64] = [0.0]) -> Motif {
  poses = rotations.map(degrees => Pose { degrees, outline: outline.turned(degrees) })
  Motif { name, color: "#000", quantity, area: outline.area(), poses }
}

pub fn square(name: Str, quantity: Size, side_mm: Int) -> Motif {
  half = side_mm * per_mm / 2
  corners = [Point(-half, -half), Point(half, -half), Point(half, half), Point(-half, half)]
  motif_of(name, quantity, Outline(corners))
}

// Upright 10 mm squares on a 100 mm tile, with a clearance of 2 mm.
pub fn squares(repeat: Repeat, quantity: Size) -> Design {
  Design {
    tile: Tile { width: 100 * per_mm, height: 100 * per_mm, repeat },
    clearance: 2 * per_mm,
    background: "#fff",
    motifs: [square("square", quantity, 10)],
  }
}

// The same squares, balanced among these rotations.
pub fn balanced_squares(quantity: Size, rotations: [F64]) -> Design {
  var design = squares(:straight, quantity)
  upright = design.motifs[0].poses[0].outline
  design.motifs[0] = Motif { ..motif_of("square", quantity, upright, rotations), is_balanced: true }
  design
}

// Two 10 mm squares, and one more square motif for each name and side.
pub fn squares_and(others: [(Str, Int)], repeat: Repeat = :straight) -> Design {
  var design = squares(repeat, 2)
  for (name, side) in others { design.motifs.push(square(name, 1, side)) }
  design
}

// How many placed copies of a motif have each of its poses.
pub fn by_pose(layout: Layout, motif: Size = 0) -> List<Int> {
  List.filled_by(
    layout.design.motifs[motif].poses.size,
    pose => layout.placed.count(each => each.motif == motif and each.pose == pose),
  )
}

// The first `pins` of them are pinned.
pub fn squares_at(repeat: Repeat, centers: [(Int, Int)], pins: Size = 0) -> Layout {
  var layout = Layout(squares(repeat, centers.size))
  for index, (x, y) in centers {
    expect layout.place(0, 0, at_mm(x, y), is_pinned: index < pins)
  }

  layout
}

// Four rows of four, evenly spread.
pub fn grid() -> List<(Int, Int)> { List.filled_by(16, i => (25 * (i % 4), 25 * (i / 4))) }

// These run from empty to overfull, and a motif may be larger than the tile.
pub fn any_design(edit rng: Rng) -> Design {
  motifs = List.filled_by(rng.between(1, 3), index => {
    radius = F64(rng.between(3, 30) * per_mm)
    outline = Outline(model.jagged(edit rng, radius).map(spot => Point.nearest(spot.x, spot.y)))
    rotations = List.filled_by(rng.between(1, 3), _ => 360.0 * rng.float())
    motif_of("motif {index}", rng.between(0, 5), outline, rotations)
  })

  repeat: Repeat = if rng.chance(0.5) { :straight } else { :half_drop }
  tile = Tile { width: rng.between(15_000, 90_000), height: 2 * rng.between(7500, 45_000), repeat }
  Design { tile, clearance: rng.between(1, 5000), background: "#fff", motifs }
}

// The same, with most of its motifs balanced.
pub fn any_balanced_design(edit rng: Rng) -> Design {
  var design = any_design(edit rng)
  for edit motif in design.motifs { motif.is_balanced = rng.chance(0.8) }
  design
}

pub fn any_layout(edit rng: Rng) -> Layout { strewn(any_design(edit rng), edit rng) }

// The same, with about half of its copies pinned.
pub fn any_pinned_layout(edit rng: Rng) -> Layout {
  loose = any_layout(edit rng)
  var layout = Layout(loose.design)
  for each in loose.placed {
    expect layout.place(each.motif, each.pose, each.at, rng.chance(0.5))
  }

  layout
}

pub fn pins(layout: Layout) -> Set<Placement> {
  Set.of(layout.placed.filter(each => each.is_pinned))
}

// An E, with two deep hollows. It's 40 mm square, and its strokes are `stroke` thick.
pub fn comb(stroke: Int) -> Outline {
  (outer, inner, middle) = (20_000, 20_000 - stroke, stroke / 2)
  corners = [
    (-outer, -outer),
    (outer, -outer),
    (outer, -inner),
    (-inner, -inner),
    (-inner, -middle),
    (outer, -middle),
    (outer, middle),
    (-inner, middle),
    (-inner, inner),
    (outer, inner),
    (outer, outer),
    (-outer, outer),
  ]
  Outline(corners.map(((x, y)) => Point(x, y)))
}

// The first motif is a comb.
pub fn any_hollow_layout(edit rng: Rng) -> Layout {
  var design = any_design(edit rng)
  degrees = 360.0 * rng.float()
  design.motifs[0] = motif_of("comb", 2, comb(rng.between(500, 10_000)), [degrees])
  design.tile = Tile { ..design.tile, width: design.tile.width + 45_000, height: 60_000 }
  strewn(design, edit rng)
}

pub fn strewn(design: Design, edit rng: Rng) -> Layout {
  var layout = Layout(design)
  for _ in 0..40 {
    motif = rng.below(layout.design.motifs.size)
    pose = rng.below(layout.design.motifs[motif].poses.size)
    _ = layout.place(motif, pose, Point(rng.below(200_000), rng.below(200_000)))
  }

  layout
}

fn round_motif(name: Str, quantity: Size, radius: Int) -> Motif {
  outline = Outline(List.filled_by(12, i => {
    angle = tau * F64(i) / 12.0
    Point.nearest(F64(radius) * angle.cos(), F64(radius) * angle.sin())
  }))

  motif_of(name, quantity, outline)
}

const dots_per_row = 12
const dot_rows = 16
const dot_step = Point { x: 10_000, y: 8660 }

// Pin dots, and then flowers of up to three sizes, which may cover half of the tile.
pub fn any_dotted_design(edit rng: Rng) -> Design {
  var motifs: List<Motif> = [round_motif("dot", dots_per_row * dot_rows, rng.between(50, 500))]
  for index in 0..rng.between(1, 3) {
    motifs.push(round_motif("flower {index}", rng.between(1, 3), rng.between(1000, 30_000)))
  }

  repeat: Repeat = if rng.chance(0.5) { :straight } else { :half_drop }
  tile = Tile { width: dots_per_row * dot_step.x, height: dot_rows * dot_step.y, repeat }
  Design { tile, clearance: 1, background: "#fff", motifs }
}

// Each of these is 10 mm from six others, which is as even as a ground can be.
fn dot_spot(index: Int) -> Point {
  (column, row) = (index % dots_per_row, index / dots_per_row)
  Point(column * dot_step.x + row % 2 * dot_step.x / 2, row * dot_step.y)
}

// Puts a dotted design's dots on every spot that has room.
pub fn with_even_dots(take layout: Layout) -> Layout {
  for index in 0..dots_per_row * dot_rows { _ = layout.place(0, 0, dot_spot(index)) }
  layout
}

// Flowers on an even ground of pin dots.
pub fn any_dotted_layout(edit rng: Rng) -> Layout {
  var layout = Layout(any_dotted_design(edit rng))
  for _ in 0..20 {
    flower = rng.between(1, layout.design.motifs.size - 1)
    _ = layout.place(flower, 0, dot_spot(rng.below(dots_per_row * dot_rows)))
  }

  with_even_dots(layout)
}

// Two flowers of any shape that lie side by side, on an even ground. They're the first two copies.
pub fn any_flower_pair(edit rng: Rng) -> Layout {
  var design = any_dotted_design(edit rng)
  petals = model.jagged(edit rng, 29_000.0).map(spot => Point.nearest(spot.x, spot.y))
  flower = if rng.chance(0.5) {
    round_motif("flower", 2, rng.between(20_000, 29_000))
  } else {
    motif_of("flower", 2, Outline(petals))
  }

  design.motifs = [design.motifs[0], flower]
  var layout = Layout(design)
  expect layout.place(1, 0, at_mm(30, 30)) and layout.place(1, 0, at_mm(90, 30))
  with_even_dots(layout)
}

// Flowers on an even ground, with a quarter of the motifs missing.
pub fn any_gappy_ground(edit rng: Rng) -> Layout {
  var layout = any_dotted_layout(edit rng)
  for _ in 0..layout.placed.size / 4 { _ = layout.lift(rng.below(layout.placed.size)) }
  layout
}

// The placed polygons in one tile of the bolt, worked out from the spec's words.
fn polygons_in(layout: Layout, column: Int, row: Int) -> List<List<Spot>> {
  tile = layout.design.tile
  slide = if tile.repeat is :half_drop and column % 2 != 0 { 0.5 } else { 0.0 }
  corner = vec2(F64(column * tile.width), (F64(row) + slide) * F64(tile.height))
  layout.placed.map(each => {
    points = layout.design.motifs[each.motif].poses[each.pose].outline.points
    model.polygon(points, model.spot(each.at) + corner)
  })
}

// No sample motif has a radius over 30 mm, so each lies well within this distance of its center.
const motif_reach = 31_000.0

// The polygons of the bolt that may come within `reach` of a spot.
pub fn polygons_near(layout: Layout, spot: Spot, reach: F64) -> List<List<Spot>> {
  tile = layout.design.tile
  center = Point.nearest(spot.x, spot.y)
  margin = Point.nearest(reach + motif_reach, 0.0).x
  var near = List<List<Spot>>()
  for column in (center.x - margin).floor_div(tile.width)..=(center.x + margin).floor_div(
    tile.width
  ) {
    for row in (center.y - margin).floor_div(tile.height) - 1
        ..=(center.y + margin).floor_div(tile.height) {
      near.append(polygons_in(layout, column, row))
    }
  }

  near
}

// Whether two copies would lack clearance, by the model.
pub fn clash(design: Design, a: Placement, b: Placement) -> Bool {
  var alone = Layout(design)
  expect alone.place(b.motif, b.pose, b.at)
  ours = model.polygon(a.outline(design).points, model.spot(a.at))
  clearance = F64(design.clearance)
  polygons_near(alone, model.spot(a.at), motif_reach + clearance)
    .any(theirs => model.distance_between(ours, theirs) < clearance)
}

// Tests the counts, the balance and the clearance by the model.
pub fn expect_sound(layout: Layout) {
  for index, motif in layout.design.motifs {
    expect layout.placed.count(each => each.motif == index) + layout.unplaced[index]
      == motif.quantity

    // The unplaced copies would be enough to bring every rotation within one of the fullest.
    counts = by_pose(layout, index)
    most = counts.max() else panic("it has no poses")
    expect not motif.is_balanced
      or counts.sum(count => max(most - 1 - count, 0)) <= layout.unplaced[index]
  }

  clearance = F64(layout.design.clearance)
  for index, ours in polygons_in(layout, 0, 0) {
    near = polygons_near(layout, model.spot(layout.placed[index].at), motif_reach + clearance)

    // The only polygon that's too close is the motif itself.
    expect near.count(theirs => model.distance_between(ours, theirs) < clearance - 1e-6) == 1
  }
}
