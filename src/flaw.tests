import random
import ./design
import ./samples
import ./scatter
import ./survey { Survey }

test "an even ground has no holes, whatever flowers are on it" (seed: u32) {
  var rng = random.new(seed)
  expect Survey.of(samples.any_dotted_layout(edit rng)).count(:holes) == 0
}

// The gaps between the dots are the same in both. Far stricter limits would make flaws of them, and
// far looser ones would hide real gaps.
test "a ground has about the same limits with flowers on it as without" (seed: u32) {
  var rng = random.new(seed)
  layout = samples.any_dotted_layout(edit rng)
  (mixed, plain) = (Gauge.of(layout), Gauge.of(samples.with_even_dots(Layout(layout.design))))
  expect 0.8 < F64(mixed.hole_radius) / F64(plain.hole_radius) < 1.25
  expect 0.8 < F64(mixed.lane_width) / F64(plain.lane_width) < 1.25
  expect 0.8 < F64(mixed.lane_length) / F64(plain.lane_length) < 1.25
}

const roses_on_dots = """
  \{"tile": \{"width": 300, "height": 300, "repeat": "half-drop"}, "clearance": 3, "motifs": [
    \{"name": "rose", "quantity": 4,
      "points": [[24, 0], [56, 0], [80, 24], [80, 56], [56, 80], [24, 80], [0, 56], [0, 24]]},
    \{"name": "dot", "quantity": 200, "points": [[0, 0], [3, 0], [3, 3], [0, 3]]}
  ]}
  """

test "a bare disc 35 mm across, among roses and pin dots, is a hole" {
  var rng = random.new(each(1..=3))
  tossed = Survey.of(scatter.toss(design.parse(roses_on_dots), edit rng))
  (wanted, radius) = (tossed.layout.design, 17_500)
  var layout = copy tossed.layout
  dot = layout.placed.first_where(
    each => layout.placed.all(
      rose => rose.motif != 0 or wanted.tile.shortest_step(each.at, rose.at).length() > 61_000.0
    )
  ) else panic("no dot is clear of the roses")

  center = dot.at
  for index in reverse 0..layout.placed.size {
    other = layout.placed[index]
    if other.outline(wanted).distance_to(wanted.tile.shortest_step(other.at, center)) < radius {
      _ = layout.lift(index)
    }
  }

  // Other dots ring the disc wherever they have room, so that the gap is hardly larger.
  for _ in 0..10 { _ = layout.lift(layout.placed.size - 1) }
  for i in 0..10 {
    angle = F64(36 * i).to_radians()
    _ = layout.place(
      1,
      0,
      center.plus(Point.nearest(19_700.0 * angle.cos(), 19_700.0 * angle.sin())),
    )
  }

  expect Survey(layout, tossed.inspector).flaws.any(
    found => found.kind is :hole(hole)
      and wanted.tile.shortest_step(center, hole.center).length() < F64(radius) / 2.0
  )
}
