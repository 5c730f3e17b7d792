import random { Rng }
import vectors { vec2 }
import ./geometry
import ./layout { Layout }
import ./model { Spot }
import ./samples { at_mm }
import ./scatter

fn flaws_by(gauge: Gauge, layout: Layout) -> List<Flaw> {
  finder = Finder(layout.design.tile, gauge)
  finder.find(layout.placed.map(each => finder.readings(each.outline(layout.design), each.at)))
}

fn holes_by(gauge: Gauge, layout: Layout) -> List<Hole> {
  flaws_by(gauge, layout).filter_map(found => if found.kind is :hole(hole) { hole } else { none })
}

fn holes_in(layout: Layout) -> List<Hole> { holes_by(Gauge.of(layout), layout) }

test "an even grid has no holes" {
  expect holes_in(samples.squares_at(:straight, samples.grid())).is_empty()
}

test "a gap at the corner is one hole, and not four" {
  holes = holes_in(samples.squares_at(:straight, samples.grid().filter(at => at != (0, 0))))
  expect holes == [Hole { center: at_mm(0, 0), radius: 20_000 }]
}

test "a hole is empty across the seams, and as large as it can be" (seed: u32) {
  var rng = random.new(seed)
  is_dotted = each(false, true)
  layout = if is_dotted { samples.any_gappy_ground(edit rng) } else { samples.any_layout(edit rng) }
  limit = Gauge.of(layout).hole_radius
  for hole in holes_in(layout) {
    (center, radius) = (model.spot(hole.center), F64(hole.radius))
    distances = samples.polygons_near(layout, center, radius)
      .map(each => model.distance_to_spot(each, center))
    expect hole.radius > limit and distances.all(distance => distance > radius - 1e-6)
    expect hole.radius == 2 * limit or distances.any(distance => distance < radius + 1.0)
  }
}

// Climbs from any spot toward the middle of its gap, and returns an empty disc there, by the model.
fn any_empty_disc(layout: Layout, edit rng: Rng) -> (Spot, F64) {
  start = model.spot(scatter.any_point(layout.design.tile, edit rng))
  reach = F64(Gauge.of(layout).spacing)
  near = samples.polygons_near(layout, start, reach)
    .filter(polygon => model.distance_to_spot(polygon, start) < reach)
  var center = start, radius = 0.0
  for step in 0..60 {
    spot = center + vec2(rng.float() - 0.5, rng.float() - 0.5).scale(reach / F64(2 + step))
    var room = reach - (spot - start).length()
    for polygon in near { room = min(room, model.distance_to_spot(polygon, spot)) }
    if room > radius { (center, radius) = (spot, room) }
  }

  (center, radius)
}

// The limit is set from the disc, so that every drawn gap is only just sure of its mark.
test "an empty disc that's a fifth of the spacing wider than the limit is marked" (seed: u32) {
  var rng = random.new(seed)
  layout = samples.any_layout(edit rng)
  (tile, usual) = (layout.design.tile, Gauge.of(layout))
  (center, radius) = any_empty_disc(layout, edit rng)
  margin = F64(usual.spacing) / 10.0
  if radius < 2.0 * margin { return }  // No print has a limit that's this low.

  gauge = Gauge { ..usual, hole_radius: geometry.rounded(radius - margin) }
  expect holes_by(gauge, layout).any(hole => {
    step = tile.shortest_step(Point.nearest(center.x, center.y), hole.center)
    step.length() < F64(hole.radius) + margin
  })
}

test "a wider hole scores more" {
  (near, far) = each(((0, 0), (25, 0)), ((50, 50), (50, 75)))
  full = samples.squares_at(:straight, samples.grid())
  one = samples.squares_at(:straight, samples.grid().filter(at => at != near))
  two = samples.squares_at(:straight, samples.grid().filter(at => at != near and at != far))
  scores = [one, two].map(layout => flaws_by(Gauge.of(full), layout).sum(found => found.severity))
  expect 100 < scores[0] and 2 * scores[0] < scores[1]
}
