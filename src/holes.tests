import random
import ./layout { Layout }
import ./model
import ./samples { at_mm }

fn holes_in(layout: Layout) -> List<Hole> {
  finder = Finder(layout.design.tile, Gauge.of(layout))
  readings = layout.placed.map(each => finder.readings(each.outline(layout.design), each.at))
  finder.find(readings).filter_map(found => if found.kind is :hole(hole) { hole } else { none })
}

test "an even grid has no holes" {
  expect holes_in(samples.squares_at(:straight, samples.grid())).is_empty()
}

test "a gap at the corner is one hole, and not four" {
  holes = holes_in(samples.squares_at(:straight, samples.grid().filter(at => at != (0, 0))))
  expect holes == [Hole { center: at_mm(0, 0), radius: 20_000 }]
}

test "a hole is empty across the seams, and as large as it can be" (seed: u32) {
  var rng = random.new(seed)
  is_dotted = each(false, true)
  layout = if is_dotted { samples.any_gappy_ground(edit rng) } else { samples.any_layout(edit rng) }
  limit = Gauge.of(layout).hole_radius
  for hole in holes_in(layout) {
    (center, radius) = (model.spot(hole.center), F64(hole.radius))
    distances = samples.polygons_near(layout, center, radius)
      .map(each => model.distance_to_spot(each, center))
    expect hole.radius > limit and distances.all(distance => distance > radius - 1e-6)
    expect hole.radius == 2 * limit or distances.any(distance => distance < radius + 1.0)
  }
}
