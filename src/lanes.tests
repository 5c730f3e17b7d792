import random
import ./layout { Layout }
import ./model
import ./samples

fn lanes_in(layout: Layout) -> List<Band> {
  finder = Finder(layout.design.tile, Gauge.of(layout))
  blocked = layout.placed.map(each => finder.blocked_by(each.outline(layout.design), each.at))
  finder.find(blocked).filter_map(found => if found.kind is :lane(band) { band } else { none })
}

test "a grid has an endless lane between each two rows, and each two columns" {
  lanes = lanes_in(samples.squares_at(:straight, samples.grid()))
  expect lanes.size == 8 and lanes.all(lane => lane.is_endless)
  expect lanes.count(lane => lane.from.x == lane.to.x) == 4
  expect lanes.count(lane => lane.from.y == lane.to.y) == 4
}

test "a wide lane that lies along a seam is one lane" {
  lanes = lanes_in(samples.squares_at(:straight, samples.grid().map(((x, y)) => (x + 12, y + 12))))
  expect lanes.size == 8
}

test "a half-drop blocks a lane that would cross a straight repeat" {
  centers = samples.grid().map(((x, y)) => (x, y * 3 / 5))
  layout = samples.squares_at(each(:straight, :half_drop), centers)
  crossing = lanes_in(layout).count(lane => lane.is_endless and lane.from.y == lane.to.y)
  expect crossing == if layout.design.tile.repeat is :straight { 1 } else { 0 }
}

test "a lane is long, and empty across the seams" (seed: u32) {
  var rng = random.new(seed)
  is_dotted = each(false, true)
  layout = if is_dotted { samples.any_gappy_ground(edit rng) } else { samples.any_layout(edit rng) }
  lane = rng.choice(lanes_in(layout)) else return
  (from, to) = (model.spot(lane.from), model.spot(lane.to))
  length = (to - from).length()
  slack = 3.0  // A lane's ends are rounded to micrometers.
  expect lane.is_endless or length > F64(Gauge.of(layout).lane_length) - slack

  unit = (to - from).scale(1.0 / length)
  (start, end) = (from + unit.scale(slack), to - unit.scale(slack))
  side = unit.perpendicular().scale(F64(lane.width) / 2.0 - slack)
  strip = [start + side, end + side, end - side, start - side]
  near = samples.polygons_near(layout, from.mix(to, 0.5), length / 2.0 + F64(lane.width))
  expect near.all(polygon => model.distance_between(strip, polygon) > 0.0)
}
