import random
import ./design { Design }
import ./geometry { Bounds }
import ./layout { Layout }
import ./model { Spot }
import ./samples
import ./scatter

fn blocked_in(layout: Layout, finder: Finder) -> List<List<Stretch>> {
  layout.placed.map(each => finder.blocked_by(each.outline(layout.design), each.at))
}

fn lanes_in(layout: Layout) -> List<Band> { lanes_by(Gauge.of(layout), layout) }

fn lanes_by(gauge: Gauge, layout: Layout) -> List<Band> {
  finder = Finder(layout.design.tile, gauge)
  finder.find(blocked_in(layout, finder))
    .filter_map(found => if found.kind is :lane(band) { band } else { none })
}

test "a grid has an endless lane between each two rows, and each two columns" {
  lanes = lanes_in(samples.squares_at(:straight, samples.grid()))
  expect lanes.size == 8 and lanes.all(lane => lane.is_endless)
  expect lanes.count(lane => lane.from.x == lane.to.x) == 4
  expect lanes.count(lane => lane.from.y == lane.to.y) == 4
}

test "a wide lane that lies along a seam is one lane" {
  lanes = lanes_in(samples.squares_at(:straight, samples.grid().map(((x, y)) => (x + 12, y + 12))))
  expect lanes.size == 8
}

test "a half-drop blocks a lane that would cross a straight repeat" {
  centers = samples.grid().map(((x, y)) => (x, y * 3 / 5))
  layout = samples.squares_at(each(:straight, :half_drop), centers)
  crossing = lanes_in(layout).count(lane => lane.is_endless and lane.from.y == lane.to.y)
  expect crossing == if layout.design.tile.repeat is :straight { 1 } else { 0 }
}

test "the 5 mm gaps around a lone square are 3.2 mm lanes, wherever it lies" {
  tile = Tile { width: 15_000, height: 15_000, repeat: :straight }
  var layout = Layout(Design { ..samples.squares(:straight, 1), tile })
  expect layout.place(0, 0, Point(173 * each(0..10), 211 * each(0..10)))
  expect lanes_in(layout).map(lane => (lane.is_endless, lane.width)) == [(true, 3238), (true, 3238)]
}

fn expect_real(lane: Band, layout: Layout, limit: Int) {
  (from, to) = (model.spot(lane.from), model.spot(lane.to))
  length = (to - from).length()
  slack = 3.0  // A lane's ends are rounded to micrometers.
  expect lane.is_endless or length > F64(limit) - slack

  unit = (to - from).scale(1.0 / length)
  (start, end) = (from + unit.scale(slack), to - unit.scale(slack))
  side = unit.perpendicular().scale(F64(lane.width) / 2.0 - slack)
  strip = [start + side, end + side, end - side, start - side]
  near = samples.polygons_near(layout, from.mix(to, 0.5), length / 2.0 + F64(lane.width))
  expect near.all(polygon => model.distance_between(strip, polygon) > 0.0)
}

test "a lane is long, and empty across the seams" (seed: u32) {
  var rng = random.new(seed)
  is_dotted = each(false, true)
  layout = if is_dotted { samples.any_gappy_ground(edit rng) } else { samples.any_layout(edit rng) }
  lane = rng.choice(lanes_in(layout)) else return
  expect_real(lane, layout, Gauge.of(layout).lane_length)
}

test "a lane in a motif's hollow is empty, and never runs through its strokes" (seed: u32) {
  var rng = random.new(seed)
  layout = samples.any_hollow_layout(edit rng)
  (lane_width, lane_length) = (rng.between(1000, 8000), rng.between(1000, 15_000))
  lanes = lanes_by(Gauge { ..Gauge.of(layout), lane_width, lane_length }, layout)
  for _ in 0..10 {
    expect_real(rng.choice(lanes) else return, layout, lane_length)
  }
}

test "a lane may start and end on one motif" {
  var design = samples.squares(:straight, 1)
  design.tile = Tile { width: 42_000, height: 42_000, repeat: :straight }
  design.motifs[0] = samples.motif_of("comb", 1, samples.comb(2000))
  var layout = Layout(design)
  expect layout.place(0, 0, samples.at_mm(21, 21))
  down = lanes_by(Gauge { ..Gauge.of(layout), lane_width: 4000, lane_length: 15_000 }, layout)
    .filter(lane => lane.from.x == lane.to.x)
  expect down.map(lane => (lane.from.y, lane.to.y)) == [(3000, 20_000), (22_000, 39_000)]
}

// Whether the center line of a band, or of one of its repeats, passes near all of some spots.
fn passes_near(band: Band, tile: Tile, spots: [Spot], reach: F64) -> Bool {
  around = Bounds.around(spots.map(spot => Point.nearest(spot.x, spot.y))).grown(rounded(reach))
  tile.shifts_to_meet(Bounds.around([band.from, band.to]), around).any(shift => {
    line = model.polygon([band.from, band.to], model.spot(shift))
    spots.all(spot => model.distance_to_spot(line, spot) <= reach)
  })
}

// The limits are set from the band, so that every drawn gap is only just sure to be found.
test "an empty band that's half as wide again as a lane, and longer, is found" (seed: u32) {
  var rng = random.new(seed)
  is_hollow = each(false, true)
  layout = if is_hollow {
    samples.any_hollow_layout(edit rng)
  } else {
    samples.any_layout(edit rng)
  }

  tile = layout.design.tile
  ways = direction.all(tile)
  way = rng.below(ways.size)
  whole = model.spot(ways[way].point(ways[way].length, 0.0))
  is_endless = rng.chance(0.2)
  step = if is_endless {
    whole
  } else {
    whole.normalize_or_zero().scale(F64(rng.between(100, 60_000)))
  }

  from = model.spot(scatter.any_point(tile, edit rng))
  to = from + step

  var room = 15_000.0
  for polygon in samples.polygons_near(layout, from.mix(to, 0.5), step.length() / 2.0 + room) {
    room = min(room, model.distance_between([from, to], polygon))
  }

  if room < 300.0 { return }  // Narrower lanes only take longer.
  slack = 3                   // Ends are rounded to micrometers.
  lane_width = rounded(2.0 * room / 1.5) - slack
  lane_length = if is_endless { 1_000_000_000 } else { rounded(step.length()) - slack }
  finder = Finder(tile, Gauge { ..Gauge.of(layout), lane_width, lane_length })
  runs = finder.runs_by_ruling(blocked_in(layout, finder))[way]
  expect runs.any(
    run => passes_near(
      finder.band(finder.rulings[way], run),
      tile,
      if run.is_endless { [from][..] } else { [from, to][..] },
      F64(lane_width / 4 + slack),
    )
  )
}

// Whether two runs are on neighboring strips and overlap, judged by where their bands lie.
fn lie_side_by_side(tile: Tile, ruling: Ruling, ours: Band, theirs: Band) -> Bool {
  way = ruling.direction
  around = Bounds.around([ours.from, ours.to]).grown(2 * ours.width)
  tile.shifts_to_meet(Bounds.around([theirs.from, theirs.to]), around).any(shift => {
    (from, to) = (theirs.from.plus(shift), theirs.to.plus(shift))
    (way.across(from.minus(ours.from)).abs() - ruling.pitch()).abs() < 3.0
      and way.along(from) < way.along(ours.to)
      and way.along(ours.from) < way.along(to)
  })
}

test "runs that lie side by side are marked once, along the worst, and score for them all" (
  seed: u32,
) {
  var rng = random.new(seed)
  layout = samples.any_layout(edit rng)

  // With a lower limit there are many short runs, which only overlap if they're lined up right.
  usual = Gauge.of(layout)
  finder =
    Finder(layout.design.tile, Gauge { ..usual, lane_length: usual.lane_length / each(1, 8) })
  blocked = blocked_in(layout, finder)
  var expected = List<Flaw>()
  for way, runs in finder.runs_by_ruling(blocked) {
    ruling = finder.rulings[way]
    var left = runs.sorted_by(run => -run.severity)
    while not left.is_empty() {
      worst = left.remove(0)
      var bands: List<Band> = [finder.band(ruling, worst)], severity = worst.severity
      while left.find_where(
        run => bands.any(
          band => lie_side_by_side(layout.design.tile, ruling, band, finder.band(ruling, run))
        )
      ) is some(index) {
        run = left.remove(index)
        bands.push(finder.band(ruling, run))
        severity += run.severity
      }

      expected.push(Flaw { kind: :lane(bands[0]), severity })
    }
  }

  found = finder.find(blocked)
  expect found.size == expected.size and expected.all(lane => found.has(lane))
}

const block_among_dots = """
  \{"tile": \{"width": 150, "height": 150, "repeat": "half-drop"}, "clearance": 5, "motifs": [
    \{"name": "block", "quantity": 1, "points": [[0, 0], [80, 0], [80, 80], [0, 80]]},
    \{"name": "dot", "quantity": 200, "points": [[0, 0], [1, 0], [1, 1], [0, 1]]}
  ]}
  """

test "the clearance beside a large block isn't a lane" {
  var rng = random.new(each(1..=3))
  lanes = lanes_in(scatter.toss(design.parse(block_among_dots), edit rng))
  expect not lanes.is_empty() and lanes.all(lane => lane.width > 5000)
}

test "a grid's gaps aren't lanes at the clearance, and are sure to be at 1.66 times that" (
  seed: u32,
) {
  var rng = random.new(seed)
  (clearance, is_tight) = (2 * rng.between(5000, 20_000), each(true, false))
  side = 10_000 + if is_tight { clearance } else { 2 * (clearance * 83 / 100) }
  tile = Tile { width: side, height: side, repeat: :straight }
  var layout = Layout(Design { ..samples.squares(:straight, 1), tile, clearance })
  expect layout.place(0, 0, scatter.any_point(tile, edit rng))
  expect lanes_in(layout).count(lane => lane.is_endless) == if is_tight { 0 } else { 2 }
}
