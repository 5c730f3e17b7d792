import random { Rng }
import ./geometry { Point }
import ./model
import ./samples { at_mm, squares_at }
import ./scatter
import ./survey { Survey }
import ./tile { Tile }

fn flaws_in(layout: Layout) -> List<Flaw> {
  find(layout, Gauge.of(layout), direction.all(layout.design.tile))
}

fn described(layout: Layout) -> List<Text> {
  flaws_in(layout).map(found => match found.kind {
    :clump(twins, _) => "clump {twins.members.sorted()}"
    :stripe(twins, band) => {
      step = band.to.minus(band.from)
      "stripe {twins.members.sorted()} {geometry.mm(step.x)},{geometry.mm(step.y)}"
    }
    else => panic("twins only clump or line up")
  })
}

test "twins on opposite edges clump if the repeat brings them together" {
  expect described(squares_at(:straight, [(8, 20), (92, 20)])).has("clump [0, 1]")
  expect described(squares_at(:half_drop, [(8, 20), (92, 70)])).has("clump [0, 1]")
  expect not described(squares_at(:half_drop, [(8, 20), (92, 20)])).has("clump [0, 1]")
}

test "a chain of close twins is one clump" {
  layout = squares_at(:straight, [(10, 10), (35, 15), (50, 40), (80, 75)])
  expect described(layout).filter(text => text.starts_with("clump")) == ["clump [0, 1, 2]"]
}

test "twins that are well apart may still make a stripe" {
  expect described(squares_at(:straight, [(10, 98), (60, 2)])) == ["stripe [0, 1] 100,0"]
  expect described(squares_at(:straight, [(0, 0), (33, 33), (66, 66)]))
    == ["stripe [0, 1, 2] 100,100"]
}

test "a stripe's band covers its twins" {
  layout = squares_at(:straight, [(10, 38), (60, 42)])
  [Flaw { kind: :stripe(_, band), .. }] = flaws_in(layout) else panic("expected a stripe")
  expect band.from == at_mm(0, 40) and band.to == at_mm(100, 40)
}

test "staggered twins and a lone motif are no flaw" {
  expect described(squares_at(:straight, [(10, 10), (60, 60)])).is_empty()
  expect described(squares_at(:half_drop, [(10, 10)])).is_empty()
}

test "the sweep finds each close pair once" (seed: u32) {
  var rng = random.new(seed)
  layout = samples.any_layout(edit rng)
  family = rng.choice(families(layout, Gauge.of(layout))) else return
  limit = family.clump_distance()
  var expected = List<(Int, Int)>()
  for i in family.members {
    for j in family.members {
      step = layout.design.tile.shortest_step(layout.placed[i].at, layout.placed[j].at)
      if i < j and rounded(step.length()) < limit { expected.push((i, j)) }
    }
  }

  links = close_pairs(layout, family)
  expect links.map(link => (min(link.first, link.second), max(link.first, link.second))).sorted()
    == expected
}

test "the stripes hold just the twins that crowd into a band, by a plain count" (seed: u32) {
  var rng = random.new(seed)
  var layout = Layout(samples.squares(each(:straight, :half_drop), rng.between(2, 20)))
  for _ in 0..30 {
    _ = layout.place(0, 0, scatter.any_point(layout.design.tile, edit rng))
  }

  family = families(layout, Gauge.of(layout)).first() else return
  width = F64(family.stripe_width())
  surveyed = Survey.of(layout).flaws
  for way in direction.all(layout.design.tile) {
    step = model.spot(way.point(way.length, 0.0))
    period = F64(layout.design.tile.area()) / step.length()
    fair_share = F64(layout.placed.size) * width / period
    var crowded = Set<Size>()
    for first in layout.placed {
      // These are the twins in the band that has `first` on its edge, once for each repeat.
      var in_band = List<Size>()
      for index, other in layout.placed {
        var across =
          (step.cross(model.spot(other.at.minus(first.at))) / step.length()).floor_mod(period)
        while across < width - 0.5 {
          in_band.push(index)
          across += period
        }
      }

      if F64(in_band.size) >= 2.0 * fair_share + 1.0 { crowded.extend(in_band) }
    }

    var marked = Set<Size>()
    for found in stripes(layout, family, way) {
      :stripe(twins, band) = found.kind else panic("expected a stripe")
      expect surveyed.has(found)
      marked.extend(twins.members)
      expect (model.spot(band.to.minus(band.from)) - step).length() < 2.0
      for index in twins.members {
        across = step.cross(model.spot(layout.placed[index].at.minus(band.from))) / step.length()
        expect (across + F64(band.width) / 2.0 + 2.0).floor_mod(period) <= F64(band.width) + 4.0
      }
    }

    expect marked == crowded
  }
}

test "close twins score more if they're closer, or have the same rotation" {
  var design = samples.squares(:straight, 2)
  design.motifs[0] = samples.motif_of("square", 2, design.motifs[0].poses[0].outline, [0.0, 90.0])
  scores = [(1, 40), (1, 30), (0, 30)].map(((pose, x)) => {
    var layout = Layout(design)
    expect layout.place(0, 0, at_mm(10, 10)) and layout.place(0, pose, at_mm(x, 10))
    flaws_in(layout).filter(found => found.kind is :clump(_, _)).sum(found => found.severity)
  })

  expect 0 < scores[0] < scores[1] < scores[2]
}

test "large twins have to be farther apart than small ones, and count for more" {
  small = Family { motif: 0, members: [0, 1, 2, 3], spacing: 1000.0, prominence: 0.4 }
  large = Family { ..small, prominence: 3.0 }
  expect small.clump_distance() == 580 and large.clump_distance() == 900
  expect small.weighted(100) == 58 and large.weighted(100) == 500
}

test "two roses that are as far apart as a half-drop allows aren't a clump" {
  var design = samples.squares(:half_drop, 2)
  pin = geometry.Outline([at_mm(0, 0), at_mm(1, 0), at_mm(0, 1)])
  design.motifs.push(samples.motif_of("pin", 9, pin))
  var layout = Layout(design)

  // The second is 62.5 mm from three repeats of the first, so any move brings it nearer to one.
  expect layout.place(0, 0, at_mm(0, 0)) and layout.place(0, 0, Point(37_500, 50_000))
  for index in 0..9 { expect layout.place(1, 0, at_mm(10 * index, 25)) }
  expect not described(layout).has("clump [0, 1]")
}

fn distance_to_nearest(tile: Tile, spots: [Point], index: Int) -> F64 {
  var least = F64.infinity()
  for other, spot in spots {
    if other != index {
      least = min(least, tile.shortest_step(spots[index], spot).length())
    }
  }

  least
}

// Shakes some spots apart, by ever smaller steps.
fn any_even_spread(tile: Tile, count: Size, edit rng: Rng) -> List<Point> {
  var spots = List.filled_by(count, _ => scatter.any_point(tile, edit rng))
  for step in 0..100 * count {
    (index, reach) = (step % count, tile.width * count / (count + step))
    (spot, before) = (spots[index], distance_to_nearest(tile, spots, index))
    spots[index] = spot.plus(Point(rng.between(-reach, reach), rng.between(-reach, reach)))
    if distance_to_nearest(tile, spots, index) < before { spots[index] = spot }
  }

  spots
}

test "on a tile of any shape, even the largest twins can be spread so that they aren't a clump" {
  var rng = random.new(1), design = samples.squares(each(:straight, :half_drop), each(2..=8))
  width = rounded(100_000.0 * F64(2.0).pow(F64(each(-20..=20)) / 8.0))
  design.tile = Tile { ..design.tile, width }
  pin = geometry.Outline([Point(0, 0), Point(100, 0), Point(0, 100)])
  design.motifs[0] = samples.motif_of("twin", design.motifs[0].quantity, pin)

  for _ in 0..200 {
    var layout = Layout(design)
    for spot in any_even_spread(design.tile, design.motifs[0].quantity, edit rng) {
      expect layout.place(0, 0, spot)
    }

    // By this gauge, the twins dwarf the average motif.
    flaws = find(layout, Gauge { ..Gauge.of(layout), motif_radius: 1.0 }, directions: [])
    if flaws.is_empty() { return }
  }

  panic("every spread is a clump")
}

// The score of two close squares, which have one of these rotations each.
fn clump_score(first: F64, second: F64) -> Int {
  var design = samples.squares(:straight, 2)
  design.motifs[0] =
    samples.motif_of("square", 2, design.motifs[0].poses[0].outline, [first, second])
  var layout = Layout(design)
  expect layout.place(0, 0, at_mm(10, 10)) and layout.place(0, 1, at_mm(30, 10))
  flaws_in(layout).filter(found => found.kind is :clump(_, _)).sum(found => found.severity)
}

test "-180° and 180° are the same rotation" {
  expect clump_score(-180.0, 180.0) > clump_score(0.0, 180.0)
}

type Tenths = Int where -3600 <= it <= 3600

test "close twins score more just when they face the same way, however that's written" (
  tenths: Tenths,
) {
  apart = each(-7200, -3600, -3599, -1800, -1, 0, 1, 900, 3600, 3601, 7200)
  other = Tenths.of(tenths + apart) else return
  is_worse = clump_score(F64(tenths) / 10.0, F64(other) / 10.0) > clump_score(0.0, 90.0)
  expect is_worse == (apart % 3600 == 0)
}
