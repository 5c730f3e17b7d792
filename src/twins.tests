import random
import ./samples { at_mm, squares_at }

fn flaws_in(layout: Layout) -> List<Flaw> {
  find(layout, Gauge.of(layout), direction.all(layout.design.tile))
}

fn described(layout: Layout) -> List<Text> {
  flaws_in(layout).map(found => match found.kind {
    :clump(twins, _) => "clump {twins.members.sorted()}"
    :stripe(twins, band) => {
      step = band.to.minus(band.from)
      "stripe {twins.members.sorted()} {geometry.mm(step.x)},{geometry.mm(step.y)}"
    }
    else => panic("twins only clump or line up")
  })
}

test "twins on opposite edges clump if the repeat brings them together" {
  expect described(squares_at(:straight, [(8, 20), (92, 20)])).has("clump [0, 1]")
  expect described(squares_at(:half_drop, [(8, 20), (92, 70)])).has("clump [0, 1]")
  expect not described(squares_at(:half_drop, [(8, 20), (92, 20)])).has("clump [0, 1]")
}

test "a chain of close twins is one clump" {
  layout = squares_at(:straight, [(10, 10), (35, 15), (50, 40), (80, 75)])
  expect described(layout).filter(text => text.starts_with("clump")) == ["clump [0, 1, 2]"]
}

test "twins that are well apart may still make a stripe" {
  expect described(squares_at(:straight, [(10, 98), (60, 2)])) == ["stripe [0, 1] 100,0"]
  expect described(squares_at(:straight, [(0, 0), (33, 33), (66, 66)]))
    == ["stripe [0, 1, 2] 100,100"]
}

test "a stripe's band covers its twins" {
  layout = squares_at(:straight, [(10, 38), (60, 42)])
  [Flaw { kind: :stripe(_, band), .. }] = flaws_in(layout) else panic("expected a stripe")
  expect band.from == at_mm(0, 40) and band.to == at_mm(100, 40)
}

test "staggered twins and a lone motif are no flaw" {
  expect described(squares_at(:straight, [(10, 10), (60, 60)])).is_empty()
  expect described(squares_at(:half_drop, [(10, 10)])).is_empty()
}

test "the sweep finds each close pair once" (seed: u32) {
  var rng = random.new(seed)
  layout = samples.any_layout(edit rng)
  family = rng.choice(families(layout, Gauge.of(layout))) else return
  limit = family.clump_distance()
  var expected = List<(Int, Int)>()
  for i in family.members {
    for j in family.members {
      step = layout.design.tile.shortest_step(layout.placed[i].at, layout.placed[j].at)
      if i < j and rounded(step.length()) < limit { expected.push((i, j)) }
    }
  }

  links = close_pairs(layout, family)
  expect links.map(link => (min(link.first, link.second), max(link.first, link.second))).sorted()
    == expected
}

test "large twins have to be farther apart than small ones, and count for more" {
  small = Family { motif: 0, members: [], spacing: 1000.0, prominence: 0.4 }
  large = Family { ..small, prominence: 3.0 }
  expect small.clump_distance() == 580 and large.clump_distance() == 900
  expect small.weighted(100) == 58 and large.weighted(100) == 500
}
