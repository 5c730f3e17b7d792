import random
import ./samples { squares_and }
import ./tile { Repeat }

// The square of the distance in millimeters, to the nearest repeat on a 100 mm tile.
fn squared_apart(a: Entry, b: Entry, repeat: Repeat) -> F64 {
  var least = F64.infinity()
  for column in -3..=3 {
    slide = if repeat is :half_drop and column % 2 != 0 { 50.0 } else { 0.0 }
    for row in -4..=4 {
      (x, y) = (b.x + 100.0 * F64(column) - a.x, b.y + 100.0 * F64(row) + slide - a.y)
      least = min(least, x * x + y * y)
    }
  }

  least
}

// The centers are on a coarse grid, so there are ties, and some lie outside the tile.
test "a balanced motif's loose copies trade places in the order, each the farthest that's left" (
  seed: u32,
) {
  var rng = random.new(seed)
  var design = squares_and([("equal", 10), ("slab", 30)], each(Repeat.all))
  entries = List.filled_by(rng.between(0, 20), _ => Entry {
    motif: ["square", "equal", "slab", "fern"][rng.below(4)],
    x: F64(25 * rng.between(-2, 6)),
    y: F64(25 * rng.between(-2, 6)),
    pinned: rng.chance(0.2),
  })

  plain = loose_in_order(design, entries)
  for edit motif in design.motifs { motif.is_balanced = rng.chance(0.7) }
  order = loose_in_order(design, entries)
  expect order.sorted() == plain.sorted()
  for place, index in order {
    name = entries[index].motif
    expect name == entries[plain[place]].motif
    if not design.motifs.any(motif => motif.name == name and motif.is_balanced) {
      expect index == plain[place]
      continue
    }

    before = order[..place].filter(other => entries[other].motif == name)
    left = order[place..].filter(other => entries[other].motif == name)
    first_choice = left.min_by(other => {
      var nearest = F64.infinity()
      for earlier in before {
        nearest = min(nearest, squared_apart(entries[earlier], entries[other], design.tile.repeat))
      }

      (-nearest, other)
    })

    expect first_choice == index
  }
}
