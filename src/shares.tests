import random

fn full_ones(shares: Shares) -> List<Bool> {
  List.filled_by(shares.counts.size, rotation => shares.is_full(rotation))
}

test "thirteen copies in four rotations are 4, 3, 3 and 3, and the first to take a fourth has it" {
  var shares = Shares(13, 4)
  for rotation in [0, 0, 0, 2, 2, 2] { shares.add(rotation) }
  expect full_ones(shares) == [false, false, false, false]
  shares.add(2)
  expect full_ones(shares) == [true, false, true, false]
  for rotation in [1, 1, 1, 3, 3, 3] { shares.add(rotation) }
  expect full_ones(shares) == [true, true, true, true] and shares.counts == [3, 3, 4, 3]

  // Only the left-over copy is free to go to another rotation.
  shares.remove(0)
  expect full_ones(shares) == [false, true, true, true]
  shares.remove(2)
  expect full_ones(shares) == [false, false, false, false]
}

test "with fewer copies than rotations, each goes to a different one" {
  var shares = Shares(2, 4)
  shares.add(3)
  expect full_ones(shares) == [false, false, false, true]
  expect full_ones(Shares(0, 2)) == [true, true]
}

// Whether adding copies could make an even split of these counts. It fills the emptiest each time.
fn can_end_even(take counts: List<Size>, quantity: Size) -> Bool {
  while counts.sum() < quantity {
    counts[counts.find_min_by(count => count) else panic("empty")] += 1
  }

  counts.sum() == quantity and counts.all(a => counts.all(b => a < b + 2))
}

test "a rotation is full just when one more copy would rule out an even split" (seed: u32) {
  var rng = random.new(seed)
  (quantity, rotations) = (rng.between(0, 14), rng.between(1, 5))
  var shares = Shares(quantity, rotations)
  for _ in 0..60 {
    rotation = rng.below(rotations)
    var more = copy shares.counts
    more[rotation] += 1
    expect shares.is_full(rotation) == not can_end_even(more, quantity)

    if shares.counts[rotation] > 0 and rng.chance(0.3) {
      shares.remove(rotation)
    } else if not shares.is_full(rotation) {
      shares.add(rotation)
    }
  }
}
