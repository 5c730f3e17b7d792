// How a balanced motif's copies are shared among its rotations.

pub type Shares {
  pub readonly quantity: Size,
  pub readonly counts: List<Size>,  // There's a count of placed copies for each rotation.
  share: Size,
  spare: Size,  // These are left over, and no rotation has taken them yet.
}
  claim @counts.size > 0 and @share == @quantity / @counts.size
  claim every count in @counts { count <= @share + 1 }
  claim @spare + over(@counts, @share) == @quantity % @counts.size

// How many rotations have more than a share.
spec fn over(counts: [Size], share: Int) -> Int { counts.count(count => count > share) }

pub fn Shares.new(quantity: Size, rotations: Size) -> Shares {
  require rotations > 0
  claim result.quantity == quantity and result.counts.size == rotations
  claim every count in result.counts { count == 0 }

  Shares {
    quantity,
    counts: List.filled(rotations, 0),
    share: quantity / rotations,
    spare: quantity % rotations,
  }
}

// A rotation takes its share, and then one of the copies that are left over, while those last.
pub fn Shares.is_full(self, rotation: Size) -> Bool {
  require rotation < @counts.size

  spec share = @quantity / @counts.size
  spec has_left_over = over(@counts, share) < @quantity % @counts.size
  claim result == (@counts[rotation] >= share + Int(has_left_over))

  @counts[rotation] > @share or (@counts[rotation] == @share and @spare == 0)
}

pub fn Shares.add(edit self, rotation: Size) {
  require rotation < @counts.size, not @is_full(rotation)

  if @counts[rotation] == @share { @spare -= 1 }
  @counts[rotation] += 1
}

pub fn Shares.remove(edit self, rotation: Size) {
  require rotation < @counts.size, @counts[rotation] > 0

  @counts[rotation] -= 1
  if @counts[rotation] == @share { @spare += 1 }
}

// Once every copy is placed, no rotation has two more than another.
pub proof fn ends_even(shares: Shares) {
  claim if shares.counts.sum() == shares.quantity {
    every a in shares.counts, b in shares.counts { a < b + 2 }
  }

  total_by_shares(shares.counts, shares.share)
}

// Until then, some rotation can take another.
pub proof fn stays_open(shares: Shares) {
  claim if shares.counts.sum() < shares.quantity {
    any rotation in 0..shares.counts.size { not shares.is_full(rotation) }
  }
}

// The total is a share each, and one for each that's over, less whatever any rotation is short.
proof fn total_by_shares(counts: [Size], share: Int) {
  require every count in counts { count <= share + 1 }

  spec full = counts.size * share + over(counts, share)
  claim counts.sum() <= full
  claim (counts.sum() == full) == every count in counts { count >= share }

  if counts.size > 0 { total_by_shares(counts[..counts.size - 1], share) }
}
