// How a balanced motif's copies are shared among its rotations.

pub type Shares {
  pub readonly counts: List<Size>,  // There's a count of placed copies for each rotation.
  share: Size,
  spare: Size,  // These are left over, and no rotation has taken them yet.
}

pub fn Shares.new(quantity: Size, rotations: Size) -> Shares {
  require rotations > 0

  Shares {
    counts: List.filled(rotations, 0),
    share: quantity / rotations,
    spare: quantity % rotations,
  }
}

// A rotation takes its share, and then one of the copies that are left over, while those last.
pub fn Shares.is_full(self, rotation: Size) -> Bool {
  require rotation < @counts.size

  @counts[rotation] > @share or (@counts[rotation] == @share and @spare == 0)
}

pub fn Shares.add(edit self, rotation: Size) {
  require rotation < @counts.size, not @is_full(rotation)

  if @counts[rotation] == @share { @spare -= 1 }
  @counts[rotation] += 1
}

pub fn Shares.remove(edit self, rotation: Size) {
  require rotation < @counts.size, @counts[rotation] > 0

  @counts[rotation] -= 1
  if @counts[rotation] == @share { @spare += 1 }
}
