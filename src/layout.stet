// Where the motifs are. Only this module can change a Layout, so its claims hold whatever the
// scatter and the repairs propose.
import ./design { Design, Motif }
import ./geometry { Bounds, Outline, Point, origin }
import ./plane { Vector, keep_clear }
import ./shares { Shares }

// One copy of a motif. Its center is in the tile, though its outline may run over the edges.
pub data Placement { motif: Size, pose: Size, at: Point, is_pinned: Bool = false }

// The outline is around the origin, and not yet moved to `at`.
pub fn Placement.outline(self, design: Design) -> read Outline {
  design.motifs[@motif].poses[@pose].outline
}

pub type Layout {
  pub readonly design: Design,
  pub readonly placed: List<Placement>,
  pub readonly unplaced: List<Size>,  // There's a count for each motif.
  pub readonly shares: List<Shares?>,  // Only a balanced motif has them.
  fitting: List<List<Bool>>,  // This says which poses of each motif clear their own repeats.
}
  claim @fitting.size == @design.motifs.size
  claim every motif, row in @fitting { says_which_fit(row, @design, motif) }
  claim @unplaced.size == @design.motifs.size
  // Placed plus unplaced motifs equal the quantities requested.
  claim every index, motif in @design.motifs {
    @placed.count(each => each.motif == index) + @unplaced[index] == motif.quantity
  }
  claim @shares.size == @design.motifs.size
  claim every index, motif in @design.motifs {
    match @shares[index] {
      none => not motif.is_balanced
      some(held) => motif.is_balanced
        and held.quantity == motif.quantity
        and held.counts.size == motif.poses.size
        and held.counts.sum() + @unplaced[index] == motif.quantity
        and every pose, count in held.counts { count == copies_in(@placed, index, pose) }
    }
  }
  claim every each in @placed { is_allowed(@design, each) }
  // Motifs keep their clearance from their own repeats, and from every repeat of each other.
  claim every each in @placed { clears_repeats(@design, each, each, true) }
  claim every i in 0..@placed.size, j in 0..i {
    clears_repeats(@design, @placed[i], @placed[j], false)
      or clears_repeats(@design, @placed[j], @placed[i], false)
  }

spec fn copies_in(placed: [Placement], motif: Int, pose: Int) -> Int {
  placed.count(each => each.motif == motif and each.pose == pose)
}

// In any layout, when all of a balanced motif's copies are placed, no rotation has two more of them
// than another.
pub proof fn is_balanced_when_placed(layout: Layout, index: Size) {
  require index < layout.design.motifs.size

  spec motif = layout.design.motifs[index]
  claim if motif.is_balanced
      and layout.placed.count(each => each.motif == index) == motif.quantity {
    every a in 0..motif.poses.size, b in 0..motif.poses.size {
      copies_in(layout.placed, index, a) < copies_in(layout.placed, index, b) + 2
    }
  }

  if layout.shares[index] is some(held) { shares.ends_even(held) }
}

// It has one of its motif's rotations, and its center is in the tile.
spec fn is_allowed(design: Design, placement: Placement) -> Bool {
  placement.motif < design.motifs.size
    and placement.pose < design.motifs[placement.motif].poses.size
    and 0 <= placement.at.x < design.tile.width
    and 0 <= placement.at.y < design.tile.height
}

// `a` keeps its clearance from `b` in every tile of an endless bolt.
spec fn clears_repeats(design: Design, a: Placement, b: Placement, is_itself: Bool) -> Bool {
  is_allowed(design, a) and is_allowed(design, b) and every column: Int, row: Int {
    (is_itself and column == 0 and row == 0) or clears_repeat(design, a, b, column, row)
  }
}

spec fn clears_repeat(design: Design, a: Placement, b: Placement, column: Int, row: Int) -> Bool {
  require is_allowed(design, a) and is_allowed(design, b)

  theirs = b.outline(design).exact_at(step_to_repeat(design, a, b, column, row))
  keep_clear(a.outline(design).exact(), theirs, design.clearance)
}

spec fn step_to_repeat(
  design: Design,
  a: Placement,
  b: Placement,
  column: Int,
  row: Int,
) -> Vector {
  Vector {
    x: b.at.x + column * design.tile.width - a.at.x,
    y: b.at.y + row * design.tile.height + column * design.tile.drop() - a.at.y,
  }
}

spec fn says_which_fit(row: [Bool], design: Design, motif: Size) -> Bool {
  motif < design.motifs.size
    and row.size == design.motifs[motif].poses.size
    and every pose, fits in row {
      placement = Placement { motif, pose, at: origin }
      fits == clears_repeats(design, placement, placement, true)
    }
}

// It's of the same design as `earlier`, and each copy that was pinned there is pinned just so here.
pub spec fn Layout.keeps_pins_of(self, earlier: Layout) -> Bool {
  identical(@design, earlier.design)
    and every each in earlier.placed { not each.is_pinned or @placed.has(each) }
}

// Starts with every motif unplaced.
pub fn Layout.new(take design: Design) -> Layout {
  claim identical(result.design, old design) and result.placed.is_empty()

  fitting = List.filled_by(design.motifs.size, motif => fitting_poses(design, motif))
  Layout {
    unplaced: design.motifs.map(motif => motif.quantity),
    placed: [],
    shares: design.motifs.map(motif => empty_shares(motif)),
    fitting,
    design,
  }
}

fn empty_shares(motif: Motif) -> Shares? {
  if motif.is_balanced { Shares(motif.quantity, motif.poses.size) } else { none }
}

fn fitting_poses(design: Design, motif: Size) -> List<Bool> {
  proved require motif < design.motifs.size
  claim says_which_fit(result, design, motif)

  List.filled_by(design.motifs[motif].poses.size, pose => {
    placement = Placement { motif, pose, at: origin }
    not crowds_near_repeat(design, placement)
      and is_clear(design, placement, placement, is_itself: true)
  })
}

// This turns away a motif that dwarfs the tile, before its millions of repeats are listed. It looks
// twice as far each time, since a slanted stem may miss its nearest repeats.
fn crowds_near_repeat(design: Design, placement: Placement) -> Bool {
  proved require is_allowed(design, placement)
  claim if result { not clears_repeats(design, placement, placement, true) }

  outline = placement.outline(design)
  reach = outline.bounds.grown(design.clearance)
  for halvings in reverse 0..16 {  // These bring any design's reach to about a millimeter.
    near = Bounds {
      left: reach.left >> halvings,
      top: reach.top >> halvings,
      right: reach.right >> halvings,
      bottom: reach.bottom >> halvings,
    }

    for shift in design.tile.shifts_to_meet(Bounds.around([origin]), near) {
      if shift != origin and not outline.clears(outline, shift, design.clearance) { return true }
    }
  }

  false
}

fn is_clear(design: Design, a: Placement, b: Placement, is_itself: Bool) -> Bool {
  proved require is_allowed(design, a) and is_allowed(design, b)

  // A motif that dwarfs the tile would meet millions of repeats, so it's never tried on another.
  proved require is_itself
    or (clears_repeats(design, a, a, true) and clears_repeats(design, b, b, true))
  claim result == clears_repeats(design, a, b, is_itself)

  ours = a.outline(design)
  theirs = b.outline(design)
  step = b.at.minus(a.at)
  shifts =
    design.tile.shifts_to_meet(theirs.bounds.moved(step), ours.bounds.grown(design.clearance))
  are_all_clear = shifts.all(
    shift => (is_itself and shift == origin)
      or ours.clears(theirs, step.plus(shift), design.clearance)
  )

  prove every column: Int, row: Int {
    if are_all_clear and not (is_itself and column == 0 and row == 0) {
      clears_repeat(design, a, b, column, row)
    }
  } by {
    geometry.far_bounds_keep_clear(
      ours,
      theirs,
      step_to_repeat(design, a, b, column, row),
      design.clearance,
    )
  }

  are_all_clear
}

// Whether a placement is clear of its own repeats, and of all the placed motifs.
spec fn Layout.keeps_clear_of(self, placement: Placement) -> Bool {
  clears_repeats(@design, placement, placement, true)
    and every other in @placed { clears_repeats(@design, placement, other, false) }
}

fn Layout.has_room(self, placement: Placement) -> Bool {
  proved require is_allowed(@design, placement)
  claim result == @keeps_clear_of(placement)

  @fits_tile(placement)
    and @placed.all(other => is_clear(@design, placement, other, is_itself: false))
}

// Whether a placement is clear of its own repeats, which doesn't depend on where it is.
fn Layout.fits_tile(self, placement: Placement) -> Bool {
  proved require is_allowed(@design, placement)
  claim result == clears_repeats(@design, placement, placement, true)

  spec centered = Placement { motif: placement.motif, pose: placement.pose, at: origin }
  prove every column: Int, row: Int {
    clears_repeat(@design, placement, placement, column, row)
      == clears_repeat(@design, centered, centered, column, row)
  }

  @fitting[placement.motif][placement.pose]
}

// Whether this is a rotation of a balanced motif that can take no more copies.
pub fn Layout.is_full(self, motif: Size, pose: Size) -> Bool {
  require motif < @design.motifs.size, pose < @design.motifs[motif].poses.size
  claim if result { @design.motifs[motif].is_balanced }

  @shares[motif] is some(held) and held.is_full(pose)
}

// The poses that a motif's next copy may take, in listed order.
pub fn Layout.open_poses(self, motif: Size) -> List<Size> {
  require motif < @design.motifs.size
  claim every pose in 0..@design.motifs[motif].poses.size {
    result.has(pose) == not @is_full(motif, pose)
  }

  claim every j in 0..result.size, i in 0..j { result[i] < result[j] }

  // A copy is never left without a rotation to take.
  claim if @unplaced[motif] > 0 { not result.is_empty() } by {
    if @shares[motif] is some(held) { shares.stays_open(held) }
  }

  poses: List<Size> = List.filled_by(@design.motifs[motif].poses.size, pose => pose)
  poses.filter(pose => not @is_full(motif, pose))
}

// Places one of a motif's unplaced copies. Returns false if there's none left, the rotation is full
// or there's no room there.
pub fn Layout.place(
  edit self,
  motif: Size,
  pose: Size,
  at: Point,
  is_pinned: Bool = false,
) -> Bool {
  require motif < @design.motifs.size, pose < @design.motifs[motif].poses.size
  claim identical(@design, old @design)

  // No spot that has room is refused, so a gap of exactly the clearance is enough.
  spec wanted = Placement { motif, pose, at: (old @design).tile.wrap(at), is_pinned }
  claim result
    == ((old @unplaced)[motif] > 0
      and not (old self).is_full(motif, pose)
      and (old self).keeps_clear_of(wanted))
  claim if result { @placed == old @placed + [wanted] } else { identical(self, old self) }

  placement = Placement { motif, pose, at: @design.tile.wrap(at), is_pinned }
  if @unplaced[motif] == 0 or @is_full(motif, pose) or not @has_room(placement) { return false }
  @placed.push(placement)
  @unplaced[motif] -= 1
  if edit @shares[motif] is some(held) { held.add(pose) }
  true
}

// Takes a loose copy off the tile, and counts it as unplaced. The last placed one takes its index.
pub fn Layout.lift(edit self, index: Size) -> Placement {
  require index < @placed.size, not @placed[index].is_pinned
  claim @keeps_pins_of(old self)
  claim every each in old @placed { each == (old @placed)[index] or @placed.has(each) }

  lifted = @placed.swap_remove(index)
  @unplaced[lifted.motif] += 1
  if edit @shares[lifted.motif] is some(held) { held.remove(lifted.pose) }
  lifted
}

// Whether a copy at `spot` would lack clearance from `other`, or from one of its repeats.
pub spec fn is_in_way(design: Design, other: Placement, spot: Placement) -> Bool {
  wrapped = Placement { motif: spot.motif, pose: spot.pose, at: design.tile.wrap(spot.at) }
  not clears_repeats(design, wrapped, other, false)
}

// Returns the index of a copy to lift, to make room for a new one here. It's none if no lifting
// would help, because nothing is in the way or because the pose is too large for the tile. So none
// doesn't mean that there's room.
pub fn Layout.next_to_lift(self, motif: Size, pose: Size, at: Point) -> Int? {
  require motif < @design.motifs.size, pose < @design.motifs[motif].poses.size
  claim if result is some(index) {
    0 <= index < @placed.size and is_in_way(@design, @placed[index], Placement { motif, pose, at })
  }

  placement = Placement { motif, pose, at: @design.tile.wrap(at) }
  if not @fits_tile(placement) { return none }
  @placed.find_where(other => not is_clear(@design, placement, other, is_itself: false))
}

// Returns the copies that a new one here would have to displace, so the list is empty if there's
// room. It's none only if the pose is too large for the tile, and so can't go anywhere.
pub fn Layout.crowd_at(self, motif: Size, pose: Size, at: Point) -> List<Placement>? {
  require motif < @design.motifs.size, pose < @design.motifs[motif].poses.size

  placement = Placement { motif, pose, at: @design.tile.wrap(at) }
  if not @fits_tile(placement) { return none }
  @placed.filter(other => not is_clear(@design, placement, other, is_itself: false))
}
