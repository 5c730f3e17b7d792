// Proposes a change that might mend a flaw. Whether it's kept is decided in repair.stet.
import random { Rng }
import ./flaw { Twins }
import ./geometry { Bounds, Point }
import ./layout { Layout, Placement }
import ./scatter { gives_way }
import ./survey { Survey }

// A move may push aside this many copies that are at least as large as the mover, and any number of
// smaller ones.
const max_as_large_displaced = 3
const settling_tries = 40

// Returns the layout after one move, or none if the move found no room or nothing loose.
pub fn propose(survey: Survey, edit rng: Rng) -> Layout? {
  claim if result is some(changed) { changed.keeps_pins_of(survey.layout) }

  target = survey.flaws[try rng.weighted(survey.flaws.map(each => F64(each.severity).sqrt()))]
  move = match target.kind {
    :hole(hole) => try fill_gap(survey, hole.center, edit rng)
    :lane(band) =>
      try fill_gap(survey, partway(band.from, band.to.minus(band.from), edit rng), edit rng)
    :clump(twins, _) | :stripe(twins, _) => try break_up(survey, twins, edit rng)
  }

  apply(survey.layout, move, survey.inspector.gauge.spacing, edit rng)
}

type Move { source: Source, to: Point }

type Source = placed(index: Size) | unplaced(motif: Size)

// Sends for an unplaced motif or any loose one, or pulls a loose neighbor toward the gap.
fn fill_gap(survey: Survey, gap: Point, edit rng: Rng) -> Move? {
  layout = survey.layout
  spacing = survey.inspector.gauge.spacing
  if rng.chance(0.3) and rng.weighted(layout.unplaced.map(count => F64(count))) is some(motif) {
    return Move { source: :unplaced(motif), to: near(gap, spacing / 4, edit rng) }
  }

  loose = loose_among(layout, List.filled_by(layout.placed.size, index => index))
  if loose.is_empty() { return none }
  if rng.chance(0.3) {
    return Move {
      source: :placed(loose[rng.below(loose.size)]),
      to: near(gap, spacing / 4, edit rng),
    }
  }

  side = near(gap, spacing, edit rng)
  neighbor = try loose.min_by(
    index => layout.design.tile.shortest_step(side, layout.placed[index].at).length()
  )
  from = layout.placed[neighbor].at
  Move {
    source: :placed(neighbor),
    to: partway(from, layout.design.tile.shortest_step(from, gap), edit rng),
  }
}

// Nudges one of the loose twins, or sends it anywhere.
fn break_up(survey: Survey, twins: Twins, edit rng: Rng) -> Move? {
  loose = loose_among(survey.layout, twins.members)
  if loose.is_empty() { return none }
  offender = loose[rng.below(loose.size)]
  to = if rng.chance(0.3) {
    scatter.any_point(survey.layout.design.tile, edit rng)
  } else {
    reach = rng.below(survey.inspector.gauge.spacing)
    near(survey.layout.placed[offender].at, reach, edit rng)
  }

  Move { source: :placed(offender), to }
}

fn loose_among(layout: Layout, indexes: [Size]) -> List<Size> {
  indexes.filter(index => not layout.placed[index].is_pinned)
}

// Makes a move, and finds new room for the loose copies that were in its way. Returns none if the
// spot can't be cleared, or if the mover or any of those has no room.
fn apply(take layout: Layout, move: Move, spacing: Int, edit rng: Rng) -> Layout? {
  claim if result is some(changed) { changed.keeps_pins_of(old layout) }

  mover = match move.source {
    :placed(index) => layout.lift(index)
    :unplaced(motif) => Placement { motif, pose: any_pose(layout, motif, edit rng), at: move.to }
  }

  pose = if rng.chance(0.5) { mover.pose } else { any_pose(layout, mover.motif, edit rng) }
  displaced = try clear_spot(edit layout, mover.motif, pose, move.to)
  if not layout.place(mover.motif, pose, move.to) { return none }
  for each in displaced {
    if not resettle(edit layout, each, mover, move.to, spacing, edit rng) { return none }
  }

  layout
}

// Lifts the copies that are in a mover's way, and returns them. It gives up partway, with none, at
// a pin or at too many that are as large as the mover.
fn clear_spot(edit layout: Layout, motif: Size, pose: Size, at: Point) -> List<Placement>? {
  claim layout.keeps_pins_of(old layout)

  var displaced = List<Placement>(), as_large = 0
  while layout.next_to_lift(motif, pose, at) is some(index) {
    if layout.placed[index].is_pinned { return none }
    if not gives_way(layout.design, layout.placed[index], motif) { as_large += 1 }
    if as_large > max_as_large_displaced { return none }
    displaced.push(layout.lift(index))
  }

  displaced
}

// Puts back a copy that was displaced when `mover` went from its own place to `to`. The copy
// shuffles aside if it can, and otherwise goes to the space that the mover left.
fn resettle(
  edit layout: Layout,
  displaced: Placement,
  mover: Placement,
  to: Point,
  spacing: Int,
  edit rng: Rng,
) -> Bool {
  claim layout.keeps_pins_of(old layout)

  if settle(edit layout, displaced, displaced.at, spacing / 2, edit rng) { return true }
  is_smaller = gives_way(layout.design, displaced, mover.motif)
  if not is_smaller {
    return settle(edit layout, displaced, mover.at, spacing, edit rng)
  }

  // Small copies cross to the opposite side of the space that's left, so that they fill it all.
  opposite = mover.at.plus(layout.design.tile.shortest_step(displaced.at, to))
  if settle(edit layout, displaced, opposite, spacing, edit rng) { return true }

  // A lopsided mover may still cover that spot, so then anywhere in the space will do.
  reach = box_reach(mover.outline(layout.design).bounds) + spacing
  settle(edit layout, displaced, mover.at, reach, edit rng)
}

// How far a box's farthest side is from the origin.
fn box_reach(box: Bounds) -> Int { max(max(-box.left, box.right), max(-box.top, box.bottom)) }

// Looks for room for a lifted motif, starting at `spot` and working outward.
fn settle(edit layout: Layout, lifted: Placement, spot: Point, reach: Int, edit rng: Rng) -> Bool {
  claim layout.keeps_pins_of(old layout)

  for attempt in 1..=settling_tries {
    pose = if rng.chance(0.5) { lifted.pose } else { any_pose(layout, lifted.motif, edit rng) }
    if layout.place(lifted.motif, pose, near(spot, reach * attempt / settling_tries, edit rng)) {
      return true
    }
  }

  false
}

// The motif has a copy that's lifted or unplaced, so its rotations can't all be full.
fn any_pose(layout: Layout, motif: Size, edit rng: Rng) -> Size {
  poses = layout.open_poses(motif)
  poses[rng.below(poses.size)]
}

fn near(point: Point, reach: Int, edit rng: Rng) -> Point {
  point.plus(Point(rng.between(-reach, reach), rng.between(-reach, reach)))
}

fn partway(from: Point, step: Point, edit rng: Rng) -> Point {
  share = rng.float()
  from.plus(Point.nearest(share * F64(step.x), share * F64(step.y)))
}
