// Proposes a change that might mend a flaw. Whether it's kept is decided in repair.stet.
import random { Rng }
import ./flaw { Twins }
import ./geometry { Point }
import ./layout { Layout, Placement }
import ./scatter { gives_way }
import ./survey { Survey }

// A move may push aside any number of copies that are smaller than the mover, and this many others.
const max_displaced = 3
const settling_tries = 40

// Returns the layout after one move, or none if the move found no room or nothing loose.
pub fn propose(survey: Survey, edit rng: Rng) -> Layout? {
  claim if result is some(changed) { changed.keeps_pins_of(survey.layout) }

  target = survey.flaws[try rng.weighted(survey.flaws.map(each => F64(each.severity).sqrt()))]
  move = match target.kind {
    :hole(hole) => try fill_gap(survey, hole.center, edit rng)
    :lane(band) =>
      try fill_gap(survey, partway(band.from, band.to.minus(band.from), edit rng), edit rng)
    :clump(twins, _) | :stripe(twins, _) => try break_up(survey, twins, edit rng)
  }

  apply(survey.layout, move, survey.inspector.gauge.spacing, edit rng)
}

type Move { source: Source, to: Point }

type Source = placed(index: Size) | unplaced(motif: Size)

// Sends for an unplaced motif or any loose one, or pulls a loose neighbor toward the gap.
fn fill_gap(survey: Survey, gap: Point, edit rng: Rng) -> Move? {
  layout = survey.layout
  spacing = survey.inspector.gauge.spacing
  if rng.chance(0.3) and rng.weighted(layout.unplaced.map(count => F64(count))) is some(motif) {
    return Move { source: :unplaced(motif), to: near(gap, spacing / 4, edit rng) }
  }

  loose = loose_among(layout, List.filled_by(layout.placed.size, index => index))
  if loose.is_empty() { return none }
  if rng.chance(0.3) {
    return Move {
      source: :placed(loose[rng.below(loose.size)]),
      to: near(gap, spacing / 4, edit rng),
    }
  }

  side = near(gap, spacing, edit rng)
  neighbor = try loose.min_by(
    index => layout.design.tile.shortest_step(side, layout.placed[index].at).length()
  )
  from = layout.placed[neighbor].at
  Move {
    source: :placed(neighbor),
    to: partway(from, layout.design.tile.shortest_step(from, gap), edit rng),
  }
}

// Nudges one of the loose twins, or sends it anywhere.
fn break_up(survey: Survey, twins: Twins, edit rng: Rng) -> Move? {
  loose = loose_among(survey.layout, twins.members)
  if loose.is_empty() { return none }
  offender = loose[rng.below(loose.size)]
  to = if rng.chance(0.3) {
    scatter.any_point(survey.layout.design.tile, edit rng)
  } else {
    reach = rng.below(survey.inspector.gauge.spacing)
    near(survey.layout.placed[offender].at, reach, edit rng)
  }

  Move { source: :placed(offender), to }
}

fn loose_among(layout: Layout, indexes: [Size]) -> List<Size> {
  indexes.filter(index => not layout.placed[index].is_pinned)
}

// Makes a move. Loose copies that are in its way shuffle aside, or else take the spot that it left.
fn apply(take layout: Layout, move: Move, spacing: Int, edit rng: Rng) -> Layout? {
  claim if result is some(changed) { changed.keeps_pins_of(old layout) }

  mover = match move.source {
    :placed(index) => layout.lift(index)
    :unplaced(motif) => Placement { motif, pose: any_pose(layout, motif, edit rng), at: move.to }
  }

  pose = if rng.chance(0.5) { mover.pose } else { any_pose(layout, mover.motif, edit rng) }
  var displaced = List<Placement>(), large_displaced = 0
  while layout.obstacle(mover.motif, pose, move.to) is some(index) {
    if not gives_way(layout.design, layout.placed[index], mover.motif) { large_displaced += 1 }
    if large_displaced > max_displaced or layout.placed[index].is_pinned { return none }
    displaced.push(layout.lift(index))
  }

  if not layout.place(mover.motif, pose, move.to) { return none }
  bounds = mover.outline(layout.design).bounds
  radius = max(max(-bounds.left, bounds.right), max(-bounds.top, bounds.bottom))
  for each in displaced {
    is_settled = settle(edit layout, each, each.at, spacing / 2, edit rng)
      or if gives_way(layout.design, each, mover.motif) {
        // Small copies cross to the opposite side of the space that's left, so that they fill it
        // all. A lopsided mover may still cover that spot.
        opposite = mover.at.plus(layout.design.tile.shortest_step(each.at, move.to))
        settle(edit layout, each, opposite, spacing, edit rng)
          or settle(edit layout, each, mover.at, radius + spacing, edit rng)
      } else {
        settle(edit layout, each, mover.at, spacing, edit rng)
      }

    if not is_settled { return none }
  }

  layout
}

// Looks for room for a lifted motif, starting at `spot` and working outward.
fn settle(edit layout: Layout, lifted: Placement, spot: Point, reach: Int, edit rng: Rng) -> Bool {
  claim layout.keeps_pins_of(old layout)

  for attempt in 1..=settling_tries {
    pose = if rng.chance(0.5) { lifted.pose } else { any_pose(layout, lifted.motif, edit rng) }
    if layout.place(lifted.motif, pose, near(spot, reach * attempt / settling_tries, edit rng)) {
      return true
    }
  }

  false
}

// The motif has a copy that's lifted or unplaced, so its rotations can't all be full.
fn any_pose(layout: Layout, motif: Size, edit rng: Rng) -> Size {
  poses = layout.open_poses(motif)
  poses[rng.below(poses.size)]
}

fn near(point: Point, reach: Int, edit rng: Rng) -> Point {
  point.plus(Point(rng.between(-reach, reach), rng.between(-reach, reach)))
}

fn partway(from: Point, step: Point, edit rng: Rng) -> Point {
  share = rng.float()
  from.plus(Point.nearest(share * F64(step.x), share * F64(step.y)))
}
