// The first toss: each motif lands at a random spot where it has room, away from its twins. If it
// finds none, loose copies of smaller motifs give way.
import random { Rng }
import ./design { Design }
import ./geometry { Point }
import ./layout { Layout, Placement, is_in_way }
import ./tile { Tile }

// After this many misses in a row, a copy may land right beside a twin.
const choosy_misses = 2000

// After this many, a search for free room gives up, and so does one for copies that would give way.
const max_misses = 20_000

// A copy that has to displace others takes the best of at least this many spots.
const spots_compared = 2000

pub fn any_point(tile: Tile, edit rng: Rng) -> Point {
  Point(rng.below(tile.width), rng.below(tile.height))
}

pub fn toss(design: Design, edit rng: Rng) -> Layout {
  claim identical(result.design, design)

  var layout = Layout(design)
  fill(edit layout, edit rng)
  layout
}

// Tosses in whatever the quantities still call for.
pub fn fill(edit layout: Layout, edit rng: Rng) {
  claim layout.keeps_pins_of(old layout)
  claim if (old layout).unplaced.all(count => count == 0) { identical(layout, old layout) }

  // Large motifs go first, since small ones can still fit between them. So any copy that gives way
  // is tossed afresh when its own motif's turn comes.
  var order = List.filled_by(layout.design.motifs.size, index => index)
  order.sort_by(index => -layout.design.motifs[index].area)
  for motif in order { toss_copies(edit layout, motif, edit rng) }
}

fn toss_copies(edit layout: Layout, motif: Size, edit rng: Rng) {
  claim layout.keeps_pins_of(old layout)
  claim if (old layout).unplaced[motif] == 0 { identical(layout, old layout) }

  while layout.unplaced[motif] > 0 {
    if take_free_room(edit layout, motif, edit rng) { continue }
    spot = least_crowded_spot(layout, motif, edit rng) else return
    if not displace(edit layout, spot) { return }
  }
}

// A copy first tries to stay a whole spacing from its twins, and settles for less with each miss.
fn take_free_room(edit layout: Layout, motif: Size, edit rng: Rng) -> Bool {
  claim layout.keeps_pins_of(old layout)

  tile = layout.design.tile
  spacing = (F64(tile.area()) / F64(layout.design.motifs[motif].quantity)).sqrt()
  twins = layout.placed.filter(each => each.motif == motif)
  poses = layout.open_poses(motif)
  for misses in 0..max_misses {
    spot = any_spot(tile, motif, poses, edit rng)
    distance = spacing * (1.0 - F64(misses) / F64(choosy_misses))
    is_spread = twins.all(twin => tile.shortest_step(spot.at, twin.at).length() >= distance)
    if is_spread and layout.place(motif, spot.pose, spot.at) { return true }
  }

  false
}

fn any_spot(tile: Tile, motif: Size, poses: [Size], edit rng: Rng) -> Placement {
  at = any_point(tile, edit rng)
  Placement { motif, pose: poses[rng.below(poses.size)], at }
}

pub fn gives_way(design: Design, placed: Placement, newcomer: Size) -> Bool {
  not placed.is_pinned and design.motifs[placed.motif].area < design.motifs[newcomer].area
}

// Looks for a spot where all that's in the way would give way. It goes by their area, since a large
// copy that's tossed afresh may displace others in its turn.
fn least_crowded_spot(layout: Layout, motif: Size, edit rng: Rng) -> Placement? {
  design = layout.design
  if not layout.placed.any(each => gives_way(design, each, motif)) { return none }

  poses = layout.open_poses(motif)
  var best: Placement? = none, least = F64.infinity()
  for tried in 0..max_misses {
    if best is not none and tried >= spots_compared { break }
    spot = any_spot(design.tile, motif, poses, edit rng)
    crowd = layout.crowd_at(motif, spot.pose, spot.at) else continue
    if not crowd.all(each => gives_way(design, each, motif)) { continue }
    area = crowd.sum(each => F64(design.motifs[each.motif].area))
    if area < least { (best, least) = (spot, area) }
  }

  best
}

// Places a copy, and leaves those in its way unplaced.
fn displace(edit layout: Layout, spot: Placement) -> Bool {
  claim layout.keeps_pins_of(old layout)

  // Only loose copies of smaller motifs give way, only those in its way, and only if it's placed.
  spec design = (old layout).design
  claim if result {
    layout.placed.has(Placement {
      motif: spot.motif,
      pose: spot.pose,
      at: design.tile.wrap(spot.at),
    })
  } else {
    identical(layout, old layout)
  }

  claim every each in (old layout).placed {
    layout.placed.has(each)
      or (design.motifs[each.motif].area < design.motifs[spot.motif].area
        and is_in_way(design, each, spot))
  }

  var cleared = copy layout
  while cleared.next_to_lift(spot.motif, spot.pose, spot.at) is some(index) {
    if not gives_way(cleared.design, cleared.placed[index], spot.motif) { return false }
    _ = cleared.lift(index)
  }

  if not cleared.place(spot.motif, spot.pose, spot.at) { return false }
  layout = cleared
  true
}
