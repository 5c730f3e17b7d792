// The first toss: each motif lands at a random spot where it has room, away from its twins.
import random { Rng }
import ./design { Design }
import ./geometry { Point }
import ./layout { Layout }
import ./tile { Tile }

// After this many misses in a row, a copy may land right beside a twin.
const choosy_misses = 2000

// After this many, a motif's remaining copies are left unplaced.
const max_misses = 20_000

pub fn any_point(tile: Tile, edit rng: Rng) -> Point {
  Point(rng.below(tile.width), rng.below(tile.height))
}

pub fn toss(design: Design, edit rng: Rng) -> Layout {
  claim identical(result.design, design)

  var layout = Layout(design)
  fill(edit layout, edit rng)
  layout
}

// Tosses in whatever the quantities still call for.
pub fn fill(edit layout: Layout, edit rng: Rng) {
  claim identical(layout.design, (old layout).design)

  // Large motifs go first, since small ones can still fit between them.
  var order = List.filled_by(layout.design.motifs.size, index => index)
  order.sort_by(index => -layout.design.motifs[index].area)
  for motif in order { toss_copies(edit layout, motif, edit rng) }
}

// A copy first tries to stay a whole spacing from its twins, and settles for less with each miss.
fn toss_copies(edit layout: Layout, motif: Size, edit rng: Rng) {
  claim identical(layout.design, (old layout).design)

  tile = layout.design.tile
  spacing = (F64(tile.area()) / F64(layout.design.motifs[motif].quantity)).sqrt()
  var twins = layout.placed.filter(each => each.motif == motif).map(each => each.at), misses = 0
  while layout.unplaced[motif] > 0 and misses < max_misses {
    at = any_point(tile, edit rng)
    pose = rng.below(layout.design.motifs[motif].poses.size)
    distance = spacing * (1.0 - F64(misses) / F64(choosy_misses))
    is_spread = twins.all(twin => tile.shortest_step(at, twin).length() >= distance)
    if is_spread and layout.place(motif, pose, at) {
      twins.push(at)
      misses = 0
    } else {
      misses += 1
    }
  }
}
