// The first toss: each motif lands at a random spot where it has room.
import random { Rng }
import ./design { Design }
import ./geometry { Point }
import ./layout { Layout }
import ./tile { Tile }

// After this many misses in a row, a motif's remaining copies are left unplaced.
const max_misses = 20_000

pub fn any_point(tile: Tile, edit rng: Rng) -> Point {
  Point(rng.below(tile.width), rng.below(tile.height))
}

pub fn toss(design: Design, edit rng: Rng) -> Layout {
  claim identical(result.design, design)

  // Large motifs go first, since small ones can still fit between them.
  var order = List.filled_by(design.motifs.size, index => index)
  order.sort_by(index => -design.motifs[index].area())

  var layout = Layout(design)
  for motif in order {
    var misses = 0
    while layout.unplaced[motif] > 0 and misses < max_misses {
      pose = rng.below(design.motifs[motif].poses.size)
      misses = if layout.place(motif, pose, any_point(design.tile, edit rng)) {
        0
      } else {
        misses + 1
      }
    }
  }

  layout
}
