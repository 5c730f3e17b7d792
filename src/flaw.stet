// The kinds of flaw, and the sizes at which a gap becomes one.
import math { pi }
import ./geometry { Edge, Point, rounded }
import ./layout { Layout }

// A flaw's share of the score. One of 100 is easy to see.
pub type Severity = Int where it >= 1

pub data Flaw { kind: Kind, severity: Severity }

pub type Kind =
  | hole(Hole)
  | lane(Band)
  | clump(Twins, links: List<Edge>)  // Each link joins the centers of two that are too close.
  | stripe(Twins, Band)

pub table Category | title: Str {
  holes            | "Holes"
  lanes            | "Empty lanes"
  clumps           | "Clumps of twins"
  stripes          | "Stripes of twins"
}

pub fn Flaw.category(self) -> Category {
  match @kind {
    :hole(_) => :holes
    :lane(_) => :lanes
    :clump(_, _) => :clumps
    :stripe(_, _) => :stripes
  }
}

// Some copies of one motif. The members are positions in the layout's list of placed motifs.
pub data Twins { motif: Size, members: List<Size> }

// An empty disc.
pub data Hole { center: Point, radius: Int }

// A straight strip, given by its center line. An endless one joins its own repeats.
pub data Band { from: Point, to: Point, width: Int, is_endless: Bool }

// A strip that's as long as a lane would meet this many motifs, on average.
const motifs_missed_by_a_lane = 2.5

// What counts as a flaw depends on how busy the print is, since a gap that's glaring in a packed
// print is ordinary in a sparse one.
pub data Gauge {
  spacing: Int,       // This is the distance between motifs, if they stood in a square grid.
  motif_radius: F64,  // A disc of this radius has the area of the average motif.
  hole_radius: Int,
  lane_width: Int,
  lane_length: Int,
}

// This depends on which motifs are placed, and not on where they are.
pub fn Gauge.of(layout: Layout) -> Gauge {
  // A blank tile is measured as if it had one dot.
  count = F64(max(layout.placed.size, 1))
  ink = max(layout.placed.sum(each => layout.design.motifs[each.motif].area()), 1.0)
  spacing = (F64(layout.design.tile.area()) / count).sqrt()
  motif_radius = (ink / count / pi).sqrt()

  // This is about the gap that four round motifs leave between them in a square grid.
  hole_radius = rounded(0.7 * spacing - motif_radius)
  lane_width = hole_radius * 2 / 3
  free_path = spacing * spacing / (F64(lane_width) + 2.0 * motif_radius)
  lane_length = rounded(motifs_missed_by_a_lane * free_path)
  Gauge { spacing: rounded(spacing), motif_radius, hole_radius, lane_width, lane_length }
}

// Returns `full` for each `limit` of excess, rounded up.
pub fn severity(excess: Int, limit: Int, full: Int) -> Severity {
  require excess > 0, limit > 0, full > 0

  (full * excess).ceil_div(limit)
}
