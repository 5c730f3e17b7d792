// The kinds of flaw, and the sizes at which a gap becomes one.
import math { pi }
import ./geometry { Edge, Point, rounded }
import ./layout { Layout }

// A flaw's share of the score. One of 100 is easy to see.
pub type Severity = Int where it >= 1

pub data Flaw { kind: Kind, severity: Severity }

pub type Kind =
  | hole(Hole)
  | lane(Band)
  | clump(Twins, links: List<Edge>)  // Each link joins the centers of two that are too close.
  | stripe(Twins, Band)

pub table Category | title: Str {
  holes            | "Holes"
  lanes            | "Empty lanes"
  clumps           | "Clumps of twins"
  stripes          | "Stripes of twins"
}

pub fn Flaw.category(self) -> Category {
  match @kind {
    :hole(_) => :holes
    :lane(_) => :lanes
    :clump(_, _) => :clumps
    :stripe(_, _) => :stripes
  }
}

// It's no lane, or else its band is just this wide.
pub spec fn Flaw.suits_lane_width(self, width: Int) -> Bool {
  if @kind is :lane(band) { band.width == width } else { true }
}

// Some copies of one motif. The members are positions in the layout's list of placed motifs.
pub data Twins { motif: Size, members: List<Size> }

// An empty disc.
pub data Hole { center: Point, radius: Int }

// A straight strip, given by its center line. An endless one joins its own repeats.
pub data Band { from: Point, to: Point, width: Int, is_endless: Bool }

// In a square grid, the middle of a gap is about this many spacings from the centers around it.
const reach_to_gap = 0.7

// A strip that's as long as a lane would meet this many motifs, on average.
const motifs_missed_by_a_lane = 2.5

// What counts as a flaw depends on how busy the print is, since a gap that's glaring in a packed
// print is ordinary in a sparse one.
pub data Gauge {
  spacing: Int,       // This is the distance between motifs, if they stood in a square grid.
  motif_radius: F64,  // A disc of this radius has the area of the average motif.
  hole_radius: Int,
  lane_width: Int,
  lane_length: Int,
}

// This depends on which motifs are placed, and not on where they are.
pub fn Gauge.of(layout: Layout) -> Gauge {
  claim result.lane_width > layout.design.clearance

  var areas = layout.placed.map(each => layout.design.motifs[each.motif].area)
  if areas.is_empty() { areas.push(1.0) }  // A blank tile is measured as if it had one dot.
  count = F64(areas.size)
  spacing = (F64(layout.design.tile.area()) / count).sqrt()
  motif_radius = (areas.sum() / count / pi).sqrt()

  // An even print leaves the same margin around every motif, whatever its size. `hole_radius` is
  // the margin at which (radius + margin)² averages (reach_to_gap * spacing)². That makes the print
  // like one whose motifs all have the mean radius, and stand `even_spacing` apart.
  radii = areas.map(area => (area / pi).sqrt())
  mean_radius = radii.sum() / count
  variance = radii.sum(radius => (radius - mean_radius).powi(2)) / count
  even_spacing = (spacing.powi(2) - variance / reach_to_gap.powi(2)).sqrt()

  hole_radius = rounded(reach_to_gap * even_spacing - mean_radius)

  // The clearance is bare on purpose. A lane is wider, by enough that a motif can break it.
  clearance = layout.design.clearance
  lane_width = max(hole_radius * 2 / 3, clearance + clearance.ceil_div(10))
  free_path = even_spacing.powi(2) / (F64(lane_width) + 2.0 * mean_radius)

  // This only rounds to nothing on a blank tile that the clearance dwarfs.
  lane_length = max(rounded(motifs_missed_by_a_lane * free_path), 1)
  Gauge { spacing: rounded(spacing), motif_radius, hole_radius, lane_width, lane_length }
}

// Returns `full` for each `limit` of excess, rounded up.
pub fn severity(excess: Int, limit: Int, full: Int) -> Severity {
  require excess > 0, limit > 0, full > 0

  (full * excess).ceil_div(limit)
}
