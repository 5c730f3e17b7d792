// Finds where the copies of one motif clump together, or line up in a stripe.
import graph { UnionFind }
import math { pi }
import ./direction { Direction }
import ./flaw { Band, Flaw, Gauge, Severity, Twins, severity }
import ./geometry { Edge, rounded }
import ./layout { Layout }

const link_severity = 300
const lineup_severity = 200

pub fn find(layout: Layout, gauge: Gauge, directions: [Direction]) -> List<Flaw> {
  // Survey needs this to claim that each lane among all its flaws has the gauge's width.
  claim every found in result { found.kind is not :lane(_) }

  var flaws = List<Flaw>()
  for family in families(layout, gauge) {
    flaws.append(clumps(layout, family))
    for way in directions { flaws.append(stripes(layout, family, way)) }
  }

  flaws
}

// All the placed copies of a motif that has two or more.
type Family {
  motif: Size,
  members: List<Size>,
  spacing: F64,     // This is the distance between them, if they stood in a square grid.
  prominence: F64,  // This is their width, as a multiple of the average motif's.
}

fn families(layout: Layout, gauge: Gauge) -> List<Family> {
  var by_motif = List.filled_by(layout.design.motifs.size, _ => List<Size>())
  for index, placement in layout.placed { by_motif[placement.motif].push(index) }

  var all = List<Family>()
  for motif, members in by_motif {
    if members.size < 2 { continue }
    spacing = (F64(layout.design.tile.area()) / F64(members.size)).sqrt()
    radius = (layout.design.motifs[motif].area / pi).sqrt()
    all.push(Family { motif, members, spacing, prominence: radius / gauge.motif_radius })
  }

  all
}

// The eye follows the largest motifs, so they have to be spread more evenly than the fillers.
fn Family.clump_distance(self) -> Int {
  // On some tiles, two or three twins can't get more than 0.87 spacings apart.
  most = if @members.size <= 3 { 0.85 } else { 0.9 }
  rounded(min(0.5 + 0.2 * @prominence, most) * @spacing)
}

fn Family.stripe_width(self) -> Int { rounded(0.33 * @spacing) }

// A flaw among the smallest motifs counts for half as much as one among average motifs.
fn Family.weighted(self, full: Int) -> Int {
  rounded(F64(full) * (1.0 + @prominence * @prominence) / 2.0)
}

// Two twins that are too close.
type Link { first: Size, second: Size, edge: Edge, severity: Severity }

fn close_pairs(layout: Layout, family: Family) -> List<Link> {
  tile = layout.design.tile
  poses = layout.design.motifs[family.motif].poses
  limit = family.clump_distance()

  // Each twin looks to its right, and on around the seam, until the others are out of reach.
  order = family.members.sorted_by(index => layout.placed[index].at.x)
  var links = List<Link>()
  for rank, first in order {
    a = layout.placed[first]
    for next in rank + 1..rank + order.size {
      is_past_seam = next >= order.size
      second = order[if is_past_seam { next - order.size } else { next }]
      b = layout.placed[second]
      if b.at.x + (if is_past_seam { tile.width } else { 0 }) - a.at.x >= limit { break }
      if is_past_seam and a.at.x - b.at.x < limit { continue }  // b has already looked at a.

      step = tile.shortest_step(a.at, b.at)
      shortfall = limit - rounded(step.length())
      if shortfall <= 0 { continue }

      // Twins that face the same way stand out more.
      full = if poses[a.pose].faces(poses[b.pose].degrees) {
        link_severity * 3 / 2
      } else {
        link_severity
      }

      edge = Edge { from: a.at, to: a.at.plus(step) }
      links.push(Link {
        first,
        second,
        edge,
        severity: severity(shortfall, limit, family.weighted(full)),
      })
    }
  }

  links
}

fn clumps(layout: Layout, family: Family) -> List<Flaw> {
  claim every found in result { found.kind is :clump(_, _) }

  links = close_pairs(layout, family)
  var sets = UnionFind(), groups = Map<Size, List<Link>>()
  for link in links { _ = sets.union(link.first, link.second) }
  for link in links { groups.get_or_insert(sets.find(link.first), []).push(link) }

  groups.map((_, group) => {
    var members = Set<Size>()
    for link in group { members.extend([link.first, link.second]) }
    twins = Twins { motif: family.motif, members: members.keys() }
    Flaw {
      kind: :clump(twins, group.map(link => link.edge)),
      severity: group.sum(link => link.severity),
    }
  })
}

// Twins in their order across a direction. Ranks past the last go on into the next repeats.
type Lineup { period: F64, sorted: List<(F64, Size)> }

fn Lineup.member(self, rank: Int) -> Size { @sorted[rank % @sorted.size].1 }

fn Lineup.across(self, rank: Int) -> F64 {
  @sorted[rank % @sorted.size].0 + F64(rank / @sorted.size) * @period
}

// A stripe is a narrow, endless band that holds twice its fair share of twins, and one more.
fn stripes(layout: Layout, family: Family, way: Direction) -> List<Flaw> {
  claim every found in result { found.kind is :stripe(_, _) }

  count = family.members.size
  width = family.stripe_width()
  fair_share = F64(count * width) / way.period
  crowd = rounded((2.0 * fair_share).ceil()) + 1
  var lineup = Lineup {
    period: way.period,
    sorted: family.members.map(
      index => (way.across(layout.placed[index].at).floor_mod(way.period), index)
    ),
  }

  lineup.sorted.sort_by(entry => entry.0)

  // This is how much of the band's width is left over by the crowd that starts at each rank.
  slack = List.filled_by(
    count,
    rank => width - rounded(lineup.across(rank + crowd - 1) - lineup.across(rank)),
  )

  // Crowds that start at consecutive ranks are one stripe. A crowd averages two widths or more, so
  // some crowd has no slack, and each stripe has a start and an end.
  var flaws = List<Flaw>()
  for first in 0..count {
    if slack[first] <= 0 or slack[(first + count - 1) % count] > 0 { continue }
    var crowds = 0, total_slack = 0
    while slack[(first + crowds) % count] > 0 {
      total_slack += slack[(first + crowds) % count]
      crowds += 1
    }

    size = min(crowd + crowds - 1, count)
    (low, high) = (lineup.across(first), lineup.across(first + size - 1))
    middle = (low + high) / 2.0
    band = Band {
      from: way.point(0.0, middle),
      to: way.point(way.length, middle),
      width: max(width, rounded(high - low)),
      is_endless: true,
    }

    twins = Twins {
      motif: family.motif,
      members: List.filled_by(size, i => lineup.member(first + i)),
    }

    flaws.push(Flaw {
      kind: :stripe(twins, band),
      severity: severity(total_slack, width, family.weighted(lineup_severity)),
    })
  }

  flaws
}
