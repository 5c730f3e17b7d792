// Finds where the copies of one motif clump together, or line up in a stripe.
import graph { UnionFind }
import ./direction { Direction }
import ./flaw { Band, Flaw, Severity, Twins, severity }
import ./geometry { Edge, rounded }
import ./layout { Layout }

// These are shares of the twins' spacing.
const clump_distance = 0.7
const stripe_width = 0.33

const link_severity = 300
const lineup_severity = 200

pub fn find(layout: Layout, directions: [Direction]) -> List<Flaw> {
  var families = List.filled_by(layout.design.motifs.size, motif => Twins { motif, members: [] })
  for index, placement in layout.placed { families[placement.motif].members.push(index) }

  var flaws = List<Flaw>()
  for family in families {
    if family.members.size < 2 { continue }
    flaws.append(clumps(layout, family))
    for way in directions { flaws.append(stripes(layout, family, way)) }
  }

  flaws
}

// The distance between twins, if they stood in a square grid.
fn spacing(layout: Layout, family: Twins) -> F64 {
  (F64(layout.design.tile.area()) / F64(family.members.size)).sqrt()
}

// Two twins that are too close.
type Link { first: Size, second: Size, edge: Edge, severity: Severity }

fn close_pairs(layout: Layout, family: Twins) -> List<Link> {
  tile = layout.design.tile
  limit = rounded(clump_distance * spacing(layout, family))

  // Each twin looks to its right, and on around the seam, until the others are out of reach.
  order = family.members.sorted_by(index => layout.placed[index].at.x)
  var links = List<Link>()
  for rank, first in order {
    a = layout.placed[first]
    for next in rank + 1..rank + order.size {
      is_past_seam = next >= order.size
      second = order[if is_past_seam { next - order.size } else { next }]
      b = layout.placed[second]
      if b.at.x + (if is_past_seam { tile.width } else { 0 }) - a.at.x >= limit { break }
      if is_past_seam and a.at.x - b.at.x < limit { continue }  // b has already looked at a.

      step = tile.shortest_step(a.at, b.at)
      shortfall = limit - rounded(step.length())
      if shortfall <= 0 { continue }

      // Twins that face the same way stand out more.
      full = if a.pose == b.pose { link_severity * 3 / 2 } else { link_severity }
      edge = Edge { from: a.at, to: a.at.plus(step) }
      links.push(Link { first, second, edge, severity: severity(shortfall, limit, full) })
    }
  }

  links
}

fn clumps(layout: Layout, family: Twins) -> List<Flaw> {
  links = close_pairs(layout, family)
  var sets = UnionFind(), groups = Map<Size, List<Link>>()
  for link in links { _ = sets.union(link.first, link.second) }
  for link in links { groups.get_or_insert(sets.find(link.first), []).push(link) }

  groups.map((_, group) => {
    var members = Set<Size>()
    for link in group { members.extend([link.first, link.second]) }
    twins = Twins { motif: family.motif, members: members.keys() }
    Flaw {
      kind: :clump(twins, group.map(link => link.edge)),
      severity: group.sum(link => link.severity),
    }
  })
}

// Twins in their order across a direction. Ranks past the last go on into the next repeats.
type Lineup { period: F64, sorted: List<(F64, Size)> }

fn Lineup.member(self, rank: Int) -> Size { @sorted[rank % @sorted.size].1 }

fn Lineup.across(self, rank: Int) -> F64 {
  @sorted[rank % @sorted.size].0 + F64(rank / @sorted.size) * @period
}

// A stripe is a narrow, endless band that holds twice its fair share of twins, and one more.
fn stripes(layout: Layout, family: Twins, way: Direction) -> List<Flaw> {
  count = family.members.size
  width = rounded(stripe_width * spacing(layout, family))
  fair_share = F64(count * width) / way.period
  crowd = rounded((2.0 * fair_share).ceil()) + 1
  var lineup = Lineup {
    period: way.period,
    sorted: family.members.map(
      index => (way.across(layout.placed[index].at).floor_mod(way.period), index)
    ),
  }

  lineup.sorted.sort_by(entry => entry.0)

  // This is how much of the band's width is left over by the crowd that starts at each rank.
  slack = List.filled_by(
    count,
    rank => width - rounded(lineup.across(rank + crowd - 1) - lineup.across(rank)),
  )

  // Crowds that start at consecutive ranks are one stripe. A crowd averages two widths or more, so
  // some crowd has no slack, and each stripe has a start and an end.
  var flaws = List<Flaw>()
  for first in 0..count {
    if slack[first] <= 0 or slack[(first + count - 1) % count] > 0 { continue }
    var crowds = 0, total_slack = 0
    while slack[(first + crowds) % count] > 0 {
      total_slack += slack[(first + crowds) % count]
      crowds += 1
    }

    size = min(crowd + crowds - 1, count)
    (low, high) = (lineup.across(first), lineup.across(first + size - 1))
    middle = (low + high) / 2.0
    band = Band {
      from: way.point(0.0, middle),
      to: way.point(way.length, middle),
      width: max(width, rounded(high - low)),
      is_endless: true,
    }

    twins = Twins {
      motif: family.motif,
      members: List.filled_by(size, i => lineup.member(first + i)),
    }

    flaws.push(Flaw {
      kind: :stripe(twins, band),
      severity: severity(total_slack, width, lineup_severity),
    })
  }

  flaws
}
