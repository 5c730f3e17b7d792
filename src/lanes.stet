// Finds empty lanes. In each direction, the bolt is ruled into overlapping strips that are as wide
// as a lane. A strip repeats, so it's treated as a loop, on which each motif blocks a stretch.
import graph { UnionFind }
import ./direction { Direction }
import ./flaw { Band, Flaw, Gauge, Severity, severity }
import ./geometry { Outline, Point, rounded }
import ./tile { Tile }

// An empty band that's half as wide again as a lane holds a whole strip, wherever it lies. So it's
// sure to be found, which README.md promises.
const strips_per_width = 2.0
const strip_severity = 150

// The strips that run in one direction. They're numbered from `first`.
type Ruling { direction: Direction, first: Int, count: Int }

fn Ruling.pitch(self) -> F64 { @direction.period / F64(@count) }

// Strips past either end of the ruling are repeats of its own.
fn Ruling.stretch(self, strip: Int, from: F64, to: F64) -> Stretch {
  repeat = strip.floor_div(@count)
  start = (from - F64(repeat) * @direction.stagger).floor_mod(@direction.length)
  Stretch {
    strip: @first + strip.floor_mod(@count),
    from: rounded(start),
    to: rounded(start + to - from),
  }
}

pub type Finder { rulings: List<Ruling>, strip_count: Int, pub readonly width: Int, limit: Int }

pub fn Finder.new(tile: Tile, gauge: Gauge) -> Finder {
  var rulings = List<Ruling>(), strip_count = 0
  for each in direction.all(tile) {
    count = rounded((strips_per_width * each.period / F64(gauge.lane_width)).ceil())
    rulings.push(Ruling { direction: each, first: strip_count, count })
    strip_count += count
  }

  Finder { rulings, strip_count, width: gauge.lane_width, limit: gauge.lane_length }
}

// A part of one strip.
pub type Stretch { strip: Int, from: Int, to: Int }

// Returns the stretches that one motif blocks on each strip that it touches.
pub fn Finder.blocked_by(self, outline: Outline, at: Point) -> List<Stretch> {
  var blocked = List<Stretch>()
  half_width = F64(@width) / 2.0
  for ruling in @rulings {
    way = ruling.direction
    corners = outline.points.map(point => Corner {
      along: way.along(point.plus(at)),
      across: way.across(point.plus(at)),
    })

    var low = F64.infinity(), high = -F64.infinity()
    for corner in corners {
      (low, high) = (min(low, corner.across), max(high, corner.across))
    }

    first = rounded(((low - half_width) / ruling.pitch()).ceil())
    last = rounded(((high + half_width) / ruling.pitch()).floor())
    for strip in first..=last {
      middle = F64(strip) * ruling.pitch()
      (near, far) = (middle - half_width, middle + half_width)
      (start, end) = extent_between(corners, near, far) else continue
      var from = start

      // A concave motif may have room for a whole lane between two of its parts.
      if end - start > F64(@limit) {
        for (gap_start, gap_end) in gaps_between(corners, near, far, F64(@limit)) {
          if outline.encloses(way.point((gap_start + gap_end) / 2.0, middle).minus(at)) { continue }
          blocked.push(ruling.stretch(strip, from, gap_start))
          from = gap_end
        }
      }

      blocked.push(ruling.stretch(strip, from, end))
    }
  }

  blocked
}

type Corner { along: F64, across: F64 }

// Visits where each of a polygon's edges starts and ends, once it's cut to fit between two lines.
fn each_edge_between(corners: [Corner], low: F64, high: F64, visit: fn(F64, F64)) {
  var previous = corners.last() else return
  for corner in corners {
    if max(previous.across, corner.across) >= low and min(previous.across, corner.across) <= high {
      (a, b) = (clipped_end(previous, corner, low, high), clipped_end(corner, previous, low, high))
      visit(min(a, b), max(a, b))
    }

    previous = corner
  }
}

// Returns where the part of a polygon that's between two lines starts and ends, if it has one.
fn extent_between(corners: [Corner], low: F64, high: F64) -> (F64, F64)? {
  var from = F64.infinity(), to = -F64.infinity()
  each_edge_between(corners, low, high, (start, end) => {
    (from, to) = (min(from, start), max(to, end))
  })

  if from <= to { (from, to) } else { none }
}

// Returns the parts of that extent that are longer than `limit`, and have no edge in them. So each
// is all inside the polygon, or all outside it.
fn gaps_between(corners: [Corner], low: F64, high: F64, limit: F64) -> List<(F64, F64)> {
  var edges = List<(F64, F64)>(), gaps = List<(F64, F64)>()
  each_edge_between(corners, low, high, (start, end) => edges.push((start, end)))
  edges.sort_by(edge => edge.0)

  var reached = edges[0].0
  for (start, end) in edges {
    if start - reached > limit { gaps.push((reached, start)) }
    reached = max(reached, end)
  }

  gaps
}

// Returns how far along one end of an edge is, once the edge is cut to fit between two lines.
fn clipped_end(end: Corner, other: Corner, low: F64, high: F64) -> F64 {
  cut = end.across.clamp(low, high) - end.across
  if cut == 0.0 { return end.along }
  end.along + (other.along - end.along) * cut / (other.across - end.across)
}

// An empty stretch that's long enough to be a flaw.
type Run { stretch: Stretch, is_endless: Bool, severity: Severity }

// Takes the stretches that every placed motif blocks.
pub fn Finder.find(self, by_motif: [List<Stretch>]) -> List<Flaw> {
  claim every found in result { found.suits_lane_width(@width) }

  var flaws = List<Flaw>()
  for index, runs in @runs_by_ruling(by_motif) { flaws.append(@merged(@rulings[index], runs)) }
  flaws
}

fn Finder.runs_by_ruling(self, by_motif: [List<Stretch>]) -> List<List<Run>> {
  var by_strip = List.filled_by(@strip_count, _ => List<Stretch>())
  for blocked in by_motif {
    for stretch in blocked { by_strip[stretch.strip].push(stretch) }
  }

  @rulings.map(ruling => {
    var runs = List<Run>()
    for strip in ruling.first..ruling.first + ruling.count {
      by_strip[strip].sort_by(stretch => stretch.from)
      runs.append(@runs_on(strip, rounded(ruling.direction.length), by_strip[strip]))
    }

    runs
  })
}

// `blocked` is sorted by where each stretch starts.
fn Finder.runs_on(self, strip: Int, length: Int, blocked: [Stretch]) -> List<Run> {
  farthest = blocked.max_by(stretch => stretch.to) else {
    // This is worse than any run on the same strip that has an end.
    worst = severity(length + @limit, @limit, strip_severity)
    return [
      Run { stretch: Stretch { strip, from: 0, to: length }, is_endless: true, severity: worst },
    ]
  }

  var runs = List<Run>(), free_from = farthest.to - length
  for next in blocked {
    excess = next.from - free_from - @limit
    if excess > 0 {
      stretch = Stretch { strip, from: free_from, to: next.from }
      runs.push(Run {
        stretch,
        is_endless: false,
        severity: severity(excess, @limit, strip_severity),
      })
    }

    free_from = max(free_from, next.to)
  }

  runs
}

// Runs that lie side by side are one lane. It's marked along the longest, and scores for them all.
fn Finder.merged(self, ruling: Ruling, runs: [Run]) -> List<Flaw> {
  var sets = UnionFind()
  for i, run in runs {
    for j, other in runs {
      if ruling.is_beside(run.stretch, other.stretch) { _ = sets.union(i, j) }
    }
  }

  var groups = Map<Size, List<Run>>()
  for i, run in runs { groups.get_or_insert(sets.find(i), []).push(run) }

  groups.map((_, group) => {
    longest = group.max_by(run => run.severity) else panic("a group has a run")
    Flaw { kind: :lane(@band(ruling, longest)), severity: group.sum(run => run.severity) }
  })
}

fn Finder.band(self, ruling: Ruling, run: Run) -> Band {
  across = F64(run.stretch.strip - ruling.first) * ruling.pitch()
  Band {
    from: ruling.direction.point(F64(run.stretch.from), across),
    to: ruling.direction.point(F64(run.stretch.to), across),
    width: @width,
    is_endless: run.is_endless,
  }
}

// Whether `next` is on the strip after this stretch's, and overlaps it.
fn Ruling.is_beside(self, stretch: Stretch, next: Stretch) -> Bool {
  is_last = stretch.strip == @first + @count - 1
  if next.strip != (if is_last { @first } else { stretch.strip + 1 }) { return false }
  stagger = if is_last { rounded(@direction.stagger) } else { 0 }
  length = rounded(@direction.length)
  ahead = (next.from + stagger - stretch.from).floor_mod(length)
  ahead < stretch.to - stretch.from or length - ahead < next.to - next.from
}
