// Finds holes, by measuring how far each of a grid of probes is from the nearest motif.
import ./flaw { Flaw, Gauge, Hole, severity }
import ./geometry { Bounds, Outline, Point }
import ./tile { Tile }

// No spot is a tenth of the spacing from a probe. So an empty disc is sure of a mark if its radius
// is that much over the limit, which README.md promises.
const probes_per_spacing = 8
const probe_severity = 60

pub type Finder {
  tile: Tile,
  grid: Tile,  // This is measured in probes, and wraps as the tile does.
  limit: Int,
}

pub fn Finder.new(tile: Tile, gauge: Gauge) -> Finder {
  step = gauge.spacing.ceil_div(probes_per_spacing)
  grid = Tile {
    width: tile.width.ceil_div(step),
    height: tile.height.ceil_div(step).round_up(2),
    repeat: tile.repeat,
  }

  Finder { tile, grid, limit: gauge.hole_radius }
}

// Probes see no farther than this, so a larger void is reported as several holes.
fn Finder.reach(self) -> Int { 2 * @limit }

fn Finder.position(self, column: Int, row: Int) -> Point {
  Point((column * @tile.width).floor_div(@grid.width), (row * @tile.height).floor_div(@grid.height))
}

// Visits the number and position of each probe in an area, which may run over the tile's edges.
fn Finder.each_probe(self, area: Bounds, visit: fn(Int, Point)) {
  first_column = (area.left * @grid.width).ceil_div(@tile.width)
  last_column = (area.right * @grid.width).floor_div(@tile.width)
  first_row = (area.top * @grid.height).ceil_div(@tile.height)
  last_row = (area.bottom * @grid.height).floor_div(@tile.height)
  for row in first_row..=last_row {
    for column in first_column..=last_column {
      wrapped = @grid.wrap(Point(column, row))
      visit(wrapped.y * @grid.width + wrapped.x, @position(column, row))
    }
  }
}

pub type Reading { probe: Int, distance: Int }

// Measures one motif from each probe that can see it.
pub fn Finder.readings(self, outline: Outline, at: Point) -> List<Reading> {
  var readings = List<Reading>()
  @each_probe(outline.bounds.moved(at).grown(@reach()), (probe, position) => {
    distance = outline.distance_to(position.minus(at))
    if distance < @reach() { readings.push(Reading { probe, distance }) }
  })

  readings
}

// Takes the readings of every placed motif.
pub fn Finder.find(self, by_motif: [List<Reading>]) -> List<Flaw> {
  // Survey needs this to claim that each lane among all its flaws has the gauge's width.
  claim every found in result { found.kind is not :lane(_) }

  var room = List.filled(@grid.area(), @reach())
  for readings in by_motif {
    for reading in readings {
      room[reading.probe] = min(room[reading.probe], reading.distance)
    }
  }

  var open = List<Int>()
  for probe, distance in room {
    if distance > @limit { open.push(probe) }
  }

  open.sort_by_int(probe => -room[probe])

  // The emptiest probe becomes a hole's center, and the hole uses up the probes that it covers.
  var flaws = List<Flaw>(), is_used = List.filled(room.size, false)
  for emptiest in open {
    if is_used[emptiest] { continue }
    hole = Hole {
      center: @position(emptiest % @grid.width, emptiest / @grid.width),
      radius: room[emptiest],
    }

    var excess = 0
    @each_probe(Bounds.around([hole.center]).grown(hole.radius), (probe, position) => {
      if room[probe] > @limit
          and not is_used[probe]
          and position.minus(hole.center).length() <= F64(hole.radius) {
        excess += room[probe] - @limit
        is_used[probe] = true
      }
    })

    flaws.push(Flaw { kind: :hole(hole), severity: severity(excess, @limit, probe_severity) })
  }

  flaws
}
