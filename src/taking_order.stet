// The order in which a layout's loose copies are taken. Earlier ones have first call on the room,
// the quantities and a balanced motif's rotations.
import ./design { Design }
import ./geometry { Point }
import ./layout_file { Entry }
import ./tile { Tile }

// Returns the indexes of the loose copies, in the order of taking. A balanced motif's later copies
// are the ones that get turned, so its copies trade places to spread those over the tile.
pub fn loose_in_order(design: Design, entries: [Entry]) -> List<Size> {
  var order = loose_by_size(design, entries)
  for motif in design.motifs {
    if not motif.is_balanced { continue }
    twins = order.filter(index => entries[index].motif == motif.name)
    var spread = farthest_first(design.tile, entries, twins)
    for edit index in order {
      if entries[index].motif == motif.name { index = spread.remove(0) }
    }
  }

  order
}

// Each next copy is the one that's farthest from the nearest before it. Ties keep their order.
fn farthest_first(tile: Tile, entries: [Entry], indexes: [Size]) -> List<Size> {
  var order = List<Size>()
  var waiting = indexes.map(index => Waiting { index, at: entries[index].center() })
  while waiting.find_max_by(each => each.squared_distance) is some(farthest) {
    next = waiting.remove(farthest)
    order.push(next.index)
    for edit each in waiting {
      step = tile.shortest_step(next.at, each.at)
      each.squared_distance = min(each.squared_distance, step.dot(step))
    }
  }

  order
}

// The distance is to the nearest copy that's already in the order.
type Waiting { index: Size, at: Point, squared_distance: Int = Int.max_value() }

// Returns the indexes of the loose copies, largest motif first, and ties in file order.
fn loose_by_size(design: Design, entries: [Entry]) -> List<Size> {
  // A motif that isn't in the design takes no room, so it can go anywhere in the order.
  areas = entries.map(entry => match design.motif_named(entry.motif) {
    some(motif) => F64(design.motifs[motif].area)
    none => 0.0
  })

  var order = List<Size>()
  for index, entry in entries {
    if not entry.pinned { order.push(index) }
  }

  order.sort_by(index => -areas[index])
  order
}
