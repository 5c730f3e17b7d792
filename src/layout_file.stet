// layout.json, which lists the placed copies so that a later run can go on from them.
import json { Json }
import ./design { Coordinate, Degrees, Name }
import ./geometry { Point, mm }
import ./layout { Layout, Placement }

// A copy as the file gives it, which may not suit the design. Its center is in millimeters.
pub data Entry {
  motif: Name,
  x: Coordinate,
  y: Coordinate,
  rotation: Degrees = 0.0,
  pinned: Bool = false,
}

pub fn Entry.center(self) -> Point { Point(design.length(@x), design.length(@y)) }

data LayoutFile { copies: List<Entry> }

LayoutFile is Json { is_saved = true }

pub data InvalidLayout { message: Text }

pub fn parse(source: [u8]) -> List<Entry> {
  file = json.decode_strict<LayoutFile>(source) catch e { fail InvalidLayout { message: "{e}" } }
  file.copies
}

// Each copy has a line of its own, for the designer to edit.
pub fn text(layout: Layout) -> Text {
  lines = layout.placed
    .sorted_by(each => (each.motif, each.at.y, each.at.x))
    .map(each => "\n  {line(layout, each)}")
  "\{\"copies\": [{lines.join(",")}\n]}\n"
}

fn line(layout: Layout, placement: Placement) -> Text {
  motif = layout.design.motifs[placement.motif]
  (x, y) = (mm(placement.at.x), mm(placement.at.y))
  rotation = motif.poses[placement.pose].degrees
  """
    \{"motif": {json.quote(motif.name)}, "x": {x}, "y": {y}, "rotation": {rotation}, "pinned": {placement.is_pinned}}
    """
}
