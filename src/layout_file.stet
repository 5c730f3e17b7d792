// layout.json, which lists the placed copies so that a later run can go on from them.
import json
import ./geometry { mm }
import ./layout { Layout, Placement }

// Each copy has a line of its own, for the designer to edit.
pub fn text(layout: Layout) -> Text {
  lines = layout.placed
    .sorted_by(each => (each.motif, each.at.y, each.at.x))
    .map(each => "\n  {line(layout, each)}")
  "\{\"copies\": [{lines.join(",")}\n]}\n"
}

fn line(layout: Layout, placement: Placement) -> Text {
  motif = layout.design.motifs[placement.motif]
  (x, y) = (mm(placement.at.x), mm(placement.at.y))
  rotation = motif.poses[placement.pose].degrees
  """
    \{"motif": {json.quote(motif.name)}, "x": {x}, "y": {y}, "rotation": {rotation}, "pinned": {placement.is_pinned}}
    """
}
