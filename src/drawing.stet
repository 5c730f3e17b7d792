// The printable tile, as SVG. One unit is a millimeter.
import markup
import ./geometry { Point, mm }
import ./layout { Layout, Placement }

// Draws the very points whose clearance was tested, and so uses no SVG rotation.
pub fn motif(layout: Layout, placement: Placement, shift: Point) -> Html {
  at = placement.at.plus(shift)
  corners = placement.outline(layout.design).points
    .map(point => "{mm(point.x + at.x)},{mm(point.y + at.y)}")
  color = layout.design.motifs[placement.motif].color
  "<polygon fill='{color}' points='{corners.join(" ")}'/>\n"
}

// Each placed motif is one group, with a polygon for each part that the edges split it into.
pub fn tile(layout: Layout) -> Html {
  design = layout.design
  var groups = List<Html>()
  for placement in layout.placed {
    bounds = placement.outline(design).bounds.moved(placement.at)
    shifts = design.tile.shifts_to_meet(bounds, design.tile.bounds())
    parts = shifts.map(shift => motif(layout, placement, shift))
    kind = design.motifs[placement.motif]
    name = markup.attribute_text(kind.name)
    degrees = kind.poses[placement.pose].degrees
    groups.push("<g data-motif='{name}' data-rotation='{degrees}'>\n{parts}</g>\n")
  }

  (width, height) = (mm(design.tile.width), mm(design.tile.height))
  """
    <svg xmlns='http://www.w3.org/2000/svg' width='{width}mm' height='{height}mm' viewBox='0 0 {width} {height}'>
    <title>Tile for a {design.tile.repeat.title} repeat</title>
    <clipPath id='edges'><rect width='{width}' height='{height}'/></clipPath>
    <rect width='{width}' height='{height}' fill='{design.background}'/>
    <g clip-path='url(#edges)'>
    {groups}</g>
    </svg>

    """
}
