// What the command prints.
import unicode
import ./flaw { Band, Flaw, Twins }
import ./geometry { Point, per_mm, rounded }
import ./layout { Layout }
import ./survey { Survey }

pub fn counts(layout: Layout) -> Text {
  var rows: List<List<Text>> = [["Motif", "Requested", "Placed", "Unplaced"]]
  for index, motif in layout.design.motifs {
    placed = layout.placed.count(each => each.motif == index)
    rows.push([motif.name, "{motif.quantity}", "{placed}", "{layout.unplaced[index]}"])
  }

  unicode.format_table(rows, [:left, :right, :right, :right])
}

// Places are in millimeters from the tile's top left corner.
pub fn describe(survey: Survey, found: Flaw) -> Text {
  layout = survey.layout
  match found.kind {
    :hole(hole) => "hole {size(2 * hole.radius)} mm across at {place(layout, hole.center)}"
    :lane(band) => {
      length: Text = if band.is_endless {
        "endless"
      } else {
        "{size(rounded(band.to.minus(band.from).length()))} mm"
      }

      "{length} lane, {slope(band)}, from {place(layout, band.from)}"
    }
    :clump(twins, _) => "clump of {group(layout, twins)}"
    :stripe(twins, band) => "stripe, {slope(band)}, of {group(layout, twins)}"
  }
}

fn size(length: Int) -> Text {
  (F64(length) / F64(per_mm)).to_fixed(1).without_trailing_zeros()
}

fn place(layout: Layout, point: Point) -> Text {
  inside = layout.design.tile.wrap(point)
  "({size(inside.x)}, {size(inside.y)})"
}

fn group(layout: Layout, twins: Twins) -> Text {
  name = layout.design.motifs[twins.motif].name
  "{twins.members.size} × {name}, one at {place(layout, layout.placed[twins.members[0]].at)}"
}

fn slope(band: Band) -> Text {
  step = band.to.minus(band.from)
  degrees = rounded(F64(step.y).atan2(F64(step.x)).to_degrees())
  match degrees {
    0 => "horizontal"
    90 | -90 => "vertical"
    else => "{if degrees < 0 { "rising" } else { "falling" }} {degrees.abs()}°"
  }
}
