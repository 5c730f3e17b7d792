// What the command prints.
import unicode
import ./layout { Layout }

pub fn counts(layout: Layout) -> Text {
  var rows: List<List<Text>> = [["Motif", "Requested", "Placed", "Unplaced"]]
  for index, motif in layout.design.motifs {
    placed = layout.placed.count(each => each.motif == index)
    rows.push([motif.name, "{motif.quantity}", "{placed}", "{layout.unplaced[index]}"])
  }

  unicode.format_table(rows, [:left, :right, :right, :right])
}
