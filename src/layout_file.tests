import ./geometry { Point }
import ./samples { at_mm }

test "each copy has a line, in the design's order of motifs, then by y, then x" {
  var design = samples.squares(:straight, 4)
  outline = design.motifs[0].poses[0].outline
  design.motifs.push(samples.motif_of(`a "rose"`, 1, outline, [0.0, -22.5]))
  var layout = Layout(design)
  expect layout.place(1, 1, Point(40_125, 1), is_pinned: true)
  for (x, y) in [(70, 50), (9, 50), (180, -70)] { expect layout.place(0, 0, at_mm(x, y)) }
  expect text(layout) == """
    \{"copies": [
      \{"motif": "square", "x": 80, "y": 30, "rotation": 0, "pinned": false},
      \{"motif": "square", "x": 9, "y": 50, "rotation": 0, "pinned": false},
      \{"motif": "square", "x": 70, "y": 50, "rotation": 0, "pinned": false},
      \{"motif": "a \\"rose\\"", "x": 40.125, "y": 0.001, "rotation": -22.5, "pinned": true}
    ]}

    """
}

test "a blank tile has no copies" {
  expect text(samples.squares_at(:straight, [])) == "\{\"copies\": [\n]}\n"
}
