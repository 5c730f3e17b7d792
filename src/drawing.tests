import random
import vectors { vec2 }
import ./design { Motif }
import ./model
import ./samples

test "a motif on a corner is one group of four parts" {
  svg = tile(samples.squares_at(:straight, [(1, 2)])).text()
  expect svg.count("data-motif") == 1 and svg.count("<polygon") == 4
  expect svg.contains("points='-4,-3 6,-3 6,7 -4,7'")
  expect svg.contains("points='96,97 106,97 106,107 96,107'")
}

test "in a half-drop, the other part is half a tile down" {
  svg = tile(samples.squares_at(:half_drop, [(1, 20)])).text()
  expect svg.count("<polygon") == 2 and svg.contains("points='96,65 106,65 106,75 96,75'")
}

test "a motif's name is escaped" {
  var design = samples.squares(:straight, 1)
  design.motifs[0] = Motif { ..design.motifs[0], name: "'><b>&" }
  var layout = Layout(design)
  expect layout.place(0, 0, samples.at_mm(50, 50))
  expect tile(layout).text().contains("data-motif='&#39;&gt;&lt;b&gt;&amp;'")
}

test "each motif has its own color, on the design's background" {
  var design = samples.squares(:straight, 1)
  design.motifs.push(Motif { ..design.motifs[0], name: "red", color: "#f00" })
  var layout = Layout(design)
  expect layout.place(1, 0, samples.at_mm(20, 20)) and layout.place(0, 0, samples.at_mm(50, 50))
  svg = tile(layout).text()
  expect svg.contains("<rect width='100' height='100' fill='#fff'/>")
  expect svg.contains("<polygon fill='#f00' points='15,15 ")
  expect svg.contains("<polygon fill='#000' points='45,45 ")
}

test "the tile has each part of the bolt that lies on it once, and nothing else" (seed: u32) {
  var rng = random.new(seed)
  layout = samples.any_layout(edit rng)
  (width, height) = (F64(layout.design.tile.width), F64(layout.design.tile.height))
  edges = [vec2(0.0, 0.0), vec2(width, 0.0), vec2(width, height), vec2(0.0, height)]

  var drawn = tile(layout)
    .text()
    .lines()
    .filter_map(line => line.cut_text("points='").1)
    .map(rest => Text(rest.trim_suffix("'/>")))
  for polygon in samples.polygons_near(layout, edges[2].scale(0.5), max(width, height) / 2.0) {
    points = polygon.map(spot => "{spot.x / 1000.0},{spot.y / 1000.0}").join(" ")
    if drawn.find(points) is some(index) {
      _ = drawn.remove(index)
    } else {
      expect model.distance_between(edges, polygon) > 0.0
    }
  }

  expect drawn.is_empty()
}
