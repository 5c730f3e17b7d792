import ./samples
import ./tile { Repeat }

test "every flaw is marked, and counted in the legend" {
  huddle = samples.grid().map(((x, y)) => (x * 3 / 5, y * 3 / 5))
  survey = Survey.of(samples.squares_at(:straight, huddle))
  svg = draw(survey, 3).text()
  for category in Category.all {
    expect survey.count(category) > 0
    expect svg.count("class='{category.name}'") == survey.count(category)
    expect svg.contains("{category.title}: {survey.count(category)}<")
  }
}

test "alternate columns slide down, and the bolt is covered to its edges" {
  svg = draw(Survey.of(samples.squares_at(:half_drop, [(50, 70)])), 2).text()
  expect svg.lines().filter_map(text => text.strip_prefix("<use href='#motifs' "))
    == ["x='0' y='0'/>", "x='0' y='100'/>", "x='100' y='-50'/>", "x='100' y='50'/>"]
}

test "a mark says what it is" {
  svg = draw(Survey.of(samples.squares_at(:straight, [(10, 40), (30, 42)])), 1).text()
  expect svg.contains("<title>clump of 2 × square, one at (10, 40)</title>")
  expect svg.contains("<title>stripe, horizontal, of 2 × square, one at (10, 40)</title>")
  expect svg.contains("<title>endless lane, vertical, from (")
}

test "the marks slide down with their columns" {
  svg = draw(Survey.of(samples.squares_at(:half_drop, [(50, 70)])), 2).text()
  expect svg.contains("<use href='#flaws' x='100' y='50'/>")
  expect not svg.contains("<use href='#flaws' x='100' y='0'/>")
}

test "a hole and a lane are drawn at their true sizes" {
  survey = Survey.of(samples.squares_at(:straight, []))
  hole = flaw.Hole { center: samples.at_mm(10, 20), radius: 7500 }
  expect mark(survey, Flaw { kind: :hole(hole), severity: 1 }, 100).art
    .text()
    .contains("<circle cx='10' cy='20' r='7.5'/>")
  band = Band { from: samples.at_mm(1, 2), to: samples.at_mm(3, 4), width: 5500, is_endless: false }
  expect mark(survey, Flaw { kind: :lane(band), severity: 1 }, 100).art
    .text()
    .contains("<path d='M1,2 L3,4' stroke-width='5.5' ")
}

test "a stripe's dashes run between its twins, and a clump's link joins them" {
  svg = draw(Survey.of(samples.squares_at(:straight, [(10, 40), (30, 42)])), 1).text()
  expect svg.contains("<path d='M0,41 L100,41' ") and svg.contains("<path d='M10,40 L30,42' ")
}

test "slight flaws are fainter" {
  (severity, opacity) = each((1, 0.41), (30, 0.7), (60, 1.0), (5000, 1.0))
  found = Flaw { kind: :hole(flaw.Hole { center: origin, radius: 1 }), severity }
  expect mark(Survey.of(samples.squares_at(:straight, [])), found, 100).art
    .text()
    .contains("class='holes' opacity='{opacity}'")
}

test "the frame is around a tile near the middle" {
  (repeats, corner) = each((1, "x='0' y='0'"), (4, "x='100' y='150'"), (5, "x='200' y='200'"))
  expect draw(Survey.of(samples.squares_at(:half_drop, [])), repeats)
    .text()
    .contains("<rect {corner} width='100' height='100'\n")
}

test "a pinned copy's center is marked in every repeat, and a loose one's isn't" {
  svg = draw(Survey.of(samples.squares_at(:half_drop, [(50, 70), (20, 20)], pins: 1)), 2).text()
  [pin_mark] = svg.lines().filter(text => text.contains("class='pin'")) else panic("not one pin")
  expect pin_mark.contains("<circle cx='50' cy='70' ") and svg.contains("Pinned: 1<")
  expect svg.lines().filter_map(text => text.strip_prefix("<use href='#pins' "))
    == ["x='0' y='0'/>", "x='0' y='100'/>", "x='100' y='-50'/>", "x='100' y='50'/>"]
}

test "pins don't show in the tile, and a preview without any doesn't mention them" {
  repeat = each(Repeat.all)
  (loose, pinned) =
    (samples.squares_at(repeat, [(50, 70)]), samples.squares_at(repeat, [(50, 70)], pins: 1))
  expect drawing.tile(pinned).text() == drawing.tile(loose).text()
  expect not draw(Survey.of(loose), 2).text().lower_ascii().contains("pin")
}
