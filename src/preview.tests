import ./samples

test "every flaw is marked, and counted in the legend" {
  huddle = samples.grid().map(((x, y)) => (x * 3 / 5, y * 3 / 5))
  survey = Survey.of(samples.squares_at(:straight, huddle))
  svg = draw(survey, 3).text()
  for category in Category.all {
    expect survey.count(category) > 0
    expect svg.count("class='{category.name}'") == survey.count(category)
    expect svg.contains("{category.title}: {survey.count(category)}<")
  }
}

test "alternate columns slide down, and the bolt is covered to its edges" {
  svg = draw(Survey.of(samples.squares_at(:half_drop, [(50, 70)])), 2).text()
  expect svg.lines().filter_map(text => text.strip_prefix("<use href='#motifs' "))
    == ["x='0' y='0'/>", "x='0' y='100'/>", "x='100' y='-50'/>", "x='100' y='50'/>"]
}

test "a mark says what it is" {
  svg = draw(Survey.of(samples.squares_at(:straight, [(10, 40), (30, 42)])), 1).text()
  expect svg.contains("<title>clump of 2 × square, one at (10, 40)</title>")
  expect svg.contains("<title>stripe, horizontal, of 2 × square, one at (10, 40)</title>")
  expect svg.contains("<title>endless lane, vertical, from (")
}
