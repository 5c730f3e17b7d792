import random
import ./flaw { Hole }
import ./repair
import ./samples { at_mm }

fn described(kind: flaw.Kind) -> Text {
  survey = Survey.of(samples.squares_at(:half_drop, [(10, 40), (30, 42), (70, 80)]))
  describe(survey, Flaw { kind, severity: 1 })
}

fn band(from: Point, to: Point, is_endless: Bool = false) -> Band {
  Band { from, to, width: 5000, is_endless }
}

test "a slope is read from left to right, and y grows downward" {
  expect slope(band(at_mm(0, 50), at_mm(50, 0))) == "rising 45°"
  expect slope(band(at_mm(0, 0), at_mm(100, 50))) == "falling 27°"
  expect slope(band(at_mm(0, 7), at_mm(100, 7))) == "horizontal"
  expect slope(band(at_mm(7, 0), at_mm(7, 100))) == "vertical"
}

test "a diagonal of twins from the top left falls, and one from the bottom left rises" {
  (centers, wanted) = each(
    ([(0, 0), (33, 33), (66, 66)], "stripe, falling 45°, of 3 × square"),
    ([(0, 99), (33, 66), (66, 33)], "stripe, rising 45°, of 3 × square"),
  )
  survey = Survey.of(samples.squares_at(:straight, centers))
  [stripe] = survey.flaws.filter(found => found.kind is :stripe(_, _)) else panic("not one stripe")
  expect describe(survey, stripe).starts_with(wanted)
}

test "a flaw is described by its size, and its place in the first tile" {
  expect described(:hole(Hole { center: Point(12_340, 56_780), radius: 8260 }))
    == "hole 16.5 mm across at (12.3, 56.8)"
  expect described(:lane(band(at_mm(-10, 20), at_mm(70, 80))))
    == "100 mm lane, falling 37°, from (90, 70)"
  expect described(:lane(band(at_mm(5, 0), at_mm(5, 100), is_endless: true)))
    == "endless lane, vertical, from (5, 0)"
  expect described(:clump(Twins { motif: 0, members: [1, 0] }, []))
    == "clump of 2 × square, one at (30, 42)"
}

test "the worst ten flaws are listed, worst first, and the rest are counted" (seed: u32) {
  var rng = random.new(seed)
  survey = Survey.of(samples.any_layout(edit rng))
  if survey.flaws.is_empty() { return }
  lines = remaining(survey).lines()
  expect lines[0] == "Remaining flaws, by score:"

  var unlisted = copy survey.flaws
  for line in lines[1..=min(survey.flaws.size, 10)] {
    index = unlisted.find_where(
      found => line.trim() == "{found.severity}  {describe(survey, found)}"
    ) else panic("this isn't a flaw that's left: {line}")
    listed = unlisted.remove(index)
    expect unlisted.all(other => other.severity <= listed.severity)
  }

  if unlisted.is_empty() {
    expect lines.size == 1 + survey.flaws.size
  } else {
    expect lines.size == 12 and lines[11] == "The preview marks {unlisted.size} more."
  }
}

test "each kind of flaw is counted before and after the repairs" {
  var rng = random.new(1)
  huddle = samples.grid().map(((x, y)) => (x * 3 / 5, y * 3 / 5))
  start = Survey.of(samples.squares_at(:straight, huddle))
  outcome = repair.improve(start, 10, edit rng)
  end = outcome.survey
  expect 1 < outcome.kept < 10

  lines = summary(start, outcome).lines().map(line => line.words().list().join(" "))
  for category in Category.all {
    expect lines.has("{category.title} {start.count(category)} {end.count(category)}")
  }

  expect lines.has("Flaw score {start.score} {end.score}")
  expect lines.has("Kept {outcome.kept} of 10 repairs tried.")
  expect summary(start, outcome).ends_with(remaining(end))
}

test "rotations are counted as the repairs left them" {
  var rng = random.new(1), layout = Layout(samples.balanced_squares(16, [180.0, -22.5]))
  for index, (x, y) in samples.grid()[1..] { expect layout.place(0, index % 2, at_mm(x, y)) }
  expect rotations(layout) == "Rotations of square: 8 at 180, 7 at -22.5\n"

  start = Survey.of(layout)
  expect summary(start, repair.improve(start, 200, edit rng)).lines()[2]
    == "Rotations of square: 8 at 180, 8 at -22.5"
}
