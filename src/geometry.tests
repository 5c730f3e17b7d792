import random { Rng }
import ./model

fn outline(corners: [(Int, Int)]) -> Outline { Outline(corners.map(((x, y)) => Point(x, y))) }

fn rectangle(width: Int, height: Int) -> Outline {
  outline([(0, 0), (width, 0), (width, height), (0, height)])
}

expect mm(12_500) == "12.5" and mm(-1) == "-0.001" and mm(100_000) == "100"

test "a gap of exactly the clearance is enough" {
  square = rectangle(10, 10)
  expect square.clears(square, Point(15, 3), 5)
  expect not square.clears(square, Point(14, 3), 5)
  expect square.clears(square, Point(13, 14), 5)  // These corners are 3 across and 4 down.
  expect not square.clears(square, Point(13, 13), 5)
}

test "outlines clash if one is inside the other, or if they cross far from any corner" {
  expect not rectangle(100, 100).clears(rectangle(2, 2), Point(50, 50), 1)
  expect not rectangle(2, 2).clears(rectangle(100, 100), Point(-50, -50), 1)
  expect not rectangle(100, 2).clears(rectangle(2, 100), Point(50, -50), 1)
}

test "a small outline may nest in the hollow of a large one" {
  cup = outline([(0, 0), (10, 0), (10, 40), (40, 40), (40, 0), (50, 0), (50, 50), (0, 50)])
  expect cup.clears(rectangle(10, 10), Point(20, 20), 10)
  expect not cup.clears(rectangle(10, 10), Point(20, 20), 11)
}

test "a bow tie, a pinched outline and a line aren't simple" {
  expect rectangle(5, 9).is_simple() and outline([(0, 0), (9, 0), (0, 9)]).is_simple()
  expect not outline([(0, 0), (20, 20), (20, 0), (0, 10)]).is_simple()
  expect not outline([(0, 0), (20, 0), (20, 10), (10, 0), (0, 10)]).is_simple()
  expect not outline([(0, 0), (5, 5), (9, 9)]).is_simple()
}

test "an outline turns clockwise about its center of area" {
  arrow = outline([(100, 70), (109, 100), (91, 100)]).centered()
  expect arrow.points == [Point(0, -20), Point(9, 10), Point(-9, 10)]
  expect arrow.turned(90.0).points == [Point(20, 0), Point(-10, 9), Point(-10, -9)]
  expect arrow.area() == 270.0
}

fn any_outline(edit rng: Rng) -> Outline {
  radius = F64(rng.between(1, 60))
  Outline(model.jagged(edit rng, radius).map(spot => Point.nearest(spot.x, spot.y)))
}

test "the clearance test agrees with the model" (seed: u32) {
  var rng = random.new(seed)
  for _ in 0..20 {
    (first, second) = (any_outline(edit rng), any_outline(edit rng))
    offset = Point(rng.between(-50, 50), rng.between(-50, 50))
    gap = rng.between(1, 20)
    distance = model.distance_between(
      first.points.map(model.spot),
      model.polygon(second.points, model.spot(offset)),
    )
    expect first.clears(second, offset, gap) == (distance > F64(gap) - 1e-9)
  }
}
