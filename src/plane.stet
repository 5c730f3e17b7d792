// What clearance means, in arithmetic that's exact and has no limits. Only proofs use this module,
// and it shares nothing with the code that it describes.
part proofs/polygons, proofs/segments

pub spec data Vector { x: Int, y: Int }

pub spec fn Vector.plus(self, other: Vector) -> Vector {
  Vector { x: @x + other.x, y: @y + other.y }
}

pub spec fn Vector.minus(self, other: Vector) -> Vector {
  Vector { x: @x - other.x, y: @y - other.y }
}

pub spec fn Vector.times(self, factor: Int) -> Vector { Vector { x: @x * factor, y: @y * factor } }
pub spec fn Vector.dot(self, other: Vector) -> Int { @x * other.x + @y * other.y }
pub spec fn Vector.cross(self, other: Vector) -> Int { @x * other.y - @y * other.x }
pub spec fn Vector.squared(self) -> Int { @x * @x + @y * @y }

pub spec data Segment { from: Vector, to: Vector }

// The point that's part / whole of the way along, scaled up by `whole` so that nothing is rounded.
pub spec fn Segment.at(self, part: Int, whole: Int) -> Vector {
  @from.times(whole - part).plus(@to.times(part))
}

// The sign tells which side of the segment's line a point is on.
pub spec fn Segment.side(self, point: Vector) -> Int { @to.minus(@from).cross(point.minus(@from)) }

// A point on each of two segments, as fractions of the way along them.
pub spec data Stops { first: Int, second: Int, whole: Int }

pub spec fn Stops.are_within(self, a: Segment, b: Segment, gap: Int) -> Bool {
  @whole > 0
    and 0 <= @first <= @whole
    and 0 <= @second <= @whole
    and b.at(@second, @whole).minus(a.at(@first, @whole)).squared() < gap * gap * @whole * @whole
}

// Whether some point on one segment is less than `gap` from some point on the other.
pub spec fn come_within(a: Segment, b: Segment, gap: Int) -> Bool {
  opaque
  any stops: Stops { stops.are_within(a, b, gap) }
}

// A polygon is a list of its corners.
pub spec fn edge(corners: [Vector], index: Int) -> Segment {
  require 0 <= index < corners.size

  Segment {
    from: corners[index],
    to: corners[if index + 1 == corners.size { 0 } else { index + 1 }],
  }
}

// This is 1 if the segment passes downward on the point's right, and -1 if it passes upward there.
pub spec fn Segment.passing(self, point: Vector) -> Int {
  if @from.y <= point.y < @to.y and @side(point) > 0 { return 1 }
  if @to.y <= point.y < @from.y and @side(point) < 0 { return -1 }
  0
}

// How many times the first `count` edges wind around a point.
pub spec fn winding(corners: [Vector], count: Int, point: Vector) -> Int {
  if count <= 0 or count > corners.size { return 0 }
  winding(corners, count - 1, point) + edge(corners, count - 1).passing(point)
}

// This is SVG's nonzero rule, which decides what's filled in the pictures.
pub spec fn is_inside(corners: [Vector], point: Vector) -> Bool {
  winding(corners, corners.size, point) != 0
}

pub spec fn edges_keep_clear(a: [Vector], b: [Vector], gap: Int) -> Bool {
  every i in 0..a.size, j in 0..b.size { not come_within(edge(a, i), edge(b, j), gap) }
}

// No part of one's outline is less than `gap` from the other's, and neither lies in the other.
pub spec fn keep_clear(a: [Vector], b: [Vector], gap: Int) -> Bool {
  opaque
  edges_keep_clear(a, b, gap)
    and (every corner in b { not is_inside(a, corner) })
    and (every corner in a { not is_inside(b, corner) })
}
