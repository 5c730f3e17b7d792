// What clearance means, in arithmetic that's exact and has no limits. Only proofs use this module,
// and it shares nothing with the code that it describes.
part proofs/segments

pub spec data Vector { x: Int, y: Int }

pub spec fn Vector.plus(self, other: Vector) -> Vector {
  Vector { x: @x + other.x, y: @y + other.y }
}

pub spec fn Vector.minus(self, other: Vector) -> Vector {
  Vector { x: @x - other.x, y: @y - other.y }
}

pub spec fn Vector.times(self, factor: Int) -> Vector { Vector { x: @x * factor, y: @y * factor } }
pub spec fn Vector.dot(self, other: Vector) -> Int { @x * other.x + @y * other.y }
pub spec fn Vector.cross(self, other: Vector) -> Int { @x * other.y - @y * other.x }
pub spec fn Vector.squared(self) -> Int { @x * @x + @y * @y }

pub spec data Segment { from: Vector, to: Vector }

// The point that's part / whole of the way along, scaled up by `whole` so that nothing is rounded.
pub spec fn Segment.at(self, part: Int, whole: Int) -> Vector {
  @from.times(whole - part).plus(@to.times(part))
}

// The sign tells which side of the segment's line a point is on.
pub spec fn Segment.side(self, point: Vector) -> Int { @to.minus(@from).cross(point.minus(@from)) }

// A point on each of two segments, as fractions of the way along them.
pub spec data Stops { first: Int, second: Int, whole: Int }

pub spec fn Stops.are_within(self, a: Segment, b: Segment, gap: Int) -> Bool {
  @whole > 0
    and 0 <= @first <= @whole
    and 0 <= @second <= @whole
    and b.at(@second, @whole).minus(a.at(@first, @whole)).squared() < gap * gap * @whole * @whole
}

// Whether some point on one segment is less than `gap` from some point on the other.
pub spec fn come_within(a: Segment, b: Segment, gap: Int) -> Bool {
  opaque
  any stops: Stops { stops.are_within(a, b, gap) }
}
