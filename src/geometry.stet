// Points, boxes and polygon outlines. Lengths are whole micrometers, so that a clearance test has
// no rounding in it. As in SVG, y grows downward.
import ./plane { Frame, Segment, Vector, come_within, is_inside, keep_clear }

pub const per_mm = 1000

pub fn rounded(value: F64) -> Int {
  value.round().to_int() else panic("a length is out of range")
}

// Writes a length in millimeters, exactly.
pub fn mm(length: Int) -> Text {
  (F64(length) / F64(per_mm)).to_fixed(3).without_trailing_zeros()
}

pub data Point { x: Int, y: Int }

pub const origin = Point { x: 0, y: 0 }

pub fn Point.new(x: Int, y: Int) -> Point { Point { x, y } }
pub fn Point.nearest(x: F64, y: F64) -> Point { Point(rounded(x), rounded(y)) }
pub fn Point.plus(self, other: Point) -> Point { Point(@x + other.x, @y + other.y) }
pub fn Point.minus(self, other: Point) -> Point { Point(@x - other.x, @y - other.y) }
pub fn Point.dot(self, other: Point) -> Int { @x * other.x + @y * other.y }
pub fn Point.cross(self, other: Point) -> Int { @x * other.y - @y * other.x }
pub fn Point.length(self) -> F64 { F64(@dot(self)).sqrt() }

pub spec fn Point.exact(self) -> Vector { Vector { x: @x, y: @y } }

// Turns the point clockwise about the origin.
fn Point.turned(self, degrees: F64) -> Point {
  (sin, cos) = (degrees.to_radians().sin(), degrees.to_radians().cos())
  Point.nearest(F64(@x) * cos - F64(@y) * sin, F64(@x) * sin + F64(@y) * cos)
}

// An upright rectangle, including its edges.
pub data Bounds { left: Int, top: Int, right: Int, bottom: Int }

pub fn Bounds.around(points: [Point]) -> Bounds {
  require points.size > 0
  claim every point in points { result.holds(point) }

  first = points[0]
  var bounds = Bounds { left: first.x, top: first.y, right: first.x, bottom: first.y }
  for point in points {
    bounds.left = min(bounds.left, point.x)
    bounds.top = min(bounds.top, point.y)
    bounds.right = max(bounds.right, point.x)
    bounds.bottom = max(bounds.bottom, point.y)
  }

  bounds
}

pub spec fn Bounds.exact(self) -> Frame {
  Frame { left: @left, top: @top, right: @right, bottom: @bottom }
}

pub fn Bounds.holds(self, point: Point) -> Bool {
  @left <= point.x <= @right and @top <= point.y <= @bottom
}

pub fn Bounds.meets(self, other: Bounds) -> Bool {
  @left <= other.right and other.left <= @right and @top <= other.bottom and other.top <= @bottom
}

pub fn Bounds.moved(self, by: Point) -> Bounds {
  Bounds { left: @left + by.x, top: @top + by.y, right: @right + by.x, bottom: @bottom + by.y }
}

pub fn Bounds.grown(self, by: Int) -> Bounds {
  Bounds { left: @left - by, top: @top - by, right: @right + by, bottom: @bottom + by }
}

pub fn Bounds.joined(self, other: Bounds) -> Bounds {
  Bounds {
    left: min(@left, other.left),
    top: min(@top, other.top),
    right: max(@right, other.right),
    bottom: max(@bottom, other.bottom),
  }
}

pub data Edge { from: Point, to: Point }

spec fn Edge.exact(self) -> Segment { Segment { from: @from.exact(), to: @to.exact() } }

fn Edge.moved(self, by: Point) -> Edge { Edge { from: @from.plus(by), to: @to.plus(by) } }

fn Edge.bounds(self) -> Bounds {
  claim result.holds(@from) and result.holds(@to)

  Bounds.around([@from, @to])
}

// Returns 1 for a point on one side of the edge's line, -1 for the other side, and 0 on the line.
fn Edge.side_of(self, point: Point) -> Int {
  spec side = @exact().side(point.exact())
  claim result == if side > 0 { 1 } else if side < 0 { -1 } else { 0 }

  @to.minus(@from).cross(point.minus(@from)).sign()
}

fn Edge.crosses(self, other: Edge) -> Bool {
  claim result == (@exact().straddles(other.exact()) and other.exact().straddles(@exact()))

  @side_of(other.from) * @side_of(other.to) < 0 and other.side_of(@from) * other.side_of(@to) < 0
}

// Whether the point is less than `gap` from some part of the edge.
fn Edge.is_near_point(self, point: Point, gap: Int) -> Bool {
  claim result == @exact().is_near(point.exact(), gap)

  (along, start, end) = (@to.minus(@from), point.minus(@from), point.minus(@to))
  prove along.dot(start) == @exact().along(point.exact())
  prove along.dot(end) == @exact().along(point.exact()) - @exact().squared()
  prove start.dot(start) == point.exact().minus(@from.exact()).squared()
  prove end.dot(end) == point.exact().minus(@to.exact()).squared()
  if along.dot(start) <= 0 { return start.dot(start) < gap * gap }
  if along.dot(end) >= 0 { return end.dot(end) < gap * gap }
  across = i128(along.cross(start))
  prove across * across == @exact().side(point.exact()) * @exact().side(point.exact())
  prove gap * gap * along.dot(along) == gap * gap * @exact().squared()
  across * across < i128(gap * gap) * along.dot(along)
}

// This is for measuring flaws. It rounds, so clearance uses `is_near_point`.
fn Edge.squared_distance_to(self, point: Point) -> F64 {
  (along, start, end) = (@to.minus(@from), point.minus(@from), point.minus(@to))
  if along.dot(start) <= 0 { return F64(start.dot(start)) }
  if along.dot(end) >= 0 { return F64(end.dot(end)) }
  across = F64(along.cross(start))
  across * across / F64(along.dot(along))
}

// Two edges that don't cross are nearest at an end of one of them.
fn Edge.is_near(self, other: Edge, gap: Int) -> Bool {
  proved require gap >= 1
  claim result == come_within(@exact(), other.exact(), gap)

  proof plane.ends_decide(@exact(), other.exact(), gap)
  @crosses(other)
    or @is_near_point(other.from, gap)
    or @is_near_point(other.to, gap)
    or other.is_near_point(@from, gap)
    or other.is_near_point(@to, gap)
}

// A filled polygon, which may be concave.
pub type Outline { pub readonly points: List<Point>, pub readonly bounds: Bounds }
  claim @points.size >= 3
  claim every point in @points { @bounds.holds(point) }

pub spec fn Outline.exact(self) -> [Vector] { @points.map(point => point.exact()) }

pub spec fn Outline.exact_at(self, offset: Vector) -> [Vector] {
  @points.map(point => point.exact().plus(offset))
}

pub fn Outline.new(take points: List<Point>) -> Outline {
  require points.size >= 3

  Outline { bounds: Bounds.around(points), points }
}

pub fn Outline.edge(self, index: Int) -> Edge {
  Edge { from: @points[index], to: @points[if index + 1 == @points.size { 0 } else { index + 1 }] }
}

pub fn Outline.edges(self) -> List<Edge> { List.filled_by(@points.size, index => @edge(index)) }

pub fn Outline.turned(self, degrees: F64) -> Outline {
  Outline(@points.map(point => point.turned(degrees)))
}

// Whether the outline encloses some area, and neither crosses nor touches itself.
pub fn Outline.is_simple(self) -> Bool {
  last = @points.size - 1
  for i in 0..last {
    for j in i + 2..=last {
      are_neighbors = i == 0 and j == last
      if not are_neighbors and @edge(i).is_near(@edge(j), 1) { return false }
    }
  }

  @area() > 0.0
}

pub fn Outline.area(self) -> F64 {
  F64(@edges().sum(edge => edge.from.cross(edge.to))).abs() / 2.0
}

// Moves a simple outline so that its center of area is at the origin. A half always rounds the same
// way, so the result doesn't depend on where the outline lay.
pub fn Outline.centered(self) -> Outline {
  var x = i128(0), y = i128(0), divisor = i128(0)
  for edge in @edges() {
    weight = i128(edge.from.cross(edge.to))
    x += weight * (edge.from.x + edge.to.x)
    y += weight * (edge.from.y + edge.to.y)
    divisor += 3 * weight
  }

  center = Point(rounded_half_up(x, divisor), rounded_half_up(y, divisor))
  Outline(@points.map(point => point.minus(center)))
}

fn rounded_half_up(dividend: i128, divisor: i128) -> Int {
  Int((2 * dividend + divisor).floor_div(2 * divisor))
}

// This is SVG's nonzero rule. A point on the outline itself may count as inside or outside.
pub fn Outline.encloses(self, point: Point) -> Bool {
  claim result == is_inside(@exact(), point.exact())

  proof plane.inside_is_in_frame(@exact(), @bounds.exact(), point.exact())
  if not @bounds.holds(point) { return false }
  var winding = 0
  for index in 0..@points.size {
    // The count so far is that of the edges so far.
    invariant winding == plane.winding(@exact(), index, point.exact())

    edge = @edge(index)
    if edge.from.y <= point.y < edge.to.y and edge.side_of(point) > 0 { winding += 1 }
    if edge.to.y <= point.y < edge.from.y and edge.side_of(point) < 0 { winding -= 1 }
  }

  winding != 0
}

// Whether all of `other`, once it's moved by `offset`, is at least `gap` from all of this outline.
pub fn Outline.clears(self, other: Outline, offset: Point, gap: Int) -> Bool {
  require gap >= 1
  claim result == keep_clear(@exact(), other.exact_at(offset.exact()), gap)

  spec a = @exact()
  spec b = other.exact_at(offset.exact())
  proof plane.first_corners_decide(a, b, gap)
  proof plane.winding_moves(other.exact(), b, offset.exact(), b.size, a[0])
  if @encloses(other.points[0].plus(offset)) or other.encloses(@points[0].minus(offset)) {
    return false
  }

  for j in 0..other.points.size {
    invariant every i in 0..a.size, k in 0..j {
      not come_within(plane.edge(a, i), plane.edge(b, k), gap)
    }

    theirs = other.edge(j).moved(offset)
    if not @clears_edge(theirs, gap) { return false }
  }

  true
}

fn Outline.clears_edge(self, theirs: Edge, gap: Int) -> Bool {
  proved require gap >= 1
  claim result == every i in 0..@points.size {
    not come_within(plane.edge(@exact(), i), theirs.exact(), gap)
  }

  bounds = theirs.bounds()
  reach = bounds.grown(gap)
  if not reach.meets(@bounds) {
    prove every i in 0..@points.size {
      not come_within(plane.edge(@exact(), i), theirs.exact(), gap)
    } by {
      plane.far_frames_part_edges(
        plane.edge(@exact(), i),
        theirs.exact(),
        @bounds.exact(),
        bounds.exact(),
        gap,
      )
    }

    return true
  }

  for index in 0..@points.size {
    invariant every i in 0..index {
      not come_within(plane.edge(@exact(), i), theirs.exact(), gap)
    }

    ours = @edge(index)
    proof plane.far_frames_part_edges(
      ours.exact(),
      theirs.exact(),
      ours.bounds().exact(),
      bounds.exact(),
      gap,
    )
    if reach.meets(ours.bounds()) and ours.is_near(theirs, gap) { return false }
  }

  true
}

// Outlines whose bounds are far apart needn't be tested.
pub proof fn far_bounds_keep_clear(a: Outline, b: Outline, offset: Vector, gap: Int) {
  require gap >= 1

  spec moved = Frame {
    left: b.bounds.left + offset.x,
    top: b.bounds.top + offset.y,
    right: b.bounds.right + offset.x,
    bottom: b.bounds.bottom + offset.y,
  }

  claim if a.bounds.exact().is_far_from(moved, gap) {
    keep_clear(a.exact(), b.exact_at(offset), gap)
  }

  if a.bounds.exact().is_far_from(moved, gap) {
    plane.far_frames_keep_clear(a.exact(), b.exact_at(offset), a.bounds.exact(), moved, gap)
  }
}

// The distance from a point to the filled outline, rounded down.
pub fn Outline.distance_to(self, point: Point) -> Int {
  if @encloses(point) { return 0 }
  var least = F64.infinity()
  for index in 0..@points.size { least = min(least, @edge(index).squared_distance_to(point)) }
  rounded(least.sqrt().floor())
}
