// Proves the shortcuts that the test of two polygons takes: it only asks whether one corner of each
// is inside the other, and it skips whatever has a frame, or bounding box, far away.
part of plane

pub spec data Frame { left: Int, top: Int, right: Int, bottom: Int }

pub spec fn Frame.holds(self, point: Vector) -> Bool {
  @left <= point.x <= @right and @top <= point.y <= @bottom
}

pub spec fn Frame.is_far_from(self, other: Frame, gap: Int) -> Bool {
  other.left - @right >= gap
    or @left - other.right >= gap
    or other.top - @bottom >= gap
    or @top - other.bottom >= gap
}

proof fn long_on_one_axis(step: Vector, least: Int) {
  require least >= 0, step.x >= least or step.x <= -least or step.y >= least or step.y <= -least
  claim step.squared() >= least * least
}

proof fn stays_in_frame(line: Segment, frame: Frame, part: Int, whole: Int) {
  require frame.holds(line.from), frame.holds(line.to), 0 <= part <= whole
  claim frame.left * whole <= line.at(part, whole).x <= frame.right * whole
  claim frame.top * whole <= line.at(part, whole).y <= frame.bottom * whole
}

proof fn far_frames_part_stops(
  a: Segment,
  b: Segment,
  ours: Frame,
  theirs: Frame,
  gap: Int,
  stops: Stops,
) {
  require ours.holds(a.from), ours.holds(a.to), theirs.holds(b.from), theirs.holds(b.to)
  require gap >= 1, ours.is_far_from(theirs, gap)
  claim not stops.are_within(a, b, gap)

  spec whole = stops.whole
  if whole <= 0 or not (0 <= stops.first <= whole) or not (0 <= stops.second <= whole) { return }
  stays_in_frame(a, ours, stops.first, whole)
  stays_in_frame(b, theirs, stops.second, whole)
  long_on_one_axis(b.at(stops.second, whole).minus(a.at(stops.first, whole)), gap * whole)
}

pub proof fn far_frames_part_edges(a: Segment, b: Segment, ours: Frame, theirs: Frame, gap: Int) {
  require ours.holds(a.from), ours.holds(a.to), theirs.holds(b.from), theirs.holds(b.to), gap >= 1
  claim if ours.is_far_from(theirs, gap) { not come_within(a, b, gap) }

  if ours.is_far_from(theirs, gap) {
    prove every stops: Stops { not stops.are_within(a, b, gap) } by {
      far_frames_part_stops(a, b, ours, theirs, gap, stops)
    }
  }
}

// Whether a corner is in the band that a ray to the right sweeps, as its start moves down a path.
spec fn swept(path: Segment, corner: Vector) -> Int {
  if path.from.y < corner.y <= path.to.y and path.side(corner) < 0 { 1 } else { 0 }
}

// An edge that the path doesn't meet changes how it passes only by entering or leaving that band.
proof fn passing_changes_at_corners(line: Segment, path: Segment) {
  require path.from.y <= path.to.y, not meet(line, path)
  claim line.passing(path.from) - line.passing(path.to)
    == swept(path, line.to) - swept(path, line.from)

  spec a = path.side(line.from)
  spec b = path.side(line.to)
  spec p = line.side(path.from)
  spec q = line.side(path.to)

  // Both pairs of weights give the point where the two lines meet.
  prove b * line.from.y - a * line.to.y == p * path.to.y - q * path.from.y
  signs_decide(a, b, p, q, line.from.y, line.to.y, path.from.y, path.to.y)
}

// This is the same, from just each end's y and its side of the other line.
proof fn signs_decide(a: Int, b: Int, p: Int, q: Int, a_y: Int, b_y: Int, p_y: Int, q_y: Int) {
  require b - a == p - q, b * a_y - a * b_y + q * p_y - p * q_y == 0, p_y <= q_y
  require not ((a <= 0 <= b or b <= 0 <= a) and (p <= 0 <= q or q <= 0 <= p) and p != q)
  claim passes(a_y, b_y, p_y, p) - passes(a_y, b_y, q_y, q)
    == (if p_y < b_y <= q_y and b < 0 { 1 } else { 0 })
      - (if p_y < a_y <= q_y and a < 0 { 1 } else { 0 })
}

spec fn passes(from: Int, to: Int, height: Int, side: Int) -> Int {
  if from <= height < to and side > 0 {
    1
  } else if to <= height < from and side < 0 {
    -1
  } else {
    0
  }
}

// The changes cancel from each edge to the next, all the way around.
proof fn winding_changes_at_ends(corners: [Vector], count: Int, path: Segment) {
  require 0 < count <= corners.size, path.from.y <= path.to.y
  require every i in 0..corners.size { not meet(edge(corners, i), path) }
  claim winding(corners, count, path.from) - winding(corners, count, path.to)
    == swept(path, edge(corners, count - 1).to) - swept(path, corners[0])

  passing_changes_at_corners(edge(corners, count - 1), path)
  if count > 1 { winding_changes_at_ends(corners, count - 1, path) }
}

proof fn meeting_has_no_direction(line: Segment, path: Segment, gap: Int) {
  require gap >= 1, not come_within(line, path, gap)
  claim not meet(line, path) and not meet(line, path.reversed())

  prove path.reversed().side(line.from) == -path.side(line.from)
  prove path.reversed().side(line.to) == -path.side(line.to)

  if meet(line, path) { meeting_is_within(line, path, gap) }
}

// A path that keeps clear of a polygon's edges has both ends inside it, or both outside.
proof fn path_stays_on_its_side(corners: [Vector], path: Segment, gap: Int) {
  require gap >= 1, every i in 0..corners.size { not come_within(edge(corners, i), path, gap) }
  claim is_inside(corners, path.from) == is_inside(corners, path.to)

  if corners.size == 0 { return }
  prove every i in 0..corners.size {
    not meet(edge(corners, i), path) and not meet(edge(corners, i), path.reversed())
  } by {
    meeting_has_no_direction(edge(corners, i), path, gap)
  }

  if path.from.y <= path.to.y {
    winding_changes_at_ends(corners, corners.size, path)
  } else {
    winding_changes_at_ends(corners, corners.size, path.reversed())
  }
}

proof fn corner_follows_first(a: [Vector], b: [Vector], gap: Int, index: Int) {
  require gap >= 1, edges_keep_clear(a, b, gap), 0 <= index < b.size
  claim is_inside(a, b[index]) == is_inside(a, b[0])

  if index > 0 {
    corner_follows_first(a, b, gap, index - 1)
    path_stays_on_its_side(a, edge(b, index - 1), gap)
  }
}

pub proof fn first_corners_decide(a: [Vector], b: [Vector], gap: Int) {
  require gap >= 1, a.size > 0, b.size > 0
  claim keep_clear(a, b, gap)
    == (edges_keep_clear(a, b, gap) and not is_inside(a, b[0]) and not is_inside(b, a[0]))

  if edges_keep_clear(a, b, gap) {
    // Each outline is a path that never meets the other, so all its corners are on one side of it.
    prove every j in 0..b.size { is_inside(a, b[j]) == is_inside(a, b[0]) } by {
      // This mirrors the step below.
      corner_follows_first(a, b, gap, j)
    }

    prove every i in 0..a.size { is_inside(b, a[i]) == is_inside(b, a[0]) } by {
      corner_follows_first(b, a, gap, i)
    }
  }
}

// Whether a corner is below a point that's on the left of the frame.
spec fn is_below(frame: Frame, point: Vector, corner: Vector) -> Int {
  if point.x < frame.left and point.y < corner.y { 1 } else { 0 }
}

proof fn passing_from_outside(line: Segment, frame: Frame, point: Vector) {
  require frame.holds(line.from), frame.holds(line.to), not frame.holds(point)
  claim line.passing(point) == is_below(frame, point, line.to) - is_below(frame, point, line.from)
}

proof fn winding_from_outside(corners: [Vector], count: Int, frame: Frame, point: Vector) {
  require 0 < count <= corners.size,
    not frame.holds(point),
    every corner in corners { frame.holds(corner) }
  claim winding(corners, count, point)
    == is_below(frame, point, edge(corners, count - 1).to) - is_below(frame, point, corners[0])

  passing_from_outside(edge(corners, count - 1), frame, point)
  if count > 1 { winding_from_outside(corners, count - 1, frame, point) }
}

pub proof fn inside_is_in_frame(corners: [Vector], frame: Frame, point: Vector) {
  require every corner in corners { frame.holds(corner) }
  claim frame.holds(point) or not is_inside(corners, point)

  if corners.size > 0 and not frame.holds(point) {
    winding_from_outside(corners, corners.size, frame, point)
  }
}

pub proof fn far_frames_keep_clear(a: [Vector], b: [Vector], ours: Frame, theirs: Frame, gap: Int) {
  require gap >= 1, a.size > 0, b.size > 0, ours.is_far_from(theirs, gap)
  require every corner in a { ours.holds(corner) }
  require every corner in b { theirs.holds(corner) }
  claim keep_clear(a, b, gap)

  prove every i in 0..a.size, j in 0..b.size { not come_within(edge(a, i), edge(b, j), gap) } by {
    far_frames_part_edges(edge(a, i), edge(b, j), ours, theirs, gap)
  }

  inside_is_in_frame(a, ours, b[0])
  inside_is_in_frame(b, theirs, a[0])
  first_corners_decide(a, b, gap)
}

pub proof fn winding_moves(
  corners: [Vector],
  moved: [Vector],
  by: Vector,
  count: Int,
  point: Vector,
) {
  require moved.size == corners.size, every i in 0..corners.size { moved[i] == corners[i].plus(by) }
  require 0 <= count <= corners.size
  claim winding(moved, count, point) == winding(corners, count, point.minus(by))

  if count > 0 { winding_moves(corners, moved, by, count - 1, point) }
}
