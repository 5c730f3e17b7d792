// Proves that a test of two segments' ends decides whether any of their points are near.
part of plane

spec fn Segment.reversed(self) -> Segment { Segment { from: @to, to: @from } }

pub spec fn Segment.along(self, point: Vector) -> Int { @to.minus(@from).dot(point.minus(@from)) }

pub spec fn Segment.squared(self) -> Int { @to.minus(@from).squared() }

// The nearest part of a segment is one of its ends, or else is straight across from the point.
pub spec fn Segment.is_near(self, point: Vector, gap: Int) -> Bool {
  if @along(point) <= 0 { return point.minus(@from).squared() < gap * gap }
  if @along(point) >= @squared() { return point.minus(@to).squared() < gap * gap }
  @side(point) * @side(point) < gap * gap * @squared()
}

pub spec fn Segment.straddles(self, line: Segment) -> Bool {
  (line.side(@from) < 0 and line.side(@to) > 0) or (line.side(@from) > 0 and line.side(@to) < 0)
}

pub spec fn ends_are_far(a: Segment, b: Segment, gap: Int) -> Bool {
  not (a.is_near(b.from, gap)
    or a.is_near(b.to, gap)
    or b.is_near(a.from, gap)
    or b.is_near(a.to, gap))
}

proof fn product_sign(a: Int, b: Int) {
  claim (a * b > 0) == ((a > 0 and b > 0) or (a < 0 and b < 0))
  claim (a * b == 0) == (a == 0 or b == 0)
}

proof fn square_grows(a: Int, b: Int) {
  require 0 <= a <= b or b <= a <= 0
  claim a * a <= b * b
}

// Lagrange's identity splits a vector into its parts along and across another.
proof fn splits(u: Vector, v: Vector) {
  claim u.squared() * v.squared() == u.dot(v) * u.dot(v) + u.cross(v) * u.cross(v)
  claim u.squared() * v.squared() >= u.cross(v) * u.cross(v)
  claim u.squared() >= 0
  claim u.squared() > 0 or u.dot(v) == 0
}

// From a point that's behind the start of `u`, every step along `u` leads farther away.
proof fn behind(u: Vector, point: Vector, part: Int) {
  require part >= 0, u.dot(point) <= 0
  claim point.minus(u.times(part)).squared() >= point.squared()
  prove point.minus(u.times(part)).squared()
    == point.squared() - 2 * (part * u.dot(point)) + u.times(part).squared()
}

// A point that's far from the line of `u` is as far from each point on it.
proof fn beside(u: Vector, point: Vector, part: Int, least: Int) {
  require u.squared() > 0, u.cross(point) * u.cross(point) >= least * u.squared()
  claim point.minus(u.times(part)).squared() >= least

  spec step = point.minus(u.times(part))
  splits(u, step)
}

proof fn far_from_start(line: Segment, point: Vector, gap: Int, part: Int, whole: Int) {
  require 0 <= part,
    0 < whole,
    line.along(point) <= 0,
    point.minus(line.from).squared() >= gap * gap
  claim point.times(whole).minus(line.at(part, whole)).squared() >= gap * gap * whole * whole

  spec u = line.to.minus(line.from)
  spec w = point.minus(line.from)
  product_sign(line.along(point), whole)
  behind(u, w.times(whole), part)
}

proof fn far_from_all(line: Segment, point: Vector, gap: Int, part: Int, whole: Int) {
  require 0 <= part <= whole, 0 < whole, not line.is_near(point, gap)
  claim point.times(whole).minus(line.at(part, whole)).squared() >= gap * gap * whole * whole

  if line.along(point) <= 0 {
    far_from_start(line, point, gap, part, whole)
  } else if line.along(point) >= line.squared() {
    far_from_start(line.reversed(), point, gap, whole - part, whole)
  } else {
    beside(
      line.to.minus(line.from),
      point.minus(line.from).times(whole),
      part,
      gap * gap * whole * whole,
    )
  }
}

// If `b` starts behind `a` and slants away from it, it's already far as it passes `a`'s start.
proof fn far_once_past_start(a: Segment, b: Segment, gap: Int, part: Int, whole: Int) {
  require 0 <= part <= whole, 0 < whole, not b.is_near(a.from, gap)
  require 0 <= a.side(b.from) <= a.side(b.to) or a.side(b.to) <= a.side(b.from) <= 0
  require a.along(b.from) <= 0, blend(a.along(b.from), a.along(b.to), part, whole) > 0
  claim blend(a.side(b.from), a.side(b.to), part, whole)
      * blend(a.side(b.from), a.side(b.to), part, whole)
    >= gap * gap * whole * whole * a.squared()

  spec u = a.to.minus(a.from)
  spec lead = -a.along(b.from)
  spec run = a.along(b.to) + lead
  far_from_all(b, a.from, gap, lead, run)
  spec step = b.at(lead, run).minus(a.from.times(run))
  spec height = blend(a.side(b.from), a.side(b.to), lead, run)
  prove u.dot(step) == 0  // The step is at right angles to `a`.
  square_on(u, step, height, gap * gap * run * run)
  later_is_higher(a.side(b.from), a.side(b.to), lead, run, part, whole, gap * gap * a.squared())
}

// The value that's part / whole of the way between two others, scaled up by `whole`.
spec fn blend(from: Int, to: Int, part: Int, whole: Int) -> Int {
  (whole - part) * from + part * to
}

proof fn square_on(u: Vector, v: Vector, height: Int, least: Int) {
  require u.dot(v) == 0, u.cross(v) == height, v.squared() >= least
  claim height * height >= least * u.squared()

  splits(u, v)
}

// On the way from `from` to `to`, which is farther from 0, a later value is no nearer to 0.
proof fn later_is_higher(
  from: Int,
  to: Int,
  lead: Int,
  run: Int,
  part: Int,
  whole: Int,
  least: Int,
) {
  require 0 <= from <= to or to <= from <= 0
  require 0 <= lead, 0 < run, 0 < whole, lead * whole <= part * run
  require blend(from, to, lead, run) * blend(from, to, lead, run) >= least * run * run
  claim blend(from, to, part, whole) * blend(from, to, part, whole) >= least * whole * whole

  spec early = blend(from, to, lead, run)
  spec late = blend(from, to, part, whole)
  square_grows(early * whole, late * run)
  mul_monotonic(least * run * run, early * early, whole * whole)
}

// `b` stays on one side of `a`'s line, and starts no farther from it than it ends.
proof fn far_if_slanting_away(a: Segment, b: Segment, gap: Int, stops: Stops) {
  require ends_are_far(a, b, gap)
  require 0 <= a.side(b.from) <= a.side(b.to) or a.side(b.to) <= a.side(b.from) <= 0
  claim not stops.are_within(a, b, gap)

  spec first = stops.first
  spec second = stops.second
  spec whole = stops.whole
  if whole <= 0 or not (0 <= first <= whole) or not (0 <= second <= whole) { return }
  spec u = a.to.minus(a.from)
  spec point = b.at(second, whole).minus(a.from.times(whole))
  spec back = a.reversed()
  spec height = blend(a.side(b.from), a.side(b.to), second, whole)
  spec along = blend(a.along(b.from), a.along(b.to), second, whole)
  prove u.dot(point) == along and u.cross(point) == height
  prove blend(back.along(b.from), back.along(b.to), second, whole) == whole * a.squared() - along
  prove back.side(b.from) == -a.side(b.from) and back.side(b.to) == -a.side(b.to)

  // A point that's past either end of `a` is nearest to that end. Any other is beside `a`, and is
  // no nearer to its line than `b` was where it first came alongside.
  if along <= 0 {
    far_from_all(b, a.from, gap, second, whole)
    behind(u, point, first)
  } else if along >= whole * a.squared() {
    far_from_all(b, a.to, gap, second, whole)
    behind(a.from.minus(a.to), b.at(second, whole).minus(a.to.times(whole)), whole - first)
  } else {
    prove height * height >= gap * gap * whole * whole * a.squared() by {
      if a.along(b.from) <= 0 {
        far_once_past_start(a, b, gap, second, whole)
      } else if a.along(b.from) >= a.squared() {
        far_once_past_start(back, b, gap, second, whole)
      } else {
        later_is_higher(a.side(b.from), a.side(b.to), 0, 1, second, whole, gap * gap * a.squared())
      }
    }

    beside(u, point, first, gap * gap * whole * whole)
  }
}

proof fn reversal_keeps_nearness(line: Segment, point: Vector, gap: Int) {
  claim line.reversed().is_near(point, gap) == line.is_near(point, gap)

  splits(line.to.minus(line.from), point.minus(line.from))
  prove line.reversed().along(point) == line.squared() - line.along(point)
  prove point.minus(line.to).squared()
    == point.minus(line.from).squared() - 2 * line.along(point) + line.squared()
}

proof fn far_if_on_one_side(a: Segment, b: Segment, gap: Int, stops: Stops) {
  require ends_are_far(a, b, gap), not b.straddles(a)
  claim not stops.are_within(a, b, gap)

  if 0 <= a.side(b.from) <= a.side(b.to) or a.side(b.to) <= a.side(b.from) <= 0 {
    far_if_slanting_away(a, b, gap, stops)
  } else {
    reversal_keeps_nearness(b, a.from, gap)
    reversal_keeps_nearness(b, a.to, gap)  // Reversed, `b` is still far from both ends of `a`.
    far_if_slanting_away(a, b.reversed(), gap, Stops {
      ..stops,
      second: stops.whole - stops.second,
    })
  }
}

proof fn within_both_ways(a: Segment, b: Segment, gap: Int, stops: Stops) {
  claim stops.are_within(a, b, gap)
    == Stops { first: stops.second, second: stops.first, whole: stops.whole }.are_within(b, a, gap)
}

proof fn witness(a: Segment, b: Segment, gap: Int, stops: Stops) {
  require stops.are_within(a, b, gap)
  claim come_within(a, b, gap) and come_within(b, a, gap)

  within_both_ways(a, b, gap, stops)
}

proof fn near_end_is_within(a: Segment, b: Segment, gap: Int, end: Int) {
  require end == 0 or end == 1, a.is_near(if end == 0 { b.from } else { b.to }, gap)
  claim come_within(a, b, gap) and come_within(b, a, gap)

  spec point = if end == 0 { b.from } else { b.to }
  if a.along(point) <= 0 {
    witness(a, b, gap, Stops { first: 0, second: end, whole: 1 })
  } else if a.along(point) >= a.squared() {
    witness(a, b, gap, Stops { first: 1, second: end, whole: 1 })
  } else {
    foot_is_near(a, point, gap)
    if end == 0 {
      witness(a, b, gap, Stops { first: a.along(point), second: 0, whole: a.squared() })
    } else {
      witness(a, b, gap, Stops { first: a.along(point), second: a.squared(), whole: a.squared() })
    }
  }
}

proof fn foot_is_near(a: Segment, point: Vector, gap: Int) {
  require a.squared() > 0, a.side(point) * a.side(point) < gap * gap * a.squared()
  claim point.times(a.squared()).minus(a.at(a.along(point), a.squared())).squared()
    < gap * gap * a.squared() * a.squared()

  scaling_keeps_order(a.side(point) * a.side(point), gap * gap * a.squared(), a.squared())
}

// Each segment reaches the other's line, and they aren't on the same one.
spec fn meet(a: Segment, b: Segment) -> Bool {
  (a.side(b.from) <= 0 <= a.side(b.to) or a.side(b.to) <= 0 <= a.side(b.from))
    and (b.side(a.from) <= 0 <= b.side(a.to) or b.side(a.to) <= 0 <= b.side(a.from))
    and a.side(b.from) != a.side(b.to)
}

proof fn meeting_is_within(a: Segment, b: Segment, gap: Int) {
  require meet(a, b), gap >= 1
  claim come_within(a, b, gap)

  spec whole = a.side(b.to) - a.side(b.from)
  prove b.side(a.from) - b.side(a.to) == whole
  product_sign(gap, whole)
  product_sign(gap * whole, gap * whole)
  if whole > 0 {
    witness(a, b, gap, Stops { first: b.side(a.from), second: -a.side(b.from), whole })
  } else {
    witness(a, b, gap, Stops { first: -b.side(a.from), second: a.side(b.from), whole: -whole })
  }
}

// Two segments that don't cross are nearest at an end of one of them.
pub proof fn ends_decide(a: Segment, b: Segment, gap: Int) {
  require gap >= 1
  claim come_within(a, b, gap)
    == ((a.straddles(b) and b.straddles(a)) or not ends_are_far(a, b, gap))

  if a.straddles(b) and b.straddles(a) {
    meeting_is_within(a, b, gap)
  } else if a.is_near(b.from, gap) {
    near_end_is_within(a, b, gap, 0)
  } else if a.is_near(b.to, gap) {
    near_end_is_within(a, b, gap, 1)
  } else if b.is_near(a.from, gap) {
    near_end_is_within(b, a, gap, 0)
  } else if b.is_near(a.to, gap) {
    near_end_is_within(b, a, gap, 1)
  } else {
    prove every stops: Stops { not stops.are_within(a, b, gap) } by {
      if not b.straddles(a) {
        far_if_on_one_side(a, b, gap, stops)
      } else {
        far_if_on_one_side(b, a, gap, Stops {
          first: stops.second,
          second: stops.first,
          whole: stops.whole,
        })
      }
    }
  }
}
