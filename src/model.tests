// A slow, plain model of distances between polygons, for tests. It calls none of the real code.
import math { pi, tau }
import random { Rng }
import vectors { Vec2, vec2 }
import ./geometry { Point }

pub type Spot = Vec2<F64>

pub fn spot(point: Point) -> Spot { vec2(F64(point.x), F64(point.y)) }

pub fn polygon(points: [Point], at: Spot) -> List<Spot> { points.map(point => spot(point) + at) }

fn sides(corners: [Spot]) -> List<(Spot, Spot)> {
  List.filled_by(corners.size, i => (corners[i], corners[(i + 1) % corners.size]))
}

// From inside a polygon, the angles to its sides add up to a whole turn.
fn is_inside(corners: [Spot], p: Spot) -> Bool {
  var angle = 0.0
  for (a, b) in sides(corners) { angle += (a - p).cross(b - p).atan2((a - p).dot(b - p)) }
  angle.abs() > pi
}

pub fn distance_to_spot(corners: [Spot], p: Spot) -> F64 {
  if is_inside(corners, p) { return 0.0 }
  var least = F64.infinity()
  for (a, b) in sides(corners) {
    share = if a == b { 0.0 } else { (p - a).dot(b - a) / (b - a).length_squared() }
    least = min(least, (a.mix(b, share.clamp(0.0, 1.0)) - p).length())
  }

  least
}

pub fn distance_between(first: [Spot], second: [Spot]) -> F64 {
  for (a, b) in sides(first) {
    for (c, d) in sides(second) {
      t = (c - a).cross(d - c) / (b - a).cross(d - c)
      u = (c - a).cross(b - a) / (b - a).cross(d - c)
      if 0.0 <= t <= 1.0 and 0.0 <= u <= 1.0 { return 0.0 }
    }
  }

  var least = F64.infinity()
  for p in first { least = min(least, distance_to_spot(second, p)) }
  for p in second { least = min(least, distance_to_spot(first, p)) }
  least
}

// A jagged polygon around the origin, which is often concave and never crosses itself.
pub fn jagged(edit rng: Rng, radius: F64) -> List<Spot> {
  count = rng.between(3, 9)
  List.filled_by(count, i => {
    angle = tau * F64(i) / F64(count)
    vec2(angle.cos(), angle.sin()).scale(radius * (0.2 + 0.8 * rng.float()))
  })
}
