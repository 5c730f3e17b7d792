// These draw their motifs in a design, so that the corners are rounded as a real run rounds them.
import random { Rng }
import ./design
import ./geometry { Point }

// Each corner is in `parts` of a millimeter.
fn poses_of(corners: [Point], parts: Int, rotations: [Int]) -> List<Outline> {
  points = corners.map(at => "[{F64(at.x) / F64(parts)}, {F64(at.y) / F64(parts)}]")
  parsed = design.parse("""
    \{"tile": \{"width": 100, "height": 100, "repeat": "straight"}, "clearance": 1, "motifs": [
      \{"name": "a", "quantity": 1, "rotations": {rotations}, "points": [{points.join(", ")}]}
    ]}
    """)
  parsed.motifs[0].poses.map(pose => pose.outline)
}

// A pinwheel of two or four like blades, which is drawn anywhere and either way round.
fn any_pinwheel(blades: Int, edit rng: Rng) -> List<Point> {
  offset = Point(rng.between(-50_000, 50_000), rng.between(-50_000, 50_000))
  odd = Point(rng.below(2), rng.below(2))
  var blade = [(3, 1), (2, 2), (1, 3)].map(
    ((x, y)) => Point(x * 10_000 + rng.below(4000), y * 10_000 + rng.below(4000))
  )

  var corners = List<Point>()
  for _ in 0..blades {
    corners.append(blade.map(at => at.plus(offset)))
    blade = blade.map(at => if blades == 2 { odd.minus(at) } else { Point(odd.x - at.y, at.x) })
  }

  if rng.chance(0.5) { corners.reverse() }
  corners
}

// Sixteenths of an inch have a fourth decimal, which is finer than a micrometer.
test "a motif that looks the same after a quarter or half turn covers the very same ground" (
  seed: u32,
) {
  var rng = random.new(seed)
  (blades, parts) = (each(2, 4), each(1000, 2000, 10_000, 30_000))
  start = each(0, 90, rng.below(90))
  rotations = List.filled_by(2 * blades, step => start - 360 + step * 360 / blades)
  poses = poses_of(any_pinwheel(blades, edit rng), parts, rotations)
  expect poses.all(pose => Set.of(pose.points) == Set.of(poses[0].points))
}

test "every corner is turned to within two micrometers, whatever the motif's symmetry" (seed: u32) {
  var rng = random.new(seed), corners = any_pinwheel(each(2, 4), edit rng)
  corners[0].x += each(0, 3, 500)
  degrees = each(90 * rng.between(-4, 4), rng.between(-360, 360))
  [upright, pose] = poses_of(corners, 1000, [0, degrees]) else panic("expected two poses")
  for index, corner in upright.turned(F64(degrees)).points {
    miss = pose.points[index].minus(corner)
    expect max(miss.x.abs(), miss.y.abs()) <= 2
  }
}

// It has a spare point on one side, and is `across` wide once it's turned.
fn any_turned_rectangle(across: Int, edit rng: Rng) -> Outline {
  quarters = rng.between(-4, 4)
  down = rng.between(2, 9000)
  (width, height) = if quarters % 2 == 0 { (across, down) } else { (down, across) }
  offset = Point(rng.between(-20_000, 20_000), rng.between(-20_000, 20_000))
  corners = [(0, 0), (1, 0), (width, 0), (width, height), (0, height)]
  poses_of(corners.map(((x, y)) => offset.plus(Point(x, y))), 1000, [90 * quarters])[0]
}

test "any two rectangles, at any quarter turns, fit at exactly the clearance and no closer" (
  seed: u32,
) {
  var rng = random.new(seed)
  (left, gap) = (rng.between(2, 9000), rng.between(1, 5000))
  right = left + 2 * rng.below(1000)
  (first, second) = (any_turned_rectangle(left, edit rng), any_turned_rectangle(right, edit rng))
  apart = (left + right) / 2 + gap
  expect first.clears(second, Point(apart, 0), gap)
  expect not first.clears(second, Point(apart - 1, 0), gap)
}
