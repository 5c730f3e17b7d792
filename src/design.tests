import random { Rng }
import ./repair
import ./scatter
import ./survey { Survey }

const sample = """
  \{"tile": \{"width": 100, "height": 60.5, "repeat": "half-drop"}, "clearance": 2.5, "motifs": [
    \{"name": "dart", "quantity": 4, "rotations": [0, 90], "points": [[10, 0], [11, 3], [9, 3]]},
    \{"name": "chip", "quantity": 0, "color": "#123", "points": [[0, 0], [2, 0], [2, 2], [0, 2]]}
  ]}
  """

fn refusal(from: Str, to: Str) -> Text {
  _ = parse(sample.replace(from, to)) catch e { return e.message }
  "accepted"
}

test "a design is read in micrometers, with a pose for each rotation" {
  design = parse(sample)
  expect design.tile == Tile { width: 100_000, height: 60_500, repeat: :half_drop }
  expect design.clearance == 2500
  [dart, chip] = design.motifs else panic("expected two motifs")
  expect dart.quantity == 4 and dart.color == palette[0] and chip.color == "#123"
  expect dart.poses.map(pose => pose.outline.points[0]) == [Point(0, -2000), Point(2000, 0)]
  expect chip.poses.map(pose => pose.degrees) == [0.0]
}

test "motifs without a color take the palette's in turn" {
  design = parse(sample.replace(`"color": "#123", `, ""))
  expect design.motifs.map(motif => motif.color) == palette[..2]
}

test "lengths are rounded to a micrometer and sides to two, and motifs never touch" {
  design = parse(sample.replace("100", "99.9974").replace("60.5", "60.5012"))
  expect design.tile.width == 99_998 and design.tile.height == 60_502
  expect parse(sample.replace("2.5", "2.4996")).clearance == 2500
  expect parse(sample.replace("2.5", "0")).clearance == 1
}

test "repeated and closing points are dropped" {
  expect parse(sample.replace("[9, 3]", "[9, 3], [9, 3], [10, 0]")) == parse(sample)
}

test "a mistake is refused, with where it is" {
  expect refusal("chip", "dart") == "two motifs are named dart"
  expect refusal(", [9, 3]", "") == "the outline of dart needs at least three different points"
  expect refusal("[2, 0], [2, 2]", "[2, 2], [2, 0]")
    == "the outline of chip crosses or touches itself"
  expect refusal("100", "0") == `"tile.width": must be from 1 to 10000 mm`
  expect refusal("2.5", "-1") == `"clearance": must be from 0 to 10000 mm`
  expect refusal("[0, 90]", "[]") == `"motifs[0].rotations": must allow at least one rotation`
  expect refusal("#123", "red") == `"motifs[1].color": must be a color such as #c84b31`
  expect refusal("chip", `a\u0007`) == `"motifs[1].name": must be printable, and not blank`
  expect refusal("11", "1e99").contains("must be from -10000 to 10000 mm")
  expect refusal("4", "-4").contains("motifs[0].quantity")
  expect refusal("half-drop", "brick").contains("tile.repeat")
  expect refusal("rotations", "rotation").contains("rotation")
}

test "a damaged design is read or refused, and never panics" (position: u16, byte: u8) {
  var source = copy sample.bytes
  source[Int(position) % source.size] = byte
  _ = parse(source) catch e { expect not e.message.is_empty() }
}

// These run from specks and hairlines, whose corners are a micrometer out of line, to plump.
test "any triangle keeps the area that it's drawn with, and its print can be repaired" (seed: u32) {
  var rng = random.new(seed)
  (length, height) = each((3, 1), (20_000, 1), (20_000, 20_000))
  base = Point(rng.between(-length, length), rng.between(-length, length))
  apex = Point(base.x / 2 + rng.between(-height, height), base.y / 2 + rng.between(-height, height))
  if base.cross(apex) == 0 { return }  // That's a line, and is refused.

  points = [base, apex].map(point => "[{geometry.mm(point.x)}, {geometry.mm(point.y)}]").join(", ")
  design = parse("""
    \{"tile": \{"width": 100, "height": 100, "repeat": "straight"}, "clearance": 1, "motifs": [
      \{"name": "a", "quantity": 3, "rotations": [{rng.between(-360, 360)}],
        "points": [[0, 0], {points}]}
    ]}
    """)
  outcome = repair.improve(Survey.of(scatter.toss(design, edit rng)), 3, edit rng)
  expect outcome.survey.layout.placed.size == 3
  expect design.motifs[0].area == F64(base.cross(apex).abs()) / 2.0
}

test "a rotation is the allowed one that it equals, or else one that's whole turns from it" {
  dart = parse(sample.replace("[0, 90]", "[-180, 180, 0.1, 360]")).motifs[0]
  expect dart.pose_at(-180.0) == 0 and dart.pose_at(180.0) == 1
  expect dart.pose_at(-359.9) == 2 and dart.pose_at(0.0) == 3 and dart.pose_at(-360.0) == 3
  expect dart.pose_at(90.0) is none and dart.pose_at(0.100001) is none
}

test "a motif is only balanced if it says so, with true or false" {
  expect parse(sample.replace("[0, 90]", `[0, 90], "balanced": true`)).motifs
      .map(motif => motif.is_balanced)
    == [true, false]
  expect parse(sample.replace("[0, 90]", `[0, 90], "balanced": false`)) == parse(sample)
  other = each(`"yes"`, `"true"`, "1", "0", "null", "[true]")
  expect refusal("[0, 90]", "[0, 90], \"balanced\": {other}").contains("motifs[0].balanced")
}

test "a balanced motif has only the first of the rotations that are whole turns apart" {
  rotations = `[90, -180, 360, 0.1, 180, 90, 0, -359.9, -360, 0.100001], "balanced": true`
  dart = parse(sample.replace("[0, 90]", rotations)).motifs[0]
  expect dart.poses.map(pose => pose.degrees) == [90.0, -180.0, 360.0, 0.1, 0.100001]
  expect dart.pose_at(180.0) == 1 and dart.pose_at(-360.0) == 2 and dart.pose_at(-359.9) == 3
}

// Each corner is in `parts` of a millimeter.
fn poses_of(corners: [Point], parts: Int, rotations: [Int]) -> List<Outline> {
  points = corners.map(at => "[{F64(at.x) / F64(parts)}, {F64(at.y) / F64(parts)}]")
  design = parse("""
    \{"tile": \{"width": 100, "height": 100, "repeat": "straight"}, "clearance": 1, "motifs": [
      \{"name": "a", "quantity": 1, "rotations": {rotations}, "points": [{points.join(", ")}]}
    ]}
    """)
  design.motifs[0].poses.map(pose => pose.outline)
}

// A pinwheel of two or four like blades, which is drawn anywhere and either way round.
fn any_pinwheel(blades: Int, edit rng: Rng) -> List<Point> {
  offset = Point(rng.between(-50_000, 50_000), rng.between(-50_000, 50_000))
  odd = Point(rng.below(2), rng.below(2))
  var blade = [(3, 1), (2, 2), (1, 3)].map(
    ((x, y)) => Point(x * 10_000 + rng.below(4000), y * 10_000 + rng.below(4000))
  )

  var corners = List<Point>()
  for _ in 0..blades {
    corners.append(blade.map(at => at.plus(offset)))
    blade = blade.map(at => if blades == 2 { odd.minus(at) } else { Point(odd.x - at.y, at.x) })
  }

  if rng.chance(0.5) { corners.reverse() }
  corners
}

// Sixteenths of an inch have a fourth decimal, which is finer than a micrometer.
test "a motif that looks the same after a quarter or half turn covers the very same ground" (
  seed: u32,
) {
  var rng = random.new(seed)
  (blades, parts) = (each(2, 4), each(1000, 2000, 10_000, 30_000))
  start = each(0, 90, rng.below(90))
  rotations = List.filled_by(2 * blades, step => start - 360 + step * 360 / blades)
  poses = poses_of(any_pinwheel(blades, edit rng), parts, rotations)
  expect poses.all(pose => Set.of(pose.points) == Set.of(poses[0].points))
}

test "every corner is turned to within two micrometers, whatever the motif's symmetry" (seed: u32) {
  var rng = random.new(seed), corners = any_pinwheel(each(2, 4), edit rng)
  corners[0].x += each(0, 3, 500)
  degrees = each(90 * rng.between(-4, 4), rng.between(-360, 360))
  [upright, pose] = poses_of(corners, 1000, [0, degrees]) else panic("expected two poses")
  for index, corner in upright.turned(F64(degrees)).points {
    miss = pose.points[index].minus(corner)
    expect max(miss.x.abs(), miss.y.abs()) <= 2
  }
}

// It has a spare point on one side, and is `across` wide once it's turned.
fn any_turned_rectangle(across: Int, edit rng: Rng) -> Outline {
  quarters = rng.between(-4, 4)
  down = rng.between(2, 9000)
  (width, height) = if quarters % 2 == 0 { (across, down) } else { (down, across) }
  offset = Point(rng.between(-20_000, 20_000), rng.between(-20_000, 20_000))
  corners = [(0, 0), (1, 0), (width, 0), (width, height), (0, height)]
  poses_of(corners.map(((x, y)) => offset.plus(Point(x, y))), 1000, [90 * quarters])[0]
}

test "any two rectangles, at any quarter turns, fit at exactly the clearance and no closer" (
  seed: u32,
) {
  var rng = random.new(seed)
  (left, gap) = (rng.between(2, 9000), rng.between(1, 5000))
  right = left + 2 * rng.below(1000)
  (first, second) = (any_turned_rectangle(left, edit rng), any_turned_rectangle(right, edit rng))
  apart = (left + right) / 2 + gap
  expect first.clears(second, Point(apart, 0), gap)
  expect not first.clears(second, Point(apart - 1, 0), gap)
}
