import random
import ./repair
import ./scatter
import ./survey { Survey }

const sample = """
  \{"tile": \{"width": 100, "height": 60.5, "repeat": "half-drop"}, "clearance": 2.5, "motifs": [
    \{"name": "dart", "quantity": 4, "rotations": [0, 90], "points": [[10, 0], [11, 3], [9, 3]]},
    \{"name": "chip", "quantity": 0, "color": "#123", "points": [[0, 0], [2, 0], [2, 2], [0, 2]]}
  ]}
  """

fn refusal(from: Str, to: Str) -> Text {
  _ = parse(sample.replace(from, to)) catch e { return e.message }
  "accepted"
}

test "a design is read in micrometers, with a pose for each rotation" {
  design = parse(sample)
  expect design.tile == Tile { width: 100_000, height: 60_500, repeat: :half_drop }
  expect design.clearance == 2500
  [dart, chip] = design.motifs else panic("expected two motifs")
  expect dart.quantity == 4 and dart.color == palette[0] and chip.color == "#123"
  expect dart.poses.map(pose => pose.outline.points[0]) == [Point(0, -2000), Point(2000, 0)]
  expect chip.poses.map(pose => pose.degrees) == [0.0]
}

test "motifs without a color take the palette's in turn" {
  design = parse(sample.replace(`"color": "#123", `, ""))
  expect design.motifs.map(motif => motif.color) == palette[..2]
}

test "lengths are rounded to a micrometer and sides to two, and motifs never touch" {
  design = parse(sample.replace("100", "99.9974").replace("60.5", "60.5012"))
  expect design.tile.width == 99_998 and design.tile.height == 60_502
  expect parse(sample.replace("2.5", "2.4996")).clearance == 2500
  expect parse(sample.replace("2.5", "0")).clearance == 1
}

test "repeated and closing points are dropped" {
  expect parse(sample.replace("[9, 3]", "[9, 3], [9, 3], [10, 0]")) == parse(sample)
}

test "a mistake is refused, with where it is" {
  expect refusal("chip", "dart") == "two motifs are named dart"
  expect refusal(", [9, 3]", "") == "the outline of dart needs at least three different points"
  expect refusal("[2, 0], [2, 2]", "[2, 2], [2, 0]")
    == "the outline of chip crosses or touches itself"
  expect refusal("100", "0") == `"tile.width": must be from 1 to 10000 mm`
  expect refusal("2.5", "-1") == `"clearance": must be from 0 to 10000 mm`
  expect refusal("[0, 90]", "[]") == `"motifs[0].rotations": must allow at least one rotation`
  expect refusal("#123", "red") == `"motifs[1].color": must be a color such as #c84b31`
  expect refusal("chip", `a\u0007`) == `"motifs[1].name": must be printable, and not blank`
  expect refusal("11", "1e99").contains("must be from -10000 to 10000 mm")
  expect refusal("4", "-4").contains("motifs[0].quantity")
  expect refusal("half-drop", "brick").contains("tile.repeat")
  expect refusal("rotations", "rotation").contains("rotation")
}

test "a damaged design is read or refused, and never panics" (position: u16, byte: u8) {
  var source = copy sample.bytes
  source[Int(position) % source.size] = byte
  _ = parse(source) catch e { expect not e.message.is_empty() }
}

// These run from specks and hairlines, whose corners are a micrometer out of line, to plump.
test "any triangle keeps the area that it's drawn with, and its print can be repaired" (seed: u32) {
  var rng = random.new(seed)
  (length, height) = each((3, 1), (20_000, 1), (20_000, 20_000))
  base = Point(rng.between(-length, length), rng.between(-length, length))
  apex = Point(base.x / 2 + rng.between(-height, height), base.y / 2 + rng.between(-height, height))
  if base.cross(apex) == 0 { return }  // That's a line, and is refused.

  points = [base, apex].map(point => "[{geometry.mm(point.x)}, {geometry.mm(point.y)}]").join(", ")
  design = parse("""
    \{"tile": \{"width": 100, "height": 100, "repeat": "straight"}, "clearance": 1, "motifs": [
      \{"name": "a", "quantity": 3, "rotations": [{rng.between(-360, 360)}],
        "points": [[0, 0], {points}]}
    ]}
    """)
  outcome = repair.improve(Survey.of(scatter.toss(design, edit rng)), 3, edit rng)
  expect outcome.survey.layout.placed.size == 3
  expect design.motifs[0].area == F64(base.cross(apex).abs()) / 2.0
}

test "a rotation is the allowed one that it equals, or else one that's whole turns from it" {
  dart = parse(sample.replace("[0, 90]", "[-180, 180, 0.1, 360]")).motifs[0]
  expect dart.pose_at(-180.0) == 0 and dart.pose_at(180.0) == 1
  expect dart.pose_at(-359.9) == 2 and dart.pose_at(0.0) == 3 and dart.pose_at(-360.0) == 3
  expect dart.pose_at(90.0) is none and dart.pose_at(0.100001) is none
}

test "a motif is only balanced if it says so, with true or false" {
  expect parse(sample.replace("[0, 90]", `[0, 90], "balanced": true`)).motifs
      .map(motif => motif.is_balanced)
    == [true, false]
  expect parse(sample.replace("[0, 90]", `[0, 90], "balanced": false`)) == parse(sample)
  other = each(`"yes"`, `"true"`, "1", "0", "null", "[true]")
  expect refusal("[0, 90]", "[0, 90], \"balanced\": {other}").contains("motifs[0].balanced")
}

test "a balanced motif has only the first of the rotations that are whole turns apart" {
  rotations = `[90, -180, 360, 0.1, 180, 90, 0, -359.9, -360, 0.100001], "balanced": true`
  dart = parse(sample.replace("[0, 90]", rotations)).motifs[0]
  expect dart.poses.map(pose => pose.degrees) == [90.0, -180.0, 360.0, 0.1, 0.100001]
  expect dart.pose_at(180.0) == 1 and dart.pose_at(-360.0) == 2 and dart.pose_at(-359.9) == 3
}
