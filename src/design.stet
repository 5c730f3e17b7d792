// What the designer asks for, and how it's read from JSON.
import json { Json }
import vectors { Vec2, vec2 }
import ./geometry { Outline, Point, per_mm, rounded }
import ./shape { Shape }
import ./tile { Repeat, Tile }

pub type Color = Text where is_color(it), "must be a color such as #c84b31"

fn is_color(text: Str) -> Bool {
  digits = text.strip_prefix("#") else return false
  digits.size is 3 | 6 and digits.parse_digits(16) is not none
}

// A motif at one of its allowed rotations, with its center at the origin.
pub data Pose { degrees: F64, outline: Outline }

// Rotations that are whole turns apart are the same, though their decimals may round differently.
fn is_same_rotation(a: F64, b: F64) -> Bool {
  turns = (a - b) / 360.0
  (turns - turns.round()).abs() < 1e-12
}

pub fn Pose.faces(self, degrees: F64) -> Bool { is_same_rotation(@degrees, degrees) }

// In square micrometers. The limits for flaws divide by it.
pub type Area = F64 where it > 0.0

pub data Motif {
  name: Text,
  color: Color,
  quantity: Size,
  area: Area,  // This is as drawn. A pose's corners are rounded, which can flatten a hairline.
  poses: List<Pose>,
  is_balanced: Bool = false,
} where poses.size > 0

// An exact match comes first, since the corners of poses a whole turn apart may round differently.
pub fn Motif.pose_at(self, degrees: F64) -> Size? {
  @poses.find_where(pose => pose.degrees == degrees)
    else @poses.find_where(pose => pose.faces(degrees))
}

pub data Design { tile: Tile, clearance: Int, background: Color, motifs: List<Motif> }
  where clearance >= 1

pub fn Design.motif_named(self, name: Str) -> Size? {
  @motifs.find_where(motif => motif.name == name)
}

pub data InvalidDesign { message: Text }

// The file's lengths are in millimeters. Up to ten meters, their products fit in an Int.
type Side = F64 where 1.0 <= it <= 10_000.0, "must be from 1 to 10000 mm"
type Clearance = F64 where 0.0 <= it <= 10_000.0, "must be from 0 to 10000 mm"
pub type Coordinate = F64 where -10_000.0 <= it <= 10_000.0, "must be from -10000 to 10000 mm"
pub type Degrees = F64 where -360.0 <= it <= 360.0, "must be from -360 to 360 degrees"
type Rotations = List<Degrees> where it.size > 0, "must allow at least one rotation"
pub type Name = Text where is_name(it), "must be printable, and not blank"

// XML has no way to write U+FFFE or U+FFFF.
fn is_name(text: Str) -> Bool {
  not text.is_blank()
    and not text.chars.any(c => c.is_unsafe_to_print() or Int(c) is 0xFFFE | 0xFFFF)
}

data TileEntry { width: Side, height: Side, repeat: Repeat }

data MotifEntry {
  name: Name,
  quantity: Size,
  points: List<(Coordinate, Coordinate)>,
  rotations: Rotations = [0.0],
  color: Color?,
  balanced: Bool = false,
}

data DesignFile is Json {
  tile: TileEntry,
  clearance: Clearance,
  background: Color = "#fbf6ec",
  motifs: List<MotifEntry>,
}

const palette: List<Color> = ["#d1593f", "#5b7f62", "#e3ad45", "#35506e", "#dd9a94", "#7d5a7c"]

pub fn parse(source: [u8]) -> Design {
  file = json.decode_strict<DesignFile>(source) catch e { fail InvalidDesign { message: "{e}" } }
  from_file(file)
}

// The motif has the entry's name, quantity and balance, and a pose for each angle and no other.
spec fn is_as_entered(motif: Motif, entry: MotifEntry) -> Bool {
  motif.name == entry.name
    and motif.quantity == entry.quantity
    and motif.is_balanced == entry.balanced
    and motif.poses.size == entry.angles().size
    and every index, pose in motif.poses { identical(pose.degrees, F64(entry.angles()[index])) }
}

fn from_file(file: DesignFile) -> Design {
  claim if succeeds {
    result.tile.repeat == file.tile.repeat
      and result.motifs.size == file.motifs.size
      and every index, motif in result.motifs { is_as_entered(motif, file.motifs[index]) }
  }

  var motifs = List<Motif>()
  for index, entry in file.motifs {
    invariant motifs.size == index
      and every i, motif in motifs { is_as_entered(motif, file.motifs[i]) }

    if motifs.any(motif => motif.name == entry.name) {
      fail InvalidDesign { message: "two motifs are named {entry.name}" }
    }

    shape = entry.shape()
    motifs.push(Motif {
      name: entry.name,
      color: entry.color else palette[index % palette.size],
      quantity: entry.quantity,
      area: shape.outline.area(),
      poses: entry.angles().map(degrees => Pose { degrees, outline: shape.turned(degrees) }),
      is_balanced: entry.balanced,
    })
  }

  Design {
    tile: Tile {
      width: even_length(file.tile.width),
      height: even_length(file.tile.height),
      repeat: file.tile.repeat,
    },
    // Even with no clearance, motifs mustn't touch.
    clearance: max(length(file.clearance), 1),
    background: file.background,
    motifs,
  }
}

pub fn length(millimeters: F64) -> Int { rounded(millimeters * F64(per_mm)) }

fn even_length(millimeters: F64) -> Int { 2 * length(millimeters / 2.0) }

// In a balanced motif, rotations that are whole turns apart count as one, the first that's listed.
fn MotifEntry.angles(self) -> List<Degrees> {
  claim @balanced or identical(result, @rotations)
  claim every angle in result {
    any listed in @rotations { identical(angle, listed) }
  }

  claim every listed in @rotations {
    any angle in result { identical(angle, listed) or is_same_rotation(angle, listed) }
  }

  claim not @balanced
    or every j in 0..result.size, i in 0..j { not is_same_rotation(result[i], result[j]) }

  if not @balanced { return @rotations }
  var distinct = List<Degrees>()
  for degrees in @rotations {
    if not distinct.any(earlier => is_same_rotation(earlier, degrees)) { distinct.push(degrees) }
  }

  distinct
}

fn corner_at(drawn: Vec2<F64>) -> Point { Point(length(drawn.x), length(drawn.y)) }

fn MotifEntry.shape(self) -> Shape {
  // Drawing programs often repeat a point, or close a polygon by ending on its first.
  var drawn = @points.map(((x, y)) => vec2(x, y))
  drawn.dedup_by(corner_at)
  if drawn.first().map(corner_at) == drawn.last().map(corner_at) { _ = drawn.pop() }
  if drawn.size < 3 {
    fail InvalidDesign { message: "the outline of {@name} needs at least three different points" }
  }

  outline = Outline(drawn.map(corner_at))
  if not outline.is_simple() {
    fail InvalidDesign { message: "the outline of {@name} crosses or touches itself" }
  }

  Shape { drawn, outline }
}
