// Turns a motif about its center of area. Its corners are rounded so that no quarter turn costs it
// any room, or gains it any.
import vectors { Vec2 }
import ./geometry { Outline, rounded }

// In millimeters. This is far below a micrometer, and far above what decimals lose as floats.
const drawing_error = 1e-5

// The outline is simple, and has the corners that were drawn, rounded to micrometers.
pub data Shape { drawn: List<Vec2<F64>>, outline: Outline } where drawn.size == outline.points.size

// The result has its center of area at the origin.
pub fn Shape.turned(self, degrees: F64) -> Outline {
  // The center may lie between two micrometers. Quarter turns are exact, so they come before it's
  // rounded.
  quarters = rounded((degrees / 90.0 + 0.5).floor())
  @quarter_turned(quarters.floor_mod(4)).centered().turned(degrees - 90.0 * F64(quarters))
}

// Rounding may leave a symmetric motif lopsided. So the part of the turn that leaves the drawing as
// it was only renumbers the corners, and just the rest moves them. The result may lie anywhere.
fn Shape.quarter_turned(self, quarters: Int) -> Outline {
  symmetry = @largest_symmetry(at_most: quarters) else return @outline.turned(90.0 * F64(quarters))
  points = @outline.points
  renumbered = Outline(points[symmetry.shift..] + points[..symmetry.shift])
  renumbered.turned(90.0 * F64(quarters - symmetry.quarters))
}

// A turn that leaves the drawing as it was, and moves each corner on by `shift` places.
type Symmetry { quarters: Int, shift: Int }

// It has to be the largest, or the rest of the turn could still move the corners needlessly.
fn Shape.largest_symmetry(self, at_most: Int) -> Symmetry? {
  count = @drawn.size
  for quarters in reverse 1..at_most + 1 {
    steps = count * quarters / 4
    for shift in [steps, count - steps] {  // An outline may be drawn either way round.
      if @turns_onto_itself(quarters, shift) { return Symmetry { quarters, shift } }
    }
  }

  none
}

// Whether a turn brings each drawn corner onto the one that's `shift` places after it.
fn Shape.turns_onto_itself(self, quarters: Int, shift: Int) -> Bool {
  count = @drawn.size
  for index, corner in @drawn {
    var step = corner - @drawn[0]
    for _ in 0..quarters { step = step.perpendicular() }
    wanted = @drawn[(index + shift) % count] - @drawn[shift % count]
    if (step - wanted).length() > drawing_error { return false }
  }

  true
}
