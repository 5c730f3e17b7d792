// Turns a motif about its center of area. Its corners are rounded so that no quarter turn costs it
// any room, or gains it any.
import vectors { Vec2 }
import ./geometry { Outline, rounded }

// In millimeters. This is far below a micrometer, and far above what decimals lose as floats.
const drawing_error = 1e-5

// The outline is simple, and has the corners that were drawn, rounded to micrometers.
pub data Shape { drawn: List<Vec2<F64>>, outline: Outline } where drawn.size == outline.points.size

// The result has its center of area at the origin.
pub fn Shape.turned(self, degrees: F64) -> Outline {
  // The center may lie between two micrometers. Quarter turns are exact, so they come before it's
  // rounded.
  quarters = rounded((degrees / 90.0 + 0.5).floor())
  @quarter_turned(quarters.floor_mod(4)).centered().turned(degrees - 90.0 * F64(quarters))
}

// Rounding may leave a symmetric motif lopsided. So as far as a turn leaves the drawing as it was,
// the corners only trade places. The result may lie anywhere.
fn Shape.quarter_turned(self, quarters: Int) -> Outline {
  points = @outline.points
  for idle in reverse 1..quarters + 1 {
    steps = points.size * idle / 4
    for shift in [steps, points.size - steps] {  // An outline may be drawn either way round.
      if @turns_onto_itself(idle, shift) {
        return Outline(points[shift..] + points[..shift]).turned(90.0 * F64(quarters - idle))
      }
    }
  }

  @outline.turned(90.0 * F64(quarters))
}

// Whether a turn brings each drawn corner onto the one that's `shift` places after it.
fn Shape.turns_onto_itself(self, quarters: Int, shift: Int) -> Bool {
  count = @drawn.size
  for index, corner in @drawn {
    var step = corner - @drawn[0]
    for _ in 0..quarters { step = step.perpendicular() }
    wanted = @drawn[(index + shift) % count] - @drawn[shift % count]
    if (step - wanted).length() > drawing_error { return false }
  }

  true
}
