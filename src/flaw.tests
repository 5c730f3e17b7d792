import random
import ./samples
import ./survey { Survey }

test "an even ground has no holes, whatever flowers are on it" (seed: u32) {
  var rng = random.new(seed)
  expect Survey.of(samples.any_dotted_layout(edit rng)).count(:holes) == 0
}

// The gaps between the dots are the same in both. Far stricter limits would make flaws of them, and
// far looser ones would hide real gaps.
test "a ground has about the same limits with flowers on it as without" (seed: u32) {
  var rng = random.new(seed)
  layout = samples.any_dotted_layout(edit rng)
  (mixed, plain) = (Gauge.of(layout), Gauge.of(samples.with_even_dots(Layout(layout.design))))
  expect 0.8 < F64(mixed.hole_radius) / F64(plain.hole_radius) < 1.25
  expect 0.8 < F64(mixed.lane_width) / F64(plain.lane_width) < 1.25
  expect 0.8 < F64(mixed.lane_length) / F64(plain.lane_length) < 1.25
}
