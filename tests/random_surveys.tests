// The rules for `survey`, on random outlines.

import random
import ../hausdorff { check, measure, survey }
import ./support/bits { expect_same_summary }
import ./support/check_judge { coordinates }
import ./support/generators {
  FewSegments, Joining, Magnitude, Outlines, Tolerance, joining_for, outlines_with_repeats,
  rearranged, tolerance_for,
}
import ./support/shapes { Layout }
import ./support/survey_judge { expect_right_survey }

test "the departures are the chains of stretches, summed up and ranked" (
  seed: u32,
  layout: Layout,
  magnitude: Magnitude,
  kind: Tolerance,
  joining: Joining,
) {
  var rng = random.new(seed)
  outlines = outlines_with_repeats(edit rng, layout, magnitude, 8)
  tolerance = tolerance_for(edit rng, kind, measure(outlines.first, outlines.second), magnitude)
  report = check(outlines.first, outlines.second, tolerance)
  expect_right_survey(outlines, tolerance, joining_for(edit rng, joining, report, magnitude))
}

test "any floats at all are surveyed rightly or refused" (
  first: FewSegments,
  second: FewSegments,
  tolerance: F64,
  distance: F64,
) {
  is_finite = (first + second).all(segment => coordinates(segment).all(x => x.is_finite()))
  if is_finite and first.size > 0 and second.size > 0 and tolerance >= 0.0 and distance >= 0.0 {
    expect_right_survey(Outlines { first, second }, tolerance, distance)
  } else {
    expect survey(first, second, tolerance, distance) fails _
  }
}

test "order and direction change no bit of the departures or the totals" (
  seed: u32,
  layout: Layout,
  magnitude: Magnitude,
  kind: Tolerance,
  joining: Joining,
) {
  var rng = random.new(seed)
  Outlines { first, second } = outlines_with_repeats(edit rng, layout, magnitude, 30)
  tolerance = tolerance_for(edit rng, kind, measure(first, second), magnitude)
  distance = joining_for(edit rng, joining, check(first, second, tolerance), magnitude)
  after = survey(rearranged(edit rng, first), rearranged(edit rng, second), tolerance, distance)
  expect_same_summary(after, survey(first, second, tolerance, distance))
}
