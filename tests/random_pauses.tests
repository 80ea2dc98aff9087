// The rules about pauses, on random outlines.

import random { Rng }
import ../hausdorff { check, measure, survey }
import ./support/bits { expect_identical, expect_same_summary, renumbered }
import ./support/check_judge { counted_indexes, expect_right_stretches }
import ./support/generators {
  Flaw, Joining, Magnitude, Outlines, Tolerance, add_pauses, flawed_copy, joining_for,
  random_outline, rearranged, resting_stroke, tolerance_for,
}
import ./support/shapes { Layout }
import ./support/survey_judge { expect_right_survey }

test "strokes with pauses are checked and surveyed rightly, in any order" (
  seed: u32,
  layout: Layout,
  magnitude: Magnitude,
  kind: Tolerance,
  joining: Joining,
) {
  var rng = random.new(seed)
  first = resting_stroke(edit rng, layout, magnitude)
  second = resting_stroke(edit rng, layout, magnitude)
  outlines = Outlines { first, second }
  tolerance = tolerance_for(edit rng, kind, measure(first, second), magnitude)
  distance = joining_for(edit rng, joining, check(first, second, tolerance), magnitude)
  expect_right_stretches(outlines, tolerance)
  expect_right_survey(outlines, tolerance, distance)

  after = survey(rearranged(edit rng, first), rearranged(edit rng, second), tolerance, distance)
  expect_same_summary(after, survey(first, second, tolerance, distance))
}

fn expect_pauses_ignored(
  edit rng: Rng,
  outlines: Outlines,
  magnitude: Magnitude,
  kind: Tolerance,
  joining: Joining,
) {
  Outlines { first, second } = outlines
  (in_first, in_second) = (counted_indexes(first), counted_indexes(second))
  plain = Outlines { first: in_first.map(at => first[at]), second: in_second.map(at => second[at]) }

  tolerance = tolerance_for(edit rng, kind, measure(plain.first, plain.second), magnitude)
  distance = joining_for(edit rng, joining, check(plain.first, plain.second, tolerance), magnitude)
  expected = survey(plain.first, plain.second, tolerance, distance)
  found = survey(first, second, tolerance, distance)
  expect_identical(found, renumbered(expected, in_first, in_second))
  expect found.report == check(first, second, tolerance)
  expect found.report.measurement == measure(first, second)
}

test "pauses and a lone point's repeats change nothing but the segment numbers" (
  seed: u32,
  layout: Layout,
  magnitude: Magnitude,
  kind: Tolerance,
  joining: Joining,
) {
  var rng = random.new(seed)
  var first = random_outline(edit rng, layout, magnitude.factor, 8)
  var second = if rng.chance(0.5) {
    flawed_copy(edit rng, first, Flaw.all[rng.below(Flaw.all.size)])
  } else {
    random_outline(edit rng, layout, magnitude.factor, 8)
  }

  add_pauses(edit rng, edit first, layout, magnitude)
  add_pauses(edit rng, edit second, layout, magnitude)
  expect_pauses_ignored(edit rng, Outlines { first, second }, magnitude, kind, joining)
}

test "a pen that rests gets the same answer as one that doesn't" (
  seed: u32,
  layout: Layout,
  joining: Joining,
) {
  var rng = random.new(seed)
  first = resting_stroke(edit rng, layout, :ordinary)
  second = resting_stroke(edit rng, layout, :ordinary)
  expect_pauses_ignored(
    edit rng,
    Outlines { first, second },
    :ordinary,
    each(Tolerance.all),
    joining,
  )
}
