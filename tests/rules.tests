// The rules in NOTES.md, on random outlines, with exact arithmetic as the judge.

import random { Rng }
import ../hausdorff { Gap, Report, check, measure, survey }
import ./support/bits { expect_identical, expect_same_summary, renumbered }
import ./support/check_judge {
  checked_rounding, coordinates, counted_indexes, expect_right_gaps, expect_right_stretches,
  expect_witnessed,
}
import ./support/generators {
  FewSegments, Flaw, Joining, Magnitude, Outlines, Tolerance, add_pauses, flawed_copy, joining_for,
  outlines_with_repeats, random_outline, random_outlines, rearranged, resting_stroke, tolerance_for,
}
import ./support/shapes { Layout }
import ./support/survey_judge { expect_right_survey }

test "the true distance is between the bounds" (seed: u32, layout: Layout, magnitude: Magnitude) {
  var rng = random.new(seed)
  expect_right_gaps(random_outlines(edit rng, layout, magnitude, 6))
}

test "the stretches are what strays" (
  seed: u32,
  layout: Layout,
  magnitude: Magnitude,
  kind: Tolerance,
) {
  var rng = random.new(seed)
  outlines = random_outlines(edit rng, layout, magnitude, 6)
  found = measure(outlines.first, outlines.second)
  expect_right_stretches(outlines, tolerance_for(edit rng, kind, found, magnitude))
}

test "the stretches are right in outlines with deeper trees" {
  var rng = random.new(each(0..3))
  outlines = random_outlines(edit rng, each(Layout.all), :ordinary, 50)
  lower = measure(outlines.first, outlines.second).worst.bounds.lower
  expect_right_stretches(outlines, lower / 2.0)
}

test "an outline is judged rightly against a flawed copy" (
  seed: u32,
  layout: Layout,
  magnitude: Magnitude,
  flaw: Flaw,
  kind: Tolerance,
) {
  var rng = random.new(seed)
  first = random_outline(edit rng, layout, magnitude.factor, 8)
  outlines = Outlines { first, second: flawed_copy(edit rng, first, flaw) }
  expect_right_gaps(outlines)
  found = measure(outlines.first, outlines.second)
  expect_right_stretches(outlines, tolerance_for(edit rng, kind, found, magnitude))
}

test "the witnesses are as far apart as the bounds say, however a copy repeats segments" (
  seed: u32,
) {
  var rng = random.new(seed)
  for layout in Layout.all {
    first = random_outline(edit rng, layout, 1.0, 100)
    outlines = Outlines { first, second: flawed_copy(edit rng, first, :repeated) }
    found = measure(outlines.first, outlines.second)
    expect_witnessed(outlines, :first, found.from_first, checked_rounding(outlines, found))
    expect_witnessed(outlines, :second, found.from_second, checked_rounding(outlines, found))
  }
}

test "any floats at all are checked rightly or refused" (
  first: FewSegments,
  second: FewSegments,
  tolerance: F64,
) {
  is_finite = (first + second).all(segment => coordinates(segment).all(x => x.is_finite()))
  if is_finite and first.size > 0 and second.size > 0 and tolerance >= 0.0 {
    expect_right_stretches(Outlines { first, second }, tolerance)
  } else {
    expect check(first, second, tolerance) fails _
  }
}

fn stretch_ends(report: Report) -> List<(F64, F64)> {
  report.stretches
    .flat_map(stretch => [stretch.start, stretch.end].map(spot => (spot.point.x, spot.point.y)))
    .sorted()
}

fn expect_order_ignored(seed: u32, layout: Layout, kind: Tolerance) {
  var rng = random.new(seed)
  Outlines { first, second } = random_outlines(edit rng, layout, :ordinary, 40)
  tolerance = tolerance_for(edit rng, kind, measure(first, second), :ordinary)
  before = check(first, second, tolerance)
  after = check(rearranged(edit rng, first), rearranged(edit rng, second), tolerance)
  expect before.verdict == after.verdict and stretch_ends(before) == stretch_ends(after)

  Gap { bounds, farthest, nearest } = before.measurement.worst
  expect bounds == after.measurement.worst.bounds and bounds == measure(second, first).worst.bounds
  expect farthest.point == after.measurement.worst.farthest.point
  expect nearest.point == after.measurement.worst.nearest.point
}

test "order and direction change no result" (seed: u32, layout: Layout, kind: Tolerance) {
  expect_order_ignored(seed, layout, kind)
}

test "the worst gap has the higher lower bound when the upper bounds tie" {
  expect_order_ignored(2576773651, :grid, :zero)
}

test "the departures are the chains of stretches, summed up and ranked" (
  seed: u32,
  layout: Layout,
  magnitude: Magnitude,
  kind: Tolerance,
  joining: Joining,
) {
  var rng = random.new(seed)
  outlines = outlines_with_repeats(edit rng, layout, magnitude, 8)
  tolerance = tolerance_for(edit rng, kind, measure(outlines.first, outlines.second), magnitude)
  report = check(outlines.first, outlines.second, tolerance)
  expect_right_survey(outlines, tolerance, joining_for(edit rng, joining, report, magnitude))
}

test "any floats at all are surveyed rightly or refused" (
  first: FewSegments,
  second: FewSegments,
  tolerance: F64,
  distance: F64,
) {
  is_finite = (first + second).all(segment => coordinates(segment).all(x => x.is_finite()))
  if is_finite and first.size > 0 and second.size > 0 and tolerance >= 0.0 and distance >= 0.0 {
    expect_right_survey(Outlines { first, second }, tolerance, distance)
  } else {
    expect survey(first, second, tolerance, distance) fails _
  }
}

test "order and direction change no bit of the departures or the totals" (
  seed: u32,
  layout: Layout,
  magnitude: Magnitude,
  kind: Tolerance,
  joining: Joining,
) {
  var rng = random.new(seed)
  Outlines { first, second } = outlines_with_repeats(edit rng, layout, magnitude, 30)
  tolerance = tolerance_for(edit rng, kind, measure(first, second), magnitude)
  distance = joining_for(edit rng, joining, check(first, second, tolerance), magnitude)
  after = survey(rearranged(edit rng, first), rearranged(edit rng, second), tolerance, distance)
  expect_same_summary(after, survey(first, second, tolerance, distance))
}

test "strokes with pauses are checked and surveyed rightly, in any order" (
  seed: u32,
  layout: Layout,
  magnitude: Magnitude,
  kind: Tolerance,
  joining: Joining,
) {
  var rng = random.new(seed)
  first = resting_stroke(edit rng, layout, magnitude)
  second = resting_stroke(edit rng, layout, magnitude)
  outlines = Outlines { first, second }
  tolerance = tolerance_for(edit rng, kind, measure(first, second), magnitude)
  distance = joining_for(edit rng, joining, check(first, second, tolerance), magnitude)
  expect_right_stretches(outlines, tolerance)
  expect_right_survey(outlines, tolerance, distance)

  after = survey(rearranged(edit rng, first), rearranged(edit rng, second), tolerance, distance)
  expect_same_summary(after, survey(first, second, tolerance, distance))
}

fn expect_pauses_ignored(
  edit rng: Rng,
  outlines: Outlines,
  magnitude: Magnitude,
  kind: Tolerance,
  joining: Joining,
) {
  Outlines { first, second } = outlines
  (in_first, in_second) = (counted_indexes(first), counted_indexes(second))
  plain = Outlines { first: in_first.map(at => first[at]), second: in_second.map(at => second[at]) }

  tolerance = tolerance_for(edit rng, kind, measure(plain.first, plain.second), magnitude)
  distance = joining_for(edit rng, joining, check(plain.first, plain.second, tolerance), magnitude)
  expected = survey(plain.first, plain.second, tolerance, distance)
  found = survey(first, second, tolerance, distance)
  expect_identical(found, renumbered(expected, in_first, in_second))
  expect found.report == check(first, second, tolerance)
  expect found.report.measurement == measure(first, second)
}

test "pauses and a lone point's repeats change nothing but the segment numbers" (
  seed: u32,
  layout: Layout,
  magnitude: Magnitude,
  kind: Tolerance,
  joining: Joining,
) {
  var rng = random.new(seed)
  var first = random_outline(edit rng, layout, magnitude.factor, 8)
  var second = if rng.chance(0.5) {
    flawed_copy(edit rng, first, Flaw.all[rng.below(Flaw.all.size)])
  } else {
    random_outline(edit rng, layout, magnitude.factor, 8)
  }

  add_pauses(edit rng, edit first, layout, magnitude)
  add_pauses(edit rng, edit second, layout, magnitude)
  expect_pauses_ignored(edit rng, Outlines { first, second }, magnitude, kind, joining)
}

test "a pen that rests gets the same answer as one that doesn't" (
  seed: u32,
  layout: Layout,
  joining: Joining,
) {
  var rng = random.new(seed)
  first = resting_stroke(edit rng, layout, :ordinary)
  second = resting_stroke(edit rng, layout, :ordinary)
  expect_pauses_ignored(
    edit rng,
    Outlines { first, second },
    :ordinary,
    each(Tolerance.all),
    joining,
  )
}
