// The rules for `measure` and `check`, on random outlines.

import random
import ../hausdorff { Gap, Report, check, measure }
import ./support/check_judge {
  checked_rounding, coordinates, expect_right_gaps, expect_right_stretches, expect_witnessed,
}
import ./support/generators {
  FewSegments, Flaw, Magnitude, Outlines, Tolerance, flawed_copy, random_outline, random_outlines,
  rearranged, tolerance_for,
}
import ./support/shapes { Layout }

test "the true distance is between the bounds" (seed: u32, layout: Layout, magnitude: Magnitude) {
  var rng = random.new(seed)
  expect_right_gaps(random_outlines(edit rng, layout, magnitude, 6))
}

test "the stretches are what strays" (
  seed: u32,
  layout: Layout,
  magnitude: Magnitude,
  kind: Tolerance,
) {
  var rng = random.new(seed)
  outlines = random_outlines(edit rng, layout, magnitude, 6)
  found = measure(outlines.first, outlines.second)
  expect_right_stretches(outlines, tolerance_for(edit rng, kind, found, magnitude))
}

test "the stretches are right in outlines with deeper trees" {
  var rng = random.new(each(0..3))
  outlines = random_outlines(edit rng, each(Layout.all), :ordinary, 50)
  lower = measure(outlines.first, outlines.second).worst.bounds.lower
  expect_right_stretches(outlines, lower / 2.0)
}

test "an outline is judged rightly against a flawed copy" (
  seed: u32,
  layout: Layout,
  magnitude: Magnitude,
  flaw: Flaw,
  kind: Tolerance,
) {
  var rng = random.new(seed)
  first = random_outline(edit rng, layout, magnitude.factor, 8)
  outlines = Outlines { first, second: flawed_copy(edit rng, first, flaw) }
  expect_right_gaps(outlines)
  found = measure(outlines.first, outlines.second)
  expect_right_stretches(outlines, tolerance_for(edit rng, kind, found, magnitude))
}

test "the witnesses are as far apart as the bounds say, however a copy repeats segments" (
  seed: u32,
) {
  var rng = random.new(seed)
  for layout in Layout.all {
    first = random_outline(edit rng, layout, 1.0, 100)
    outlines = Outlines { first, second: flawed_copy(edit rng, first, :repeated) }
    found = measure(outlines.first, outlines.second)
    expect_witnessed(outlines, :first, found.from_first, checked_rounding(outlines, found))
    expect_witnessed(outlines, :second, found.from_second, checked_rounding(outlines, found))
  }
}

test "any floats at all are checked rightly or refused" (
  first: FewSegments,
  second: FewSegments,
  tolerance: F64,
) {
  is_finite = (first + second).all(segment => coordinates(segment).all(x => x.is_finite()))
  if is_finite and first.size > 0 and second.size > 0 and tolerance >= 0.0 {
    expect_right_stretches(Outlines { first, second }, tolerance)
  } else {
    expect check(first, second, tolerance) fails _
  }
}

fn stretch_ends(report: Report) -> List<(F64, F64)> {
  report.stretches
    .flat_map(stretch => [stretch.start, stretch.end].map(spot => (spot.point.x, spot.point.y)))
    .sorted()
}

fn expect_order_ignored(seed: u32, layout: Layout, kind: Tolerance) {
  var rng = random.new(seed)
  Outlines { first, second } = random_outlines(edit rng, layout, :ordinary, 40)
  tolerance = tolerance_for(edit rng, kind, measure(first, second), :ordinary)
  before = check(first, second, tolerance)
  after = check(rearranged(edit rng, first), rearranged(edit rng, second), tolerance)
  expect before.verdict == after.verdict and stretch_ends(before) == stretch_ends(after)

  Gap { bounds, farthest, nearest } = before.measurement.worst
  expect bounds == after.measurement.worst.bounds and bounds == measure(second, first).worst.bounds
  expect farthest.point == after.measurement.worst.farthest.point
  expect nearest.point == after.measurement.worst.nearest.point
}

test "order and direction change no result" (seed: u32, layout: Layout, kind: Tolerance) {
  expect_order_ignored(seed, layout, kind)
}

test "the worst gap has the higher lower bound when the upper bounds tie" {
  expect_order_ignored(2576773651, :grid, :zero)
}
