// Helpers for the tests whose answers were worked out by hand.

import ../../hausdorff {
  Departure, Point, Segment, Side, Stretch, Survey, Totals, check, measure, survey,
}

pub fn points(pairs: [(F64, F64)]) -> List<Point> { pairs.map(((x, y)) => Point { x, y }) }

// The answers are given to four decimal places.
pub fn is_about(found: F64, expected: F64) -> Bool { (found - expected).abs() <= 0.00005 }

pub fn has_lengths(totals: Totals, whole: F64, stray: F64) -> Bool {
  is_about(totals.whole, whole) and is_about(totals.stray, stray)
}

// This is for a point that's known exactly, and only allows for rounding.
pub fn is_at(point: Point, x: F64, y: F64) -> Bool { (point - Point { x, y }).length() < 1e-11 }

// A survey, which has to agree with the other two calls.
pub fn surveyed(
  first: [Segment],
  second: [Segment],
  tolerance: F64 = 1.0,
  joining_distance: F64 = 0.0,
) -> Survey {
  found = survey(first, second, tolerance, joining_distance)
  expect found.report == check(first, second, tolerance)
  expect found.report.measurement == measure(first, second)
  found
}

pub fn expect_stretch(stretch: Stretch, side: Side, segment: Int, from: F64, to: F64) {
  expect stretch.start.side == side and stretch.start.segment == segment
  expect is_about(stretch.start.fraction, from) and is_about(stretch.end.fraction, to)
}

pub fn expect_departure(departure: Departure, side: Side, stretches: [Int], gap: F64, length: F64) {
  expect departure.side == side and departure.stretches == stretches
  expect is_about(departure.gap.bounds.lower, gap) and is_about(departure.gap.bounds.upper, gap)
  expect is_about(departure.length, length)
}
