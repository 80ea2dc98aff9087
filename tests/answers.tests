// Helpers for the tests whose answers were worked out by hand.

import ../hausdorff { Departure, Point, Side, Totals }

pub fn points(pairs: [(F64, F64)]) -> List<Point> { pairs.map(((x, y)) => Point { x, y }) }

// The answers are given to four decimal places.
pub fn is_about(found: F64, expected: F64) -> Bool { (found - expected).abs() <= 0.00005 }

pub fn has_lengths(totals: Totals, whole: F64, stray: F64) -> Bool {
  is_about(totals.whole, whole) and is_about(totals.stray, stray)
}

pub fn is_at(point: Point, x: F64, y: F64) -> Bool { is_about(point.x, x) and is_about(point.y, y) }

pub fn expect_departure(departure: Departure, side: Side, stretches: [Int], gap: F64, length: F64) {
  expect departure.side == side and departure.stretches == stretches
  expect is_about(departure.gap.bounds.lower, gap) and is_about(departure.gap.bounds.upper, gap)
  expect is_about(departure.length, length)
}
