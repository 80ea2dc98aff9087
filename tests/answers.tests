// Helpers for the tests whose answers were worked out by hand.

import ../hausdorff {
  Departure, Extent, Gap, Point, Segment, Side, Spot, Stretch, Survey, Totals, check, measure,
  survey,
}

pub fn points(pairs: [(F64, F64)]) -> List<Point> { pairs.map(((x, y)) => Point { x, y }) }

// The answers are given to four decimal places.
pub fn is_about(found: F64, expected: F64) -> Bool { (found - expected).abs() <= 0.00005 }

pub fn has_lengths(totals: Totals, whole: F64, stray: F64) -> Bool {
  is_about(totals.whole, whole) and is_about(totals.stray, stray)
}

// This is for a point that's known exactly, and only allows for rounding.
pub fn is_at(point: Point, x: F64, y: F64) -> Bool { (point - Point { x, y }).length() < 1e-11 }

// A survey, which has to agree with the other two calls.
pub fn surveyed(
  first: [Segment],
  second: [Segment],
  tolerance: F64 = 1.0,
  joining_distance: F64 = 0.0,
) -> Survey {
  found = survey(first, second, tolerance, joining_distance)
  expect found.report == check(first, second, tolerance)
  expect found.report.measurement == measure(first, second)
  found
}

pub fn expect_stretch(stretch: Stretch, side: Side, segment: Int, from: F64, to: F64) {
  expect stretch.start.side == side and stretch.start.segment == segment
  expect is_about(stretch.start.fraction, from) and is_about(stretch.end.fraction, to)
}

pub fn expect_departure(departure: Departure, side: Side, stretches: [Int], gap: F64, length: F64) {
  expect departure.side == side and departure.stretches == stretches
  expect is_about(departure.gap.bounds.lower, gap) and is_about(departure.gap.bounds.upper, gap)
  expect is_about(departure.length, length)
}

// The same survey, with segment i of each outline given the number that's at i in its list.
pub fn renumbered(take found: Survey, first: [Int], second: [Int]) -> Survey {
  renumber_gap(edit found.report.measurement.worst, first, second)
  renumber_gap(edit found.report.measurement.from_first, first, second)
  renumber_gap(edit found.report.measurement.from_second, first, second)
  for edit departure in found.departures { renumber_gap(edit departure.gap, first, second) }
  for edit stretch in found.report.stretches {
    renumber(edit stretch.start, first, second)
    renumber(edit stretch.end, first, second)
    renumber_gap(edit stretch.gap, first, second)
  }

  found
}

fn renumber_gap(edit gap: Gap, first: [Int], second: [Int]) {
  renumber(edit gap.farthest, first, second)
  renumber(edit gap.nearest, first, second)
}

fn renumber(edit spot: Spot, first: [Int], second: [Int]) {
  spot.segment = if spot.side is :first { first[spot.segment] } else { second[spot.segment] }
}

// `==` compares all but the sign of a zero.
pub fn expect_identical(found: Survey, expected: Survey) {
  expect found == expected and signs_of(found) == signs_of(expected)
}

fn signs_of(found: Survey) -> List<u64> {
  Survey { report, departures, first, second } = found
  gaps = report.stretches.map(stretch => stretch.gap)
    + departures.map(departure => departure.gap)
    + [report.measurement.worst, report.measurement.from_first, report.measurement.from_second]
  spots = report.stretches.flat_map(stretch => [stretch.start, stretch.end])
    + gaps.flat_map(gap => [gap.farthest, gap.nearest])
  numbers = spots.flat_map(spot => [spot.fraction, spot.point.x, spot.point.y])
    + gaps.flat_map(gap => [gap.bounds.lower, gap.bounds.upper])
    + departures.flat_map(departure => {
      Extent { low, high } = departure.box
      [departure.length, low.x, low.y, high.x, high.y]
    })
    + [first.whole, first.stray, second.whole, second.stray]
  numbers.map(number => number.bits() >> 63)
}
