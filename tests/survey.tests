// Surveys whose answers were worked out by hand.

import ../hausdorff { InvalidInput, Point, Segment, Totals, check, polygon, polyline, survey }
import ./shapes { dot, line }

const road = [line(0.0, 0.0, 10.0, 0.0)]

fn points(pairs: [(F64, F64)]) -> List<Point> { pairs.map(((x, y)) => Point { x, y }) }

// The answers are given to four decimal places.
fn is_about(found: F64, expected: F64) -> Bool { (found - expected).abs() <= 0.00005 }

fn has_lengths(totals: Totals, whole: F64, stray: F64) -> Bool {
  is_about(totals.whole, whole) and is_about(totals.stray, stray)
}

test "a bump strays from a straight line, and the line from the bump" {
  bump = polyline(points([(0.0, 0.0), (5.0, 2.0), (10.0, 0.0)]))
  found = survey(bump, road, 1.5, 0.0)
  expect found.report == check(bump, road, 1.5)
  expect has_lengths(found.first, 10.7703, 2.6926) and has_lengths(found.second, 10.0, 1.9223)
}

test "a missing corner counts once, even if one of its sides is repeated backward" {
  square = polygon(points([(0.0, 0.0), (10.0, 0.0), (10.0, 10.0), (0.0, 10.0)]))
  open = polyline(points([(0.0, 4.0), (0.0, 10.0), (10.0, 10.0), (10.0, 0.0), (4.0, 0.0)]))
  repeats = each(0, 1)
  found = survey(square + List.filled(repeats, line(10.0, 0.0, 0.0, 0.0)), open, 1.0, 0.0)
  expect has_lengths(found.first, 40.0, 6.0) and has_lengths(found.second, 32.0, 0.0)
}

test "different segments that overlap each count, however little they differ" {
  other = each(line(0.0, 0.0, 10.0.nextafter(0.0), 0.0), line(0.0, 5e-324, 10.0, 0.0))
  expect has_lengths(survey([road[0], other], [dot(0.0, 9.0)], 1.0, 0.0).first, 20.0, 20.0)
}

test "nothing strays in a check that passes" {
  found = survey(road, [line(0.0, 3.0, 12.0, 3.0)], 4.0, F64.infinity())
  expect found.report.verdict == :passed
  expect found.first == Totals { whole: 10.0, stray: 0.0 }
  expect found.second == Totals { whole: 12.0, stray: 0.0 }
}

test "nothing strays in a check that's undecided" {
  found = survey(road, [line(0.0, 1.0, 10.0, 1.0)], 1.0, 0.0)
  expect found.report.verdict == :undecided
  expect found.first == Totals { whole: 10.0, stray: 0.0 } and found.second == found.first
}

test "a length is infinite only if it's too large for a float" {
  most = F64.max_value()
  far = [dot(0.0, most)]
  expect survey([line(-most, 0.0, most, 0.0)], far, 1.0, 0.0).first
    == Totals { whole: F64.infinity(), stray: F64.infinity() }

  // These add up to the largest float, but their rounded lengths may come to more.
  cut = most / F64(each(2..40))
  halves = [line(0.0, 0.0, cut, 0.0), line(cut, 0.0, most, 0.0)]
  Totals { whole, stray } = survey(halves, far, 1.0, 0.0).first
  expect most * (1.0 - 1e-15) <= stray <= whole <= most
}

test "a short outline keeps its length beside a huge one" {
  expect has_lengths(survey(road, [dot(1e200, 0.0)], 1.0, 0.0).first, 10.0, 10.0)
}

test "a bad joining distance is refused after a bad tolerance, and before a bad outline" {
  bad = each(-1.0, -5e-324, F64.nan())
  expect survey(road, road, 1.0, bad) fails :bad_joining_distance
  expect survey([], road, 1.0, bad) fails :bad_joining_distance
  expect survey([], road, -1.0, bad) fails :bad_tolerance
  expect survey([], road, 1.0, 0.0) fails :empty(:first)
  expect survey(road, [dot(F64.nan(), 0.0)], 1.0, -0.0) fails :not_finite(:second, 0)
}

expect "{InvalidInput.bad_joining_distance}" == "the joining distance has to be 0 or more"
