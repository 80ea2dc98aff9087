// Surveys whose answers were worked out by hand.

import ../hausdorff { InvalidInput, Side, Totals, check, polygon, polyline, survey }
import ./support/answers {
  expect_departure, expect_stretch, has_lengths, is_about, is_at, points, surveyed,
}
import ./support/shapes { dot, line, road }

test "a bump strays from a straight line, and the line from the bump" {
  bump = polyline(points([(0.0, 0.0), (5.0, 2.0), (10.0, 0.0)]))
  found = survey(bump, road, 1.5, 0.0)
  expect found.report == check(bump, road, 1.5)
  expect has_lengths(found.first, 10.7703, 2.6926) and has_lengths(found.second, 10.0, 1.9223)

  [peak, base] = found.departures else panic("wrong count")
  expect_departure(peak, :first, [0, 1], gap: 2.0, length: 2.6926)
  expect is_at(peak.gap.farthest.point, 5.0, 2.0)
  expect is_at(peak.box.low, 3.75, 1.5) and is_at(peak.box.high, 6.25, 2.0)
  expect_departure(base, :second, [2], gap: 1.857, length: 1.9223)
  expect is_at(base.gap.farthest.point, 5.0, 0.0)
  inset = 0.75 * 29.0.sqrt()  // About 4.0389, where the bump's sides are 1.5 from the line.
  expect is_at(base.box.low, inset, 0.0) and is_at(base.box.high, 10.0 - inset, 0.0)
}

test "a missing corner counts once, even if one of its sides is repeated backward" {
  square = polygon(points([(0.0, 0.0), (10.0, 0.0), (10.0, 10.0), (0.0, 10.0)]))
  open = polyline(points([(0.0, 4.0), (0.0, 10.0), (10.0, 10.0), (10.0, 0.0), (4.0, 0.0)]))
  repeats = each(0, 1)
  found = survey(square + List.filled(repeats, line(10.0, 0.0, 0.0, 0.0)), open, 1.0, 0.0)
  expect has_lengths(found.first, 40.0, 6.0) and has_lengths(found.second, 32.0, 0.0)

  expect found.report.stretches[..2].map(stretch => stretch.start.segment) == [0, 3]
  [corner] = found.departures else panic("wrong count")
  expect_departure(corner, :first, [0, 1, 2][..2 + repeats], gap: 4.0, length: 6.0)
  expect is_at(corner.gap.farthest.point, 0.0, 0.0)
  expect is_at(corner.box.low, 0.0, 0.0) and is_at(corner.box.high, 3.0, 3.0)
}

test "two holes are one departure if they're within the joining distance" {
  long_road = [line(0.0, 0.0, 30.0, 0.0)]
  dashes = [line(0.0, 0.0, 4.0, 0.0), line(10.0, 0.0, 12.0, 0.0), line(22.0, 0.0, 30.0, 0.0)]
  [wide, narrow] = survey(long_road, dashes, 1.0, 3.9).departures else panic("wrong count")
  expect_departure(wide, :first, [1], gap: 5.0, length: 8.0)
  expect_departure(narrow, :first, [0], gap: 3.0, length: 4.0)
  expect is_at(wide.gap.farthest.point, 17.0, 0.0) and is_at(narrow.gap.farthest.point, 7.0, 0.0)

  [both] = survey(long_road, dashes, 1.0, 4.1).departures else panic("wrong count")
  expect_departure(both, :first, [0, 1], gap: 5.0, length: 12.0)
  expect is_at(both.box.low, 5.0, 0.0) and is_at(both.box.high, 21.0, 0.0)
}

test "stretches follow a segment that runs backward, and the worst is still ranked first" {
  dashes = [line(0.0, 0.0, 4.0, 0.0), line(10.0, 0.0, 12.0, 0.0), line(22.0, 0.0, 30.0, 0.0)]
  found = surveyed([line(30.0, 0.0, 0.0, 0.0)], dashes)
  [wide, narrow] = found.report.stretches else panic("wrong count")
  expect_stretch(wide, :first, 0, from: 0.3, to: 0.5667)
  expect_stretch(narrow, :first, 0, from: 0.7, to: 0.8333)
  expect is_about(wide.gap.bounds.upper, 5.0) and is_about(narrow.gap.bounds.upper, 3.0)

  worst = found.departures[0]
  expect worst.stretches == [0]
  expect is_at(worst.box.low, 13.0, 0.0) and is_at(worst.box.high, 21.0, 0.0)
}

test "posts join at exactly the distance between them, and not just under it" {
  posts = [line(1.0, 2.0, 1.0, 3.0), line(4.0, 2.0, 4.0, 5.0), line(7.0, 2.0, 7.0, 4.0)]
  [fence] =
    surveyed(road[..] + posts, road, joining_distance: 3.0).departures else panic("wrong count")
  expect_departure(fence, :first, [0, 1, 2], gap: 5.0, length: 6.0)
  expect is_at(fence.box.low, 1.0, 2.0) and is_at(fence.box.high, 7.0, 5.0)

  apart = surveyed(road[..] + posts, road, joining_distance: 2.9999).departures
  expect apart.map(departure => departure.stretches) == [[1], [2], [0]]
}

test "stretches join where they cross or meet in a T, and a point is a departure too" {
  mast = [line(5.0, 0.0, 5.0, 8.0), line(2.0, 6.0, 8.0, 6.0), line(5.0, 3.0, 7.0, 3.0)]
  found = survey(road[..] + mast + [line(9.0, 3.0, 9.0, 4.0), dot(1.0, 2.0)], road, 1.0, 0.0)
  [joined, post, speck] = found.departures else panic("wrong count")
  expect_departure(joined, :first, [0, 1, 2], gap: 8.0, length: 15.0)
  expect is_at(joined.box.low, 2.0, 1.0) and is_at(joined.box.high, 8.0, 8.0)
  expect_departure(post, :first, [3], gap: 4.0, length: 1.0)
  expect_departure(speck, :first, [4], gap: 2.0, length: 0.0)
  expect has_lengths(found.first, 27.0, 16.0)
}

test "stretches of different outlines never join" {
  found = survey(road, [line(0.0, 3.0, 12.0, 3.0)], 1.0, F64.infinity())
  [above, below] = found.departures else panic("wrong count")
  expect_departure(above, :second, [1], gap: 3.6056, length: 12.0)
  expect is_at(above.gap.farthest.point, 12.0, 3.0)
  expect_departure(below, :first, [0], gap: 3.0, length: 10.0)
}

test "of departures with the same upper bound, the first outline's come first, then the longer" {
  rails = [line(0.0, 0.0, 16.0, 0.0), line(0.0, 16.0, 16.0, 16.0)]
  first = rails[..] + [line(1.0, 3.0, 2.0, 3.0), line(4.0, 3.0, 6.0, 3.0)]
  departures = survey(first, rails[..] + [line(0.0, 13.0, 8.0, 13.0)], 1.0, 0.0).departures
  expect departures.all(departure => departure.gap.bounds == departures[0].gap.bounds)
  expect departures.map(departure => (departure.side, departure.length))
    == [(Side.first, 2.0), (Side.first, 1.0), (Side.second, 8.0)]
}

test "different segments that overlap each count, however little they differ" {
  other = each(line(0.0, 0.0, 10.0.nextafter(0.0), 0.0), line(0.0, 5e-324, 10.0, 0.0))
  expect has_lengths(survey([road[0], other], [dot(0.0, 9.0)], 1.0, 0.0).first, 20.0, 20.0)
}

test "nothing strays in a check that passes" {
  found = survey(road, [line(0.0, 3.0, 12.0, 3.0)], 4.0, F64.infinity())
  expect found.report.verdict == :passed and found.departures.is_empty()
  expect found.first == Totals { whole: 10.0, stray: 0.0 }
  expect found.second == Totals { whole: 12.0, stray: 0.0 }
}

test "nothing strays in a check that's undecided" {
  found = survey(road, [line(0.0, 1.0, 10.0, 1.0)], 1.0, 0.0)
  expect found.report.verdict == :undecided and found.departures.is_empty()
  expect found.first == Totals { whole: 10.0, stray: 0.0 } and found.second == found.first
}

test "a line that's cut in two is undecided against itself, but only at a tolerance of 0" {
  halves = polyline(points([(0.0, 0.0), (4.0, 0.0), (10.0, 0.0)]))
  report = surveyed(road, halves, 0.0).report
  expect report.verdict == :undecided and report.stretches.is_empty()
  expect report.measurement.worst.bounds.lower == 0.0
  expect surveyed(road, halves, 1e-9).report.verdict == :passed
}

test "a huge point that stands for no data hides a gap of an ordinary size" {
  no_data = [dot(3.4e38, 3.4e38)]
  bump = polyline(points([(0.0, 0.0), (5.0, 2.0), (10.0, 0.0)])) + no_data
  found = surveyed(bump, road)
  expect found.report.verdict == :failed and 1e25 < found.report.measurement.rounding < 4e25
  [only] = found.report.stretches else panic("wrong count")
  expect_stretch(only, :first, 2, from: 0.0, to: 1.0)
  expect is_about(found.first.whole, 10.7703) and found.first.stray == 0.0

  expect surveyed(bump, road[..] + no_data).report.verdict == :undecided
}

test "a length is infinite only if it's too large for a float" {
  most = F64.max_value()
  far = [dot(0.0, most)]
  expect survey([line(-most, 0.0, most, 0.0)], far, 1.0, 0.0).first
    == Totals { whole: F64.infinity(), stray: F64.infinity() }

  // These add up to the largest float, but their rounded lengths may come to more.
  cut = most / F64(each(2..40))
  halves = [line(0.0, 0.0, cut, 0.0), line(cut, 0.0, most, 0.0)]
  Totals { whole, stray } = survey(halves, far, 1.0, 0.0).first
  expect most * (1.0 - 1e-15) <= stray <= whole <= most
}

test "a short outline keeps its length beside a huge one" {
  expect has_lengths(survey(road, [dot(1e200, 0.0)], 1.0, 0.0).first, 10.0, 10.0)
}

test "a bad joining distance is refused after a bad tolerance, and before a bad outline" {
  bad = each(-1.0, -5e-324, F64.nan())
  expect survey(road, road, 1.0, bad) fails :bad_joining_distance
  expect survey([], road, 1.0, bad) fails :bad_joining_distance
  expect survey([], road, -1.0, bad) fails :bad_tolerance
  expect survey([], road, 1.0, 0.0) fails :empty(:first)
  expect survey(road, [dot(F64.nan(), 0.0)], 1.0, -0.0) fails :not_finite(:second, 0)
}

expect "{InvalidInput.bad_joining_distance}" == "the joining distance has to be 0 or more"
