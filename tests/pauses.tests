// Outlines in which the pen rests, with answers that were worked out by hand.

import ../hausdorff {
  Bounds, Measurement, Point, Side, Survey, check, measure, polygon, polyline, survey,
}
import ./support/answers {
  expect_departure, expect_stretch, has_lengths, is_about, is_at, points, surveyed,
}
import ./support/bits { expect_identical, renumbered }
import ./support/shapes { dot, line, road }

fn listed(found: Survey, side: Side = :first) -> List<Int> {
  found.report.stretches
    .filter(stretch => stretch.start.side == side)
    .map(stretch => stretch.start.segment)
}

test "a rest at the tip of a bump adds no stretch, however long it is" {
  times = each(3, 501)
  tip = List.filled(times, Point { x: 5.0, y: 2.0 })
  bump = polyline(points([(0.0, 0.0)]) + tip + points([(10.0, 0.0)]))
  found = surveyed(bump, road, 1.5)
  worst = found.report.measurement.worst
  expect found.report.verdict == :failed
  expect is_about(worst.bounds.upper, 2.0) and is_at(worst.farthest.point, 5.0, 2.0)

  [up, down, under] = found.report.stretches else panic("wrong count")
  expect_stretch(up, :first, 0, from: 0.75, to: 1.0)
  expect_stretch(down, :first, times, from: 0.0, to: 0.25)
  expect_stretch(under, :second, 0, from: 0.4039, to: 0.5961)

  [peak, base] = found.departures else panic("wrong count")
  expect_departure(peak, :first, [0, 1], gap: 2.0, length: 2.6926)
  expect_departure(base, :second, [2], gap: 1.857, length: 1.9223)

  passing = surveyed(bump, road, 3.0).report
  expect passing.verdict == :passed and passing.stretches.is_empty()
}

test "a rest at the start or the end of a stroke adds no stretch" {
  stroke = points([(0.0, 4.0), (0.0, 4.0), (0.0, 0.0), (10.0, 0.0), (10.0, 2.0), (10.0, 2.0)])
  found = surveyed(polyline(stroke), road)
  [down, up] = found.report.stretches else panic("wrong count")
  expect_stretch(down, :first, 1, from: 0.0, to: 0.75)
  expect_stretch(up, :first, 3, from: 0.5, to: 1.0)

  [tall, short] = found.departures else panic("wrong count")
  expect_departure(tall, :first, [0], gap: 4.0, length: 3.0)
  expect_departure(short, :first, [1], gap: 2.0, length: 1.0)
  expect has_lengths(found.first, 16.0, 4.0)
}

test "a pause in the second outline is left out, even if it's listed apart from its stroke" {
  found = surveyed(road, [dot(10.0, 4.0), road[0], line(10.0, 4.0, 10.0, 0.0)])
  [post] = found.report.stretches else panic("wrong count")
  expect_stretch(post, :second, 2, from: 0.0, to: 0.75)
  expect is_about(post.gap.bounds.upper, 4.0) and is_at(post.gap.farthest.point, 10.0, 4.0)
}

test "a closed outline that gives its first corner again has no stretch for that" {
  square = polygon(points([(0.0, 0.0), (10.0, 0.0), (10.0, 10.0), (0.0, 10.0), (0.0, 0.0)]))
  open = polyline(points([(0.0, 4.0), (0.0, 10.0), (10.0, 10.0), (10.0, 0.0), (4.0, 0.0)]))
  found = surveyed(square, open)
  [bottom, left] = found.report.stretches else panic("wrong count")
  expect_stretch(bottom, :first, 0, from: 0.0, to: 0.3)
  expect_stretch(left, :first, 3, from: 0.7, to: 1.0)

  [corner] = found.departures else panic("wrong count")
  expect_departure(corner, :first, [0, 1], gap: 4.0, length: 6.0)
  expect is_at(corner.box.low, 0.0, 0.0) and is_at(corner.box.high, 3.0, 3.0)
}

test "a short segment isn't a pause" {
  bump = polyline(points([(0.0, 0.0), (5.0, 2.0), (5.000001, 2.0), (10.0, 0.0)]))
  found = surveyed(bump, road, 1.5)
  expect listed(found) == [0, 1, 2] and listed(found, :second) == [0]
  expect_stretch(found.report.stretches[1], :first, 1, from: 0.0, to: 1.0)
}

test "nor is one that's too short to survive scaling, and each copy of it is listed" {
  speck = line(0.0, 4.0, 5e-324, 4.0)
  outline = [line(0.0, 0.0, 0.0, 4.0), speck, dot(5e-324, 4.0), speck]
  expect listed(surveyed(outline, road)) == [0, 1, 3]
}

test "the sign of a zero doesn't hide a pause" {
  pause = each(line(0.0, 4.0, -0.0, 4.0), dot(-0.0, 4.0))
  expect listed(surveyed([pause, line(0.0, 0.0, 0.0, 4.0)], road)) == [1]
}

test "a lone point that strays is listed once, however long the pen rests there" {
  found = surveyed(road + List.filled(each(1, 500), dot(5.0, 3.0)) + [dot(7.0, 2.0)], road)
  [high, low] = found.departures else panic("wrong count")
  expect_departure(high, :first, [0], gap: 3.0, length: 0.0)
  expect_departure(low, :first, [1], gap: 2.0, length: 0.0)
  expect_stretch(found.report.stretches[0], :first, 1, from: 0.0, to: 1.0)
}

test "an outline of lone points is measured, and has no length" {
  found = surveyed(road, [dot(0.0, 3.0), dot(10.0, 1.0)], 5.0)
  Measurement { worst, from_second, .. } = found.report.measurement
  expect found.report.verdict == :failed
  expect is_about(worst.bounds.upper, 5.4918) and is_at(worst.farthest.point, 4.6, 0.0)
  expect is_about(from_second.bounds.upper, 3.0) and is_at(from_second.farthest.point, 0.0, 3.0)

  [only] = found.report.stretches else panic("wrong count")
  expect_stretch(only, :first, 0, from: 0.4, to: 0.5101)
  expect found.second.whole == 0.0
}

test "a pause is a lone point if only a segment of the other outline ends there" {
  report = surveyed(road + [dot(10.0, 3.0)], road + [line(10.0, 0.0, 10.0, 3.0)]).report
  worst = report.measurement.worst
  expect is_about(worst.bounds.upper, 1.5) and is_at(worst.farthest.point, 10.0, 1.5)
  [only] = report.stretches else panic("wrong count")
  expect_stretch(only, :second, 1, from: 0.3333, to: 0.6667)
}

test "a lone point partway along a stretch has one of its own, in the same departure" {
  found = surveyed(road + [line(5.0, 0.0, 5.0, 4.0), dot(5.0, 3.0), dot(5.0, 3.0)], road)
  [post, point] = found.report.stretches else panic("wrong count")
  expect_stretch(post, :first, 1, from: 0.25, to: 1.0)
  expect_stretch(point, :first, 2, from: 0.0, to: 1.0)
  expect is_about(post.gap.bounds.upper, 4.0) and is_about(point.gap.bounds.upper, 3.0)

  [both] = found.departures else panic("wrong count")
  expect_departure(both, :first, [0, 1], gap: 4.0, length: 3.0)
  expect is_at(both.box.low, 5.0, 1.0) and is_at(both.box.high, 5.0, 4.0)
  expect is_about(found.first.whole, 14.0)
}

test "a pen that never moves still has a stretch" {
  found = surveyed(List.filled(9, dot(0.0, 0.0)), List.filled(9, dot(3.0, 4.0)))
  expect listed(found) == [0] and listed(found, :second) == [0]
}

test "a point is a lone one unless it's exactly at the end of a line" {
  point = dot(5.0, each(3.0, 4.0.nextafter(9.0)))
  expect listed(surveyed([line(5.0, 0.0, 5.0, 4.0), point, point], road)) == [0, 1]
}

// All of the line is within rounding of the road, so the least change could have it listed.
test "a pause doesn't change how a line that's at the tolerance is cut up" {
  outline = [line(0.0, 1.0.ldexp(-42), 10.0, 5e-13), dot(5.0, 3.0)]
  plain = surveyed(outline, road, 0.0)
  expect listed(plain) == [1] and plain.first.stray == 0.0

  rested = surveyed(outline, polyline(points([(0.0, 0.0), (0.0, 0.0), (10.0, 0.0)])), 0.0)
  expect_identical(rested, renumbered(plain, [0, 1], [1]))
}

test "a stroke passes against a copy that rests, even at a tolerance of 0" {
  rested = polyline(points([(0.0, 0.0), (10.0, 0.0), (10.0, 0.0)]))
  for report in [check(road, rested, 0.0), check(rested, road, 0.0)] {
    expect report.verdict == :passed
    expect report.measurement.worst.bounds == Bounds { lower: 0.0, upper: 0.0 }
  }
}

test "a lone point on the line is still a difference" {
  expect check(road, road + [dot(5.0, 0.0)], 0.0).verdict == :undecided
}

test "a witness names a line, and not a pause at its end" {
  bump = points([(0.0, 0.0), (0.0, 0.0), (5.0, 2.0), (5.0, 2.0), (5.0, 2.0), (10.0, 0.0)])
  report = surveyed(polyline(bump), road, 1.5).report
  worst = report.measurement.worst
  expect is_about(worst.bounds.upper, 2.0) and is_at(worst.farthest.point, 5.0, 2.0)
  expect worst.farthest.segment is 1 | 4
  expect report.measurement.from_second.nearest.segment is 1 | 4

  [up, down, under] = report.stretches else panic("wrong count")
  expect_stretch(up, :first, 1, from: 0.75, to: 1.0)
  expect_stretch(down, :first, 4, from: 0.0, to: 0.25)
  expect_stretch(under, :second, 0, from: 0.4039, to: 0.5961)
}

test "a pause that isn't finite is still refused, by its place in the list" {
  far = F64.infinity()
  outline = [road[0], dot(0.0, 0.0), dot(far, 0.0), line(0.0, 0.0, far, 0.0)]
  expect measure(road, outline) fails :not_finite(:second, 2)
}
