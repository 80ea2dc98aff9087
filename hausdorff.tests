import ./tests/support/answers { is_at }
import ./tests/support/shapes { dot, line, road }

const broken_road = [line(0.0, 0.0, 2.0, 0.0), line(10.0, 0.0, 8.0, 0.0)]

fn holds(gap: Gap, distance: F64) -> Bool {
  distance - 1e-11 < gap.bounds.lower <= distance <= gap.bounds.upper < distance + 1e-11
}

test "the worst point is found in the middle of an edge, when every end matches" {
  Measurement { worst, from_first, from_second, .. } = measure(road, broken_road)
  expect holds(worst, 3.0) and is_at(worst.farthest.point, 5.0, 0.0)
  expect worst == from_first and holds(from_second, 0.0)
}

test "witnesses are given by the caller's indexes and directions" {
  worst = measure(road, [line(2.5, 4.0, 2.0, 0.0), road[0]]).worst
  expect worst.farthest
    == Spot { side: :second, segment: 0, fraction: 0.0, point: Point { x: 2.5, y: 4.0 } }
  expect worst.nearest
    == Spot { side: :first, segment: 0, fraction: 0.25, point: Point { x: 2.5, y: 0.0 } }
}

test "the worst gap is from the first outline when the two directions tie" {
  found = measure([dot(1.0, 1.0)], each([dot(4.0, 5.0)], [dot(1.0, 1.0)]))
  expect found.from_first.bounds == found.from_second.bounds
  expect found.worst == found.from_first and found.worst.farthest.side == :first
}

test "single points are outlines too" {
  expect holds(measure([dot(1.0, 1.0)], [dot(4.0, 5.0)]).worst, 5.0)
}

test "an outline is exactly 0 from itself" {
  outline = [line(0.1, 0.2, 0.7, 0.3), line(0.7, 0.3, 0.4, 0.9)]
  backward = [line(0.4, 0.9, 0.7, 0.3), line(0.7, 0.3, 0.1, 0.2)]
  expect measure(outline, backward).worst.bounds == Bounds { lower: 0.0, upper: 0.0 }
}

test "a segment that's listed twice doesn't spoil an exact match" {
  rectangle =
    polygon([(0.0, 0.0), (4.0, 0.0), (4.0, 3.0), (0.0, 3.0)].map(((x, y)) => Point { x, y }))
  side = rectangle[each(0..4)]
  doubled = rectangle + [each(side, Segment { start: side.end, end: side.start })]
  for report in [check(rectangle, doubled, 0.0), check(doubled, rectangle, 0.0)] {
    expect report.verdict == :passed
    expect report.measurement.worst.bounds == Bounds { lower: 0.0, upper: 0.0 }
  }
}

test "the witnesses of an exact match are one point, even where segments meet in a T" {
  spokes = [line(0.0, 0.1, 1.0, 0.1), line(0.0, 0.1, 1.0, 2.0), line(0.0, 0.1, 0.2, -2.0)]
  outline = spokes[..] + [line(0.0, -0.3, 0.0, 1.1), line(1.0, 0.0, 1.0, 2.0)]
  found = measure(outline, outline + List.filled(each(1..6), outline[each(0..5)]))
  for gap in [found.from_first, found.from_second] {
    expect gap.bounds.upper == 0.0 and gap.farthest.point == gap.nearest.point
  }
}

test "outlines only match exactly if each has all of the other's segments" {
  posts = [0.0, 1.0, 2.0].map(x => line(x, 0.0, x, 1.0))
  missing = each(0..3)
  fewer = [posts[(missing + 1) % 3], posts[(missing + 2) % 3], posts[(missing + 1) % 3]]
  expect holds(measure(posts, fewer).worst, 1.0) and holds(measure(fewer, posts).worst, 1.0)
}

test "the sign of a zero doesn't spoil an exact match" {
  found = measure([line(0.0, 1.0, 0.0, 2.0)], [line(0.0, 1.0, -0.0, 2.0)])
  expect found.worst.bounds.upper == 0.0
}

test "an outline that's empty or isn't finite is refused" {
  bad = each(F64.nan(), F64.infinity(), -F64.infinity())
  expect measure([], road) fails :empty(:first)
  expect measure(road, []) fails :empty(:second)
  expect measure([line(bad, 0.0, 0.0, 0.0)], road) fails :not_finite(:first, 0)
  expect measure(road, [road[0], line(0.0, 0.0, 0.0, bad)]) fails :not_finite(:second, 1)
}

test "of several faults, the tolerance's is reported first, and then the first outline's" {
  spoiled = [road[0], dot(F64.nan(), 0.0), dot(0.0, F64.infinity())]
  second = if each(true, false) { spoiled[1..] } else { spoiled[..0] }
  expect measure([], second) fails :empty(:first)
  expect measure(spoiled, second) fails :not_finite(:first, 1)
  expect check([], second, 1.0) fails :empty(:first)
  expect check(spoiled, second, 1.0) fails :not_finite(:first, 1)
  expect check(spoiled, second, -1.0) fails :bad_tolerance
}

test "a check passes or fails unless the tolerance is within rounding of the distance" {
  (tolerance, verdict) = each(
    (3.0 + 1e-11, Verdict.passed),
    (F64.infinity(), Verdict.passed),
    (3.0, Verdict.undecided),
    (3.0 - 1e-11, Verdict.failed),
  )

  report = check(road, broken_road, tolerance)
  expect report.verdict == verdict and report.stretches.size == Int(verdict is :failed)
  expect report.measurement == measure(road, broken_road)
}

test "stretches come from both sides, in the caller's order and directions" {
  spur = line(9.0, 4.0, 9.0, 0.0)
  stretches = check(road, broken_road + [spur, spur], 1.0).stretches
  expect stretches.map(stretch => (stretch.start.side, stretch.start.segment))
    == [(Side.first, 0), (Side.second, 2), (Side.second, 3)]
  expect is_at(stretches[0].start.point, 3.0, 0.0) and is_at(stretches[0].end.point, 7.0, 0.0)
  expect is_at(stretches[1].start.point, 9.0, 4.0) and is_at(stretches[1].end.point, 9.0, 1.0)
  expect holds(stretches[0].gap, 3.0) and holds(stretches[1].gap, 4.0)
}

test "an edge that's exactly at the tolerance isn't listed" {
  stretches = check(road, [line(0.0, 1.0, 10.0, 1.0), dot(5.0, 2.0)], 1.0).stretches
  expect stretches is [only] and only.start.side == :second and only.start.segment == 1
}

test "a tolerance of 0 lists just what the outlines don't share" {
  expect check(road, road, 0.0).verdict == :passed
  expect check(road, broken_road, 0.0).stretches is [only]
    and is_at(only.start.point, 2.0, 0.0)
    and is_at(only.end.point, 8.0, 0.0)
}

test "a tolerance that's negative or a NaN is refused" {
  expect check(road, road, each(-1e-300, F64.nan())) fails :bad_tolerance
}

test "outlines at the ends of the floats are judged rightly" {
  most = F64.max_value()
  diagonal = [line(-most, -most, most, most)]
  expect check(diagonal, [dot(most, most)], most).verdict == :undecided  // No bound can be higher.

  report = check(diagonal, [dot(most, most)], most.nextafter(0.0))
  expect report.measurement.worst.bounds == Bounds { lower: most, upper: F64.infinity() }
  expect report.stretches is [only]
    and only.start.point.x == -most
    and only.end.fraction.is_near(1.0 - 0.125.sqrt(), 1e-12)
}

test "points are joined in order" {
  points = [Point { x: 0.0, y: 0.0 }, Point { x: 1.0, y: 0.0 }, Point { x: 1.0, y: 2.0 }]
  expect polyline(points) == [line(0.0, 0.0, 1.0, 0.0), line(1.0, 0.0, 1.0, 2.0)]
  expect polygon(points) == polyline(points) + [line(1.0, 2.0, 0.0, 0.0)]
  expect polyline(points[..1]) == [dot(0.0, 0.0)] and polygon(points[..1]) == [dot(0.0, 0.0)]
  expect polyline([]).is_empty() and polygon([]).is_empty()
}

expect "{InvalidInput.bad_tolerance}" == "the tolerance has to be 0 or more"
expect "{InvalidInput.empty(:first)}" == "the first outline has no segments"
expect "{InvalidInput.not_finite(:second, 3)}" == "segment 3 of the second outline isn't finite"
