import ./tests/shapes { dot, line }

const road = [line(0.0, 0.0, 10.0, 0.0)]
const broken_road = [line(0.0, 0.0, 2.0, 0.0), line(10.0, 0.0, 8.0, 0.0)]

fn holds(gap: Gap, distance: F64) -> Bool {
  distance - 1e-11 < gap.bounds.lower <= distance <= gap.bounds.upper < distance + 1e-11
}

fn is_at(spot: Spot, x: F64, y: F64) -> Bool { (spot.point - Point { x, y }).length() < 1e-11 }

test "the worst point is found in the middle of an edge, when every end matches" {
  Measurement { worst, from_first, from_second, .. } = measure(road, broken_road)
  expect holds(worst, 3.0) and is_at(worst.farthest, 5.0, 0.0)
  expect worst == from_first and holds(from_second, 0.0)
}

test "witnesses are given by the caller's indexes and directions" {
  worst = measure(road, [line(2.5, 4.0, 2.0, 0.0), road[0]]).worst
  expect worst.farthest
    == Spot { side: :second, segment: 0, fraction: 0.0, point: Point { x: 2.5, y: 4.0 } }
  expect worst.nearest
    == Spot { side: :first, segment: 0, fraction: 0.25, point: Point { x: 2.5, y: 0.0 } }
}

test "single points are outlines too" {
  expect holds(measure([dot(1.0, 1.0)], [dot(4.0, 5.0)]).worst, 5.0)
}

test "an outline is exactly 0 from itself" {
  outline = [line(0.1, 0.2, 0.7, 0.3), line(0.7, 0.3, 0.4, 0.9)]
  backward = [line(0.4, 0.9, 0.7, 0.3), line(0.7, 0.3, 0.1, 0.2)]
  expect measure(outline, backward).worst.bounds == Bounds { lower: 0.0, upper: 0.0 }
}

test "an outline that's empty or isn't finite is refused" {
  bad = each(F64.nan(), F64.infinity(), -F64.infinity())
  expect measure([], road) fails :empty(:first)
  expect measure(road, []) fails :empty(:second)
  expect measure([line(bad, 0.0, 0.0, 0.0)], road) fails :not_finite(:first, 0)
  expect measure(road, [road[0], line(0.0, 0.0, 0.0, bad)]) fails :not_finite(:second, 1)
}

expect "{InvalidOutline.empty(:first)}" == "the first outline has no segments"
expect "{InvalidOutline.not_finite(:second, 3)}" == "segment 3 of the second outline isn't finite"
