import random
import ../tests/support/exact { Part, is_beyond, is_within }
import ../tests/support/shapes { Layout, dot, line, random_point, random_segments }

const floor = line(0.0, 0.0, 8.0, 0.0)

test "a distance is to the middle of a segment, or to an end" {
  expect distance(floor, Point { x: 2.0, y: 3.0 }) == 3.0
  expect distance(floor, Point { x: -4.0, y: 3.0 }) == 5.0
  expect distance(floor, Point { x: 11.0, y: 4.0 }) == 5.0
  expect distance(dot(1.0, 1.0), Point { x: 4.0, y: 5.0 }) == 5.0
}

test "segments are closest where they cross, or at an end" {
  crossing = line(1.0, -1.0, 3.0, 1.0)
  above = line(6.0, 2.0, 0.0, 9.0)
  expect closest_approach(floor, crossing) == Approach { fraction: 0.25, distance: 0.0 }
  expect closest_approach(floor, above) == Approach { fraction: 0.75, distance: 2.0 }
}

test "a distance is as accurate as its comment says" (seed: u32, layout: Layout) {
  var rng = random.new(seed)
  unit = F64.epsilon() / 2.0
  for segment in random_segments(edit rng, layout, 10) {
    point = random_point(edit rng, layout)
    part = Part { segment: dot(point.x, point.y) }
    expect is_within(part, [segment], distance(segment, point) + 13.0 * unit)
    expect is_beyond(part, [segment], distance(segment, point) - 39.0 * unit)
  }
}

test "no point of a path is nearer than its closest approach" (seed: u32, layout: Layout) {
  var rng = random.new(seed)
  others = random_segments(edit rng, layout, 3)
  for path in random_segments(edit rng, layout, 3) {
    for other in others {
      closest = closest_approach(path, other)
      place = Part { segment: path, from: closest.fraction, to: closest.fraction }
      expect is_within(place, [other], closest.distance + noise)
      expect is_beyond(Part { segment: path }, [other], closest.distance - 2.0 * noise)
    }
  }
}
