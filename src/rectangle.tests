import random
import ../tests/support/exact { Part, is_beyond }
import ../tests/support/shapes { Layout, dot, line, random_point, random_segments }

test "a gap is to a side or to a corner, whatever the direction's length" {
  size = each(1.0, 1e-9, 1e9)
  var rectangle = Rectangle(Point { x: 3.0, y: 4.0 } * size, Point.zero())
  rectangle.grow_to(Point { x: -1.0, y: 7.0 })
  expect rectangle.gap_to(Point { x: 0.0, y: 3.0 }) == 0.0
  expect rectangle.gap_to(Point { x: 4.0, y: -3.0 }).is_near(5.0, 1e-14)
  expect rectangle.gap_to(Point { x: -1.0, y: 9.0 }).is_near(2.0, 1e-14)
  expect rectangle.gap_to_path(line(1.0, -7.0, 10.0, 5.0)).is_near(5.0, 1e-14)
  expect rectangle.gap_to_path(line(-9.0, 3.0, 9.0, 3.0)) == 0.0
}

test "a gap is as accurate as its comment says" (seed: u32, layout: Layout) {
  var rng = random.new(seed)
  error = 16.0 * F64.epsilon()
  direction = random_point(edit rng, layout) * each(1.0, 1e-160, 0.0)
  held = List.filled_by(1 + seed % 3, _ => random_point(edit rng, layout))
  var rectangle = Rectangle(direction, held[0])
  for point in held { rectangle.grow_to(point) }

  dots = held.map(point => dot(point.x, point.y))
  for path in random_segments(edit rng, layout, 3) {
    expect is_beyond(Part { segment: path }, dots, rectangle.gap_to_path(path) - error)
    expect is_beyond(Part { segment: path, to: 0.0 }, dots, rectangle.gap_to(path.start) - error)
  }
}
