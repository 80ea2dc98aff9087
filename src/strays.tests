import ./geometry { Segment }
import ./probe { fraction_of }
import ./tree { Tree }
import ../tests/support/shapes { dot, line }

// The stray parts of one segment, as fractions to six places.
fn strays(segment: Segment, others: [Segment], limit: F64) -> List<(F64, F64)> {
  source = Tree([segment])
  target = Tree(others)
  stray_spans(Probe { source, target }, limit)
    .map(span => (fraction_of(span.from).round_to(6), fraction_of(span.to).round_to(6)))
    .sorted()
}

const floor = line(0.0, 0.0, 1.0, 0.0)

test "an edge strays wherever nothing is near it" {
  expect strays(floor, [dot(0.5, 0.3)], 0.6) == []
  expect strays(floor, [dot(0.5, 0.3)], 0.5) == [(0.0, 0.1), (0.9, 1.0)]
  expect strays(floor, [dot(0.5, 0.3)], 0.2) == [(0.0, 1.0)]
  expect strays(floor, [dot(0.0, 0.0), dot(1.0, 0.0)], 0.25) == [(0.25, 0.75)]
}

test "a crossing splits a stray span, even with a limit of 0" {
  expect strays(floor, [line(0.2, -1.0, 0.2, 1.0)], 0.01) == [(0.0, 0.19), (0.21, 1.0)]
  expect strays(floor, [line(0.2, -1.0, 0.2, 1.0)], 0.0) == [(0.0, 0.2), (0.2, 1.0)]
}

test "a parallel edge within rounding of the limit isn't cut into crumbs" {
  limit = 0.05 - F64(each(0..600)) * noise / 100.0
  expect strays(line(0.0, 0.0, 0.8, 0.6), [line(-0.03, 0.04, 0.77, 0.64)], limit).size <= 1
}
