import random
import ../tests/support/shapes { Layout, line, random_segments, road }

test "the search finds a stretch by itself, even if a check only just fails" (
  seed: u32,
  layout: Layout,
) {
  var rng = random.new(seed)
  first = random_segments(edit rng, layout, 1 + seed % 5)
  comparison = Comparison(first, random_segments(edit rng, layout, 1 + seed % 7))
  Gap { bounds, farthest, .. } = comparison.measurement().worst
  if bounds.lower == 0.0 { return }
  expect comparison.stretches(farthest.side, bounds.lower.nextafter(0.0)).any(stretch => {
    stretch.start.segment == farthest.segment
      and stretch.start.fraction <= farthest.fraction <= stretch.end.fraction
  })
}

test "if it found none, the worst point would be listed" {
  worst =
    Comparison(road, [line(0.0, 0.0, 2.0, 0.0), line(10.0, 0.0, 8.0, 0.0)]).measurement().worst
  expect at_least_the_worst([], worst)
    == [Stretch { start: worst.farthest, end: worst.farthest, gap: worst }]
}
