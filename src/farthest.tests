import random
import ./geometry { Segment }
import ./probe { fraction_of }
import ./tree { Tree }
import ../tests/support/exact { Part, is_beyond, is_within }
import ../tests/support/shapes { Layout, dot, line, random_segments }

// The farthest point, and its distance.
fn search(segments: [Segment], others: [Segment]) -> (Part, F64) {
  source = Tree(segments)
  target = Tree(others)
  probe = Probe { source, target }
  best = farthest_point(probe, probe.whole_edges())
  fraction = fraction_of(best.position)
  (Part { segment: source.segment(best.edge), from: fraction, to: fraction }, best.nearest.distance)
}

test "the farthest point is in the middle of the widest hole" {
  posts = [0.0, 0.1, 0.3, 0.7, 0.8, 1.0].map(x => dot(x, 0.0))
  (place, gap) = search([line(0.0, 0.0, 1.0, 0.0)], posts)
  expect place.from.is_near(0.5, noise) and gap.is_near(0.2, noise)
}

test "exact arithmetic finds nothing farther" (seed: u32, layout: Layout) {
  var rng = random.new(seed)
  segments = random_segments(edit rng, layout, 1 + seed % 4)
  others = random_segments(edit rng, layout, 1 + seed % 11)
  (place, gap) = search(segments, others)
  expect is_beyond(place, others, gap - noise) and is_within(place, others, gap + noise)
  expect segments.all(segment => is_within(Part { segment }, others, gap + 3.0 * noise))
}
