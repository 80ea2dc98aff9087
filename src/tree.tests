import random
import ./geometry { noise }
import ../tests/shapes { Layout, random_point, random_segments }

test "the nearest edge is as near as any in a plain list" (seed: u32, layout: Layout) {
  var rng = random.new(seed)
  count = 1 + rng.below(300)
  segments = random_segments(edit rng, layout, count)
  tree = Tree(segments)
  for _ in 0..20 {
    point = random_point(edit rng, layout)
    nearest = tree.nearest(point, rng.below(count))
    expect nearest.distance == distance(segments[tree.edges[nearest.edge].rank], point)
    expect segments.all(segment => distance(segment, point) >= nearest.distance - noise)
  }
}
