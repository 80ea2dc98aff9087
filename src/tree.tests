import random
import ./geometry { noise }
import ../tests/shapes { Layout, random_point, random_segments }

test "the nearest edge is as near as any in a plain list" (seed: u32, layout: Layout) {
  var rng = random.new(seed)
  count = 1 + rng.below(300)
  segments = random_segments(edit rng, layout, count)
  tree = Tree(segments)
  for _ in 0..20 {
    point = random_point(edit rng, layout)
    nearest = tree.nearest(point, rng.below(count))
    expect nearest.distance == distance(segments[tree.edges[nearest.edge].rank], point)
    expect segments.all(segment => distance(segment, point) >= nearest.distance - noise)
  }
}

test "a path has a contact if it reaches any edge in a plain list" (seed: u32, layout: Layout) {
  var rng = random.new(seed)
  stubs = random_segments(edit rng, layout, 1 + seed % 100)
    .map(segment => Segment { start: segment.start, end: segment.point_at(0.02) })
  tree = Tree(stubs)
  for path in random_segments(edit rng, layout, 10) {
    least = stubs.map(stub => closest_approach(path, stub).distance).sorted()[0]
    expect tree.contact(path, least - 2.0 * noise) is none
    expect tree.contact(path, least + 2.0 * noise) is some(found)
      and distance(tree.segment(found.edge), path.point_at(found.fraction)) <= least + 2.0 * noise
  }
}

test "edges are divided at their median, even if many tie" (seed: u32, layout: Layout) {
  var rng = random.new(seed)
  var edges =
    random_segments(edit rng, layout, 2 + seed % 40).map(segment => Edge { segment, rank: 0 })
  divide_at_median(edit edges, Point { x: 1.0, y: 0.0 })
  places = edges.map(edge => edge.middle().x)
  expect places[..places.size / 2].all(low => places[places.size / 2..].all(high => low <= high))
}
