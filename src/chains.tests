import graph { UnionFind }
import random
import ../tests/shapes { Layout, random_segments }

// For each segment, the first one that it's linked to, going by every pair.
fn plain_labels(segments: [Segment], distance: F64) -> List<Int> {
  var chains = UnionFind.new()
  for a, one in segments {
    for b, other in segments[..a] {
      if closest_approach(one, other).distance <= distance { _ = chains.union(a, b) }
    }
  }

  List.filled_by(segments.size, index => chains.find(index))
}

test "the chains are those that comparing every pair finds" (seed: u32, layout: Layout) {
  var rng = random.new(seed)
  longest = rng.float().powi(3)
  segments = random_segments(edit rng, layout, seed % 200)
    .map(segment => Segment { ..segment, end: segment.point_at(longest * rng.float()) })
  width = if layout is :speck { 1e-11 } else { 1.0 }
  for distance in [0.0, 0.25 * width * rng.float().powi(2), 0.25, F64.infinity()] {
    labels = chain_labels(segments, distance)
    needed = plain_labels(segments, distance + noise)
    allowed = plain_labels(segments, distance + 6.0 * noise)
    for index, label in labels {
      expect labels[needed[index]] == label and allowed[label] == allowed[index]
    }
  }
}
