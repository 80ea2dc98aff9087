import graph { UnionFind }
import math { tau }
import random
import ./geometry { Point }
import ../tests/support/shapes { Layout, random_segments }

// For each segment, the first one that it's linked to, going by every pair.
fn plain_labels(segments: [Segment], distance: F64) -> List<Int> {
  var chains = UnionFind.new()
  for a, one in segments {
    for b, other in segments[..a] {
      if closest_approach(one, other).distance <= distance { _ = chains.union(a, b) }
    }
  }

  List.filled_by(segments.size, index => chains.find(index))
}

fn expect_plain_chains(segments: [Segment], distance: F64) {
  labels = chain_labels(segments, distance)
  needed = plain_labels(segments, distance + noise)
  allowed = plain_labels(segments, distance + 6.0 * noise)
  for index, label in labels {
    expect labels[needed[index]] == label and allowed[label] == allowed[index]
  }
}

test "the chains are those that comparing every pair finds" (seed: u32, layout: Layout) {
  var rng = random.new(seed)
  longest = rng.float().powi(3)
  segments = random_segments(edit rng, layout, seed % 200)
    .map(segment => Segment { ..segment, end: segment.point_at(longest * rng.float()) })
  width = if layout is :speck { 1e-11 } else { 1.0 }
  for distance in [0.0, 0.25 * width * rng.float().powi(2), 0.25, F64.infinity()] {
    expect_plain_chains(segments, distance)
  }
}

test "a small ring joins a large one around it at just the distance between them" (seed: u32) {
  var rng = random.new(seed)
  center = Point { x: rng.float(), y: rng.float() } * 0.1 * rng.float().powi(8)
  radius = 0.1 * rng.float().powi(4)
  inner = ring(40).map(edge => {
    Segment { start: center + edge.start * radius, end: center + edge.end * radius }
  })

  outer = ring(3 + seed % 60)
  spaces = inner.flat_map(one => outer.map(other => closest_approach(one, other).distance))
  expect_plain_chains(inner + outer, spaces.sorted()[0] - each(0.0, 8.0 * noise))
}

fn ring(count: Size) -> List<Segment> {
  corners = List.filled_by(count, i => {
    angle = tau * F64(i) / F64(count)
    Point { x: angle.cos(), y: angle.sin() }
  })

  List.filled_by(count, i => Segment { start: corners[i], end: corners[(i + 1) % count] })
}
