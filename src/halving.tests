import random
import ../tests/support/shapes { Layout, line, random_segments }

test "edges are cut at their median, even if many tie" (seed: u32, layout: Layout) {
  var rng = random.new(seed)
  var edges =
    random_segments(edit rng, layout, 2 + seed % 40).map(segment => Edge { segment, rank: 0 })
  cut_at_median(edit edges, edge => edge.middle().x, _ => false)
  values = edges.map(edge => edge.middle().x)
  expect values[..values.size / 2].all(low => values[values.size / 2..].all(high => low <= high))
}

test "for chains, the less numerous of tiny and long edges all go in the second half" {
  (tiny_count, long_count) = each((30, 10), (10, 30))
  tiny = List.filled_by(tiny_count, i => line(F64(i) / 64.0, 0.0, F64(i + 1) / 64.0, 0.0))
  long = List.filled_by(long_count, i => line(F64(i) / 64.0, 0.1, F64(i) / 64.0, 1.0))
  var edges = (tiny + long).map(segment => Edge { segment, rank: 0 })
  halve(edit edges, spine_of(edges), :chains(0.01))

  more_numerous = if tiny_count > long_count { tiny } else { long }
  expect edges[..20].all(edge => more_numerous.has(edge.segment))
}
