import math { tau }
import random
import ../tests/support/exact { Part, is_beyond }
import ../tests/support/shapes { Layout, random_point, random_segments }
import ./geometry { closest_approach }

fn edges_of(segments: [Segment]) -> List<Edge> {
  segments.map(segment => Edge { segment, rank: 0 })
}

test "groups that are found to be apart truly are" (seed: u32, layout: Layout) {
  var rng = random.new(seed)
  for _ in 0..10 {
    a = random_segments(edit rng, layout, 1 + seed % 3)
    b = random_segments(edit rng, layout, 1 + seed % 2)
    spaces = a.flat_map(one => b.map(other => closest_approach(one, other).distance))
    reach = spaces.sorted()[0] + noise * (4.0 * rng.float() - 2.0)
    if reach >= noise and are_apart(edges_of(a), edges_of(b), reach) {
      expect a.all(segment => is_beyond(Part { segment }, b, reach - noise))
    }
  }
}

test "two rows of strokes are found to be apart at nearly the distance between them" (seed: u32) {
  var rng = random.new(seed)
  angle = tau * rng.float()
  turn = Point { x: angle.cos(), y: angle.sin() }
  (space, slant) = (0.4 * 10.0.pow(-10.0 * rng.float()), 0.4 * rng.float())
  rows = [-1.0, 1.0].map(sign => List.filled_by(50, i => {
    start = Point { x: F64(i) / 200.0, y: sign * space / 2.0 }
    end = start + Point { x: slant, y: sign * 0.4 } * (0.5 + 0.5 * rng.float())
    Segment { start: start.rotate(turn), end: end.rotate(turn) }
  }))

  expect are_apart(edges_of(rows[0]), edges_of(rows[1]), space * 0.999)
  expect not are_apart(edges_of(rows[0]), edges_of(rows[1]), space + noise)
}
