import math { pi, tau }
import random { Rng }
import ./geometry { noise }
import ../tests/shapes { Layout, line, random_point, random_segments }

test "the nearest edge is as near as any in a plain list" (seed: u32, layout: Layout) {
  var rng = random.new(seed)
  count = 1 + rng.below(300)
  segments = random_segments(edit rng, layout, count)
  tree = Tree(segments)
  for _ in 0..20 {
    point = random_point(edit rng, layout)
    nearest = tree.nearest(point, rng.below(count))
    expect nearest.distance == distance(segments[tree.edges[nearest.edge].rank], point)
    expect segments.all(segment => distance(segment, point) >= nearest.distance - noise)
  }
}

test "a path has a contact if it reaches any edge in a plain list" (seed: u32, layout: Layout) {
  var rng = random.new(seed)
  stubs = random_segments(edit rng, layout, 1 + seed % 100)
    .map(segment => Segment { start: segment.start, end: segment.point_at(0.02) })
  tree = Tree(stubs)
  for path in random_segments(edit rng, layout, 10) {
    least = stubs.map(stub => closest_approach(path, stub).distance).sorted()[0]
    expect tree.contact(path, least - 2.0 * noise) is none
    expect tree.contact(path, least + 2.0 * noise) is some(found)
      and distance(tree.segment(found.edge), path.point_at(found.fraction)) <= least + 2.0 * noise
  }
}

// Drawings whose strokes hardly cross, so that an index can keep them apart.
type Drawing = curve | wave | ragged_hatching | diameters | nested_boxes

fn draw(edit rng: Rng, drawing: Drawing, count: Size) -> List<Segment> {
  step = 1.0 / F64(count)
  heights = List.filled_by(count + 1, _ => rng.float())
  List.filled_by(count, i => {
    at = F64(i) * step
    match drawing {
      :curve => Segment { start: heading(tau * at), end: heading(tau * (at + step)) }
      :wave => line(at, heights[i], at + step, heights[i + 1])
      :ragged_hatching => line(at, heights[i], at, rng.float())
      :diameters => Segment { start: heading(pi * at), end: -heading(pi * at) }
      :nested_boxes => {
        corner = heading(F64(i % 4) * pi / 2.0) * F64(1 + i / 4 * 4) * step
        Segment { start: corner, end: corner.perpendicular() }
      }
    }
  })
}

fn heading(angle: F64) -> Point { Point { x: angle.cos(), y: angle.sin() } }

// The same drawing with its axes in different units, and turned by any angle.
fn distort(edit rng: Rng, segments: [Segment]) -> List<Segment> {
  squash = 10.0.pow(-5.0 * rng.float())
  units = if rng.chance(0.5) { Point { x: squash, y: 1.0 } } else { Point { x: 1.0, y: squash } }
  turn = heading(if rng.chance(0.5) { tau * rng.float() } else { 0.0 }) * 0.5
  segments.map(segment => Segment {
    start: segment.start.times(units).rotate(turn),
    end: segment.end.times(units).rotate(turn),
  })
}

// How many nodes hold the point in their shapes, so that a lookup there can't skip them.
fn Tree.nodes_around(self, node: Int, point: Point) -> Int {
  if @clearance(node, point) > 0.0 { return 0 }
  :fork(left, right) = @nodes[node].contents else return 1
  1 + @nodes_around(left, point) + @nodes_around(right, point)
}

test "a lookup has only a few nodes to open on each level" (seed: u32) {
  var rng = random.new(seed)
  levels = 11
  var segments = distort(edit rng, draw(edit rng, each(Drawing.all), leaf_size << (levels - 1)))
  rng.shuffle(edit segments)
  tree = Tree(segments)
  counts = List.filled_by(101, _ => {
    tree.nodes_around(tree.nodes.size - 1, segments[rng.below(segments.size)].point_at(rng.float()))
  })

  median = counts.sorted()[50]
  expect median <= 8 * levels
}

// Drawings whose strokes end flush, so that from beyond their ends a great many are nearly nearest.
type Flush = clipped_noise | tone | square_wave | comb

fn draw_flush(edit rng: Rng, flush: Flush, count: Size) -> List<Segment> {
  period = 4 + 2 * rng.below(8)
  heights = List.filled_by(count + 1, i => match flush {
    :clipped_noise => (3.0 * rng.float() - 1.5).clamp(-1.0, 1.0)
    :tone => (tau * F64(i) / F64(period)).cos()
    :square_wave => if i % period < period / 2 { 1.0 } else { -1.0 }
    :comb => -rng.float()
  })

  List.filled_by(count, i => {
    (at, next) = (F64(i) / F64(count), F64(i + 1) / F64(count))
    if flush is :comb {
      line(at, heights[i], at, 1.0)
    } else {
      line(at, heights[i], next, heights[i + 1])
    }
  })
}

// How many nodes a lookup has to open, even if it has already found the nearest edge.
fn Tree.nodes_to_open(self, node: Int, point: Point, nearest: Neighbor) -> Int {
  if not could_beat(@clearance(node, point), nearest) { return 0 }
  :fork(left, right) = @nodes[node].contents else return 1
  1 + @nodes_to_open(left, point, nearest) + @nodes_to_open(right, point, nearest)
}

// How many a search for a contact has to open, if there's none.
fn Tree.nodes_in_reach(self, node: Int, path: Segment, reach: F64) -> Int {
  if @nodes[node].is_clear_of(path, reach) { return 0 }
  :fork(left, right) = @nodes[node].contents else return 1
  1 + @nodes_in_reach(left, path, reach) + @nodes_in_reach(right, path, reach)
}

test "so has one from beyond a flush edge, in any units and at any slant" (seed: u32) {
  var rng = random.new(seed)
  levels = 11
  units = Point { x: 10.0.pow(-5.0 * rng.float()), y: 0.5 * 10.0.pow(-3.0 * rng.float()) }
  turn = heading(if rng.chance(0.5) { tau * rng.float() } else { 0.0 }) * 0.5
  strokes = draw_flush(edit rng, each(Flush.all), leaf_size << (levels - 1))
  tree = Tree(strokes.map(stroke => Segment {
    start: stroke.start.times(units).rotate(turn),
    end: stroke.end.times(units).rotate(turn),
  }))

  counts = List.filled_by(101, _ => {
    point = Point { x: units.x * rng.float(), y: units.y + rng.float() }.rotate(turn)
    (root, nearest) = (tree.nodes.size - 1, tree.nearest(point, 0))
    outward = Segment { start: point, end: point + turn.perpendicular() * 0.25 }
    max(
      tree.nodes_to_open(root, point, nearest),
      tree.nodes_in_reach(root, outward, nearest.distance - 3.0 * noise),
    )
  })

  median = counts.sorted()[50]
  expect median <= 8 * levels
}
