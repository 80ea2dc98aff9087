import math { pi, tau }
import random { Rng }
import ./geometry { noise }
import ../tests/support/shapes { Layout, line, random_point, random_segments }

test "the nearest edge is as near as any in a plain list" (seed: u32, layout: Layout) {
  var rng = random.new(seed)
  count = 1 + rng.below(300)
  segments = random_segments(edit rng, layout, count)
  tree = Tree(segments)
  for _ in 0..20 {
    point = random_point(edit rng, layout)
    nearest = tree.nearest(point, rng.below(count))
    expect nearest.distance == distance(segments[tree.edges[nearest.edge].rank], point)
    expect segments.all(segment => distance(segment, point) >= nearest.distance - noise)
  }
}

test "a path has a contact if it reaches any edge in a plain list" (seed: u32, layout: Layout) {
  var rng = random.new(seed)
  stubs = random_segments(edit rng, layout, 1 + seed % 100)
    .map(segment => Segment { start: segment.start, end: segment.point_at(0.02) })
  tree = Tree(stubs)
  for path in random_segments(edit rng, layout, 10) {
    least = stubs.map(stub => closest_approach(path, stub).distance).sorted()[0]
    expect tree.contact(path, least - 2.0 * noise) is none
    expect tree.contact(path, least + 2.0 * noise) is some(found)
      and distance(tree.segment(found.edge), path.point_at(found.fraction)) <= least + 2.0 * noise
  }
}

// Drawings whose strokes hardly cross, so that an index can keep them apart.
type Drawing = curve | wave | ragged_hatching | diameters | nested_boxes

fn draw(edit rng: Rng, drawing: Drawing, count: Size) -> List<Segment> {
  step = 1.0 / F64(count)
  heights = List.filled_by(count + 1, _ => rng.float())
  List.filled_by(count, i => {
    at = F64(i) * step
    match drawing {
      :curve => Segment { start: heading(tau * at), end: heading(tau * (at + step)) }
      :wave => line(at, heights[i], at + step, heights[i + 1])
      :ragged_hatching => line(at, heights[i], at, rng.float())
      :diameters => Segment { start: heading(pi * at), end: -heading(pi * at) }
      :nested_boxes => {
        corner = heading(F64(i % 4) * pi / 2.0) * F64(1 + i / 4 * 4) * step
        Segment { start: corner, end: corner.perpendicular() }
      }
    }
  })
}

fn heading(angle: F64) -> Point { Point { x: angle.cos(), y: angle.sin() } }

// The same drawing with its axes in different units, and then turned.
fn distort(segments: [Segment], units: Point, turn: Point) -> List<Segment> {
  segments.map(segment => Segment {
    start: segment.start.times(units).rotate(turn),
    end: segment.end.times(units).rotate(turn),
  })
}

// By any angle, or by none. It also halves a drawing's size, so that its corners still fit.
fn random_turn(edit rng: Rng) -> Point {
  heading(if rng.chance(0.5) { tau * rng.float() } else { 0.0 }) * 0.5
}

// How many nodes a search from the root has to open, given which ones it skips.
fn Tree.nodes_opened(self, skips: pure fn(Int) -> Bool) -> Int {
  var pending: List<Int> = [@nodes.size - 1], opened = 0
  while pending.pop() is some(node) {
    if skips(node) { continue }
    opened += 1
    if @nodes[node].contents is :fork(left, right) { pending.extend([left, right]) }
  }

  opened
}

test "a lookup from a point on a drawing opens only a few nodes on each level" (seed: u32) {
  var rng = random.new(seed)
  levels = 11
  strokes = draw(edit rng, each(Drawing.all), leaf_size << (levels - 1))
  squash = 10.0.pow(-5.0 * rng.float())
  units = if rng.chance(0.5) { Point { x: squash, y: 1.0 } } else { Point { x: 1.0, y: squash } }
  var segments = distort(strokes, units, random_turn(edit rng))
  rng.shuffle(edit segments)
  tree = Tree(segments)
  counts = List.filled_by(101, _ => {
    point = segments[rng.below(segments.size)].point_at(rng.float())
    tree.nodes_opened(node => tree.clearance(node, point) > 0.0)
  })

  median = counts.sorted()[50]
  expect median <= 8 * levels
}

// Drawings whose strokes end flush, so that from beyond their ends a great many are nearly nearest.
type Flush = clipped_noise | tone | square_wave | comb

fn draw_flush(edit rng: Rng, flush: Flush, count: Size) -> List<Segment> {
  period = 4 + 2 * rng.below(8)
  heights = List.filled_by(count + 1, i => match flush {
    :clipped_noise => (3.0 * rng.float() - 1.5).clamp(-1.0, 1.0)
    :tone => (tau * F64(i) / F64(period)).cos()
    :square_wave => if i % period < period / 2 { 1.0 } else { -1.0 }
    :comb => -rng.float()
  })

  List.filled_by(count, i => {
    (at, next) = (F64(i) / F64(count), F64(i + 1) / F64(count))
    if flush is :comb {
      line(at, heights[i], at, 1.0)
    } else {
      line(at, heights[i], next, heights[i + 1])
    }
  })
}

// `opened` is how many nodes a lookup from beyond the flush edge usually opens. A drawing is gentle
// if its strokes add up to at most twice its width, as about 1 in 600 do.
data Trial { opened: Int, is_gentle: Bool }

fn look_from_beyond(seed: u32, flush: Flush, levels: Int) -> Trial {
  var rng = random.new(seed)
  units = Point { x: 10.0.pow(-5.0 * rng.float()), y: 0.5 * 10.0.pow(-3.0 * rng.float()) }
  turn = random_turn(edit rng)
  strokes = draw_flush(edit rng, flush, leaf_size << (levels - 1))
  tree = Tree(distort(strokes, units, turn))

  // Both lookups are given the distance to the nearest edge, so only the shapes can let them down.
  counts = List.filled_by(101, _ => {
    point = Point { x: units.x * rng.float(), y: units.y + rng.float() }.rotate(turn)
    nearest = tree.nearest(point, 0)
    outward = Segment { start: point, end: point + turn.perpendicular() * 0.25 }
    reach = nearest.distance - 3.0 * noise
    max(
      tree.nodes_opened(node => not could_beat(tree.clearance(node, point), nearest)),
      tree.nodes_opened(node => tree.nodes[node].is_clear_of(outward, reach)),
    )
  })

  length = strokes.sum(stroke => (stroke.end - stroke.start).times(units).length())
  Trial { opened: counts.sorted()[50], is_gentle: length <= 2.0 * units.x }
}

// A gentle wave gets no rectangles, and opens up to 186 nodes. See the open question in NOTES.md.
test "a lookup from beyond a flush edge opens only a few nodes on each level" (seed: u32) {
  levels = 11
  trial = look_from_beyond(seed, each(Flush.all), levels)
  expect trial.opened <= levels * if trial.is_gentle { 18 } else { 8 }
}

test "a lookup from far beyond a gentle tone opens more nodes, but not if the tone is denser" {
  (gentle, denser) = (look_from_beyond(327_682, :tone, 11), look_from_beyond(327_682, :tone, 12))
  expect gentle.is_gentle and gentle.opened <= 111
  expect not denser.is_gentle and denser.opened <= 8 * 12
}
