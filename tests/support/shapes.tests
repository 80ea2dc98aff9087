// Outlines for the other tests.

import random { Rng }
import ../../src/geometry { Point, Segment }

pub fn line(x1: F64, y1: F64, x2: F64, y2: F64) -> Segment {
  Segment { start: Point { x: x1, y: y1 }, end: Point { x: x2, y: y2 } }
}

pub fn dot(x: F64, y: F64) -> Segment { line(x, y, x, y) }

pub const road = [line(0.0, 0.0, 10.0, 0.0)]

// Ways to choose the ends of random segments, each of which is awkward in its own way.
pub type Layout =
  | scattered
  | grid         // Ties, overlaps, repeats and single points.
  | shaken_grid  // The same, but off by about as much as the margins for rounding.
  | sliver       // Nearly on one slanted line.
  | speck        // Tiny, and far from the origin.

// Random segments, with every coordinate between -1 and 1.
pub fn random_segments(edit rng: Rng, layout: Layout, count: Size) -> List<Segment> {
  List.filled_by(count, _ => {
    Segment { start: random_point(edit rng, layout), end: random_point(edit rng, layout) }
  })
}

pub fn random_point(edit rng: Rng, layout: Layout) -> Point {
  anywhere = Point { x: 1.98 * rng.float() - 0.99, y: 1.98 * rng.float() - 0.99 }
  corner = Point { x: F64(rng.below(5) - 2), y: F64(rng.below(5) - 2) } / 4.0
  tremor = anywhere * 1.0.ldexp(-38 - rng.below(18))
  match layout {
    :scattered => anywhere
    :grid => corner
    :shaken_grid => corner + tremor
    :sliver => Point { x: 0.9, y: 0.7 } * (2.0 * rng.float() - 1.0) + tremor
    :speck => Point { x: 0.7, y: -0.6 } + anywhere * 1e-11
  }
}
