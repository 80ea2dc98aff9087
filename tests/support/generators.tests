// Random pairs of outlines, and tolerances and joining distances that are awkward for them.

import random { Rng }
import ../../hausdorff { Measurement, Point, Report, Segment, Side, polyline }
import ../../src/geometry { closest_approach }
import ./shapes { Layout, random_point, random_segments }

pub table Magnitude | factor: F64 {
  ordinary          | 1.0
  map               | 3e6
  squares_overflow  | 1e300
  squares_underflow | 1e-200
  subnormal         | 1e-315
}

pub data Outlines { first: List<Segment>, second: List<Segment> }

pub fn Outlines.on(self, side: Side) -> [Segment] {
  if side is :first { @first } else { @second }
}

pub fn random_outlines(edit rng: Rng, layout: Layout, magnitude: Magnitude, most: Int) -> Outlines {
  Outlines {
    first: random_outline(edit rng, layout, magnitude.factor, most),
    second: random_outline(edit rng, layout, magnitude.factor, most),
  }
}

pub fn random_outline(edit rng: Rng, layout: Layout, factor: F64, most: Int) -> List<Segment> {
  count = 1 + rng.below(most)
  random_segments(edit rng, layout, count)
    .map(segment => Segment { start: segment.start * factor, end: segment.end * factor })
}

pub fn rearranged(edit rng: Rng, segments: [Segment]) -> List<Segment> {
  var turned = segments.map(segment => {
    if rng.chance(0.5) { Segment { start: segment.end, end: segment.start } } else { segment }
  })

  rng.shuffle(edit turned)
  turned
}

// What may happen to each segment when an outline is copied.
pub type Flaw = repeated | cut_in_two | nudged | lost

pub fn flawed_copy(edit rng: Rng, original: [Segment], flaw: Flaw) -> List<Segment> {
  var copied = List<Segment>()
  for segment in original {
    Segment { start, end } = segment
    if copied.is_empty() or rng.chance(0.5) {
      copied.push(segment)
      continue
    }

    middle = segment.point_at(rng.float())
    match flaw {
      :repeated => copied.extend([segment, segment])
      :cut_in_two => copied.extend([Segment { start, end: middle }, Segment { start: middle, end }])
      :nudged => copied.push(Segment { start, end: end * (1.0 + 1.0.ldexp(-rng.below(53))) })
      :lost => {}
    }
  }

  rearranged(edit rng, copied)
}

// Outlines in which some segments are repeated, and everything is in any order and direction.
pub fn outlines_with_repeats(
  edit rng: Rng,
  layout: Layout,
  magnitude: Magnitude,
  most: Int,
) -> Outlines {
  Outlines { first, second } = random_outlines(edit rng, layout, magnitude, most)
  Outlines { first: flawed_copy(edit rng, first, :repeated), second }
}

// One stroke, in any order and direction, in which the pen rests at some of its points.
pub fn resting_stroke(edit rng: Rng, layout: Layout, magnitude: Magnitude) -> List<Segment> {
  points = List.filled_by(1 + rng.below(6), _ => random_point(edit rng, layout) * magnitude.factor)
  rested = points.flat_map(point => List.filled(1 + rng.below(3), point))
  rearranged(edit rng, polyline(rested))
}

// Adds pauses anywhere in the list: at the ends of segments, partway along them, and elsewhere.
pub fn add_pauses(
  edit rng: Rng,
  edit segments: List<Segment>,
  layout: Layout,
  magnitude: Magnitude,
) {
  for _ in 0..rng.below(12) {
    segment = segments[rng.below(segments.size)]
    point = match rng.below(6) {
      0 => random_point(edit rng, layout) * magnitude.factor
      1 => segment.point_at(0.5)
      2 | 3 => segment.start
      else => segment.end
    }

    // The end is the same point, with -0 in place of 0.
    pause = Segment { start: point, end: -(Point.zero() - point) }
    segments.insert(rng.below(segments.size + 1), pause)
  }
}

pub type FewSegments = List<Segment> where it.size <= 3

pub type Tolerance = zero | grid_step | part_of_the_gap | just_failing | near_the_bounds

pub fn tolerance_for(
  edit rng: Rng,
  kind: Tolerance,
  found: Measurement,
  magnitude: Magnitude,
) -> F64 {
  lower = found.worst.bounds.lower
  match kind {
    :zero => 0.0
    :grid_step => magnitude.factor / 4.0
    :part_of_the_gap => lower * rng.float()
    :just_failing => lower.nextafter(0.0)
    :near_the_bounds => lower + 3.0 * found.rounding * rng.float()
  }
}

pub type Joining = zero | grid_step | anything | near_a_space | infinite

pub fn joining_for(edit rng: Rng, kind: Joining, report: Report, magnitude: Magnitude) -> F64 {
  factor = magnitude.factor
  match kind {
    :zero => 0.0
    :grid_step => factor / 4.0
    :anything => factor * rng.float() * rng.float()
    :infinite => F64.infinity()
    :near_a_space => {
      paths = report.stretches.map(stretch => {
        Segment { start: stretch.start.point / factor, end: stretch.end.point / factor }
      })

      path = rng.choice(paths) else return 0.0
      spaces = paths.map(other => closest_approach(path, other).distance * factor)
      space = spaces.filter(space => space > 0.0).min() else 0.0
      max(space + report.measurement.rounding * (0.25 - 1.5 * rng.float()), 0.0)
    }
  }
}
