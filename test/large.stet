// Checks large and awkward outlines whose answers are known, and that none takes too long. An
// argument sets the number of segments.
import hausdorff { Point, Segment, polyline }
import math { pi }
import random
import ./support/harness { circle, count_argument, describe, require_in_time, require_right, timed }

data Case {
  name: Text,
  first: List<Segment>,
  second: List<Segment>,
  tolerance: F64,
  distance: F64,
  stretches: Int,
}

// About ten times what the slowest case takes, so a slow machine passes and quadratic work doesn't.
const time_for_each_segment = 300us

// Each corner of one polygon is opposite the middle of an edge of the other, so they all tie.
fn resampled_circle(count: Size) -> Case {
  Case {
    name: "resampled circle",
    first: circle(count, 1e3),
    second: circle(count, 1e3, phase: 0.5),
    tolerance: 1.0,
    distance: 1e3 * (1.0 - (pi / F64(count)).cos()),
    stretches: 0,
  }
}

// Every point has a great many edges that are almost its nearest.
fn nested_circles(count: Size) -> Case {
  Case {
    name: "nested circles",
    first: circle(count, 1.0),
    second: circle(count, 100.0),
    tolerance: 1.0,
    distance: 99.0,
    stretches: 2 * count,
  }
}

// One long edge has to be cut at every hole.
fn dashed_line(count: Size) -> Case {
  step = Point { x: 3.0, y: 4.0 }
  Case {
    name: "dashed line",
    first: [Segment { start: step * 0.0, end: step * F64(2 * count - 1) }],
    second: List.filled_by(count, i => Segment {
      start: step * F64(2 * i),
      end: step * F64(2 * i + 1),
    }),
    tolerance: 1.0,
    distance: 2.5,
    stretches: count - 1,
  }
}

// Long slanted strokes, whose upright bounding boxes would all overlap.
fn hatching(count: Size) -> Case {
  strokes = List.filled_by(count, i => {
    start = Point { x: F64(i), y: 0.0 }
    Segment { start, end: start + Point { x: 3.0, y: 4.0 } * F64(count) }
  })

  shift = Point { x: 0.25, y: 0.0 }
  Case {
    name: "hatching",
    first: strokes.map(stroke => Segment { start: stroke.start + shift, end: stroke.end + shift }),
    second: strokes,
    tolerance: 0.1,
    distance: 0.25,
    stretches: 2 * count,
  }
}

// A shaky line with one spike, against its simplification.
fn shaky_line(count: Size) -> Case {
  var rng = random.new(1)
  var points = List.filled_by(count + 1, i => Point { x: F64(i), y: rng.float() - 0.5 })
  points[count / 3].y = 7.0
  Case {
    name: "shaky line",
    first: polyline(points),
    second: [Segment { start: Point { x: 0.0, y: 0.0 }, end: Point { x: F64(count), y: 0.0 } }],
    tolerance: 2.0,
    distance: 7.0,
    stretches: 2,
  }
}

// Every copy of a repeated segment ties for the nearest, give or take rounding.
fn repeated_segment(count: Size) -> Case {
  original = Segment { start: Point { x: 0.0, y: 4.0 }, end: Point { x: 3.0, y: 0.0 } }
  aside = Point { x: 0.8, y: 0.6 }
  parallel = Segment { start: original.start + aside, end: original.end + aside }
  behind = List.filled_by(count, i => original.point_at(F64(i) / F64(count)) + aside * 2.0)
  Case {
    name: "repeated segment",
    first: List.filled(count, original),
    second: polyline(behind) + [parallel],
    tolerance: 1.5,
    distance: 2.0,
    stretches: count - 1,
  }
}

// A recording, in seconds and 16-bit levels, against a copy with one peak raised. Its strokes are
// far longer than they are apart.
fn waveform(count: Size) -> Case {
  var rng = random.new(1)
  var samples = List.filled_by(count + 1, i => {
    Point { x: F64(i) / 44_100.0, y: 30_000.0 * (F64(i) * 0.06).sin() * rng.float() }
  })

  samples[count / 3].y = 32_000.0
  original = polyline(samples)
  samples[count / 3].y += 5.0
  Case {
    name: "waveform",
    first: original,
    second: polyline(samples),
    tolerance: 1.0,
    distance: 5.0,
    stretches: 2,
  }
}

// Lines that all have the same middle, against a copy with one of them lengthened.
fn diameters(count: Size) -> Case {
  original = List.filled_by(count, i => {
    angle = pi * F64(i) / F64(count)
    end = Point { x: angle.cos(), y: angle.sin() } * 1e3
    Segment { start: -end, end }
  })

  Case {
    name: "diameters",
    first: original,
    second: original[1..] + [Segment { ..original[0], end: Point { x: 1005.0, y: 0.0 } }],
    tolerance: 1.0,
    distance: 5.0,
    stretches: 1,
  }
}

// The pen rests at the tip of a bump, and again at a point where it draws nothing.
fn long_rests(count: Size) -> Case {
  (start, end) = (Point { x: 0.0, y: 0.0 }, Point { x: 10.0, y: 0.0 })
  tip = List.filled(count / 2, Point { x: 5.0, y: 2.0 })
  tap = List.filled(count / 2, Point { x: 9.0, y: -1.75 })
  Case {
    name: "long rests",
    first: polyline([start] + tip + [end]) + polyline(tap),
    second: [Segment { start, end }],
    tolerance: 1.5,
    distance: 2.0,
    stretches: 4,
  }
}

// Every edge of the circle is the nearest to its center, where the pen rests after a stroke.
fn rest_at_the_center(count: Size) -> Case {
  Case {
    name: "rest at the center",
    first: polyline([Point { x: 100.0, y: 0.0 }] + List.filled(count + 1, Point.zero())),
    second: circle(100_000, 100.0),
    tolerance: 1.0,
    distance: 100.0,
    stretches: 1 + 99_682,
  }
}

fn lone_point_at_the_center(count: Size) -> Case {
  Case {
    name: "lone point at the center",
    first: polyline(List.filled(count + 1, Point.zero())),
    second: circle(100_000, 100.0),
    tolerance: 1.0,
    distance: 100.0,
    stretches: 1 + 100_000,
  }
}

// Whether the spot is on a pause that the segment before it ends at.
fn is_late_pause(case: Case, spot: hausdorff.Spot) -> Bool {
  segments = if spot.side is :first { case.first } else { case.second }
  Segment { start, end } = segments[spot.segment]
  start == end and spot.segment > 0 and segments[spot.segment - 1].end == start
}

fn run(case: Case, time_limit: Duration) {
  (report, time) = timed(() => hausdorff.check(case.first, case.second, case.tolerance))
  Console.print("{case.name}: {time.ms()} ms")

  bounds = report.measurement.worst.bounds
  is_right = bounds.lower <= case.distance <= bounds.upper
    and report.stretches.size == case.stretches
    and not report.stretches.any(stretch => is_late_pause(case, stretch.start))
  require_right(case.name, is_right, describe(report))
  require_in_time(case.name, time, time_limit)
}

fn main() {
  count = count_argument(otherwise: 100_000)
  time_limit = 1s + time_for_each_segment * count
  run(resampled_circle(count), time_limit)
  run(nested_circles(count), time_limit)
  run(dashed_line(count), time_limit)
  run(hatching(count), time_limit)
  run(shaky_line(count), time_limit)
  run(repeated_segment(count), time_limit)
  run(waveform(count), time_limit)
  run(diameters(count), time_limit)
  run(long_rests(count), time_limit)

  // A rest costs little more than reading it. These take about a tenth of their limit.
  run(rest_at_the_center(count), 1s + 1us * count)
  run(lone_point_at_the_center(count), 1s + 1us * count)
}
