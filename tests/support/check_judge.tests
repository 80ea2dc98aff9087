// Judges a measurement or a check by the rules in NOTES.md, in exact arithmetic.

import ../../hausdorff { Gap, Measurement, Report, Segment, Side, Spot, Stretch, check, measure }
import ./exact { Part, is_beyond, is_within }
import ./generators { Outlines }
import ./shapes { dot }

// The other checks allow for the rounding that the package reports, so it's first held to the limit
// in README.md, which is worked out here from the input alone.
pub fn checked_rounding(outlines: Outlines, found: Measurement) -> F64 {
  var largest = F64.smallest_normal()
  for segment in outlines.first + outlines.second {
    for number in coordinates(segment) { largest = max(largest, number.abs()) }
  }

  expect 0.0 < found.rounding <= 1.2e-13 * largest
  found.rounding
}

pub fn coordinates(segment: Segment) -> [F64; 4] {
  [segment.start.x, segment.start.y, segment.end.x, segment.end.y]
}

fn has_length(segment: Segment) -> Bool {
  segment.start.x != segment.end.x or segment.start.y != segment.end.y
}

// The model of which segments count: all but a stroke's pauses and a lone point's repeats.
pub fn counted_indexes(segments: [Segment]) -> List<Int> {
  List.filled_by(segments.size, index => index).filter(index => {
    point = segments[index].start
    has_length(segments[index])
      or not (segments[..index].has(segments[index])
        or segments.any(line => has_length(line) and (line.start == point or line.end == point)))
  })
}

fn expect_on_its_segment(outlines: Outlines, spot: Spot, rounding: F64) {
  segment = outlines.on(spot.side)[spot.segment]
  expect counted_indexes(outlines.on(spot.side)).has(spot.segment)
  place = Part { segment, from: spot.fraction, to: spot.fraction }
  expect 0.0 <= spot.fraction <= 1.0
  expect is_within(place, [dot(spot.point.x, spot.point.y)], rounding)
}

// The witnesses show that the distance reaches the lower bound, and the upper one is close by.
pub fn expect_witnessed(outlines: Outlines, side: Side, gap: Gap, rounding: F64) {
  Gap { bounds, farthest, nearest } = gap
  expect farthest.side == side and nearest.side != side
  expect_on_its_segment(outlines, farthest, rounding)
  expect_on_its_segment(outlines, nearest, rounding)

  apart = farthest.point - nearest.point
  expect bounds.lower <= apart.x.hypot(apart.y) <= bounds.upper
  expect bounds.upper - bounds.lower <= 2.01 * rounding

  segment = outlines.on(side)[farthest.segment]
  place = Part { segment, from: farthest.fraction, to: farthest.fraction }
  expect bounds.lower == 0.0 or is_beyond(place, outlines.on(nearest.side), bounds.lower)
}

pub fn expect_right_gaps(outlines: Outlines) {
  found = measure(outlines.first, outlines.second)
  for (side, gap) in [(Side.first, found.from_first), (Side.second, found.from_second)] {
    expect_witnessed(outlines, side, gap, checked_rounding(outlines, found))
    others = outlines.on(side.other())
    expect outlines.on(side).all(segment => is_within(Part { segment }, others, gap.bounds.upper))
    expect gap.bounds.upper <= found.worst.bounds.upper
  }

  expect found.worst == found.from_first or found.worst == found.from_second
}

fn expect_stretches_stray(outlines: Outlines, report: Report, tolerance: F64) {
  rounding = checked_rounding(outlines, report.measurement)
  for stretch in report.stretches {
    Stretch { start, end, gap } = stretch
    expect [end, gap.farthest].all(
      spot => spot.side == start.side and spot.segment == start.segment
    )
    expect start.fraction <= gap.farthest.fraction <= end.fraction
    expect_on_its_segment(outlines, start, rounding)
    expect_on_its_segment(outlines, end, rounding)
    expect_witnessed(outlines, start.side, gap, rounding)

    segment = outlines.on(start.side)[start.segment]
    part = Part { segment, from: start.fraction, to: end.fraction }
    others = outlines.on(start.side.other())
    expect is_beyond(part, others, tolerance) and is_within(part, others, gap.bounds.upper)
  }
}

fn expect_lone_points_listed_once(outlines: Outlines, stretches: [Stretch]) {
  named = stretches.map(stretch => (stretch.start.side, stretch.start.segment))
  for (side, index) in named {
    expect has_length(outlines.on(side)[index]) or named.count(other => other == (side, index)) == 1
  }
}

// The parts of one side that are in no stretch, on the segments that count.
fn unlisted_parts(outlines: Outlines, side: Side, stretches: [Stretch]) -> List<Part> {
  var parts = List<Part>()
  for index in counted_indexes(outlines.on(side)) {
    segment = outlines.on(side)[index]
    var from = 0.0
    for stretch in stretches {
      if stretch.start.side != side or stretch.start.segment != index { continue }
      to = stretch.start.fraction
      expect from < to or from == 0.0
      if from < to { parts.push(Part { segment, from, to }) }
      from = stretch.end.fraction
    }

    if from < 1.0 { parts.push(Part { segment, from }) }
  }

  parts
}

pub fn expect_right_stretches(outlines: Outlines, tolerance: F64) {
  report = check(outlines.first, outlines.second, tolerance)
  expect report.stretches.is_empty() == (report.verdict is not :failed)
  expect_stretches_stray(outlines, report, tolerance)
  expect_lone_points_listed_once(outlines, report.stretches)

  allowance = checked_rounding(outlines, report.measurement) * match report.verdict {
    :passed => 0.0
    :failed => 1.0
    :undecided => 2.0
  }

  for side in Side.all {
    for part in unlisted_parts(outlines, side, report.stretches) {
      expect is_within(part, outlines.on(side.other()), tolerance + allowance)
    }
  }
}
