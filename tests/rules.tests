// The rules in NOTES.md, on random outlines, with exact arithmetic as the judge.

import graph { UnionFind }
import random { Rng }
import ../hausdorff {
  Departure, Gap, Measurement, Point, Report, Segment, Side, Spot, Stretch, Survey, check, measure,
  polyline, survey,
}
import ../src/geometry { closest_approach }
import ./support/bits { expect_identical, expect_same_summary, renumbered }
import ./support/exact { Part, is_beyond, is_within }
import ./support/shapes { Layout, dot, random_point, random_segments }

table Magnitude     | factor: F64 {
  ordinary          | 1.0
  map               | 3e6
  squares_overflow  | 1e300
  squares_underflow | 1e-200
  subnormal         | 1e-315
}

data Outlines { first: List<Segment>, second: List<Segment> }

fn Outlines.on(self, side: Side) -> [Segment] {
  if side is :first { @first } else { @second }
}

// The other checks allow for the rounding that the package reports, so it's first held to the limit
// in README.md, which is worked out here from the input alone.
fn checked_rounding(outlines: Outlines, found: Measurement) -> F64 {
  var largest = F64.smallest_normal()
  for segment in outlines.first + outlines.second {
    for number in coordinates(segment) { largest = max(largest, number.abs()) }
  }

  expect 0.0 < found.rounding <= 1.2e-13 * largest
  found.rounding
}

fn coordinates(segment: Segment) -> [F64; 4] {
  [segment.start.x, segment.start.y, segment.end.x, segment.end.y]
}

fn random_outlines(edit rng: Rng, layout: Layout, magnitude: Magnitude, most: Int) -> Outlines {
  Outlines {
    first: random_outline(edit rng, layout, magnitude.factor, most),
    second: random_outline(edit rng, layout, magnitude.factor, most),
  }
}

fn random_outline(edit rng: Rng, layout: Layout, factor: F64, most: Int) -> List<Segment> {
  count = 1 + rng.below(most)
  random_segments(edit rng, layout, count)
    .map(segment => Segment { start: segment.start * factor, end: segment.end * factor })
}

fn rearranged(edit rng: Rng, segments: [Segment]) -> List<Segment> {
  var turned = segments.map(segment => {
    if rng.chance(0.5) { Segment { start: segment.end, end: segment.start } } else { segment }
  })

  rng.shuffle(edit turned)
  turned
}

fn expect_on_its_segment(outlines: Outlines, spot: Spot, rounding: F64) {
  segment = outlines.on(spot.side)[spot.segment]
  expect counted_indexes(outlines.on(spot.side)).has(spot.segment)
  place = Part { segment, from: spot.fraction, to: spot.fraction }
  expect 0.0 <= spot.fraction <= 1.0
  expect is_within(place, [dot(spot.point.x, spot.point.y)], rounding)
}

// The witnesses show that the distance reaches the lower bound, and the upper one is close by.
fn expect_witnessed(outlines: Outlines, side: Side, gap: Gap, rounding: F64) {
  Gap { bounds, farthest, nearest } = gap
  expect farthest.side == side and nearest.side != side
  expect_on_its_segment(outlines, farthest, rounding)
  expect_on_its_segment(outlines, nearest, rounding)

  apart = farthest.point - nearest.point
  expect bounds.lower <= apart.x.hypot(apart.y) <= bounds.upper
  expect bounds.upper - bounds.lower <= 2.01 * rounding

  segment = outlines.on(side)[farthest.segment]
  place = Part { segment, from: farthest.fraction, to: farthest.fraction }
  expect bounds.lower == 0.0 or is_beyond(place, outlines.on(nearest.side), bounds.lower)
}

fn expect_right_gaps(outlines: Outlines) {
  found = measure(outlines.first, outlines.second)
  for (side, gap) in [(Side.first, found.from_first), (Side.second, found.from_second)] {
    expect_witnessed(outlines, side, gap, checked_rounding(outlines, found))
    others = outlines.on(side.other())
    expect outlines.on(side).all(segment => is_within(Part { segment }, others, gap.bounds.upper))
    expect gap.bounds.upper <= found.worst.bounds.upper
  }

  expect found.worst == found.from_first or found.worst == found.from_second
}

test "the true distance is between the bounds" (seed: u32, layout: Layout, magnitude: Magnitude) {
  var rng = random.new(seed)
  expect_right_gaps(random_outlines(edit rng, layout, magnitude, 6))
}

fn expect_stretches_stray(outlines: Outlines, report: Report, tolerance: F64) {
  rounding = checked_rounding(outlines, report.measurement)
  for stretch in report.stretches {
    Stretch { start, end, gap } = stretch
    expect [end, gap.farthest].all(
      spot => spot.side == start.side and spot.segment == start.segment
    )
    expect start.fraction <= gap.farthest.fraction <= end.fraction
    expect_on_its_segment(outlines, start, rounding)
    expect_on_its_segment(outlines, end, rounding)
    expect_witnessed(outlines, start.side, gap, rounding)

    segment = outlines.on(start.side)[start.segment]
    part = Part { segment, from: start.fraction, to: end.fraction }
    others = outlines.on(start.side.other())
    expect is_beyond(part, others, tolerance) and is_within(part, others, gap.bounds.upper)
  }
}

fn has_length(segment: Segment) -> Bool {
  segment.start.x != segment.end.x or segment.start.y != segment.end.y
}

fn expect_lone_points_listed_once(outlines: Outlines, stretches: [Stretch]) {
  named = stretches.map(stretch => (stretch.start.side, stretch.start.segment))
  for (side, index) in named {
    expect has_length(outlines.on(side)[index]) or named.count(other => other == (side, index)) == 1
  }
}

// The parts of one side that are in no stretch, on the segments that count.
fn unlisted_parts(outlines: Outlines, side: Side, stretches: [Stretch]) -> List<Part> {
  var parts = List<Part>()
  for index in counted_indexes(outlines.on(side)) {
    segment = outlines.on(side)[index]
    var from = 0.0
    for stretch in stretches {
      if stretch.start.side != side or stretch.start.segment != index { continue }
      to = stretch.start.fraction
      expect from < to or from == 0.0
      if from < to { parts.push(Part { segment, from, to }) }
      from = stretch.end.fraction
    }

    if from < 1.0 { parts.push(Part { segment, from }) }
  }

  parts
}

fn expect_right_stretches(outlines: Outlines, tolerance: F64) {
  report = check(outlines.first, outlines.second, tolerance)
  expect report.stretches.is_empty() == (report.verdict is not :failed)
  expect_stretches_stray(outlines, report, tolerance)
  expect_lone_points_listed_once(outlines, report.stretches)

  allowance = checked_rounding(outlines, report.measurement) * match report.verdict {
    :passed => 0.0
    :failed => 1.0
    :undecided => 2.0
  }

  for side in Side.all {
    for part in unlisted_parts(outlines, side, report.stretches) {
      expect is_within(part, outlines.on(side.other()), tolerance + allowance)
    }
  }
}

type Tolerance = zero | grid_step | part_of_the_gap | just_failing | near_the_bounds

fn tolerance_for(edit rng: Rng, kind: Tolerance, found: Measurement, magnitude: Magnitude) -> F64 {
  lower = found.worst.bounds.lower
  match kind {
    :zero => 0.0
    :grid_step => magnitude.factor / 4.0
    :part_of_the_gap => lower * rng.float()
    :just_failing => lower.nextafter(0.0)
    :near_the_bounds => lower + 3.0 * found.rounding * rng.float()
  }
}

test "the stretches are what strays" (
  seed: u32,
  layout: Layout,
  magnitude: Magnitude,
  kind: Tolerance,
) {
  var rng = random.new(seed)
  outlines = random_outlines(edit rng, layout, magnitude, 6)
  found = measure(outlines.first, outlines.second)
  expect_right_stretches(outlines, tolerance_for(edit rng, kind, found, magnitude))
}

test "the stretches are right in outlines with deeper trees" {
  var rng = random.new(each(0..3))
  outlines = random_outlines(edit rng, each(Layout.all), :ordinary, 50)
  lower = measure(outlines.first, outlines.second).worst.bounds.lower
  expect_right_stretches(outlines, lower / 2.0)
}

// What may happen to each segment when an outline is copied.
type Flaw = repeated | cut_in_two | nudged | lost

fn flawed_copy(edit rng: Rng, original: [Segment], flaw: Flaw) -> List<Segment> {
  var copied = List<Segment>()
  for segment in original {
    Segment { start, end } = segment
    if copied.is_empty() or rng.chance(0.5) {
      copied.push(segment)
      continue
    }

    middle = segment.point_at(rng.float())
    match flaw {
      :repeated => copied.extend([segment, segment])
      :cut_in_two => copied.extend([Segment { start, end: middle }, Segment { start: middle, end }])
      :nudged => copied.push(Segment { start, end: end * (1.0 + 1.0.ldexp(-rng.below(53))) })
      :lost => {}
    }
  }

  rearranged(edit rng, copied)
}

test "an outline is judged rightly against a flawed copy" (
  seed: u32,
  layout: Layout,
  magnitude: Magnitude,
  flaw: Flaw,
  kind: Tolerance,
) {
  var rng = random.new(seed)
  first = random_outline(edit rng, layout, magnitude.factor, 8)
  outlines = Outlines { first, second: flawed_copy(edit rng, first, flaw) }
  expect_right_gaps(outlines)
  found = measure(outlines.first, outlines.second)
  expect_right_stretches(outlines, tolerance_for(edit rng, kind, found, magnitude))
}

test "the witnesses are as far apart as the bounds say, however a copy repeats segments" (
  seed: u32,
) {
  var rng = random.new(seed)
  for layout in Layout.all {
    first = random_outline(edit rng, layout, 1.0, 100)
    outlines = Outlines { first, second: flawed_copy(edit rng, first, :repeated) }
    found = measure(outlines.first, outlines.second)
    expect_witnessed(outlines, :first, found.from_first, checked_rounding(outlines, found))
    expect_witnessed(outlines, :second, found.from_second, checked_rounding(outlines, found))
  }
}

type FewSegments = List<Segment> where it.size <= 3

test "any floats at all are checked rightly or refused" (
  first: FewSegments,
  second: FewSegments,
  tolerance: F64,
) {
  is_finite = (first + second).all(segment => coordinates(segment).all(x => x.is_finite()))
  if is_finite and first.size > 0 and second.size > 0 and tolerance >= 0.0 {
    expect_right_stretches(Outlines { first, second }, tolerance)
  } else {
    expect check(first, second, tolerance) fails _
  }
}

fn stretch_ends(report: Report) -> List<(F64, F64)> {
  report.stretches
    .flat_map(stretch => [stretch.start, stretch.end].map(spot => (spot.point.x, spot.point.y)))
    .sorted()
}

fn expect_order_ignored(seed: u32, layout: Layout, kind: Tolerance) {
  var rng = random.new(seed)
  Outlines { first, second } = random_outlines(edit rng, layout, :ordinary, 40)
  tolerance = tolerance_for(edit rng, kind, measure(first, second), :ordinary)
  before = check(first, second, tolerance)
  after = check(rearranged(edit rng, first), rearranged(edit rng, second), tolerance)
  expect before.verdict == after.verdict and stretch_ends(before) == stretch_ends(after)

  Gap { bounds, farthest, nearest } = before.measurement.worst
  expect bounds == after.measurement.worst.bounds and bounds == measure(second, first).worst.bounds
  expect farthest.point == after.measurement.worst.farthest.point
  expect nearest.point == after.measurement.worst.nearest.point
}

test "order and direction change no result" (seed: u32, layout: Layout, kind: Tolerance) {
  expect_order_ignored(seed, layout, kind)
}

test "the worst gap has the higher lower bound when the upper bounds tie" {
  expect_order_ignored(2576773651, :grid, :zero)
}

fn path_of(stretch: Stretch) -> Segment {
  Segment { start: stretch.start.point, end: stretch.end.point }
}

// For each stretch, the first one that a chain of neighbors links it to.
fn exact_chains(stretches: [Stretch], distance: F64) -> List<Int> {
  var chains = UnionFind.new()
  for a, stretch in stretches {
    for b, other in stretches[..a] {
      if stretch.start.side != other.start.side or chains.find(a) == chains.find(b) { continue }
      if distance == F64.infinity()
          or not is_beyond(Part { segment: path_of(stretch) }, [path_of(other)], distance) {
        _ = chains.union(a, b)
      }
    }
  }

  List.filled_by(stretches.size, index => chains.find(index))
}

fn expect_right_chains(found: Survey, distance: F64, rounding: F64) {
  stretches = found.report.stretches
  expect found.departures.flat_map(departure => departure.stretches).sorted()
    == List.filled_by(stretches.size, index => index)

  needed = exact_chains(stretches, distance)
  allowed = exact_chains(stretches, distance + rounding)
  for departure in found.departures {
    expect departure.stretches.is_sorted()
    for index in departure.stretches {
      expect departure.stretches.has(needed[index])
      expect allowed[index] == allowed[departure.stretches[0]]
    }
  }
}

// Lengths are compared at this part of their size, so that the model's sums can't overflow.
const shrink = 1.0 / 16.0

fn is_repeat(a: Segment, b: Segment) -> Bool {
  a == b or a == Segment { start: b.end, end: b.start }
}

// Cuts each different segment at the ends of all of its parts, and adds up the cuts that any holds.
fn shrunk_length(parts: [Part]) -> F64 {
  var length = 0.0
  for at, part in parts {
    Segment { start, end } = part.segment
    if parts[..at].any(earlier => is_repeat(earlier.segment, part.segment)) { continue }
    spans = parts.filter(other => is_repeat(other.segment, part.segment)).map(other => {
      if other.segment.start == start {
        (other.from, other.to)
      } else {
        (1.0 - other.to, 1.0 - other.from)
      }
    })

    run = end * shrink - start * shrink
    cuts = spans.flat_map(((from, to)) => [from, to]).sorted()
    for i in 1..cuts.size {
      if spans.any(((from, to)) => from <= cuts[i - 1] and cuts[i] <= to) {
        length += (cuts[i] - cuts[i - 1]) * run.x.hypot(run.y)
      }
    }
  }

  length
}

fn expect_length(found: F64, parts: [Part], rounding: F64) {
  expected = shrunk_length(parts)
  if found == F64.infinity() {
    expect expected > F64.max_value() * shrink
  } else {
    expect (found - expected / shrink).abs() <= rounding * F64(parts.size) + 1e-9 * found
      or (found == F64.max_value() and expected <= found * shrink * (1.0 + 1e-9))
  }
}

fn parts_of(outlines: Outlines, stretches: [Stretch]) -> List<Part> {
  stretches.map(stretch => Part {
    segment: outlines.on(stretch.start.side)[stretch.start.segment],
    from: stretch.start.fraction,
    to: stretch.end.fraction,
  })
}

fn expect_sums_up(departure: Departure, own: [Stretch]) {
  expect own.all(stretch => stretch.start.side == departure.side)
  expect own.any(stretch => stretch.gap == departure.gap)
  expect own.all(stretch => stretch.gap.bounds.upper <= departure.gap.bounds.upper)

  ends = own.flat_map(stretch => [stretch.start.point, stretch.end.point])
  (xs, ys) = (ends.map(end => end.x), ends.map(end => end.y))
  expect xs.min() == departure.box.low.x and xs.max() == departure.box.high.x
  expect ys.min() == departure.box.low.y and ys.max() == departure.box.high.y
}

fn expect_ranked(departures: [Departure]) {
  for at in 1..departures.size {
    (before, after) = (departures[at - 1], departures[at])
    expect before.gap.bounds.upper >= after.gap.bounds.upper
    if before.gap.bounds.upper == after.gap.bounds.upper {
      expect if before.side == after.side {
        before.length >= after.length
      } else {
        before.side == :first
      }
    }
  }
}

fn expect_right_survey(outlines: Outlines, tolerance: F64, distance: F64) {
  found = survey(outlines.first, outlines.second, tolerance, distance)
  expect found.report == check(outlines.first, outlines.second, tolerance)
  rounding = checked_rounding(outlines, found.report.measurement)
  expect_right_chains(found, distance, rounding)
  expect_ranked(found.departures)
  if found.departures.first() is some(top) {
    expect top.gap.bounds.upper >= found.report.measurement.worst.bounds.lower
  }

  for departure in found.departures {
    own = departure.stretches.map(index => found.report.stretches[index])
    expect_sums_up(departure, own)
    expect_length(departure.length, parts_of(outlines, own), rounding)
  }

  for (side, totals) in [(Side.first, found.first), (Side.second, found.second)] {
    strays = found.report.stretches.filter(stretch => stretch.start.side == side)
    expect_length(totals.whole, outlines.on(side).map(segment => Part { segment }), rounding)
    expect_length(totals.stray, parts_of(outlines, strays), rounding)
    expect totals.stray <= totals.whole
  }
}

type Joining = zero | grid_step | anything | near_a_space | infinite

fn joining_for(edit rng: Rng, kind: Joining, report: Report, magnitude: Magnitude) -> F64 {
  factor = magnitude.factor
  match kind {
    :zero => 0.0
    :grid_step => factor / 4.0
    :anything => factor * rng.float() * rng.float()
    :infinite => F64.infinity()
    :near_a_space => {
      paths = report.stretches.map(stretch => {
        Segment { start: stretch.start.point / factor, end: stretch.end.point / factor }
      })

      path = rng.choice(paths) else return 0.0
      spaces = paths.map(other => closest_approach(path, other).distance * factor)
      space = spaces.filter(space => space > 0.0).min() else 0.0
      max(space + report.measurement.rounding * (0.25 - 1.5 * rng.float()), 0.0)
    }
  }
}

// Outlines in which some segments are repeated, and everything is in any order and direction.
fn outlines_with_repeats(
  edit rng: Rng,
  layout: Layout,
  magnitude: Magnitude,
  most: Int,
) -> Outlines {
  Outlines { first, second } = random_outlines(edit rng, layout, magnitude, most)
  Outlines { first: flawed_copy(edit rng, first, :repeated), second }
}

test "the departures are the chains of stretches, summed up and ranked" (
  seed: u32,
  layout: Layout,
  magnitude: Magnitude,
  kind: Tolerance,
  joining: Joining,
) {
  var rng = random.new(seed)
  outlines = outlines_with_repeats(edit rng, layout, magnitude, 8)
  tolerance = tolerance_for(edit rng, kind, measure(outlines.first, outlines.second), magnitude)
  report = check(outlines.first, outlines.second, tolerance)
  expect_right_survey(outlines, tolerance, joining_for(edit rng, joining, report, magnitude))
}

test "any floats at all are surveyed rightly or refused" (
  first: FewSegments,
  second: FewSegments,
  tolerance: F64,
  distance: F64,
) {
  is_finite = (first + second).all(segment => coordinates(segment).all(x => x.is_finite()))
  if is_finite and first.size > 0 and second.size > 0 and tolerance >= 0.0 and distance >= 0.0 {
    expect_right_survey(Outlines { first, second }, tolerance, distance)
  } else {
    expect survey(first, second, tolerance, distance) fails _
  }
}

test "order and direction change no bit of the departures or the totals" (
  seed: u32,
  layout: Layout,
  magnitude: Magnitude,
  kind: Tolerance,
  joining: Joining,
) {
  var rng = random.new(seed)
  Outlines { first, second } = outlines_with_repeats(edit rng, layout, magnitude, 30)
  tolerance = tolerance_for(edit rng, kind, measure(first, second), magnitude)
  distance = joining_for(edit rng, joining, check(first, second, tolerance), magnitude)
  after = survey(rearranged(edit rng, first), rearranged(edit rng, second), tolerance, distance)
  expect_same_summary(after, survey(first, second, tolerance, distance))
}

// One stroke, in any order and direction, in which the pen rests at some of its points.
fn resting_stroke(edit rng: Rng, layout: Layout, magnitude: Magnitude) -> List<Segment> {
  points = List.filled_by(1 + rng.below(6), _ => random_point(edit rng, layout) * magnitude.factor)
  rested = points.flat_map(point => List.filled(1 + rng.below(3), point))
  rearranged(edit rng, polyline(rested))
}

test "strokes with pauses are checked and surveyed rightly, in any order" (
  seed: u32,
  layout: Layout,
  magnitude: Magnitude,
  kind: Tolerance,
  joining: Joining,
) {
  var rng = random.new(seed)
  first = resting_stroke(edit rng, layout, magnitude)
  second = resting_stroke(edit rng, layout, magnitude)
  outlines = Outlines { first, second }
  tolerance = tolerance_for(edit rng, kind, measure(first, second), magnitude)
  distance = joining_for(edit rng, joining, check(first, second, tolerance), magnitude)
  expect_right_stretches(outlines, tolerance)
  expect_right_survey(outlines, tolerance, distance)

  after = survey(rearranged(edit rng, first), rearranged(edit rng, second), tolerance, distance)
  expect_same_summary(after, survey(first, second, tolerance, distance))
}

// The model of which segments count: all but a stroke's pauses and a lone point's repeats.
fn counted_indexes(segments: [Segment]) -> List<Int> {
  List.filled_by(segments.size, index => index).filter(index => {
    point = segments[index].start
    has_length(segments[index])
      or not (segments[..index].has(segments[index])
        or segments.any(line => has_length(line) and (line.start == point or line.end == point)))
  })
}

// Adds pauses anywhere in the list: at the ends of segments, partway along them, and elsewhere.
fn add_pauses(edit rng: Rng, edit segments: List<Segment>, layout: Layout, magnitude: Magnitude) {
  for _ in 0..rng.below(12) {
    segment = segments[rng.below(segments.size)]
    point = match rng.below(6) {
      0 => random_point(edit rng, layout) * magnitude.factor
      1 => segment.point_at(0.5)
      2 | 3 => segment.start
      else => segment.end
    }

    // The end is the same point, with -0 in place of 0.
    pause = Segment { start: point, end: -(Point.zero() - point) }
    segments.insert(rng.below(segments.size + 1), pause)
  }
}

fn expect_pauses_ignored(
  edit rng: Rng,
  outlines: Outlines,
  magnitude: Magnitude,
  kind: Tolerance,
  joining: Joining,
) {
  Outlines { first, second } = outlines
  (in_first, in_second) = (counted_indexes(first), counted_indexes(second))
  plain = Outlines { first: in_first.map(at => first[at]), second: in_second.map(at => second[at]) }

  tolerance = tolerance_for(edit rng, kind, measure(plain.first, plain.second), magnitude)
  distance = joining_for(edit rng, joining, check(plain.first, plain.second, tolerance), magnitude)
  expected = survey(plain.first, plain.second, tolerance, distance)
  found = survey(first, second, tolerance, distance)
  expect_identical(found, renumbered(expected, in_first, in_second))
  expect found.report == check(first, second, tolerance)
  expect found.report.measurement == measure(first, second)
}

test "pauses and a lone point's repeats change nothing but the segment numbers" (
  seed: u32,
  layout: Layout,
  magnitude: Magnitude,
  kind: Tolerance,
  joining: Joining,
) {
  var rng = random.new(seed)
  var first = random_outline(edit rng, layout, magnitude.factor, 8)
  var second = if rng.chance(0.5) {
    flawed_copy(edit rng, first, Flaw.all[rng.below(Flaw.all.size)])
  } else {
    random_outline(edit rng, layout, magnitude.factor, 8)
  }

  add_pauses(edit rng, edit first, layout, magnitude)
  add_pauses(edit rng, edit second, layout, magnitude)
  expect_pauses_ignored(edit rng, Outlines { first, second }, magnitude, kind, joining)
}

test "a pen that rests gets the same answer as one that doesn't" (
  seed: u32,
  layout: Layout,
  joining: Joining,
) {
  var rng = random.new(seed)
  first = resting_stroke(edit rng, layout, :ordinary)
  second = resting_stroke(edit rng, layout, :ordinary)
  expect_pauses_ignored(
    edit rng,
    Outlines { first, second },
    :ordinary,
    each(Tolerance.all),
    joining,
  )
}
