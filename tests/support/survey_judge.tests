// Judges a survey's departures and totals by the rules in NOTES.md, given its stretches.

import graph { UnionFind }
import ../../hausdorff { Departure, Segment, Side, Stretch, Survey, check, survey }
import ./check_judge { checked_rounding }
import ./exact { Part, is_beyond }
import ./generators { Outlines }

fn path_of(stretch: Stretch) -> Segment {
  Segment { start: stretch.start.point, end: stretch.end.point }
}

// For each stretch, the first one that a chain of neighbors links it to.
fn exact_chains(stretches: [Stretch], distance: F64) -> List<Int> {
  var chains = UnionFind.new()
  for a, stretch in stretches {
    for b, other in stretches[..a] {
      if stretch.start.side != other.start.side or chains.find(a) == chains.find(b) { continue }
      if distance == F64.infinity()
          or not is_beyond(Part { segment: path_of(stretch) }, [path_of(other)], distance) {
        _ = chains.union(a, b)
      }
    }
  }

  List.filled_by(stretches.size, index => chains.find(index))
}

fn expect_right_chains(found: Survey, distance: F64, rounding: F64) {
  stretches = found.report.stretches
  expect found.departures.flat_map(departure => departure.stretches).sorted()
    == List.filled_by(stretches.size, index => index)

  needed = exact_chains(stretches, distance)
  allowed = exact_chains(stretches, distance + rounding)
  for departure in found.departures {
    expect departure.stretches.is_sorted()
    for index in departure.stretches {
      expect departure.stretches.has(needed[index])
      expect allowed[index] == allowed[departure.stretches[0]]
    }
  }
}

// Lengths are compared at this part of their size, so that the model's sums can't overflow.
const shrink = 1.0 / 16.0

fn is_repeat(a: Segment, b: Segment) -> Bool {
  a == b or a == Segment { start: b.end, end: b.start }
}

// Cuts each different segment at the ends of all of its parts, and adds up the cuts that any holds.
fn shrunk_length(parts: [Part]) -> F64 {
  var length = 0.0
  for at, part in parts {
    Segment { start, end } = part.segment
    if parts[..at].any(earlier => is_repeat(earlier.segment, part.segment)) { continue }
    spans = parts.filter(other => is_repeat(other.segment, part.segment)).map(other => {
      if other.segment.start == start {
        (other.from, other.to)
      } else {
        (1.0 - other.to, 1.0 - other.from)
      }
    })

    run = end * shrink - start * shrink
    cuts = spans.flat_map(((from, to)) => [from, to]).sorted()
    for i in 1..cuts.size {
      if spans.any(((from, to)) => from <= cuts[i - 1] and cuts[i] <= to) {
        length += (cuts[i] - cuts[i - 1]) * run.x.hypot(run.y)
      }
    }
  }

  length
}

fn expect_length(found: F64, parts: [Part], rounding: F64) {
  expected = shrunk_length(parts)
  if found == F64.infinity() {
    expect expected > F64.max_value() * shrink
  } else {
    expect (found - expected / shrink).abs() <= rounding * F64(parts.size) + 1e-9 * found
      or (found == F64.max_value() and expected <= found * shrink * (1.0 + 1e-9))
  }
}

fn parts_of(outlines: Outlines, stretches: [Stretch]) -> List<Part> {
  stretches.map(stretch => Part {
    segment: outlines.on(stretch.start.side)[stretch.start.segment],
    from: stretch.start.fraction,
    to: stretch.end.fraction,
  })
}

fn expect_sums_up(departure: Departure, own: [Stretch]) {
  expect own.all(stretch => stretch.start.side == departure.side)
  expect own.any(stretch => stretch.gap == departure.gap)
  expect own.all(stretch => stretch.gap.bounds.upper <= departure.gap.bounds.upper)

  ends = own.flat_map(stretch => [stretch.start.point, stretch.end.point])
  (xs, ys) = (ends.map(end => end.x), ends.map(end => end.y))
  expect xs.min() == departure.box.low.x and xs.max() == departure.box.high.x
  expect ys.min() == departure.box.low.y and ys.max() == departure.box.high.y
}

fn expect_ranked(departures: [Departure]) {
  for at in 1..departures.size {
    (before, after) = (departures[at - 1], departures[at])
    expect before.gap.bounds.upper >= after.gap.bounds.upper
    if before.gap.bounds.upper == after.gap.bounds.upper {
      expect if before.side == after.side {
        before.length >= after.length
      } else {
        before.side == :first
      }
    }
  }
}

pub fn expect_right_survey(outlines: Outlines, tolerance: F64, distance: F64) {
  found = survey(outlines.first, outlines.second, tolerance, distance)
  expect found.report == check(outlines.first, outlines.second, tolerance)
  rounding = checked_rounding(outlines, found.report.measurement)
  expect_right_chains(found, distance, rounding)
  expect_ranked(found.departures)
  if found.departures.first() is some(top) {
    expect top.gap.bounds.upper >= found.report.measurement.worst.bounds.lower
  }

  for departure in found.departures {
    own = departure.stretches.map(index => found.report.stretches[index])
    expect_sums_up(departure, own)
    expect_length(departure.length, parts_of(outlines, own), rounding)
  }

  for (side, totals) in [(Side.first, found.first), (Side.second, found.second)] {
    strays = found.report.stretches.filter(stretch => stretch.start.side == side)
    expect_length(totals.whole, outlines.on(side).map(segment => Part { segment }), rounding)
    expect_length(totals.stray, parts_of(outlines, strays), rounding)
    expect totals.stray <= totals.whole
  }
}
