// Compares two surveys bit for bit. `==` alone would miss the sign of a zero.

import ../../hausdorff { Departure, Gap, Point, Spot, Survey }

pub fn expect_identical(found: Survey, expected: Survey) {
  expect found == expected and bits_of(found) == bits_of(expected)
}

// They may list their stretches differently, but have the same totals and the same departures.
pub fn expect_same_summary(found: Survey, expected: Survey) {
  expect bits_of(found).summary == bits_of(expected).summary
}

// Every float in a survey. `summary` has those of the totals and the departures, with their sides.
// `rest` has the report's, and the fractions, which depend on how the segments were listed.
data Bits { summary: List<u64>, rest: List<u64> }

fn bits_of(found: Survey) -> Bits {
  Survey { report, departures, first, second } = found
  var summary: List<F64> = [first.whole, first.stray, second.whole, second.stray]
  var rest: List<F64> = [report.measurement.rounding]
  for departure in departures {
    Departure { side, gap, length, box, .. } = departure
    summary += numbers_in(gap) + coordinates([box.low, box.high]) + [F64(Int(side)), length]
    rest.extend([gap.farthest.fraction, gap.nearest.fraction])
  }

  gaps = report.stretches.map(stretch => stretch.gap)
    + [report.measurement.worst, report.measurement.from_first, report.measurement.from_second]
  for gap in gaps {
    rest += numbers_in(gap) + [gap.farthest.fraction, gap.nearest.fraction]
  }

  for stretch in report.stretches {
    (start, end) = (stretch.start, stretch.end)
    rest += coordinates([start.point, end.point]) + [start.fraction, end.fraction]
  }

  Bits { summary: summary.map(number => number.bits()), rest: rest.map(number => number.bits()) }
}

// Its bounds and its witness points.
fn numbers_in(gap: Gap) -> List<F64> {
  coordinates([gap.farthest.point, gap.nearest.point]) + [gap.bounds.lower, gap.bounds.upper]
}

fn coordinates(points: [Point]) -> List<F64> { points.flat_map(point => [point.x, point.y]) }

// The same survey, with segment i of each outline given the number that's at i in its list.
pub fn renumbered(take found: Survey, first: [Int], second: [Int]) -> Survey {
  renumber_gap(edit found.report.measurement.worst, first, second)
  renumber_gap(edit found.report.measurement.from_first, first, second)
  renumber_gap(edit found.report.measurement.from_second, first, second)
  for edit departure in found.departures { renumber_gap(edit departure.gap, first, second) }
  for edit stretch in found.report.stretches {
    renumber(edit stretch.start, first, second)
    renumber(edit stretch.end, first, second)
    renumber_gap(edit stretch.gap, first, second)
  }

  found
}

fn renumber_gap(edit gap: Gap, first: [Int], second: [Int]) {
  renumber(edit gap.farthest, first, second)
  renumber(edit gap.nearest, first, second)
}

fn renumber(edit spot: Spot, first: [Int], second: [Int]) {
  spot.segment = if spot.side is :first { first[spot.segment] } else { second[spot.segment] }
}
