// Joins a report's stretches into departures, and adds up lengths. The stretches are listed as the
// caller's segments were, so they're first put in a standard order and direction. That way, how
// the segments were listed can't change even the last bit of a result.

import math { exact_sum }
import ../hausdorff { Departure, Extent, Report, Stretch, Survey, Totals }
import ./bounds { is_above }
import ./chains { chain_labels }
import ./geometry { Segment, ends_fit }
import ./keys { SegmentKey, is_reversed, key_of, segment_of }
import ./outline { Outline }
import ./promises { are_disjoint, is_ranked, lists_each_once, sums_up }
import ./scale { Scale }
import ./scene { Side }

// All that a summary needs of an outline: the caller's list, and its whole length.
pub data Source { segments: [Segment], whole: F64 }

// A repeated segment counts once.
pub fn whole_length(outline: Outline, scale: Scale) -> F64 {
  claim not result.is_nan()

  var distinct = copy outline.segments
  distinct.dedup()
  scale.restore_sum(exact_sum(distinct.map(segment => scale.apply(segment).length())))
}

// The report is the one that a check of these outlines gave, and the scale is the one that it used.
internal fn summarize(
  take report: Report,
  first: Source,
  second: Source,
  scale: Scale,
  joining_distance: F64,
) -> Survey {
  proved require are_on(report.stretches, :first, first, scale)
  proved require are_on(report.stretches, :second, second, scale)
  claim identical(result.report, report)
  claim lists_each_once(result.departures, report.stretches.size)
  claim every departure in result.departures { sums_up(departure, report.stretches) }
  claim is_ranked(result.departures)
  claim result.first.stray <= result.first.whole and result.second.stray <= result.second.whole

  (from_first, first_totals) =
    summarize_side(:first, first, report.stretches, scale, joining_distance)
  (from_second, second_totals) =
    summarize_side(:second, second, report.stretches, scale, joining_distance)
  proof sides_list_each_once(from_first, from_second, report.stretches)
  Survey {
    departures: ranked(from_first + from_second),
    first: first_totals,
    second: second_totals,
    report,
  }
}

fn summarize_side(
  side: Side,
  source: Source,
  stretches: [Stretch],
  scale: Scale,
  joining_distance: F64,
) -> (List<Departure>, Totals) {
  proved require are_on(stretches, side, source, scale)
  claim every departure in result.0 {
    sums_up(departure, stretches) and not departure.length.is_nan() and departure.side == side
  }

  claim every index, stretch in stretches {
    stretch.start.side != side or any departure in result.0 { departure.stretches.has(index) }
  }

  claim are_disjoint(result.0) and result.1.stray <= result.1.whole

  portions = portions_of(side, source.segments, stretches)
  shares = shares_of(portions, scale)
  departures = departures_of(portions, shares, stretches, scale, joining_distance)

  // Each share is rounded, so a segment's shares can add up to a little more than its length.
  stray = min(scale.restore_sum(exact_sum(shares)), source.whole)
  (departures, Totals { whole: source.whole, stray })
}

// The sort is stable, so departures that tie stay in the standard order.
fn ranked(take departures: List<Departure>) -> List<Departure> {
  proved require every departure in departures { not departure.length.is_nan() }
  claim is_permutation(result, old departures) and is_ranked(result)
  claim every count: Int {
    if lists_each_once(old departures, count) { lists_each_once(result, count) }
  }

  departures.sort_with(comes_before)
  departures
}

fn comes_before(a: Departure, b: Departure) -> Bool {
  (b.gap.bounds.upper, a.side is :second, b.length)
    < (a.gap.bounds.upper, b.side is :second, a.length)
}

// The stretch with this index in the report, as fractions of its segment's standard form. The key
// is that of the segment as it was given, since scaling could make different ones look like copies.
data Portion { stretch: Int, key: SegmentKey, from: F64, to: F64 }

fn Portion.segment(self) -> Segment { segment_of(@key) }

// One side's stretches, with their segments in the standard order. Those on copies of one segment
// are together, in order along it.
fn portions_of(side: Side, segments: [Segment], stretches: [Stretch]) -> List<Portion> {
  proved require every stretch in stretches {
    stretch.start.side != side or is_on(stretch, segments.size)
  }

  claim every portion in result {
    0 <= portion.stretch < stretches.size
      and portion.stands_for(stretches[portion.stretch], segments)
  }

  claim every portion in result { stretches[portion.stretch].start.side == side }
  claim result.all_distinct(portion => portion.stretch)
  claim every index, stretch in stretches {
    stretch.start.side != side or any portion in result { portion.stretch == index }
  }

  var portions = List<Portion>()
  for index, stretch in stretches {
    if stretch.start.side == side { portions.push(Portion(index, stretch, segments)) }
  }

  portions.sort_by(portion => (portion.key, portion.from, portion.to))
  portions
}

fn Portion.new(index: Int, stretch: Stretch, segments: [Segment]) -> Portion {
  proved require is_on(stretch, segments.size)
  claim result.stretch == index and result.stands_for(stretch, segments)

  given = segments[stretch.start.segment]
  (start, end) = (stretch.start.fraction, stretch.end.fraction)

  // Fractions are whole steps of 2^-53, so these differences are exact.
  (from, to) = if is_reversed(given) { (1.0 - end, 1.0 - start) } else { (start, end) }
  Portion { stretch: index, key: key_of(given), from, to }
}

// The portion as a scaled segment of its own.
fn Portion.path(self, scale: Scale) -> Segment {
  proved require @fits(scale)
  claim ends_fit(result, 1.0)

  segment = scale.apply(@segment())
  proof segment.point_fits(@from)
  proof segment.point_fits(@to)  // Likewise for the other end.
  Segment { start: segment.point_at(@from), end: segment.point_at(@to) }
}

fn departures_of(
  portions: [Portion],
  shares: [F64],
  stretches: [Stretch],
  scale: Scale,
  joining_distance: F64,
) -> List<Departure> {
  proved require are_from_one_side(portions, stretches),
    every portion in portions { portion.fits(scale) }
  proved require shares.size == portions.size
  claim every departure in result {
    sums_up(departure, stretches)
      and not departure.length.is_nan()
      and departure.side == stretches[portions[0].stretch].start.side
  }

  claim every portion in portions {
    any departure in result { departure.stretches.has(portion.stretch) }
  }

  claim are_disjoint(result)

  paths = portions.map(portion => portion.path(scale))
  chains = group_by_label(chain_labels(paths, scale.apply_to_length(joining_distance)))
  chains.map(chain => {
    length = scale.restore_sum(exact_sum(chain.map(at => shares[at])))
    departure_of(chain, portions, stretches, length)
  })
}

// The positions that have each label.
fn group_by_label(labels: [Int]) -> List<List<Int>> {
  claim every group in result { is_selection(group, labels.size) }
  claim every at in 0..labels.size {
    any group in result { group.has(at) }
  }

  claim every i in 0..result.size {
    every j in 0..i {
      every at in result[i] { not result[j].has(at) }
    }
  }

  List.filled_by(labels.size, at => at).group_by(at => labels[at]).values()
}

// The chain's portions are in the standard order, which decides between gaps that tie.
fn departure_of(chain: [Int], portions: [Portion], stretches: [Stretch], length: F64) -> Departure {
  proved require are_from_one_side(portions, stretches), is_selection(chain, portions.size)
  claim sums_up(result, stretches) and identical(result.length, length)
  claim result.side == stretches[portions[0].stretch].start.side
  claim every at in chain { result.stretches.has(portions[at].stretch) }
  claim every index in result.stretches {
    any at in chain { portions[at].stretch == index }
  }

  indexes = chain.map(at => portions[at].stretch)
  Stretch { start, gap, .. } = stretches[indexes[0]]
  var worst = gap, box = Extent { low: start.point, high: start.point }
  for index in indexes {
    stretch = stretches[index]
    if is_above(stretch.gap.bounds, worst.bounds) { worst = stretch.gap }
    box.low = box.low.min(stretch.start.point.min(stretch.end.point))
    box.high = box.high.max(stretch.start.point.max(stretch.end.point))
  }

  Departure { side: start.side, stretches: indexes.sorted(), gap: worst, length, box }
}

// Each portion's scaled length, less what the portions before it have of the same segment. Rounding
// can give a segment's copies different stretches, so it wouldn't do to count just one copy's.
fn shares_of(portions: [Portion], scale: Scale) -> List<F64> {
  claim result.size == portions.size

  var shares = List<F64>(), counted_to = 0.0
  for at, portion in portions {
    if at > 0 and portion.key != portions[at - 1].key { counted_to = 0.0 }
    from = max(portion.from, counted_to)
    counted_to = max(portion.to, counted_to)
    shares.push((counted_to - from) * scale.apply(portion.segment()).length())
  }

  shares
}

// Whether the stretch is part of a segment, in an outline that has this many.
spec fn is_on(stretch: Stretch, segments: Size) -> Bool {
  0 <= stretch.start.segment < segments
    and 0.0 <= stretch.start.fraction <= stretch.end.fraction <= 1.0
}

// Each of this side's stretches is on one of the outline's segments, which the scale suits.
spec fn are_on(stretches: [Stretch], side: Side, source: Source, scale: Scale) -> Bool {
  not source.whole.is_nan() and every stretch in stretches {
    stretch.start.side != side
      or (is_on(stretch, source.segments.size)
        and is_suited(key_of(source.segments[stretch.start.segment]), scale))
  }
}

pub spec fn is_suited(key: SegmentKey, scale: Scale) -> Bool {
  ends_fit(scale.apply(segment_of(key)), 1.0)
}

// It's part of the segment that the stretch names.
spec fn Portion.stands_for(self, stretch: Stretch, segments: [Segment]) -> Bool {
  0.0 <= @from <= 1.0
    and 0.0 <= @to <= 1.0
    and 0 <= stretch.start.segment < segments.size
    and @key == key_of(segments[stretch.start.segment])
}

spec fn Portion.fits(self, scale: Scale) -> Bool {
  0.0 <= @from <= 1.0 and 0.0 <= @to <= 1.0 and is_suited(@key, scale)
}

// Each portion is a different stretch, and they're all on the same outline.
spec fn are_from_one_side(portions: [Portion], stretches: [Stretch]) -> Bool {
  (every portion in portions { 0 <= portion.stretch < stretches.size })
    and portions.all_distinct(portion => portion.stretch)
    and every portion in portions {
      stretches[portion.stretch].start.side == stretches[portions[0].stretch].start.side
    }
}

// At least one position in a list of this size, and none twice.
spec fn is_selection(positions: [Int], size: Int) -> Bool {
  positions.size > 0
    and positions.all_distinct(at => at)
    and every at in positions { 0 <= at < size }
}

proof fn sides_list_each_once(first: [Departure], second: [Departure], stretches: [Stretch]) {
  require are_disjoint(first), are_disjoint(second)
  require every departure in first { sums_up(departure, stretches) and departure.side is :first }
  require every departure in second { sums_up(departure, stretches) and departure.side is :second }
  require every index, stretch in stretches {
    if stretch.start.side is :first {
      any departure in first { departure.stretches.has(index) }
    } else {
      any departure in second { departure.stretches.has(index) }
    }
  }

  claim lists_each_once(first + second, stretches.size)
}
