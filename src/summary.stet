// Joins a report's stretches into departures, and adds up lengths. The stretches are listed as the
// caller's segments were, so they're first put in a standard order and direction. That way, how
// the segments were listed can't change even the last bit of a result.

import math { exact_sum }
import ../hausdorff { Departure, Extent, Report, Stretch, Survey, Totals }
import ./bounds { is_above }
import ./chains { chain_labels }
import ./geometry { Segment, all_fit, ends_fit }
import ./keys { is_reversed, standard_form }
import ./outline { Outline, is_same }
import ./promises { are_disjoint, is_ranked, lists_each_once, sums_up }
import ./scale { Scale }
import ./scene { Side }

// The report is the one that a check of these outlines gave.
pub fn summarize(
  take report: Report,
  first: [Segment],
  second: [Segment],
  joining_distance: F64,
) -> Survey {
  require first.all(segment => segment.start.is_finite() and segment.end.is_finite())
  require second.all(segment => segment.start.is_finite() and segment.end.is_finite())
  require report.stretches.all(stretch => {
    is_on(stretch, if stretch.start.side is :first { first.size } else { second.size })
  })

  claim identical(result.report, report)
  claim lists_each_once(result.departures, report.stretches.size)
  claim every departure in result.departures { sums_up(departure, report.stretches) }
  claim is_ranked(result.departures)
  claim result.first.stray <= result.first.whole and result.second.stray <= result.second.whole

  scale = Scale(first, second)
  on_first = pieces_of(:first, first, report.stretches)
  on_second = pieces_of(:second, second, report.stretches)
  from_first = departures_of(on_first, report.stretches, scale, joining_distance)
  from_second = departures_of(on_second, report.stretches, scale, joining_distance)
  proof sides_list_each_once(from_first, from_second, report.stretches)
  Survey {
    departures: ranked(from_first + from_second),
    first: totals_of(first, on_first, scale),
    second: totals_of(second, on_second, scale),
    report,
  }
}

// The sort is stable, so departures that tie stay in the standard order.
fn ranked(take departures: List<Departure>) -> List<Departure> {
  proved require every departure in departures { not departure.length.is_nan() }
  claim is_permutation(result, old departures) and is_ranked(result)
  claim every count: Int {
    if lists_each_once(old departures, count) { lists_each_once(result, count) }
  }

  departures.sort_with(comes_before)
  departures
}

fn comes_before(a: Departure, b: Departure) -> Bool {
  (b.gap.bounds.upper, a.side is :second, b.length)
    < (a.gap.bounds.upper, b.side is :second, a.length)
}

// Whether the stretch is part of a segment, in an outline that has this many.
fn is_on(stretch: Stretch, segments: Size) -> Bool {
  0 <= stretch.start.segment < segments
    and 0.0 <= stretch.start.fraction <= stretch.end.fraction <= 1.0
}

// The stretch with this index in the report, as fractions of its segment's standard form. That
// isn't scaled, since underflow could make different segments look like copies.
data Piece { stretch: Int, segment: Segment, from: F64, to: F64 }

// One side's stretches. Those on copies of one segment are together, in order along it.
fn pieces_of(side: Side, segments: [Segment], stretches: [Stretch]) -> List<Piece> {
  proved require all_fit(segments, F64.max_value())
  proved require every stretch in stretches {
    stretch.start.side != side or is_on(stretch, segments.size)
  }

  claim every piece in result {
    0 <= piece.stretch < stretches.size and piece.is_part_of(segments)
  }

  claim every piece in result { stretches[piece.stretch].start.side == side }
  claim result.all_distinct(piece => piece.stretch)
  claim every index, stretch in stretches {
    stretch.start.side != side or any piece in result { piece.stretch == index }
  }

  var pieces = List<Piece>()
  for index, stretch in stretches {
    if stretch.start.side == side { pieces.push(Piece(index, stretch, segments)) }
  }

  pieces.sort_by(piece => {
    Segment { start, end } = piece.segment
    (start.x, start.y, end.x, end.y, piece.from, piece.to)
  })

  pieces
}

fn Piece.new(index: Int, stretch: Stretch, segments: [Segment]) -> Piece {
  proved require all_fit(segments, F64.max_value()), is_on(stretch, segments.size)
  claim result.stretch == index and result.is_part_of(segments)

  given = segments[stretch.start.segment]
  (start, end) = (stretch.start.fraction, stretch.end.fraction)

  // Fractions are whole steps of 2^-53, so these differences are exact.
  (from, to) = if is_reversed(given) { (1.0 - end, 1.0 - start) } else { (start, end) }
  Piece { stretch: index, segment: standard_form(given), from, to }
}

// The piece as a scaled segment of its own.
fn Piece.path(self, scale: Scale) -> Segment {
  proved require @fits(scale)
  claim ends_fit(result, 1.0)

  segment = scale.apply(@segment)
  proof segment.point_fits(@from)
  proof segment.point_fits(@to)  // Likewise for the other end.
  Segment { start: segment.point_at(@from), end: segment.point_at(@to) }
}

fn departures_of(
  pieces: [Piece],
  stretches: [Stretch],
  scale: Scale,
  joining_distance: F64,
) -> List<Departure> {
  proved require are_from_one_side(pieces, stretches), every piece in pieces { piece.fits(scale) }
  claim every departure in result {
    sums_up(departure, stretches)
      and not departure.length.is_nan()
      and departure.side == stretches[pieces[0].stretch].start.side
  }

  claim every piece in pieces {
    any departure in result { departure.stretches.has(piece.stretch) }
  }

  claim are_disjoint(result)

  paths = pieces.map(piece => piece.path(scale))
  chains = group_by_label(chain_labels(paths, scale.apply_to_length(joining_distance)))
  shares = shares_of(pieces, scale)
  chains.map(chain => {
    length = scale.restore_sum(exact_sum(chain.map(at => shares[at])))
    departure_of(chain, pieces, stretches, length)
  })
}

// The positions that have each label.
fn group_by_label(labels: [Int]) -> List<List<Int>> {
  claim every group in result { is_selection(group, labels.size) }
  claim every at in 0..labels.size {
    any group in result { group.has(at) }
  }

  claim every i in 0..result.size {
    every j in 0..i {
      every at in result[i] { not result[j].has(at) }
    }
  }

  List.filled_by(labels.size, at => at).group_by(at => labels[at]).values()
}

// The chain's pieces are in the standard order, which decides between gaps that tie.
fn departure_of(chain: [Int], pieces: [Piece], stretches: [Stretch], length: F64) -> Departure {
  proved require are_from_one_side(pieces, stretches), is_selection(chain, pieces.size)
  claim sums_up(result, stretches) and identical(result.length, length)
  claim result.side == stretches[pieces[0].stretch].start.side
  claim every at in chain { result.stretches.has(pieces[at].stretch) }
  claim every index in result.stretches {
    any at in chain { pieces[at].stretch == index }
  }

  indexes = chain.map(at => pieces[at].stretch)
  Stretch { start, gap, .. } = stretches[indexes[0]]
  var worst = gap, box = Extent { low: start.point, high: start.point }
  for index in indexes {
    stretch = stretches[index]
    if is_above(stretch.gap.bounds, worst.bounds) { worst = stretch.gap }
    box.low = box.low.min(stretch.start.point.min(stretch.end.point))
    box.high = box.high.max(stretch.start.point.max(stretch.end.point))
  }

  Departure { side: start.side, stretches: indexes.sorted(), gap: worst, length, box }
}

// Each piece's scaled length, less what the pieces before it have of the same segment. Rounding can
// give a segment's copies different stretches, so it wouldn't do to count just one copy's.
fn shares_of(pieces: [Piece], scale: Scale) -> List<F64> {
  claim result.size == pieces.size

  var shares = List<F64>(), counted_to = 0.0
  for at, piece in pieces {
    if at > 0 and piece.segment != pieces[at - 1].segment { counted_to = 0.0 }
    from = max(piece.from, counted_to)
    counted_to = max(piece.to, counted_to)
    shares.push((counted_to - from) * scale.apply(piece.segment).length())
  }

  shares
}

fn totals_of(segments: [Segment], pieces: [Piece], scale: Scale) -> Totals {
  var distinct = copy Outline(segments).segments
  distinct.dedup()
  whole = scale.restore_sum(exact_sum(distinct.map(segment => scale.apply(segment).length())))

  // Each share is rounded, so a segment's shares can add up to a little more than its length.
  Totals { whole, stray: min(scale.restore_sum(exact_sum(shares_of(pieces, scale))), whole) }
}

spec fn Piece.is_part_of(self, segments: [Segment]) -> Bool {
  0.0 <= @from <= 1.0 and 0.0 <= @to <= 1.0 and any given in segments { is_same(@segment, given) }
}

spec fn Piece.fits(self, scale: Scale) -> Bool {
  0.0 <= @from <= 1.0 and 0.0 <= @to <= 1.0 and ends_fit(scale.apply(@segment), 1.0)
}

// Each piece is a different stretch, and they're all on the same outline.
spec fn are_from_one_side(pieces: [Piece], stretches: [Stretch]) -> Bool {
  (every piece in pieces { 0 <= piece.stretch < stretches.size })
    and pieces.all_distinct(piece => piece.stretch)
    and every piece in pieces {
      stretches[piece.stretch].start.side == stretches[pieces[0].stretch].start.side
    }
}

// At least one position in a list of this size, and none twice.
spec fn is_selection(positions: [Int], size: Int) -> Bool {
  positions.size > 0
    and positions.all_distinct(at => at)
    and every at in positions { 0 <= at < size }
}

proof fn sides_list_each_once(first: [Departure], second: [Departure], stretches: [Stretch]) {
  require are_disjoint(first), are_disjoint(second)
  require every departure in first { sums_up(departure, stretches) and departure.side is :first }
  require every departure in second { sums_up(departure, stretches) and departure.side is :second }
  require every index, stretch in stretches {
    if stretch.start.side is :first {
      any departure in first { departure.stretches.has(index) }
    } else {
      any departure in second { departure.stretches.has(index) }
    }
  }

  claim lists_each_once(first + second, stretches.size)
}
