// Joins a report's stretches into departures, and adds up lengths. The stretches are listed as the
// caller's segments were, so they're first put in a standard order and direction. That way, how
// the segments were listed can't change even the last bit of a result.

import math { exact_sum }
import ../hausdorff { Departure, Extent, Report, Stretch, Survey, Totals }
import ./bounds { is_above }
import ./chains { chain_labels }
import ./geometry { Segment, all_fit, ends_fit }
import ./outline { Outline, is_reversed, is_same, standard_form }
import ./scale { Scale }
import ./scene { Side }

// The report is the one that a check of these outlines gave.
pub fn summarize(
  take report: Report,
  first: [Segment],
  second: [Segment],
  joining_distance: F64,
) -> Survey {
  require first.all(segment => segment.start.is_finite() and segment.end.is_finite())
  require second.all(segment => segment.start.is_finite() and segment.end.is_finite())
  require report.stretches.all(stretch => {
    is_on(stretch, if stretch.start.side is :first { first.size } else { second.size })
  })

  scale = Scale(first, second)
  on_first = pieces_of(:first, first, report.stretches)
  on_second = pieces_of(:second, second, report.stretches)
  var departures = departures_of(on_first, report.stretches, scale, joining_distance)
    + departures_of(on_second, report.stretches, scale, joining_distance)

  departures.sort_by(departure => {
    (-departure.gap.bounds.upper, departure.side is :second, -departure.length)
  })

  Survey {
    departures,
    first: totals_of(first, on_first, scale),
    second: totals_of(second, on_second, scale),
    report,
  }
}

// Whether the stretch is part of a segment, in an outline that has this many.
fn is_on(stretch: Stretch, segments: Size) -> Bool {
  0 <= stretch.start.segment < segments
    and 0.0 <= stretch.start.fraction <= stretch.end.fraction <= 1.0
}

// The stretch with this index in the report, as fractions of its segment's standard form. That
// isn't scaled, since underflow could make different segments look like copies.
data Piece { stretch: Int, segment: Segment, from: F64, to: F64 }

// One side's stretches. Those on copies of one segment are together, in order along it.
fn pieces_of(side: Side, segments: [Segment], stretches: [Stretch]) -> List<Piece> {
  proved require all_fit(segments, F64.max_value())
  proved require every stretch in stretches {
    stretch.start.side != side or is_on(stretch, segments.size)
  }

  claim every piece in result {
    0 <= piece.stretch < stretches.size and piece.is_part_of(segments)
  }

  var pieces = List<Piece>()
  for index, stretch in stretches {
    if stretch.start.side == side { pieces.push(Piece(index, stretch, segments)) }
  }

  pieces.sort_by(piece => {
    Segment { start, end } = piece.segment
    (start.x, start.y, end.x, end.y, piece.from, piece.to)
  })

  pieces
}

fn Piece.new(index: Int, stretch: Stretch, segments: [Segment]) -> Piece {
  proved require all_fit(segments, F64.max_value()), is_on(stretch, segments.size)
  claim result.stretch == index and result.is_part_of(segments)

  given = segments[stretch.start.segment]
  (start, end) = (stretch.start.fraction, stretch.end.fraction)

  // Fractions are whole steps of 2^-53, so these differences are exact.
  (from, to) = if is_reversed(given) { (1.0 - end, 1.0 - start) } else { (start, end) }
  Piece { stretch: index, segment: standard_form(given), from, to }
}

// The piece as a scaled segment of its own.
fn Piece.path(self, scale: Scale) -> Segment {
  proved require @fits(scale)
  claim ends_fit(result, 1.0)

  segment = scale.apply(@segment)
  proof segment.point_fits(@from)
  proof segment.point_fits(@to)
  Segment { start: segment.point_at(@from), end: segment.point_at(@to) }
}

fn departures_of(
  pieces: [Piece],
  stretches: [Stretch],
  scale: Scale,
  joining_distance: F64,
) -> List<Departure> {
  proved require every piece in pieces { 0 <= piece.stretch < stretches.size and piece.fits(scale) }

  paths = pieces.map(piece => piece.path(scale))
  labels = chain_labels(paths, scale.apply_to_length(joining_distance))
  shares = shares_of(pieces, scale)
  chains = List.filled_by(pieces.size, at => at).group_by(at => labels[at])
  chains.map((_, chain) => {
    length = scale.restore_sum(exact_sum(chain.map(at => shares[at])))
    departure_of(chain.map(at => pieces[at].stretch), stretches, length)
  })
}

// The indexes are in the standard order, which decides between gaps that tie.
fn departure_of(indexes: [Int], stretches: [Stretch], length: F64) -> Departure {
  proved require indexes.size > 0, every index in indexes { 0 <= index < stretches.size }

  Stretch { start, gap, .. } = stretches[indexes[0]]
  var worst = gap, box = Extent { low: start.point, high: start.point }
  for index in indexes {
    stretch = stretches[index]
    if is_above(stretch.gap.bounds, worst.bounds) { worst = stretch.gap }
    box.low = box.low.min(stretch.start.point.min(stretch.end.point))
    box.high = box.high.max(stretch.start.point.max(stretch.end.point))
  }

  Departure { side: start.side, stretches: indexes.sorted(), gap: worst, length, box }
}

// Each piece's scaled length, less what the pieces before it have of the same segment. Rounding can
// give a segment's copies different stretches, so it wouldn't do to count just one copy's.
fn shares_of(pieces: [Piece], scale: Scale) -> List<F64> {
  claim result.size == pieces.size

  var shares = List<F64>(), counted_to = 0.0
  for at, piece in pieces {
    if at > 0 and piece.segment != pieces[at - 1].segment { counted_to = 0.0 }
    from = max(piece.from, counted_to)
    counted_to = max(piece.to, counted_to)
    shares.push((counted_to - from) * scale.apply(piece.segment).length())
  }

  shares
}

fn totals_of(segments: [Segment], pieces: [Piece], scale: Scale) -> Totals {
  var distinct = copy Outline(segments).segments
  distinct.dedup()
  whole = scale.restore_sum(exact_sum(distinct.map(segment => scale.apply(segment).length())))

  // Each share is rounded, so a segment's shares can add up to a little more than its length.
  Totals { whole, stray: min(scale.restore_sum(exact_sum(shares_of(pieces, scale))), whole) }
}

spec fn Piece.is_part_of(self, segments: [Segment]) -> Bool {
  0.0 <= @from <= 1.0 and 0.0 <= @to <= 1.0 and any given in segments { is_same(@segment, given) }
}

spec fn Piece.fits(self, scale: Scale) -> Bool {
  0.0 <= @from <= 1.0 and 0.0 <= @to <= 1.0 and ends_fit(scale.apply(@segment), 1.0)
}
