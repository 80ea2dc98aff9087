// Sums up a report. Its stretches are listed as the caller's segments were, so they're first put in
// a standard order and direction, and how they were listed can't change even the last bit.

import math { exact_sum }
import ../hausdorff { Report, Stretch, Survey, Totals }
import ./geometry { Segment }
import ./outline { Outline, is_reversed, standard_form }
import ./scale { Scale }
import ./scene { Side }

// The report is the one that a check of these outlines gave.
pub fn summarize(take report: Report, first: [Segment], second: [Segment]) -> Survey {
  scale = Scale(first, second)
  Survey {
    first: totals_of(first, pieces_of(:first, first, report.stretches), scale),
    second: totals_of(second, pieces_of(:second, second, report.stretches), scale),
    report,
  }
}

// The stretch with this index in the report, as fractions of its segment's standard form. That
// isn't scaled, since underflow could make different segments look like copies.
data Piece { stretch: Int, segment: Segment, from: F64, to: F64 }

// One side's stretches. Those on copies of one segment are together, in order along it.
fn pieces_of(side: Side, segments: [Segment], stretches: [Stretch]) -> List<Piece> {
  var pieces = List<Piece>()
  for index, stretch in stretches {
    if stretch.start.side == side { pieces.push(Piece(index, stretch, segments)) }
  }

  pieces.sort_by(piece => {
    Segment { start, end } = piece.segment
    (start.x, start.y, end.x, end.y, piece.from, piece.to)
  })

  pieces
}

fn Piece.new(index: Int, stretch: Stretch, segments: [Segment]) -> Piece {
  given = segments[stretch.start.segment]
  (start, end) = (stretch.start.fraction, stretch.end.fraction)

  // Fractions are whole steps of 2^-53, so these differences are exact.
  (from, to) = if is_reversed(given) { (1.0 - end, 1.0 - start) } else { (start, end) }
  Piece { stretch: index, segment: standard_form(given), from, to }
}

// Each piece's scaled length, less what the pieces before it have of the same segment. Rounding can
// give a segment's copies different stretches, so it wouldn't do to count just one copy's.
fn shares_of(pieces: [Piece], scale: Scale) -> List<F64> {
  var shares = List<F64>(), counted_to = 0.0
  for at, piece in pieces {
    if at > 0 and piece.segment != pieces[at - 1].segment { counted_to = 0.0 }
    from = max(piece.from, counted_to)
    counted_to = max(piece.to, counted_to)
    shares.push((counted_to - from) * scale.apply(piece.segment).length())
  }

  shares
}

fn totals_of(segments: [Segment], pieces: [Piece], scale: Scale) -> Totals {
  var distinct = copy Outline(segments).segments
  distinct.dedup()
  whole = scale.restore_sum(exact_sum(distinct.map(segment => scale.apply(segment).length())))

  // Each share is rounded, so a segment's shares can add up to a little more than its length.
  Totals { whole, stray: min(scale.restore_sum(exact_sum(shares_of(pieces, scale))), whole) }
}
