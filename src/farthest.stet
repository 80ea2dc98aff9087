// Finds the point of one outline that's farthest from another, by branch and bound.
//
// Along a straight edge, the distance to any one segment is convex, so over a piece of the edge
// it's greatest at an end. The distance to the whole target is no more than that, which gives the
// piece a ceiling. A piece whose ceiling is no higher than the best point so far is discarded.

part lemmas/farthest

import ./geometry { noise }
import ./probe { Position, Probe, Sample, Span, first_outside, span_is_capped }

// A piece has to promise this much more than the best point, or rounding alone could keep it alive
// through endless cuts.
const least_gain = 2.0 * noise

data Piece { start: Sample, end: Sample, ceiling: F64 }

type Search { probe: Probe, best: Sample, pieces: Heap<Piece> }
  claim @probe.is_sample(@best)
  claim every piece in @pieces.items() { is_piece(@probe, piece) }
  claim is_heap(@pieces.items(), is_higher)

// The farthest point of the spans. No point of them is truly more than 3 * noise farther than its
// distance says, and the point itself is truly within `noise` of that.
internal fn farthest_point(probe: Probe, spans: [Span]) -> Sample {
  require not spans.is_empty()
  proved require every span in spans { 0 <= span.edge < probe.source.edges.size }
  claim probe.is_sample(result) and any span in spans { span.has(result.edge, result.position) }

  // No place is left out: each is under a ceiling that's at most 2 * noise above the result.
  claim every span in spans {
    every position in span.from..=span.to { probe.is_capped(span.edge, position, level_of(result)) }
  }

  claim terminates

  var search = Search { probe, best: probe.sample(spans[0].edge, spans[0].from, 0), pieces: Heap() }
  var hint = search.best.nearest.edge
  for at, span in spans {
    invariant identical(search.probe, probe) and search.stays_in(spans)
    invariant 0 <= hint < probe.target.edges.size
    invariant every i in 0..at {
      every position in spans[i].from..=spans[i].to { search.accounts_for(spans[i].edge, position) }
    }

    // Most spans are ruled out by the edge that was nearest to the one before, with no lookup.
    spec earlier = search
    if not search.could_gain(ceiling_from(probe, hint, span)) {
      prove every position in span.from..=span.to {
        probe.is_capped(span.edge, position, level_of(search.best))
      }

      continue
    }

    start = search.visit(span.edge, span.from, hint)
    end = search.visit(span.edge, span.to, start.nearest.edge)
    search.offer(start, end)
    prove search.keeps_all_of(earlier)
    prove search.accounts_for(span.edge, span.from) and search.accounts_for(span.edge, span.to)
    prove every position in span.from..=span.to { search.accounts_for(span.edge, position) }
    hint = end.nearest.edge
  }

  while search.pieces.pop(is_higher) is some(piece) {
    invariant identical(search.probe, probe) and search.stays_in(spans)
    invariant every span in spans {
      every position in span.from..=span.to { search.accounts_for(span.edge, position) }
    }

    decreases search.places_left()

    // The rest are no higher, so they're all discarded with this one.
    if not search.could_gain(piece.ceiling) {
      prove is_piece(probe, piece)
      prove piece.ceiling >= 0.0
      prove every other in search.pieces.items() { other.ceiling <= piece.ceiling }
      proof discarding_is_safe(search, piece)
      break
    }

    search.split(piece)
  }

  search.best
}

fn is_higher(a: Piece, b: Piece) -> Bool { a.ceiling > b.ceiling }

fn ceiling_from(probe: Probe, target_edge: Int, span: Span) -> F64 {
  proved require 0 <= target_edge < probe.target.edges.size,
    0 <= span.edge < probe.source.edges.size
  claim result >= 0.0
  claim every position in span.from..=span.to { probe.is_capped(span.edge, position, result) } by {
    span_is_capped(probe, span, target_edge, result)
  }

  max(
    probe.distance_to(target_edge, span.edge, span.from),
    probe.distance_to(target_edge, span.edge, span.to),
  )
}

fn Search.could_gain(self, ceiling: F64) -> Bool {
  claim if ceiling >= 0.0 and not result { ceiling <= level_of(@best) }

  ceiling > @best.nearest.distance + least_gain
}

fn Search.visit(edit self, edge: Int, position: Position, hint: Int) -> Sample {
  proved require 0 <= edge < @probe.source.edges.size, 0 <= hint < @probe.target.edges.size
  claim @probe.is_sample(result) and result.edge == edge and result.position == position
  claim identical(@best, result) or identical(@best, old @best)
  claim level_of(@best) >= level_of(old @best)
  claim @keeps_all_of(old self)
  claim @probe.is_capped(edge, position, level_of(@best))

  sample = @probe.sample(edge, position, hint)
  if sample.nearest.distance > @best.nearest.distance { @best = sample }
  proof level_rises(old @best, @best)  // An importer's proof needs this step.
  proof level_is_higher(@best)
  proof span_is_capped(
    @probe,
    Span { edge, from: position, to: position },
    sample.nearest.edge,
    level_of(@best),
  )
  sample
}

// Keeps the piece between two samples, if a farther point could be inside it.
fn Search.offer(edit self, start: Sample, end: Sample) {
  proved require @probe.is_sample(start), @probe.is_sample(end)
  proved require start.edge == end.edge, start.position <= end.position
  claim identical(@best, old @best)
  claim every position in start.position + 1..end.position { @accounts_for(start.edge, position) }
  claim @keeps_all_of(old self)
  claim every piece in @pieces.items() {
    (identical(piece.start, start) and identical(piece.end, end))
      or any other in (old @pieces).items() { identical(other, piece) }
  }

  claim @places_left() <= (old self).places_left() + max(end.position - start.position - 1, 0)

  if end.position - start.position <= 1 { return }
  span = Span { edge: start.edge, from: start.position, to: end.position }
  ceiling = min(
    ceiling_from(@probe, start.nearest.edge, span),
    ceiling_from(@probe, end.nearest.edge, span),
  )

  if @could_gain(ceiling) { @pieces.push(Piece { start, end, ceiling }, is_higher) }
}

// Cuts a piece where the edges that are nearest to its two ends are equally far. Unless a third
// edge is nearer there, that one cut settles both parts, where halving would take about fifty.
fn Search.split(edit self, piece: Piece) {
  proved require is_piece(@probe, piece)
  claim every position in piece.start.position + 1..piece.end.position {
    @accounts_for(piece.start.edge, position)
  }

  claim @keeps_all_of(old self)
  claim every spans: List<Span> {
    if (old self).stays_in(spans) and is_inside(piece, spans) { @stays_in(spans) }
  }

  claim @places_left() < (old self).places_left() + places_in(piece)

  Piece { start, end, .. } = piece
  to_start = @probe.pair(start.nearest.edge, start.edge)
  to_end = @probe.pair(end.nearest.edge, start.edge)
  tie = first_outside(start.position, end.position - 1, position => {
    to_start.distance_at(position) <= to_end.distance_at(position)
  })

  middle = @visit(start.edge, tie, end.nearest.edge)
  @offer(start, middle)
  @offer(middle, end)
}

spec fn level_of(best: Sample) -> F64 { best.nearest.distance + 2.0 * noise }

// A piece has places between its ends, and they're all under its ceiling.
spec fn is_piece(probe: Probe, piece: Piece) -> Bool {
  Piece { start, end, ceiling } = piece
  probe.is_sample(start)
    and probe.is_sample(end)
    and start.edge == end.edge
    and places_in(piece) > 0
    and ceiling >= 0.0
    and is_under(probe, piece, ceiling)
}

spec fn places_in(piece: Piece) -> Int { max(piece.end.position - piece.start.position - 1, 0) }

spec fn Search.places_left(self) -> Int { @pieces.items().sum(piece => places_in(piece)) }

// The place has been ruled out, or is in a piece that's still waiting.
spec fn Search.accounts_for(self, edge: Int, position: Int) -> Bool {
  @probe.is_capped(edge, position, level_of(@best)) or any piece in @pieces.items() {
    piece.start.edge == edge and piece.start.position < position < piece.end.position
  }
}

spec fn Search.keeps_all_of(self, earlier: Search) -> Bool {
  every edge: Int {
    every position: Int {
      if earlier.accounts_for(edge, position) { @accounts_for(edge, position) }
    }
  }
}

spec fn is_inside(piece: Piece, spans: [Span]) -> Bool {
  any span in spans {
    span.has(piece.start.edge, piece.start.position) and piece.end.position <= span.to
  }
}

spec fn Search.stays_in(self, spans: [Span]) -> Bool {
  (any span in spans { span.has(@best.edge, @best.position) })
    and every piece in @pieces.items() { is_inside(piece, spans) }
}

spec fn is_under(probe: Probe, piece: Piece, level: F64) -> Bool {
  every position in piece.start.position + 1..piece.end.position {
    probe.is_capped(piece.start.edge, position, level)
  }
}
