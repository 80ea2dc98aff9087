// Finds the point of one outline that's farthest from another, by branch and bound.
//
// Along a straight edge, the distance to any one segment is convex, so over a piece of the edge
// it's greatest at an end. The distance to the whole target is no more than that, which gives the
// piece a ceiling. A piece whose ceiling is no higher than the best point so far is discarded.

import ./geometry { noise }
import ./probe { Position, Probe, Sample, Span, first_outside }

// A piece has to promise this much more than the best point, or rounding alone could keep it alive
// through endless cuts.
const least_gain = 2.0 * noise

data Piece { start: Sample, end: Sample, ceiling: F64 }

type Search { probe: Probe, best: Sample, pieces: Heap<Piece> }

// The farthest point of the spans. No point of them is truly more than 3 * noise farther than its
// distance says, and the point itself is truly within `noise` of that.
pub fn farthest_point(probe: Probe, spans: [Span]) -> Sample {
  require not spans.is_empty()

  var search = Search { probe, best: probe.sample(spans[0].edge, spans[0].from, 0), pieces: Heap() }
  var hint = search.best.nearest.edge
  for span in spans {
    // Most spans are ruled out by the edge that was nearest to the one before, with no lookup.
    if not search.could_gain(ceiling_from(probe, hint, span)) { continue }
    start = search.visit(span.edge, span.from, hint)
    end = search.visit(span.edge, span.to, start.nearest.edge)
    search.offer(start, end)
    hint = end.nearest.edge
  }

  while search.pieces.pop(is_higher) is some(piece) and search.could_gain(piece.ceiling) {
    search.split(piece)
  }

  search.best
}

fn is_higher(a: Piece, b: Piece) -> Bool { a.ceiling > b.ceiling }

fn ceiling_from(probe: Probe, target_edge: Int, span: Span) -> F64 {
  max(
    probe.distance_to(target_edge, span.edge, span.from),
    probe.distance_to(target_edge, span.edge, span.to),
  )
}

fn Search.could_gain(self, ceiling: F64) -> Bool { ceiling > @best.nearest.distance + least_gain }

fn Search.visit(edit self, edge: Int, position: Position, hint: Int) -> Sample {
  sample = @probe.sample(edge, position, hint)
  if sample.nearest.distance > @best.nearest.distance { @best = sample }
  sample
}

// Keeps the piece between two samples, if a farther point could be inside it.
fn Search.offer(edit self, start: Sample, end: Sample) {
  if end.position - start.position <= 1 { return }
  span = Span { edge: start.edge, from: start.position, to: end.position }
  ceiling = min(
    ceiling_from(@probe, start.nearest.edge, span),
    ceiling_from(@probe, end.nearest.edge, span),
  )

  if @could_gain(ceiling) { @pieces.push(Piece { start, end, ceiling }, is_higher) }
}

// Cuts a piece where the edges that are nearest to its two ends are equally far. Unless a third
// edge is nearer there, that one cut settles both parts, where halving would take about fifty.
fn Search.split(edit self, piece: Piece) {
  Piece { start, end, .. } = piece
  tie = first_outside(start.position, end.position - 1, position => {
    @probe.distance_to(start.nearest.edge, start.edge, position)
      <= @probe.distance_to(end.nearest.edge, start.edge, position)
  })

  middle = @visit(start.edge, tie, end.nearest.edge)
  @offer(start, middle)
  @offer(middle, end)
}
