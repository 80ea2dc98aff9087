// Finds the spans of one outline that are beyond a limit from another.
//
// The points near one segment form a convex shape, so each edge of the target covers at most one
// span of a source edge. Those are cut out until what's left has no edge near it.

import ./geometry { Segment, noise }
import ./probe { Position, Probe, Sample, Span, first_outside }

// An edge counts as near inside `reach`, and then covers everything out to `cover`. The two differ
// by more than rounding, so what's left is never near that edge again. With a single threshold, an
// edge that ran parallel at just that distance would be cut into countless crumbs.
type Search { probe: Probe, reach: F64, cover: F64, hint: Int = 0 }

// The stray spans, in no particular order. Every point in them is truly beyond the limit, and no
// point outside them is more than 6 * noise beyond it.
pub fn stray_spans(probe: Probe, limit: F64) -> List<Span> {
  var search = Search { probe, reach: limit + 2.0 * noise, cover: limit + 5.0 * noise }
  var pending = probe.whole_edges(), strays = List<Span>()
  while pending.pop() is some(span) {
    near = search.near_point(span) else {
      strays.push(span)
      continue
    }

    if search.exit(near, span.from) is some(to) { pending.push(Span { ..span, to }) }
    if search.exit(near, span.to) is some(from) { pending.push(Span { ..span, from }) }
  }

  strays
}

// Any point of the span that's near the target. The middle is tried first, as that halves the span.
fn Search.near_point(edit self, span: Span) -> Sample? {
  Span { edge, from, to } = span
  middle = @probe.sample(edge, (from + to) / 2, @hint)
  @hint = middle.nearest.edge
  if middle.nearest.distance <= @reach { return middle }

  path = Segment { start: @probe.point(edge, from), end: @probe.point(edge, to) }
  contact = try @probe.target.contact(path, @reach)
  steps = (contact.fraction * F64(to - from)).to_int() else panic("a fraction is from 0 to 1")
  @probe.sample(edge, from + steps, contact.edge)
}

// The first position on the way from a near point to `end` that its nearest edge doesn't cover.
fn Search.exit(self, near: Sample, end: Position) -> Position? {
  if @covers(near, end) { return none }
  first_outside(near.position, end, position => @covers(near, position))
}

fn Search.covers(self, near: Sample, position: Position) -> Bool {
  @probe.distance_to(near.nearest.edge, near.edge, position) <= @cover
}
