// Finds the spans of one outline that are beyond a limit from another.
//
// The points near one segment form a convex shape, so each edge of the target covers at most one
// span of a source edge. Those are cut out until what's left has no edge near it.

import ./geometry { noise }
import ./probe { Position, Probe, Sample, Span, first_outside, last_position, span_is_capped }
import ./tree { Contact, is_out_of_reach }

// An edge counts as near inside `reach`, and then covers everything out to `cover`. The two differ
// by more than rounding, so what's left is never near that edge again. With a single threshold, an
// edge that ran parallel at just that distance would be cut into countless crumbs.
type Search { probe: Probe, reach: F64, cover: F64, hint: Int = 0 }
  claim 0 <= @hint < @probe.target.edges.size and 0.0 <= @reach <= @cover

// The stray spans, in no particular order. Every point in them is truly beyond the limit, and no
// point outside them is more than 6 * noise beyond it.
internal fn stray_spans(probe: Probe, limit: F64) -> List<Span> {
  proved require limit >= 0.0
  claim every span in result {
    is_stray(probe, span, limit + 2.0 * noise, limit + 5.0 * noise)
  }

  // No place is left out unless it's under a ceiling that's 5 * noise above the limit.
  claim every edge in 0..probe.source.edges.size {
    every position in 0..=last_position {
      is_in(result, edge, position) or probe.is_capped(edge, position, limit + 5.0 * noise)
    }
  }

  claim terminates

  var search = Search { probe, reach: limit + 2.0 * noise, cover: limit + 5.0 * noise }
  var pending = probe.whole_edges(), strays = List<Span>()
  while pending.pop() is some(span) {
    invariant every span in pending { 0 <= span.edge < probe.source.edges.size }
    invariant every span in strays { is_stray(probe, span, search.reach, search.cover) }
    invariant every edge in 0..probe.source.edges.size {
      every position in 0..=last_position {
        is_in(strays, edge, position)
          or is_in(pending, edge, position)
          or probe.is_capped(edge, position, search.cover)
      }
    }

    decreases pending.sum(span => span.to - span.from + 1)

    near = search.near_point(span) else {
      strays.push(span)
      continue
    }

    if search.exit(near, span.from) is some(to) { pending.push(Span { ..span, to }) }
    if search.exit(near, span.to) is some(from) { pending.push(Span { ..span, from }) }
  }

  strays
}

// Any point of the span that's near the target. The middle is tried first, as that halves the span.
fn Search.near_point(edit self, span: Span) -> Sample? {
  proved require 0 <= span.edge < @probe.source.edges.size
  claim if result is some(near) { span.has(near.edge, near.position) and @is_near(near) }
  claim if result is none { is_stray(@probe, span, @reach, @cover) }

  Span { edge, from, to } = span
  middle = @probe.sample(edge, (from + to) / 2, @hint)
  @hint = middle.nearest.edge
  if middle.nearest.distance <= @reach { return middle }

  contact = try @probe.target.contact(@probe.path(span), @reach)
  near = @probe.sample(edge, span.position_at(contact.fraction), contact.edge)

  // The margin between `reach` and `cover` should make this always so. If it weren't, nothing would
  // be cut out of the span, and the search would never end.
  if near.nearest.distance <= @cover { near } else { none }
}

// The first position on the way from a near point to `end` that its nearest edge doesn't cover.
fn Search.exit(self, near: Sample, end: Position) -> Position? {
  proved require @is_near(near)
  claim if result is some(exit) { near.position < exit <= end or end <= exit < near.position }
  claim every position in min(near.position, end)..=max(near.position, end) {
    (result is some(exit) and min(exit, end) <= position <= max(exit, end))
      or @probe.is_capped(near.edge, position, @cover)
  }

  pair = @probe.pair(near.nearest.edge, near.edge)
  if pair.distance_at(end) <= @cover {
    proof @cover_between(near, end)
    return none
  }

  exit = first_outside(near.position, end, position => pair.distance_at(position) <= @cover)
  proof @cover_between(near, if exit < near.position { exit + 1 } else { exit - 1 })
  exit
}

spec fn Search.is_near(self, near: Sample) -> Bool {
  @probe.is_sample(near) and near.nearest.distance <= @cover
}

// Every edge of the target is out of the span's reach. The one exception is an edge that's within
// `reach` but then measures more than `cover` from the same place, which the error bounds rule out.
pub spec fn is_stray(probe: Probe, span: Span, reach: F64, cover: F64) -> Bool {
  0 <= span.edge < probe.source.edges.size
    and ((every edge in probe.target.edges {
      is_out_of_reach(edge.segment, probe.path(span), reach)
    })
      or any contact: Contact {
        probe.target.has_contact(probe.path(span), reach, contact)
          and probe.distance_to(contact.edge, span.edge, span.position_at(contact.fraction)) > cover
      })
}

spec fn is_in(spans: [Span], edge: Int, position: Int) -> Bool {
  any span in spans { span.has(edge, position) }
}

proof fn Search.cover_between(self, near: Sample, end: Position) {
  require @is_near(near),
    end == near.position or @probe.distance_to(near.nearest.edge, near.edge, end) <= @cover
  claim every position in min(near.position, end)..=max(near.position, end) {
    @probe.is_capped(near.edge, position, @cover)
  }

  span_is_capped(
    @probe,
    Span { edge: near.edge, from: min(near.position, end), to: max(near.position, end) },
    near.nearest.edge,
    @cover,
  )
}
