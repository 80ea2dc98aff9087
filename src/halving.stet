// Arranges a node's edges in two halves that a search can tell apart. Any arrangement gives true
// answers. It affects their speed, and which of several tied points is the witness.

import sorted
import ./capsule { Capsule }
import ./edges { Edge, are_scaled, run_of, spine_of, widest_axis }
import ./geometry { Point, Segment }

// These three numbers rest on timing, and not on any theory. Each is a compromise between surveys
// of cross-hatching inside a frame, and of quiet sound with loud spikes. The times in the comments
// are for 50,000 edges.

// An edge is long if it's more than this part of its node's spine, and otherwise short. At 0.125
// the sound takes half as long again, and at 0.9 the cross-hatching takes up to twice as long.
const long_part = 0.25

// A short edge is tiny if it's no more than this part. At 1/5 the sound takes 1.6 times as long,
// and at 1/64 so does cross-hatching in a polygon of 150 sides.
const tiny_part = 1.0 / 16.0

// Tiny edges are a kind of their own if they outnumber the other short ones by this many to one.
// The sound has edges of every length, and parting those only makes the halves overlap. At 8 it
// takes over a quarter longer, and at 128 the cross-hatching is a little slower.
const tiny_majority = 32

// What a tree is built for: looking up what's near a point or a path, or joining its own edges into
// chains, each within this reach of the next.
pub type Purpose = lookups | chains(F64)

fn Purpose.reach(self) -> F64 {
  match self {
    :lookups => 0.0
    :chains(reach) => reach
  }
}

// The first half is the first `edges.size / 2` edges. `spine` is that of all of them.
internal fn halve(edit edges: [Edge], spine: Segment, purpose: Purpose) {
  proved require edges.size > 1, are_scaled(edges)
  claim is_permutation(edges, old edges)

  // Where there are two kinds, the more numerous is cut, and all of the other goes last.
  match mix_of(edges, spine, purpose) {
    :all_short => {
      axis = widest_axis(edges)
      cut_short(edit edges, axis, _ => false)
    }
    :some_long => cut_long(edit edges, purpose.reach(), _ => false)
    :tiny_among_long => cut_long(edit edges, purpose.reach(), edge => is_tiny(edge, spine))
    :long_among_tiny => {
      axis = widest_axis(edges.filter(edge => is_tiny(edge, spine)))
      cut_short(edit edges, axis, edge => not is_tiny(edge, spine))
    }
  }
}

type Mix = all_short | some_long | tiny_among_long | long_among_tiny

// For chains, tiny edges beside long ones, such as a curve around hatching, are a second kind. No
// one cut gains much area by parting the kinds, but until that's done, every node holds bits of
// both, and never becomes one chain. Lookups gain little by it, and some are slowed.
fn mix_of(edges: [Edge], spine: Segment, purpose: Purpose) -> Mix {
  claim if result is :long_among_tiny { edges.any(edge => is_tiny(edge, spine)) }

  short = edges.count(edge => is_within(edge, long_part, spine))
  if short == edges.size { return :all_short }
  if purpose is :lookups { return :some_long }

  tiny = edges.count(edge => is_tiny(edge, spine))
  if tiny <= tiny_majority * (short - tiny) { return :some_long }
  if tiny < edges.size / 2 { :tiny_among_long } else { :long_among_tiny }
}

inline fn is_tiny(edge: Edge, spine: Segment) -> Bool { is_within(edge, tiny_part, spine) }

// Whether the edge is no longer than this part of the spine.
inline fn is_within(edge: Edge, part: F64, spine: Segment) -> Bool {
  run_of(edge.segment).length_squared() <= (run_of(spine) * part).length_squared()
}

// Short edges are near their middles, so those are enough to go by.
fn cut_short(edit edges: [Edge], axis: Point, goes_last: pure fn(Edge) -> Bool) {
  proved require edges.size > 1
  claim is_permutation(edges, old edges)

  cut_at_median(edit edges, edge => edge.middle().dot(axis), goes_last)
}

// Long edges may overlap however far apart their middles are, so each way to cut them is tried.
fn cut_long(edit edges: [Edge], reach: F64, goes_last: pure fn(Edge) -> Bool) {
  proved require edges.size > 1, are_scaled(edges)
  claim is_permutation(edges, old edges)

  grain = grain_of(edges)
  var best = Cut.all[0], latest = best, least = F64.infinity()
  for cut in Cut.all {
    cut_at_median(edit edges, edge => cut.value_of(edge, grain), goes_last)
    latest = cut
    half = edges.size / 2
    area = area_in_reach(edges[..half], reach) + area_in_reach(edges[half..], reach)
    if area < least { (best, least) = (cut, area) }
  }

  if best != latest {
    cut_at_median(edit edges, edge => best.value_of(edge, grain), goes_last)
  }
}

// What to order edges by: how far along the grain they are, their slant, or how far across it. They
// can be tried in any order, but `across` is usually the best, and the last needn't be made twice.
type Cut = along | slant | across

fn Cut.value_of(self, edge: Edge, grain: Point) -> F64 {
  match self {
    :along => edge.middle().dot(grain)
    :slant => run_with(edge, grain).cross(grain)
    :across => edge.middle().cross(grain)
  }
}

// The direction that the edges mostly lie in.
fn grain_of(edges: [Edge]) -> Point {
  var grain = Point.zero()
  for edge in edges { grain += run_with(edge, grain) }
  grain
}

// The step from one end of the edge to the other, whichever way doesn't go against the grain.
fn run_with(edge: Edge, grain: Point) -> Point {
  run = run_of(edge.segment)
  if run.dot(grain) < 0.0 { -run } else { run }
}

fn area_in_reach(edges: [Edge], reach: F64) -> F64 {
  proved require edges.size > 0, are_scaled(edges)

  Capsule.around(edges, spine_of(edges)).area_within(reach)
}

// Moves the half of the edges whose values are lowest to the front. One that goes last is higher
// than any that doesn't, whatever its value.
fn cut_at_median(
  edit edges: [Edge],
  value_of: pure fn(Edge) -> F64,
  goes_last: pure fn(Edge) -> Bool,
) {
  require not edges.is_empty()
  claim is_permutation(edges, old edges)

  partition(edit edges, edge => if goes_last(edge) { F64.infinity() } else { value_of(edge) })
}

// `select_nth` could do this alone, but the prover can't use its claim that no edge is lost.
fn partition(edit edges: [Edge], value_of: pure fn(Edge) -> F64) {
  require not edges.is_empty()
  claim is_permutation(edges, old edges)

  var values = edges.map(edge => value_of(edge))
  sorted.select_nth(edit values, edges.size / 2, (a, b) => a < b)
  median = values[edges.size / 2]

  var low: Size = 0, at: Size = 0, high = edges.size
  while at < high {
    value = value_of(edges[at])
    if value > median {
      high -= 1
      edges.swap(at, high)
      continue
    }

    if value < median {
      edges.swap(at, low)
      low += 1
    }

    at += 1
  }
}
