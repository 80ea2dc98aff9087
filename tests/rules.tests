// The rules in NOTES.md, on random outlines, with exact arithmetic as the judge.

import random { Rng }
import ../hausdorff { Gap, Segment, Side, Spot, measure }
import ./exact { Part, is_beyond, is_within }
import ./shapes { Layout, dot, random_segments }

table Magnitude     | factor: F64 {
  ordinary          | 1.0
  map               | 3e6
  squares_overflow  | 1e300
  squares_underflow | 1e-200
  subnormal         | 1e-315
}

data Outlines { first: List<Segment>, second: List<Segment> }

fn Outlines.on(self, side: Side) -> [Segment] {
  if side is :first { @first } else { @second }
}

fn random_outlines(edit rng: Rng, layout: Layout, magnitude: Magnitude, most: Int) -> Outlines {
  Outlines {
    first: random_outline(edit rng, layout, magnitude.factor, most),
    second: random_outline(edit rng, layout, magnitude.factor, most),
  }
}

fn random_outline(edit rng: Rng, layout: Layout, factor: F64, most: Int) -> List<Segment> {
  count = 1 + rng.below(most)
  random_segments(edit rng, layout, count)
    .map(segment => Segment { start: segment.start * factor, end: segment.end * factor })
}

fn rearranged(edit rng: Rng, segments: [Segment]) -> List<Segment> {
  var turned = segments.map(segment => {
    if rng.chance(0.5) { Segment { start: segment.end, end: segment.start } } else { segment }
  })

  rng.shuffle(edit turned)
  turned
}

fn expect_on_its_segment(outlines: Outlines, spot: Spot, rounding: F64) {
  segment = outlines.on(spot.side)[spot.segment]
  place = Part { segment, from: spot.fraction, to: spot.fraction }
  expect 0.0 <= spot.fraction <= 1.0
  expect is_within(place, [dot(spot.point.x, spot.point.y)], rounding)
}

// The witnesses show that the distance reaches the lower bound, and the upper one is close by.
fn expect_witnessed(outlines: Outlines, side: Side, gap: Gap, rounding: F64) {
  Gap { bounds, farthest, nearest } = gap
  expect farthest.side == side and nearest.side != side
  expect_on_its_segment(outlines, farthest, rounding)
  expect_on_its_segment(outlines, nearest, rounding)

  apart = farthest.point - nearest.point
  expect bounds.lower <= apart.x.hypot(apart.y) <= bounds.upper
  expect bounds.upper - bounds.lower <= 2.01 * rounding

  segment = outlines.on(side)[farthest.segment]
  place = Part { segment, from: farthest.fraction, to: farthest.fraction }
  expect bounds.lower == 0.0 or is_beyond(place, outlines.on(nearest.side), bounds.lower)
}

test "the true distance is between the bounds" (seed: u32, layout: Layout, magnitude: Magnitude) {
  var rng = random.new(seed)
  outlines = random_outlines(edit rng, layout, magnitude, 6)
  found = measure(outlines.first, outlines.second)
  for (side, gap) in [(Side.first, found.from_first), (Side.second, found.from_second)] {
    expect_witnessed(outlines, side, gap, found.rounding)
    others = outlines.on(side.other())
    expect outlines.on(side).all(segment => is_within(Part { segment }, others, gap.bounds.upper))
    expect gap.bounds.upper <= found.worst.bounds.upper
  }

  expect found.worst == found.from_first or found.worst == found.from_second
}

test "order and direction change no bound or witness point" (seed: u32, layout: Layout) {
  var rng = random.new(seed)
  Outlines { first, second } = random_outlines(edit rng, layout, :ordinary, 40)
  before = measure(first, second).worst
  after = measure(rearranged(edit rng, first), rearranged(edit rng, second)).worst
  expect before.bounds == after.bounds and before.bounds == measure(second, first).worst.bounds
  expect before.farthest.point == after.farthest.point
  expect before.nearest.point == after.nearest.point
}
