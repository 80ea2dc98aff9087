# hausdorff

A Stet package that finds the worst gap between two outlines, such as a trace and its original.
That's their Hausdorff distance: the farthest that any point of either is from the other, even in
the middle of an edge. It gives tight bounds, two witness points, a verdict on your tolerance, and
the stretches that stray beyond it. It can also join those into places to mend, worst first.

## Using it

Add this folder to your project with `stet add DIR local/hausdorff`.

```stet
import local/hausdorff { Point }

fn main() {
  original = hausdorff.polyline([Point { x: 0, y: 0 }, Point { x: 5, y: 2 }, Point { x: 10, y: 0 }])
  simplified = hausdorff.polyline([Point { x: 0, y: 0 }, Point { x: 10, y: 0 }])

  report = hausdorff.check(original, simplified, tolerance: 1.5)
  gap = report.measurement.worst
  Console.print("{report.verdict}: the worst gap is {gap.bounds.upper.to_fixed(3)}")

  for stretch in report.stretches {
    part = "{stretch.start.fraction.to_fixed(2)} to {stretch.end.fraction.to_fixed(2)}"
    Console.print("{stretch.start.side} outline, segment {stretch.start.segment}, {part}")
  }
}
```

```text
failed: the worst gap is 2.000
first outline, segment 0, 0.75 to 1.00
first outline, segment 1, 0.00 to 0.25
second outline, segment 0, 0.40 to 0.60
```

demo/main.stet is a longer example, which `stet run demo/main.stet` builds and runs.

An outline is a list of `Segment { start, end }` in a plane, in any order and direction. Segments
may cross, repeat or be single points, and needn't join up.

| Call | Returns |
|-|-|
| `measure(first, second)` | `Measurement { worst, from_first, from_second, rounding }`. `worst` is the larger of the two one-way gaps. |
| `check(first, second, tolerance)` | `Report { verdict, measurement, stretches }` |
| `survey(first, second, tolerance, joining_distance)` | `Survey { report, departures, first, second }`: that same report, the places to mend, and each outline's `Totals` |
| `polyline(points)`, `polygon(points)` | The segments of an open or a closed outline |

| Type | Holds |
|-|-|
| `Gap { bounds, farthest, nearest }` | `bounds.lower` and `bounds.upper`, and the witnesses: the worst spot, and its nearest spot on the other outline |
| `Spot { side, segment, fraction, point }` | `:first` or `:second`, an index in that list, how far along that segment from 0 to 1, and the point |
| `Stretch { start, end, gap }` | Two spots on one segment, and the worst gap between them |
| `Departure { side, stretches, gap, length, box }` | Ascending indexes in the report's stretches, the worst of their gaps, the sum of their lengths, and the smallest upright box around their ends, as `Extent { low, high }` |
| `Totals { whole, stray }` | An outline's length, and the sum of its departures' lengths |

`measure`, `check` and `survey` fail with `InvalidInput` for an empty outline, a coordinate that
isn't finite, or a tolerance or joining distance that's negative or a NaN.

## Pauses

A pen or a logger that stands still gives the same point again and again. Each repeat makes a pause:
a segment whose two ends are exactly the same point. One with any length at all isn't a pause. You
needn't clean pauses out, for `check` or for `survey`.

- **A stroke's pauses have no stretches.** Those are the pauses at an end of a segment that has a
  length, in the same outline, wherever they come in the list. That segment shows the place.
- **A lone point that strays has one stretch,** however often it's given, so that it isn't missed.
  That's a pause anywhere else, even partway along a segment.
- **Pauses still count** in the segment numbers, which are places in your list, and in the verdict
  and the measurement. So a witness may name one.

So resting at a corner or an end of a line adds no stretches. The exception is where a distance is
within rounding of the tolerance. There a pause can tip the verdict, or how a line is cut up.

## Finding the places to mend

A check lists stretches segment by segment. `survey` joins them into departures, and ranks those.

```stet
import local/hausdorff { Point }

fn show(point: Point) -> Text { "({point.x.to_fixed(2)}, {point.y.to_fixed(2)})" }

fn main() {
  original = hausdorff.polyline([Point { x: 0, y: 0 }, Point { x: 5, y: 2 }, Point { x: 10, y: 0 }])
  simplified = hausdorff.polyline([Point { x: 0, y: 0 }, Point { x: 10, y: 0 }])

  found = hausdorff.survey(original, simplified, tolerance: 1.5, joining_distance: 0.0)
  for departure in found.departures {
    gap = departure.gap.bounds.upper.to_fixed(2)
    box = "{show(departure.box.low)} to {show(departure.box.high)}"
    Console.print("{departure.side} outline, stretches {departure.stretches}: {gap} off, in {box}")
  }

  totals = found.first
  Console.print("{totals.stray.to_fixed(2)} of the original's {totals.whole.to_fixed(2)} strays")
}
```

```text
first outline, stretches [0, 1]: 2.00 off, in (3.75, 1.50) to (6.25, 2.00)
second outline, stretches [2]: 1.86 off, in (4.04, 0.00) to (5.96, 0.00)
2.69 of the original's 10.77 strays
```

- **Joining.** Two stretches of one outline are neighbors if they come within the joining distance,
  which at 0 means that they touch or cross. It may be infinite. Rounding may also join two that are
  up to `rounding` farther apart. A departure is all the stretches that a chain of neighbors links.
- **Order.** The highest upper bound comes first. Among equals the first outline's departures do,
  and then the longer.
- **Lengths.** The spaces between stretches don't count. A repeated segment counts once, though each
  copy's stretches are listed if it isn't a pause, and different segments that overlap each count. A
  length may be off by `rounding` for each piece summed, plus one part in a billion.

A check that passes or is undecided has no departures, and stray lengths of 0.

## Rounding and verdicts

The bounds already allow for rounding, so the true distance is between them. Each is within
`rounding` of the distance that was found, and that's at most 1.2e-13 of the largest coordinate's
size. Two lists of the same segments are exactly 0 apart, however often either repeats one.

| Verdict | When | Stretches |
|-|-|-|
| `:passed` | `upper <= tolerance` | None |
| `:failed` | `lower > tolerance` | At least one |
| `:undecided` | Otherwise, as when the distance equals the tolerance | None. The witnesses show the place. |

Every point of a stretch is beyond the tolerance, and a failed check lists every point that's more
than `rounding` beyond it. A departure that runs over several segments has a stretch on each
that has a length.

## Speed

On one core, the outlines in test/large.stet take up to 3 seconds to check with 100,000 segments a
side, and up to 50 seconds and 700 MB with a million. They include curves, hatching and a waveform.

Some outlines are much slower, and their time can grow with the square of their size:

| Slow case | Example | `measure` takes |
|-|-|-|
| Long edges that each pass many others at nearly the worst distance | 1,000 horizontal lines against 1,000 vertical ones | 9 seconds and 64 MB. 4,000 of each take 2 minutes and 1 GB. |
| Long edges that cross at all angles | 100,000 random lines against a shifted copy | 45 seconds or more |
| Many edges that meet at one point | 100,000 spokes against a shifted copy | 45 seconds |
| A speck at the center of a circle | Circles of 100,000 edges, one a million times the other's size | 20 seconds |

A check that fails takes longer still, since every crossing can start a new stretch. With a
tolerance of 0, those 1,000 lines each way have two million, and take 24 seconds.

At any joining distance, `survey` takes up to about 3 times as long as `check` on the curves,
hatching and waveform in test/large_surveys.stet. That's up to 4 seconds with 200,000 to 300,000
stretches, and 45 seconds and 1.7 GB with ten times as many. It adds most where the check has least
to do. Against a single segment, a spiral of 300 turns takes 5 times as long as its check, and 300
long lines among 200,000 points take 7 times as long.

## What's proved, and what's tested

These are proved for every call of `measure` and `check`, and so hold of a survey's report too:
- It ends, and doesn't panic, given enough memory. `stet add` still warns of two loops, because it
  doesn't run the proofs that show that they end. `stet prove deps` does. A program that itself
  says `must not panic` or `must terminate` can't reuse these proofs, and so fails `stet prove`. One
  that says `must only panic explicitly` passes.
- Exactly the inputs that are listed above are refused, with the first fault that they have.
- Reordering or reversing the segments of either outline changes neither the verdict nor any bit of
  the measurement's bounds, witness points or `rounding` (proved.stet).
- A check passes exactly when the upper bound is within the tolerance, and fails exactly when the
  lower bound is beyond it. Its measurement is the one that `measure` returns.
- `worst` is one of the two one-way gaps, and neither has a higher upper bound. It's `from_first` if
  they have the same bounds.
- The worst gap's upper bound is 0 exactly when both outlines list the same segments.
- `rounding` is at most 1.2e-13 of the largest coordinate's size, or of 2.2e-308 if that's more.
- A check lists stretches exactly when it fails. If its search found none, it would list the worst
  point alone. That the search always finds one is only tested.
- A stretch's two ends and its worst point name the same segment, and are in order along it. They
  and all witnesses are at their stated fractions of the segments that they name. That's worked out
  on coordinates that are scaled to between -1 and 1, to within an eighth of `rounding`.
- No stretch is on a stroke's pause, unless it's that worst point, listed alone.
- The step that leaves pauses out keeps the stretches of every segment that has a length, unchanged
  and in order. Of those on each lone point, it keeps exactly one. That it's given the right
  stretches, and that all that it keeps are listed, is only tested.

These are proved for every call of `survey`:
- It ends and doesn't panic, as above. It refuses exactly what's listed above, with the tolerance's
  fault first, then the joining distance's, and then the outlines'.
- Its report is the one that `check` returns.
- Every stretch is in exactly one departure. Which stretches share one is only tested.
- A departure has at least one stretch. They're all on its outline and in ascending order, and its
  gap is that of one with the highest upper bound.
- The departures are in the order that's given above, going by the lengths that they state.
- A stray length is never more than the whole length, because it's capped at that.

**That the true distance is between the bounds is proved only in part.** The proofs show that the
searches discard nothing without a reason, going by distances as the package computes them. They
cover each of 2^53 + 1 evenly spaced places on every segment.
- **No discarded piece holds the answer.** Unless the outlines match exactly, each place lies
  between two places whose distances to one and the same segment of the other outline are at most a
  quarter of `rounding` above the distance found. The bounds leave room for that.
- **No skipped node holds a nearer segment.** The index has every segment. Give or take 1/128 of
  `rounding`, a lookup's answer is 0, or each segment is no nearer than that answer, or has both
  ends in a capsule that's no nearer.
- **The search for stretches drops nothing that strays.** Each place is in a span that it finds, or
  between two places that are within the tolerance of one segment, give or take 5/8 of `rounding`.
  A span that it finds is beyond the tolerance from every segment, or from a capsule around it,
  unless two computed distances for one place differ by 3/8 of `rounding`.

The step from there to true distances isn't proved. It takes two facts of geometry (the distance to
a segment is convex, and the triangle inequality), and error bounds for the distances in
src/geometry.stet, which are worked out by hand in its comments and tested.

These are only tested:
- The whole promise, in true distances: that the distance is between the bounds, that the bounds are
  tight, that the witnesses are that far apart, and that the stretches are what strays. The judge is
  a model in exact arithmetic (tests/exact.tests), on random outlines with ties, slivers, and huge
  and tiny coordinates, and on flawed copies of them.
- That the search for stretches is given the right outlines and tolerance, that each span it finds
  becomes a stretch before pauses are left out, and that the stretches are listed in order.
- That a stroke with pauses has as many stretches as one without, where no distance is within
  rounding of the tolerance.
- That reordering or reversing segments doesn't move the stretches.
- That two stretches share a departure exactly when a chain of neighbors links them, give or take
  `rounding`. The judges are the exact model, and a comparison of every pair.
- That the lengths, totals and boxes are right, and that the first departure has the worst gap.
- That reordering or reversing segments changes no bit of the totals, or of the departures' order,
  lengths, boxes, bounds or witness points.
- That scaling back undoes scaling.
- What `polyline` and `polygon` return, and the speed.
- That a program can add the package and pass `stet prove`. That's `sh slow/importer.sh`, which
  `stet test` doesn't run.
