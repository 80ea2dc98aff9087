# hausdorff

This Stet package checks how closely one outline follows another, such as a trace and its original.
It finds the worst gap between them, which is the farthest that any point of either is from the
other, even in the middle of an edge. That's known as their Hausdorff distance.

You give it two lists of line segments and a tolerance. It says whether the outlines pass, gives a
lower and an upper bound on the gap, and shows you the two points that the gap lies between, which
are called its witnesses. If they fail, it lists the stretches that stray beyond the tolerance, and
can join those into places to mend, worst first.

## Using it

In your own project, run `stet add DIR local/hausdorff`, where DIR is this folder. Then save this
program as src/main.stet. It checks a bump against the straight line that it was simplified to.

```stet
import local/hausdorff { Point }

fn main() {
  original = hausdorff.polyline([Point { x: 0, y: 0 }, Point { x: 5, y: 2 }, Point { x: 10, y: 0 }])
  simplified = hausdorff.polyline([Point { x: 0, y: 0 }, Point { x: 10, y: 0 }])

  report = hausdorff.check(original, simplified, tolerance: 1.5)
  gap = report.measurement.worst
  Console.print("{report.verdict}: the worst gap is {gap.bounds.upper.to_fixed(3)}")

  for stretch in report.stretches {
    part = "{stretch.start.fraction.to_fixed(2)} to {stretch.end.fraction.to_fixed(2)}"
    Console.print("{stretch.start.side} outline, segment {stretch.start.segment}, {part}")
  }
}
```

`stet run src/main.stet` prints the verdict, and then each part of a segment that strays:

```text
failed: the worst gap is 2.000
first outline, segment 0, 0.75 to 1.00
first outline, segment 1, 0.00 to 0.25
second outline, segment 0, 0.40 to 0.60
```

To try the package without a project, run `stet run demo/main.stet` in this folder.

An outline is a list of `Segment { start, end }` in a plane, in any order and direction. Segments
may cross, repeat or be single points, and needn't join up.

| Call | Returns |
|-|-|
| `measure(first, second)` | `Measurement { worst, from_first, from_second, rounding }`. `worst` is the larger of the two one-way gaps. |
| `check(first, second, tolerance)` | `Report { verdict, measurement, stretches }` |
| `survey(first, second, tolerance, joining_distance)` | `Survey { report, departures, first, second }`: that same report, the places to mend, and each outline's `Totals` |
| `polyline(points)`, `polygon(points)` | The segments of an open or a closed outline |

| Type | Holds |
|-|-|
| `Gap { bounds, farthest, nearest }` | `bounds.lower` and `bounds.upper`, and the witnesses: the worst spot, and its nearest spot on the other outline |
| `Spot { side, segment, fraction, point }` | `:first` or `:second`, an index in that list, how far along that segment from 0 to 1, and the point |
| `Stretch { start, end, gap }` | Two spots on one segment, and the worst gap between them |
| `Departure { side, stretches, gap, length, box }` | Ascending indexes in the report's stretches, the worst of their gaps, the sum of their lengths, and the smallest upright box around their ends, as `Extent { low, high }` |
| `Totals { whole, stray }` | An outline's length, and the sum of its departures' lengths |

`measure`, `check` and `survey` fail with `InvalidInput` for an empty outline, a coordinate that
isn't finite, or a tolerance or joining distance that's negative or a NaN.

## Pauses

A pen or a logger that stands still gives the same point again and again. Each repeat makes a pause:
a segment whose two ends are exactly the same point. One with any length at all isn't a pause. You
needn't clean pauses out. **Every answer is, bit for bit, the one that you'd get by first removing
each stroke's pauses, and all but the first copy of each lone point,** from both outlines. What's
left are the segments that *count*.

- **A stroke's pause** is one at an end of a segment that has a length, in the same outline,
  wherever they come in the list. No witness or stretch names it.
- **A lone point** is a pause anywhere else, even partway along a segment. It counts, and has one
  stretch if it strays.
- **Segment numbers** are still indexes in your list, pauses and all.

A rest costs little more than reading it, wherever it is. Ten million pauses add about 0.1 seconds
to a check or a survey.

## Finding the places to mend

A check lists stretches segment by segment. `survey` joins them into departures, and ranks those.

```stet
import local/hausdorff { Point }

fn show(point: Point) -> Text { "({point.x.to_fixed(2)}, {point.y.to_fixed(2)})" }

fn main() {
  original = hausdorff.polyline([Point { x: 0, y: 0 }, Point { x: 5, y: 2 }, Point { x: 10, y: 0 }])
  simplified = hausdorff.polyline([Point { x: 0, y: 0 }, Point { x: 10, y: 0 }])

  found = hausdorff.survey(original, simplified, tolerance: 1.5, joining_distance: 0.0)
  for departure in found.departures {
    gap = departure.gap.bounds.upper.to_fixed(2)
    box = "{show(departure.box.low)} to {show(departure.box.high)}"
    Console.print("{departure.side} outline, stretches {departure.stretches}: {gap} off, in {box}")
  }

  totals = found.first
  Console.print("{totals.stray.to_fixed(2)} of the original's {totals.whole.to_fixed(2)} strays")
}
```

```text
first outline, stretches [0, 1]: 2.00 off, in (3.75, 1.50) to (6.25, 2.00)
second outline, stretches [2]: 1.86 off, in (4.04, 0.00) to (5.96, 0.00)
2.69 of the original's 10.77 strays
```

- **Joining.** Two stretches of one outline are neighbors if they come within the joining distance,
  which at 0 means that they touch or cross. It may be infinite. Rounding may also join two that are
  up to `rounding` farther apart. A departure is all the stretches that a chain of neighbors links.
- **Order.** The highest upper bound comes first. Among equals the first outline's departures do,
  and then the longer.
- **Lengths.** The spaces between stretches don't count. A repeated segment counts once, though each
  copy's stretches are listed if it isn't a pause, and different segments that overlap each count. A
  length may be off by `rounding` for each piece summed, plus one part in a billion.

A check that passes or is undecided has no departures, and stray lengths of 0.

## Rounding and verdicts

Floating-point arithmetic isn't exact, so each measurement states its allowance for error, as
`rounding`. That's at most 1.2e-13 of the largest coordinate's size. The bounds already include it,
so the true distance is between them, and each is within `rounding` of the distance that was found.
Two lists of the same segments are exactly 0 apart, however often either repeats one, and wherever a
stroke rests.

| Verdict | When | Stretches |
|-|-|-|
| `:passed` | `upper <= tolerance` | None |
| `:failed` | `lower > tolerance` | At least one |
| `:undecided` | Otherwise, as when the distance equals the tolerance | None. The witnesses show the place. |

Every point of a stretch is beyond the tolerance, and a failed check lists every point that's more
than `rounding` beyond it. A departure that runs over several segments has a stretch on each
that has a length.

## Speed

On one core, the outlines in test/large.stet take up to 2 seconds to check with 100,000 segments a
side, and up to 20 seconds and 750 MB with a million. They include curves, hatching and a waveform.
The recordings in test/large_waves.stet take under a second to check or survey against clipped and
quieter copies with 100,000 segments, and under 10 with a million.

Some outlines are much slower, and their time can grow with the square of their size. A check that
passes or is undecided takes as long as `measure`. One that fails also has to find every stretch and
its gap, so it can be slow even where `measure` is quick. These times are in seconds:

| Slow case | Example | `measure` | A `check` that fails | Its `survey` |
|-|-|-|-|-|
| Long edges that each pass many others at nearly the worst distance | 1,000 horizontal lines against 1,000 vertical ones, at a tolerance of 0. With 4,000 of each, `measure` takes 80 seconds and 1 GB. | 5 | 11 | 14 |
| Long edges that cross at all angles | 1,000 random lines across a unit square, against a copy that's shifted by 0.0002, at a tolerance of 0.00001. With 5,000, `measure` takes 4 seconds. | 0.01 | 8 | 10 |
| Many edges that meet at one point | 4,000 spokes of length 100, against a copy that's shifted by 0.02, at a tolerance of 0.001. With 20,000, `measure` takes 2 seconds. | 0.08 | 8 | 8 |
| A speck at the center of a circle | Circles of 100,000 edges, one a million times the other's size | 7 | 30 | 30 |
| Many tiny segments or different lone points there, as from a pen that trembles | 10,000 copies of a tiny segment, in a circle of 100,000 edges | 0.05 | 30 | 33 |
| Hatching that ends along a slant or a curve, far from the other outline | 100,000 slanted strokes against their own middle three fifths. Four times as many take seven times as long. | 1.4 | 4 | 4 |

At any joining distance, `survey` takes up to about 3 times as long as `check` on the curves,
hatching and waveform in test/large_surveys.stet, which include hatching at any slant inside a
circle. That's up to 2 seconds with 200,000 to 300,000 stretches, and 25 seconds and 1.8 GB with ten
times as many. It adds most where the check has least to do. Against a single segment, a spiral of
300 turns takes 4 times as long as its check. Cross-hatching inside a polygon of 50 to 300 sides
takes 5 or 6 times as long, and 300 long lines among 200,000 points take 5.

## What's proved, and what's only tested

These things are proved, for every input:
- Every call ends, and doesn't panic, given enough memory.
- Input that can't be measured is refused, and nothing else is.
- The verdict is the one that the bounds call for.
- Reordering or reversing segments changes neither the verdict nor the measurement's bounds. Nor
  does adding or removing a stroke's pauses or a lone point's repeats.
- A survey puts every stretch in exactly one departure, and ranks the departures by the gaps that it
  states for them.

**That the true distance is between the bounds is tested, and proved only in part.** The same goes
for the promise that the stretches are exactly what strays. So it isn't proved that an outline that
passes is truly within the tolerance. The proofs go by distances as the package computes them, and
only tests compare those with true distances, using exact arithmetic.

Which stretches a survey joins, its lengths and boxes, and the speed are only tested.

The rest of this section is the fine print.

### Proved for `measure` and `check`

These hold of a survey's report too.
- The input that's refused is an empty outline, a coordinate that isn't finite, or a tolerance
  that's negative or a NaN. The fault named is the tolerance's, or else the earliest in the first
  outline, or else in the second.
- Order, direction, strokes' pauses and lone points' repeats change no bit of the measurement's
  bounds, witness points or `rounding`.
- A check passes exactly when the upper bound is within the tolerance, and fails exactly when the
  lower bound is beyond it. Its measurement is the one that `measure` returns.
- `worst` is one of the two one-way gaps, and neither has a higher upper bound. It's `from_first` if
  they have the same bounds.
- The worst gap's upper bound is 0 exactly when both outlines list the same segments, apart from
  strokes' pauses. A lone point counts as a segment here.
- `rounding` is at most 1.2e-13 of the largest coordinate's size, or of 2.2e-308 if that's more.
- Every spot names a segment that counts, and is at its stated fraction of it, give or take less
  than `rounding` in each coordinate. No segment that counts is left out of what's measured.
- A stretch's start, farthest witness and end are on one segment, in that order.
- A check lists stretches exactly when it fails. If it found none, it would list the worst point
  alone. That it never needs to is only tested.

### Proved for `survey`

- It refuses what `check` does, and a joining distance that's negative or a NaN. That fault comes
  after the tolerance's, and before the outlines'.
- Its report is the one that `check` returns.
- A departure has at least one stretch. They're all on its outline and in ascending order, and its
  gap is that of one with the highest upper bound.
- The departures are in order of upper bound, then outline, and then length, going by the bounds and
  lengths that they state.
- A stray length is never more than the whole length, because it's capped at that.

### Proved in part

The package saves time by skipping most of each outline, and it's proved to have a reason for each
skip. The proofs cover 2^53 + 1 evenly spaced points along every segment that counts. Each of these
holds give or take less than `rounding`:
- **No worse gap is skipped.** Unless the outlines list the same segments, each point lies between
  two that are no farther than the gap found from one and the same segment of the other outline. The
  bounds leave room for the give or take.
- **No nearer segment is skipped.** In finding the segment that's nearest to a point, one is only
  skipped if a shape that encloses it is no nearer than the answer, or if the answer is 0.
- **Nothing that strays is skipped.** A point is only left out if it lies between two that are
  within the tolerance of one and the same segment of the other outline.

It's also proved that a part is only found to stray if every segment of the other outline, or a
shape that encloses it, is beyond the tolerance. The exception is if two computed distances for one
point disagree by more than rounding should allow.

Getting from there to true distances takes three things that aren't proved: that the distance to a
segment is convex, the triangle inequality, and limits on the error in each computed distance. Those
limits are worked out by hand in the comments of src/geometry.stet and src/rectangle.stet, and
tested.

### Only tested

- The true distance is between the bounds, the bounds are tight, the witnesses are that far apart,
  and the stretches are what strays. The judge is a model in exact arithmetic, in
  tests/support/exact.tests. It's given random outlines with ties, slivers, and huge and tiny
  coordinates, and flawed copies of them.
- A stretch's gap is the worst on that stretch. The departures' gaps and order rest on this, as does
  the first departure's showing the worst place.
- A check looks for what strays with the right outlines and tolerance, and lists all that it finds,
  in order. So it's only tested that a lone point that strays has one stretch in the report.
- Pauses change no bit of the stretches, the departures or the totals, or of the witnesses'
  fractions, and change no segment number except by moving it.
- Two stretches share a departure exactly when a chain of neighbors links them, give or take
  `rounding`. The judges are the exact model, and a comparison of every pair.
- The lengths, totals and boxes are right.
- Reordering or reversing segments doesn't move the stretches, and changes no bit of the totals, or
  of the departures' order, lengths, boxes, bounds or witness points.
- Answers come back in your units. The package works on coordinates that it has scaled to between -1
  and 1, and the proofs about spots and distances go by those.
- `polyline` and `polygon` join the right points.

### Proving a program that uses the package

`stet add` warns of two loops that may not end, because it doesn't run the proofs that they do.
`stet prove deps` runs those. A program that says `must not panic` or `must terminate` can't reuse
the package's proofs, and so fails `stet prove`. One that says `must only panic explicitly` passes.
That a program can add the package and pass is tested by `sh slow/importer.sh`, which `stet test`
doesn't run.

## Working on the package

hausdorff.stet has the public calls, their types and their claims, and proved.stet has the laws
about more than one call. The work is done in src/, starting from src/comparison.stet. NOTES.md
lists the rules that a change has to keep.

| Where | What's there | How to run it |
|-|-|-|
| A .tests file beside a module | Tests of that module, which can see its private names | `stet test` |
| tests/ | Tests of the public calls, on cases worked out by hand and on random outlines. tests/support/ has the generators and judges. | `stet test` |
| test/ | Scripts that build the package and time it on large outlines. test/support/ has what they share. | `stet test --scripts` |
| slow/ | A script that takes too long to run for every change | `sh slow/importer.sh` |

Before a change lands, `stet prove --thorough` and `stet test --thorough --scripts` have to pass.
