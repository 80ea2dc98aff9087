# hausdorff

A Stet package that finds the worst gap between two outlines, such as a trace and its original.
That's their Hausdorff distance: the farthest that any point of either is from the other, even in
the middle of an edge. It gives tight bounds, two witness points, a verdict on your tolerance, and
the stretches that stray beyond it.

## Using it

Add this folder to your project with `stet add DIR local/hausdorff`.

```stet
import local/hausdorff { Point }

fn main() {
  original = hausdorff.polyline([Point { x: 0, y: 0 }, Point { x: 5, y: 2 }, Point { x: 10, y: 0 }])
  simplified = hausdorff.polyline([Point { x: 0, y: 0 }, Point { x: 10, y: 0 }])

  report = hausdorff.check(original, simplified, tolerance: 1.5)
  gap = report.measurement.worst
  Console.print("{report.verdict}: the worst gap is {gap.bounds.upper.to_fixed(3)}")

  for stretch in report.stretches {
    part = "{stretch.start.fraction.to_fixed(2)} to {stretch.end.fraction.to_fixed(2)}"
    Console.print("{stretch.start.side} outline, segment {stretch.start.segment}, {part}")
  }
}
```

```text
failed: the worst gap is 2.000
first outline, segment 0, 0.75 to 1.00
first outline, segment 1, 0.00 to 0.25
second outline, segment 0, 0.40 to 0.60
```

demo/main.stet is a longer example, which `stet run demo/main.stet` builds and runs.

An outline is a list of `Segment { start, end }` in a plane, in any order and direction. Segments
may cross, repeat or be single points, and needn't join up.

| Call | Returns |
|-|-|
| `measure(first, second)` | `Measurement { worst, from_first, from_second, rounding }`. `worst` is the larger of the two one-way gaps. |
| `check(first, second, tolerance)` | `Report { verdict, measurement, stretches }` |
| `polyline(points)`, `polygon(points)` | The segments of an open or a closed outline |

| Type | Holds |
|-|-|
| `Gap { bounds, farthest, nearest }` | `bounds.lower` and `bounds.upper`, and the witnesses: the worst spot, and its nearest spot on the other outline |
| `Spot { side, segment, fraction, point }` | `:first` or `:second`, an index in that list, how far along that segment from 0 to 1, and the point |
| `Stretch { start, end, gap }` | Two spots on one segment, and the worst gap between them |

`measure` and `check` fail with `InvalidInput` for an empty outline, a coordinate that isn't finite,
or a tolerance that's negative or a NaN.

## Rounding and verdicts

The bounds already allow for rounding, so the true distance is between them. Each is within
`rounding` of the distance that was found, and that's at most 1.2e-13 of the largest coordinate's
size. Two lists of the same segments are exactly 0 apart, however often either repeats one.

| Verdict | When | Stretches |
|-|-|-|
| `:passed` | `upper <= tolerance` | None |
| `:failed` | `lower > tolerance` | At least one |
| `:undecided` | Otherwise, as when the distance equals the tolerance | None. The witnesses show the place. |

Every point of a stretch is beyond the tolerance, and a failed check lists every point that's more
than `rounding` beyond it. A departure that runs over several segments has a stretch on each.

## Speed

On one core, checking 100,000 segments a side takes about a second, and a million take up to 16
seconds and 700 MB (test/large.stet). The slow case is long edges that each pass a great many
others at nearly the worst distance. 1,000 horizontal lines against 1,000 vertical ones have two
million stretches, and take 13 seconds.

## What's proved, and what's tested

These are proved for every call that returns:
- Reordering or reversing the segments of either outline changes neither the verdict nor any bit of
  the worst gap's bounds (proved.stet).
- A check passes exactly when the upper bound is within the tolerance, and fails exactly when the
  lower bound is beyond it. Only a failed check lists stretches.
- Both ends of a stretch name the same segment, and it's one that the caller gave.
- Exactly the inputs that are listed above are refused.

The geometry is only tested: that the true distance is between the bounds, that the bounds are
tight, that witnesses and stretches lie on the segments that they name, and that the stretches are
what strays. The judge is a model in exact arithmetic (tests/exact.tests), on random outlines with
ties, slivers, and huge and tiny coordinates. The allowance for rounding is worked out by hand, in
the comments in src/. Indexes are checked at run time, and that a call always ends is only tested.
