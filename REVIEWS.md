# Reviews

## 2027-01-09, at abfcf1e

**No bug found.**

### What was tried
All of it went through a program that adds the package, and isn't committed.
- The ticket's seven cases, the README's two examples, and the refusals.
- About 57,000 random pairs of strokes with rests, against a separate model in 90-digit arithmetic.
  It judged the bounds, witnesses, stretches, pauses, departures, lengths and boxes. The strokes
  were on grids, nearly collinear, scattered, or flawed copies, at sizes from 1e-320 to 1e307 and
  far from the origin. Each pair was also shuffled and reversed, and given without its rests.
- About 110 timings, most with 100,000 segments or more: GPS tracks with laps, jitter and dropouts,
  long rests, waveforms, hatching, and joining distances just under the space between strokes.

### For the owner to decide
README.md or NOTES.md names each of these gaps, but they could still hurt a user.
1. **Should a long rest at the center of a circle be this slow?** The first outline runs from
   (100, 0) to (0, 0), and rests there for 100,000 pauses. The second is a regular polygon of
   100,000 corners at radius 100, and the tolerance is 1. `check` takes 189 seconds, and 0.1 seconds
   without the rest, for the same number of stretches. With 10,000 pauses, or 10,000 corners, it
   takes about 20 seconds. With the rest 0.1 off center it takes 1. README.md warns of a speck at a
   circle's center, but times only `measure`, which takes 0.07 seconds here. It also says that
   pauses needn't be cleaned out.
2. **Should a rest alone stop an outline from passing against itself?** The stroke (0, 0), (10, 0)
   passes against itself at a tolerance of 0. Against (0, 0), (10, 0), (10, 0) it's undecided,
   though the two draw exactly the same line. The ticket does say that verdicts stay as they are.
3. **Is the exception to "a rest adds no stretches" acceptable?** It's the second open question in
   NOTES.md. The first outline is the segment from (0, 2^-42) to (10, 5e-13) and the point (5, 3),
   the second is (0, 0) to (10, 0), and the tolerance is 0. There's one stretch, and a stray length
   of 0. If the second rests at (0, 0), there are two, and the stray length is 10. In the random
   pairs, a rest only added stretches at a tolerance of 0, or with coordinates around 1e-320.

One more is already settled, since rounding is to follow the largest coordinate. A "no data" point
such as (3.4e38, 3.4e38) makes `rounding` 2e25. Add it to the bump (0, 0), (5, 2), (10, 0), against
(0, 0) to (10, 0) at a tolerance of 1, and the survey lists that point alone, with a stray length of
0. The check still fails, and is undecided if both outlines have the point.
