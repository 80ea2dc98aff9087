# Reviews

## 2027-01-09, at abfcf1e

**No bug found.**

### What was tried
All of it went through a program that adds the package, and isn't committed.
- The ticket's seven cases, the README's two examples, and the refusals.
- About 57,000 random pairs of strokes with rests, against a separate model in 90-digit arithmetic.
  It judged the bounds, witnesses, stretches, pauses, departures, lengths and boxes. The strokes
  were on grids, nearly collinear, scattered, or flawed copies, at sizes from 1e-320 to 1e307 and
  far from the origin. Each pair was also shuffled and reversed, and given without its rests.
- About 110 timings, most with 100,000 segments or more: GPS tracks with laps, jitter and dropouts,
  long rests, waveforms, hatching, and joining distances just under the space between strokes.

### For the owner to decide
README.md or NOTES.md names each of these gaps, but they could still hurt a user.
1. **Should a long rest at the center of a circle be this slow?** The first outline runs from
   (100, 0) to (0, 0), and rests there for 100,000 pauses. The second is a regular polygon of
   100,000 corners at radius 100, and the tolerance is 1. `check` takes 189 seconds, and 0.1 seconds
   without the rest, for the same number of stretches. With 10,000 pauses, or 10,000 corners, it
   takes about 20 seconds. With the rest 0.1 off center it takes 1. README.md warns of a speck at a
   circle's center, but times only `measure`, which takes 0.07 seconds here. It also says that
   pauses needn't be cleaned out.
2. **Should a rest alone stop an outline from passing against itself?** The stroke (0, 0), (10, 0)
   passes against itself at a tolerance of 0. Against (0, 0), (10, 0), (10, 0) it's undecided,
   though the two draw exactly the same line. The ticket does say that verdicts stay as they are.
3. **Is the exception to "a rest adds no stretches" acceptable?** It's the second open question in
   NOTES.md. The first outline is the segment from (0, 2^-42) to (10, 5e-13) and the point (5, 3),
   the second is (0, 0) to (10, 0), and the tolerance is 0. There's one stretch, and a stray length
   of 0. If the second rests at (0, 0), there are two, and the stray length is 10. In the random
   pairs, a rest only added stretches at a tolerance of 0, or with coordinates around 1e-320.

One more is already settled, since rounding is to follow the largest coordinate. A "no data" point
such as (3.4e38, 3.4e38) makes `rounding` 2e25. Add it to the bump (0, 0), (5, 2), (10, 0), against
(0, 0) to (10, 0) at a tolerance of 1, and the survey lists that point alone, with a stray length of
0. The check still fails, and is undecided if both outlines have the point.

## 2027-01-09, at 26ef3e1

**Two bugs, both of speed.** No wrong answer was found.

### Bugs
1. **`check` takes minutes on a waveform against a clipped copy.**
   - Input: 100,001 samples of noise, in seconds and 16-bit levels, as in test/large.stet. Start
     with s = 1. For each i from 0, set s = s * 48271 % 2147483647, and take the point
     (i / 44100, s % 60001 - 30000). The first outline is their `polyline`. The second is the same,
     with each y clamped to between -20000 and 20000. The tolerance is 100.
   - Right: a few seconds. README.md gives up to 3 for a waveform of this size, and its table of
     slow cases is of those that slow `measure`, which takes 0.5 seconds here. With x = i in place
     of i / 44100, `check` lists as many stretches, 60,812, in 1.1 seconds.
   - Seen: `check` and `survey` each take about 120 seconds, for 2.3 seconds of sound. The time
     grows nearly with the square of the size: 12 seconds at 25,000 segments, and 45 at 50,000.
   - Other waves whose peaks are level do it too. With 96,000 segments at 48,000 samples a second
     and an amplitude of 30000, a 4 kHz tone clipped at 20000 takes 66 seconds. Against copies at
     half the volume, that tone takes 37, and a 1 kHz square wave takes 34. Clipping the noise
     lightly, at 29000, takes only 2.4.
2. **`survey` takes 10 to 20 times as long as `check` on slanted hatching inside a circle.** This
   one is minor, since it costs seconds.
   - Input: the first outline is a regular polygon of n corners at radius 101, and n evenly spaced
     chords of the circle of radius 100. Chord i is level at y = -100 + 200 * (i + 0.5) / n, and is
     then turned 45 degrees about the center. The second outline is the segment from (0, -900) to
     (1, -900). The tolerance is 1, and the joining distance is 0.5.
   - Right: NOTES.md says that on curves and hatching, finding the departures takes "at most a few
     times what the check does, at any joining distance". With the chords left level, `survey`
     takes about twice as long as `check`.
   - Seen: at n = 100,000, `survey` takes 3.5 seconds and `check` 0.34. At 500,000 they take 23 and
     1.6. The ratio grows with the size and the joining distance. At n = 400,000, turned 0.4 radians
     and joined at 0.99999, they take 32 and 1.5.

### What was tried
This review looked where the last one didn't, through callers that aren't committed.
- About 3,000 random pairs, most with 30 to 150 segments a side, against a model that compares
  every pair in ordinary floats. They were clipped waves, lattice walks, ragged hatching, nested
  rings, overlapping dashes, and mixed long and tiny segments. It judged the witnesses and chains,
  and at sampled points the bounds, the stretches and each stretch's own gap. Each pair was also
  shuffled and reversed, and given with its outlines swapped. All agreed.
- Coordinates at the largest float and the smallest.
- About 150 timings: waves that were clipped, scaled, shifted or thinned, nested polygons, rasters,
  grids, outlines in the wrong units, and hatching of many shapes at many joining distances.
- Importers: slow/importer.sh, a caller's own `stet test` on 20,000 points a side, and the three
  `must` lines that README.md names. Each does what README.md says.

### For the owner to decide
The last review's three gaps are still open. README.md names these two as well.
1. **Should a program that says `must not panic` or `must terminate` be able to use the package?**
   With one call of `survey`, either fails `stet prove`, though the package is proved to do both.
2. **Is hatching against hatching at another angle fast enough?** 2,000 level lines against 2,000
   upright ones, 1 apart, take 22 seconds to pass a tolerance of 1. Half as many take 5.
