// Surveys large outlines whose departures are known, and checks that none takes much longer than
// its check does. An argument sets the number of segments.
import hausdorff { Point, Segment, Survey, polyline }
import math { pi, tau }
import random
import ./support/harness { circle, count_argument, require_in_time, require_right, timed }

data Case { name: Text, first: List<Segment>, second: List<Segment>, tolerance: F64 }

// The slowest case takes about three times as long as its check. The second is for a busy machine.
fn time_limit(check_time: Duration) -> Duration { 1s + check_time * 5 }

const infinity = F64.infinity()

// Everything strays from this, and checking against it takes almost no time to hide behind.
const far_away = [line(0.0, -9e4, 1.0, -9e4)]

fn line(x1: F64, y1: F64, x2: F64, y2: F64) -> Segment {
  Segment { start: Point { x: x1, y: y1 }, end: Point { x: x2, y: y2 } }
}

// The same drawing at a slant, so that upright boxes would be no help.
fn turned(segments: [Segment], turn: Point = Point { x: 0.8, y: 0.6 }) -> List<Segment> {
  segments.map(segment => Segment {
    start: segment.start.rotate(turn),
    end: segment.end.rotate(turn),
  })
}

// Each trial is a joining distance, and the number of departures that it should give.
fn run(case: Case, trials: [(F64, Int)], is_right: fn(Survey) -> Bool) {
  Case { name, first, second, tolerance } = case
  (report, check_time) = timed(() => hausdorff.check(first, second, tolerance))
  Console.print("{name}: {report.stretches.size} stretches in {check_time.ms()} ms")

  for (joining_distance, departures) in trials {
    (found, time) = timed(() => hausdorff.survey(first, second, tolerance, joining_distance))
    Console.print("  joined at {joining_distance}: {time.ms()} ms")

    trial = "{name}, joined at {joining_distance}"
    is_expected = found.report == report and found.departures.size == departures and is_right(found)
    require_right(trial, is_expected, "{found.departures.size} departures")
    require_in_time(trial, time, time_limit(check_time))
  }
}

// With 100,000 edges, the lengths are 6283.1853 and 6302.0349.
fn two_circles(name: Str, count: Size, times: Size) {
  (first, second) = (circle(count, 1000.0, times: times), circle(count, 1003.0))
  case = Case { name, first, second, tolerance: 1.0 }
  run(case, [(0.0, 2), (50.0, 2), (infinity, 2)], found => {
    found.report.stretches.size == 2 * count
      and found.departures[0].side != found.departures[1].side
      and found.departures.all(departure => {
        radius = if departure.side is :first { 1000.0 } else { 1003.0 }
        length = 2.0 * F64(count) * radius * (pi / F64(count)).sin()
        (departure.gap.bounds.upper - 3.0).abs() < 5e-5 and (departure.length - length).abs() < 5e-5
      })
  })
}

// Every edge of the large circle is almost within reach of every edge of the small one.
fn speck_in_a_circle(count: Size) {
  first = circle(count, 1e-4) + circle(count, 100.0)
  space = 100.0 * (pi / F64(count)).cos() - 1e-4
  case = Case { name: "speck in a circle", first, second: far_away, tolerance: 1.0 }
  run(case, [(space - 1e-7, 3), (space + 1e-7, 2)], _ => true)
}

// A line cuts the strokes into two rows, which end flush, twice the tolerance apart.
fn cut_hatching(count: Size) {
  size = F64(count)
  strokes = List.filled_by(
    count,
    i => line(F64(i) - 3.0 * size, -4.0 * size, F64(i) + 3.0 * size, 4.0 * size),
  )
  tolerance = size / 10.0
  cut = [line(-tolerance, 0.0, size + tolerance, 0.0)]
  case = Case { name: "cut hatching", first: turned(strokes), second: turned(cut), tolerance }
  space = 2.0 * tolerance
  run(case, [(0.79, 2 * count), (0.81, 2), (space - 1e-3, 2), (space + 1e-3, 1)], _ => true)
}

// No stroke touches another that runs the same way, and each crosses all of the rest.
fn cross_hatching(count: Size) {
  size = F64(count)
  strokes = List.filled_by(count, i => line(F64(i), -1.0, F64(i), size))
    + List.filled_by(count, i => line(-1.0, F64(i), size, F64(i)))
  run(
    Case { name: "cross-hatching", first: strokes, second: far_away, tolerance: 1.0 },
    [(0.0, 2)],
    _ => true,
  )
}

// Evenly spaced chords of the circle of radius 100, turned from level by an angle.
fn chords(count: Size, angle: F64) -> List<Segment> {
  level = List.filled_by(count, i => {
    y = -100.0 + 200.0 * (F64(i) + 0.5) / F64(count)
    x = (100.0 * 100.0 - y * y).sqrt()
    line(-x, y, x, y)
  })

  turned(level, Point { x: angle.cos(), y: angle.sin() })
}

// Each end of a chord is just beyond the joining distance from the circle's short edges.
fn hatched_circle(count: Size, angle: F64, joining_distance: F64) {
  first = circle(count, 101.0) + chords(count, angle)
  second = [line(0.0, -900.0, 1.0, -900.0)]
  case = Case { name: "hatched circle", first, second, tolerance: 1.0 }
  run(case, [(joining_distance, 3)], found => {
    found.report.stretches.size == 2 * count + 1
      and found.departures.map(departure => (departure.stretches[0], departure.stretches.size))
        == [(0, count), (count, count), (2 * count, 1)]
  })
}

// Hatching or cross-hatching at any slant, in a circle or an oval with any number of short edges,
// at any joining distance that keeps those apart.
fn framed_hatching(edit rng: random.Rng, count: Size, is_crossed: Bool) {
  slant = tau * rng.float()
  strokes = if is_crossed {
    chords(count / 2, slant) + chords(count / 2, slant + 0.5 + rng.float())
  } else {
    chords(count, slant)
  }

  corners = 5000 + rng.below(count)
  widening = Point { x: if rng.chance(0.5) { 1.0 } else { 1.0 + rng.float() }, y: 1.0 }
  first = (circle(corners, 101.0) + strokes).map(segment => {
    Segment { start: segment.start.times(widening), end: segment.end.times(widening) }
  })

  name = "{if is_crossed { "cross-hatching" } else { "hatching" }} in {corners} edges"
  case = Case { name, first, second: far_away, tolerance: 1.0 }
  run(case, [(0.05 + 0.9 * rng.float(), 3), (0.9999, 3)], _ => true)
}

// Noise, in seconds and 16-bit levels, against silence. Its peaks and troughs are mixed in time,
// but stay two departures until the joining distance spans the quiet band between them.
fn waveform(count: Size) {
  var rng = random.new(1)
  samples = List.filled_by(2 * count, i => {
    Point { x: F64(i) / 44_100.0, y: 60_000.0 * (rng.float() - 0.5) }
  })

  silence = [line(0.0, 0.0, F64(2 * count) / 44_100.0, 0.0)]
  case = Case { name: "waveform", first: polyline(samples), second: silence, tolerance: 1000.0 }
  run(case, [(1.0, 2), (1999.999, 2), (infinity, 1)], _ => true)
}

fn main() {
  count = count_argument(otherwise: 100_000)
  two_circles("two circles", count, times: 1)
  two_circles("two circles, one with pauses", count, times: 3)
  speck_in_a_circle(count)
  cut_hatching(count)
  cross_hatching(count)
  hatched_circle(count, pi / 4.0, 0.5)
  hatched_circle(count, 0.4, 0.99999)
  waveform(count)

  var rng = random.new(1)
  for draw in 0..8 { framed_hatching(edit rng, count, is_crossed: draw % 2 == 0) }
}
