// What the scripts in test/ share. Each runs the built package on large outlines, and fails if an
// answer is wrong or takes too long. README.md says how they differ from the other tests.

import hausdorff { Point, Report, Segment, polygon }
import math { tau }

data NotACount {}
data WrongAnswer { name: Text, found: Text }
data TooSlow { name: Text, time: Duration }

// The script's one argument, which says how large its outlines are.
pub fn count_argument(otherwise: Int) -> Int {
  [argument] = Env.args() else return otherwise
  argument.to_int() else fail NotACount {}
}

// The call's answer, and how long it took.
pub fn timed<T: Owned, E>(call: fn() -> T fails E) -> (T, Duration) fails E {
  start = Clock.monotonic()
  answer = call()
  (answer, Clock.monotonic() - start)
}

// `found` says what the answer was, for the failure to show.
pub fn require_right(name: Str, is_right: Bool, found: Str) {
  if not is_right { fail WrongAnswer { name, found } }
}

pub fn require_in_time(name: Str, time: Duration, limit: Duration) {
  if time > limit { fail TooSlow { name, time } }
}

pub fn describe(report: Report) -> Text {
  "{report.measurement.worst.bounds}, with {report.stretches.size} stretches"
}

// A regular polygon, turned by `phase` of an edge. Each corner is given this many `times` in a row.
pub fn circle(count: Size, radius: F64, phase: F64 = 0.0, times: Size = 1) -> List<Segment> {
  polygon(List.filled_by(count * times, i => {
    angle = tau * (F64(i / times) + phase) / F64(count)
    Point { x: angle.cos(), y: angle.sin() } * radius
  }))
}
