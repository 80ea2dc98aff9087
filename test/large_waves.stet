// Checks and surveys recordings, in seconds and 16-bit levels, against clipped and quieter copies.
// None may take too long. An argument makes the recordings that many times as long.
import hausdorff { Point, Segment, polyline }
import math { tau }
import ./support/harness { count_argument, describe, require_in_time, require_right, timed }

data Recording { levels: List<F64>, rate: F64 }

// Over ten times what the slowest case takes, so a slow machine passes and quadratic work doesn't.
const time_for_each_sample = 100us

fn noise(count: Size) -> Recording {
  var state = 1
  levels = List.filled_by(count + 1, _ => {
    state = state * 48_271 % 2_147_483_647
    F64(state % 60_001 - 30_000)
  })

  Recording { levels, rate: 44_100.0 }
}

fn tone(count: Size) -> Recording {
  levels = List.filled_by(count + 1, i => (30_000.0 * (tau * F64(i) / 12.0).sin()).round())
  Recording { levels, rate: 48_000.0 }
}

fn square_wave(count: Size) -> Recording {
  levels = List.filled_by(count + 1, i => if i % 48 < 24 { 30_000.0 } else { -30_000.0 })
  Recording { levels, rate: 48_000.0 }
}

// What's done to each level of the copy, and the gap that it leaves.
table Change | gap: F64 {
  clipped    | 10_000.0
  halved     | 15_000.0
}

fn Change.apply(self, level: F64) -> F64 {
  if self is :clipped { level.clamp(-20_000.0, 20_000.0) } else { level / 2.0 }
}

fn drawn(levels: [F64], rate: F64) -> List<Segment> {
  polyline(List.filled_by(levels.size, i => Point { x: F64(i) / rate, y: levels[i] }))
}

// `stretches` is how many there should be, if that's known.
fn run(name: Str, recording: Recording, change: Change, stretches: Int?) {
  Recording { levels, rate } = recording
  (first, second) = (drawn(levels, rate), drawn(levels.map(level => change.apply(level)), rate))

  (report, check_time) = timed(() => hausdorff.check(first, second, 100.0))
  (found, survey_time) = timed(() => hausdorff.survey(first, second, 100.0, 0.0))
  Console.print("{change} {name}: checked in {check_time.ms()} ms, surveyed in {survey_time.ms()}")

  bounds = report.measurement.worst.bounds
  is_right = report.verdict is :failed
    and bounds.lower <= change.gap <= bounds.upper
    and (stretches is none or stretches == report.stretches.size)
    and report.stretches.all(stretch => stretch.start.side is :first)
    and found.report == report
  require_right(name, is_right, describe(report))
  require_in_time(name, max(check_time, survey_time), time_for_each_sample * levels.size)
}

fn main() {
  times = count_argument(otherwise: 1)
  run("noise", noise(100_000 * times), :clipped, if times == 1 { 60_812 } else { none })
  run("tone", tone(96_000 * times), :clipped, 64_000 * times)
  run("tone", tone(96_000 * times), :halved, 64_000 * times)
  run("square wave", square_wave(96_000 * times), :halved, 100_000 * times)
}
