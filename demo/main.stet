// Checks a trace of a 100 by 60 plate. The tracer lost the middle of the top edge, which comparing
// only the corners would miss: every corner of each outline is within 0.2 of the other.
import hausdorff { Point }

fn at(x: F64, y: F64) -> Point { Point { x, y } }

fn show(point: Point) -> Text { "({point.x.to_fixed(2)}, {point.y.to_fixed(2)})" }

fn main() {
  original = hausdorff.polygon([at(0, 0), at(100, 0), at(100, 60), at(0, 60)])
  traced =
    hausdorff.polyline([at(45, 60), at(0, 60), at(0, 0), at(100, 0.2), at(100, 60), at(53, 60)])

  report = hausdorff.check(original, traced, tolerance: 0.5)
  Console.print(match report.verdict {
    :passed => "The trace is within tolerance."
    :failed => "The trace is out of tolerance."
    :undecided => "The trace is too close to the tolerance to call."
  })

  worst = report.measurement.worst
  Console.print("The worst gap is between {worst.bounds.lower} and {worst.bounds.upper},")
  Console.print("from {show(worst.farthest.point)} to {show(worst.nearest.point)}.")

  for stretch in report.stretches {
    outline = if stretch.start.side is :first { "original" } else { "trace" }
    ends = "from {show(stretch.start.point)} to {show(stretch.end.point)}"
    Console.print("Segment {stretch.start.segment} of the {outline} strays {ends}.")
  }
}
