// A model that never rounds, for the other tests to compare with. It works in whole numbers of any
// size, looks at every pair of segments, and calls none of the package's code.

import big { Integer }
import ../../src/geometry { Point, Segment }

// The part of a segment between two fractions of the way along it.
pub data Part { segment: Segment, from: F64 = 0.0, to: F64 = 1.0 }

// Whether every point of the part is more than `limit` from all of the outline.
pub fn is_beyond(part: Part, outline: [Segment], limit: F64) -> Bool {
  if limit < 0.0 { return true }
  Scene { line, others, reach } = scene(part, outline, limit)
  others.all(other => {
    not (straddles(line, other) and straddles(other, line))
      and not is_near(line.start, other, reach)
      and not is_near(line.end, other, reach)
      and not is_near(other.start, line, reach)
      and not is_near(other.end, line, reach)
  })
}

// Whether every point of the part is shown to be at most `limit` from the outline. It's never true
// by mistake, but it may be false if the farthest point is within 2^-64 lengths of the limit.
pub fn is_within(part: Part, outline: [Segment], limit: F64) -> Bool {
  if limit == F64.infinity() { return true }
  if limit < 0.0 { return false }
  Scene { line, others, reach } = scene(part, outline, limit)
  is_covered(line, others, reach, most_halvings)
}

const most_halvings = 64

data Place { x: Integer, y: Integer }
data Line { start: Place, end: Place }
data Scene { line: Line, others: List<Line>, reach: Integer }

// The points near one segment form a convex shape, so a line is inside it if both of its ends are.
fn is_covered(line: Line, others: [Line], reach: Integer, halvings: Int) -> Bool {
  near_start = others.filter(other => is_near(line.start, other, reach))
  if near_start.any(other => is_near(line.end, other, reach)) { return true }
  if near_start.is_empty() or halvings == 0 { return false }
  middle = along(line, 0.5)
  is_covered(Line { start: line.start, end: middle }, others, reach, halvings - 1)
    and is_covered(Line { start: middle, end: line.end }, others, reach, halvings - 1)
}

fn is_near(place: Place, line: Line, reach: Integer) -> Bool {
  direction = minus(line.end, line.start)
  from_start = minus(place, line.start)
  from_end = minus(place, line.end)
  square = reach.mul(reach)
  if dot(from_start, direction).sign() <= 0 {
    return dot(from_start, from_start).compare(square) <= 0
  }

  if dot(from_end, direction).sign() >= 0 { return dot(from_end, from_end).compare(square) <= 0 }
  area = cross(direction, from_start)
  area.mul(area).compare(square.mul(dot(direction, direction))) <= 0
}

// Whether the ends of `line` are on opposite sides of `other`.
fn straddles(line: Line, other: Line) -> Bool {
  side(line.start, other) * side(line.end, other) < 0
}

fn side(place: Place, line: Line) -> Int {
  cross(minus(line.end, line.start), minus(place, line.start)).sign()
}

fn minus(a: Place, b: Place) -> Place { Place { x: a.x.sub(b.x), y: a.y.sub(b.y) } }
fn dot(a: Place, b: Place) -> Integer { a.x.mul(b.x).add(a.y.mul(b.y)) }
fn cross(a: Place, b: Place) -> Integer { a.x.mul(b.y).sub(a.y.mul(b.x)) }

fn along(line: Line, fraction: F64) -> Place {
  places = binary_places(fraction)
  steps = whole(fraction, places)
  direction = minus(line.end, line.start)
  Place {
    x: line.start.x.add(direction.x.mul(steps).shr(places)),
    y: line.start.y.add(direction.y.mul(steps).shr(places)),
  }
}

// Enlarges everything until it's whole, and will still be whole after it's cut and halved.
fn scene(part: Part, outline: [Segment], limit: F64) -> Scene {
  var places = binary_places(limit)
  for segment in outline + [part.segment] {
    for number in [segment.start.x, segment.start.y, segment.end.x, segment.end.y] {
      places = max(places, binary_places(number))
    }
  }

  places += max(binary_places(part.from), binary_places(part.to)) + most_halvings
  line = whole_line(part.segment, places)
  Scene {
    line: Line { start: along(line, part.from), end: along(line, part.to) },
    others: outline.map(segment => whole_line(segment, places)),
    reach: whole(limit, places),
  }
}

fn binary_places(number: F64) -> Int { max(53 - number.frexp().1, 0) }

// number * 2^places
fn whole(number: F64, places: Int) -> Integer {
  (fraction, exponent) = number.frexp()
  digits = fraction.ldexp(53).to_int() else panic("the model only takes finite numbers")
  Integer.from_int(digits).shl(exponent - 53 + places)
}

fn whole_place(point: Point, places: Int) -> Place {
  Place { x: whole(point.x, places), y: whole(point.y, places) }
}

fn whole_line(segment: Segment, places: Int) -> Line {
  Line { start: whole_place(segment.start, places), end: whole_place(segment.end, places) }
}

test "the model tells a distance from the float just under it" {
  floor = [Segment { start: Point { x: -9.0, y: 0.0 }, end: Point { x: 0.0, y: 0.0 } }]
  post = Part {
    segment: Segment { start: Point { x: 3.0, y: -1.0 }, end: Point { x: 3.0, y: 4.0 } },
  }

  expect is_within(post, floor, 5.0) and not is_within(post, floor, 5.0.nextafter(0.0))
  expect is_beyond(post, floor, 3.0.nextafter(0.0)) and not is_beyond(post, floor, 3.0)
}
