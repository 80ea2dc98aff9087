import ../tests/support/shapes { line }

test "segments are turned and sorted, and remember where they came from" {
  outline = Outline([line(3.0, 0.0, 4.0, 0.0), line(-1.0, 2.0, -1.0, -2.0)])
  expect outline.segments == [line(-1.0, -2.0, -1.0, 2.0), line(3.0, 0.0, 4.0, 0.0)]
  expect outline.origins
    == [Origin { index: 1, is_reversed: true }, Origin { index: 0, is_reversed: false }]
}

test "the sign of a zero doesn't let the caller's order through" {
  (plus, minus) = (line(0.0, 1.0, 2.0, 3.0), line(-0.0, 1.0, 2.0, 3.0))
  expect Outline(each([plus, minus], [minus, plus])).segments[0].start.x.bits() == 0
}
