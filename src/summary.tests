import ../tests/shapes { line }

test "where copies of a segment have different stretches, each part counts once" {
  (road, lane) = (line(0.0, 0.0, 8.0, 0.0), line(0.0, 0.0, 16.0, 0.0))
  scale = Scale([road], [lane])
  pieces = [
    Piece { stretch: 0, segment: road, from: 0.0, to: 0.5 },
    Piece { stretch: 1, segment: road, from: 0.125, to: 0.25 },
    Piece { stretch: 2, segment: road, from: 0.375, to: 0.625 },
    Piece { stretch: 3, segment: road, from: 0.875, to: 1.0 },
    Piece { stretch: 4, segment: lane, from: 0.0, to: 0.5 },
  ]

  expect shares_of(pieces, scale).map(share => scale.restore_sum(share))
    == [4.0, 0.0, 1.0, 1.0, 8.0]
}
