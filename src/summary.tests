import ../tests/support/shapes { line }

test "where copies of a segment have different stretches, each part counts once" {
  (road, lane) = (line(0.0, 0.0, 8.0, 0.0), line(0.0, 0.0, 16.0, 0.0))
  scale = Scale([road], [lane])
  portions = [
    Portion { stretch: 0, key: key_of(road), from: 0.0, to: 0.5 },
    Portion { stretch: 1, key: key_of(road), from: 0.125, to: 0.25 },
    Portion { stretch: 2, key: key_of(road), from: 0.375, to: 0.625 },
    Portion { stretch: 3, key: key_of(road), from: 0.875, to: 1.0 },
    Portion { stretch: 4, key: key_of(lane), from: 0.0, to: 0.5 },
  ]

  expect shares_of(portions, scale).map(share => scale.restore_sum(share))
    == [4.0, 0.0, 1.0, 1.0, 8.0]
}
