// The lemmas that other modules use about keys.stet.

part of keys

pub proof fn keys_match_points(a: Point, b: Point) {
  require fits(a, F64.max_value()), fits(b, F64.max_value())
  claim (a == b) == (point_key(a) == point_key(b))

  // Keys are compared a coordinate at a time.
  bits_match_numbers(a.x, b.x)
  bits_match_numbers(a.y, b.y)  // Likewise.
}

proof fn bits_match_numbers(a: F64, b: F64) {
  require a.is_finite(), b.is_finite()
  claim (a == b) == ((a + 0.0).ordered_bits() == (b + 0.0).ordered_bits())
}

proof fn keys_match_segments(a: Segment, b: Segment) {
  about directed_key(a), directed_key(b)
  claim if ends_fit(a, F64.max_value()) and ends_fit(b, F64.max_value()) {
    (a == b) == (directed_key(a) == directed_key(b))
  } by {
    keys_match_points(a.start, b.start)
    keys_match_points(a.end, b.end)  // Likewise for the other end.
  }
}

pub proof fn form_keeps_its_key(segment: Segment) {
  require ends_fit(segment, F64.max_value())
  claim ends_fit(segment_of(key_of(segment)), F64.max_value())
  claim directed_key(segment_of(key_of(segment))) == key_of(segment)

  keys_match_points(point_of(point_key(segment.start)), segment.start)
  keys_match_points(point_of(point_key(segment.end)), segment.end)
}
