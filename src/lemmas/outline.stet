// The lemmas that the proofs in outline.stet use.

part of outline

// Comparing the standard forms is the same as comparing what the caller gave.
pub proof fn Outline.forms_compare(self, other: Outline) {
  require all_fit(@given, F64.max_value()), all_fit(other.given, F64.max_value())
  claim lists_all(@given, other.given) == every segment in other.segments { @segments.has(segment) }

  prove every i in 0..@segments.size {
    every j in 0..other.segments.size {
      (@segments[i] == other.segments[j])
        == is_same(other.given[other.origins[j].index], @given[@origins[i].index])
    }
  } by {
    same_has_same_form(@given[@origins[i].index], other.given[other.origins[j].index])
  }

  prove every j in 0..other.segments.size {
    if @segments.has(other.segments[j]) {
      any given in @given { is_same(other.given[other.origins[j].index], given) }
    }
  }

  prove every index in 0..other.given.size {
    if every segment in other.segments { @segments.has(segment) } {
      any given in @given { is_same(other.given[index], given) }
    }
  } by {
    prove any origin in other.origins { origin.index == index }
  }
}

pub proof fn keys_match_points(a: Point, b: Point) {
  require fits(a, F64.max_value()), fits(b, F64.max_value())
  claim (a == b) == (point_key(a) == point_key(b))

  // Keys are compared a coordinate at a time.
  bits_match_numbers(a.x, b.x)
  bits_match_numbers(a.y, b.y)  // Likewise.
}

proof fn bits_match_numbers(a: F64, b: F64) {
  require a.is_finite(), b.is_finite()
  claim (a == b) == ((a + 0.0).ordered_bits() == (b + 0.0).ordered_bits())
}

proof fn places_match_segments(a: Segment, b: Segment) {
  about place_of(a), place_of(b)
  claim if ends_fit(a, F64.max_value()) and ends_fit(b, F64.max_value()) {
    (a == b) == (place_of(a) == place_of(b))
  } by {
    keys_match_points(a.start, b.start)
    keys_match_points(a.end, b.end)  // Likewise for the other end.
  }
}

proof fn form_keeps_its_key(segment: Segment) {
  require ends_fit(segment, F64.max_value())
  claim ends_fit(segment_of(key_of(segment)), F64.max_value())
  claim place_of(segment_of(key_of(segment))) == key_of(segment)

  keys_match_points(point_of(point_key(segment.start)), segment.start)
  keys_match_points(point_of(point_key(segment.end)), segment.end)
}

proof fn same_has_same_form(a: Segment, b: Segment) {
  require ends_fit(a, F64.max_value()), ends_fit(b, F64.max_value())
  claim (segment_of(key_of(a)) == segment_of(key_of(b))) == is_same(b, a)

  form_keeps_its_key(a)
  form_keeps_its_key(b)
  keys_match_points(a.start, b.start)
  keys_match_points(a.start, b.end)
  keys_match_points(a.end, b.start)
  keys_match_points(a.end, b.end)
}

// Reversing some segments and then shuffling them leaves the standard form as it was.
pub proof fn form_is_standard(original: [Segment], turned: [Segment], shuffled: [Segment]) {
  require differ_in_direction(original, turned), is_permutation(turned, shuffled)

  claim identical(Outline(original).segments, Outline(shuffled).segments)

  a = sorted_entries(original).map(entry => entry.key)
  b = sorted_entries(shuffled).map(entry => entry.key)
  prove identical(original.map(key_of), turned.map(key_of))
  permutation_map(turned, shuffled, key_of)
  permutation_sorted(a, b, comes_before)
}
